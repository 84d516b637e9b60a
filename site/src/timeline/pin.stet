// The one frame that's kept however old it gets.
part of timeline

// The pin has its own copy of its frame, for when the frames that it's worked out from go.
data Pin { index: Int, frame: Frozen<Frame> }

pub fn Timeline.pin_index(self) -> Int? { @pin?.index }

pub fn Timeline.is_pin_after(self, index: Int) -> Bool { @pin is some(pin) and pin.index > index }

pub fn Timeline.pin_at(edit self, take cursor: Cursor) {
  proved require @holds(cursor)
  claim @pin_index() == cursor.index and identical(@pinned_frame(), some(cursor.frame))
  claim identical(self, Timeline { ..old self, pin: @pin })

  @pin = Pin { index: cursor.index, frame: Frozen.of(cursor.frame) }
}

pub fn Timeline.unpin(edit self) {
  claim identical(self, Timeline { ..old self, pin: none })

  @pin = none
}
