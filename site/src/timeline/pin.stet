// The one frame that's kept however old it gets.
part of timeline

// The pin goes by its frame's number, so it stays put as older frames go. It has its own copy of
// the frame, for when those that it's worked out from go.
data Pin { number: Int, frame: Frozen<Frame> }

pub fn Timeline.pin_index(self) -> Int? {
  claim (result is none) == (@pin is none)
  claim if result is some(index) {
    0 <= index < @entries.size and @entries[index].number == @pin?.number
  }

  number = try @pin?.number
  @entries.partition_point(entry => entry.number < number)
}

pub fn Timeline.is_pin_after(self, index: Int) -> Bool {
  @pin_index() is some(pinned) and pinned > index
}

pub fn Timeline.pin_at(edit self, take cursor: Cursor) {
  proved require @holds(cursor)
  claim @pin_index() == cursor.index and identical(@pinned_frame(), some(cursor.frame))
  claim identical(self, Timeline { ..old self, pin: @pin })

  @pin = Pin { number: @entries[cursor.index].number, frame: Frozen.of(cursor.frame) }
}

pub fn Timeline.unpin(edit self) {
  claim identical(self, Timeline { ..old self, pin: none })

  @pin = none
}
