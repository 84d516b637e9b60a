// The terms that the claims about the timeline use: for its frames, its pin and its events.
part of timeline

spec fn is_recoverable(entries: [Entry], index: Int) -> Bool {
  entry = entries[index]
  if entry.whole is some(whole) {
    identical(whole.value, entry.original)
  } else {
    index > 0 and leads_to(entries[index - 1].original, entry.steps, entry.original)
  }
}

spec fn leads_to(from: Frame, steps: [Step], to: Frame) -> Bool {
  replayed(from, steps) is some(end) and identical(end, to)
}

spec fn replayed(from: Frame, steps: [Step]) -> Frame? {
  last = steps.last() else return from
  (try replayed(from, steps[..steps.size - 1])).after(last)
}

// The cursor has exactly the frame that was watched there.
pub spec fn Timeline.holds(self, cursor: Cursor) -> Bool {
  0 <= cursor.index < @entries.size and identical(cursor.frame, @entries[cursor.index].original)
}

// It has the frames that `other` has before `end`, just as they are there, with their events.
pub spec fn Timeline.agrees_with(self, other: Timeline, end: Int) -> Bool {
  end <= @entries.size
    and end <= other.entries.size
    and every index in 0..end { identical(@entries[index], other.entries[index]) }
}

// It has this frame and its events, whether or not it keeps the frame whole.
spec fn Timeline.has(self, entry: Entry) -> Bool {
  any held in @entries {
    identical(Entry { ..held, whole: none }, Entry { ..entry, whole: none })
  }
}

pub spec fn Timeline.pinned_frame(self) -> Frame? {
  if @pin is some(pin) { pin.frame.value } else { none }
}

spec fn Timeline.pins_before(self, end: Int) -> Int {
  if @pin_index() is some(pinned) and pinned < end { 1 } else { 0 }
}

spec fn Timeline.is_latest_snap(self, index: Int) -> Bool {
  @events_at(index).has(:snapped)
    and every later in index + 1..@entries.size { not @events_at(later).has(:snapped) }
}

// What happens on the way from one frame to a later one.
pub spec fn Timeline.events_between(self, from: Int, to: Int) -> [Event] {
  if 0 <= from < to <= @last() { @events_between(from, to - 1) + @events_at(to) } else { [] }
}

spec fn Timeline.events_before(self, end: Int) -> Int {
  range_list(0, end).sum(index => @events_at(index).size)
}
