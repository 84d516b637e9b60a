// The frames that can be seen again, of which the last is the present. A frame takes up to 600 KB,
// so only a few are kept whole. The others are worked out from those, by taking the same steps.
import ./bench { Event }
import ./frame { Frame, Step }

const recent = 15s
const before_snap = 2s
const after_snap = 1s

// One frame in this much time is kept whole, whatever the screen's rate. That makes about 125 of
// them, or 75 MB. A longer time would make the picture lag behind the slider.
const whole_every = 150ms

// A frame's `number` stays the same as older ones go, unlike its index. `steps` lead to it from the
// frame before, take `lasted` to watch, and bring about `events`.
data Entry {
  number: Int,
  time: Duration,
  lasted: Duration = 0s,
  steps: List<Step> = [],
  events: List<Event> = [],
  whole: Frozen<Frame>? = none,
}

pub type Timeline { entries: List<Entry>, pub readonly present: Frame }

// A frame that has been worked out, and where it is on the timeline.
pub data Cursor { index: Int, frame: Frame }

// `id` stays the same as older frames go, and `index` is that of the last frame before the event.
pub data Mark { key id: (Int, Int), event: Event, index: Int }

pub fn Timeline.new(first: Frame) -> Timeline {
  Timeline {
    entries: [Entry { number: 0, time: first.time, whole: Frozen.of(first) }],
    present: first,
  }
}

pub fn Timeline.last(self) -> Int { @entries.size - 1 }
pub fn Timeline.lasted(self, index: Int) -> Duration { @entries[index].lasted }

// Takes a step in the present. If nobody has seen the last frame yet, the step is part of that one.
pub fn Timeline.record(edit self, step: Step, is_new_frame: Bool) {
  (before, number) = (@present.time, @entries[@last()].number + 1)
  if is_new_frame or @entries[@last()].whole is not none {
    @entries.push(Entry { number, time: before })
  }

  @present = @present.after(step)
  edit entry = @entries[@entries.size - 1]
  entry.steps.push(step)
  entry.events += @present.news
  entry.lasted += @present.time - before
  entry.time = @present.time
  if entry.time / whole_every != before / whole_every { entry.whole = Frozen.of(@present) }
}

// Drops the frames that aren't recent or part of the latest snap, and that those don't build on.
pub fn Timeline.drop_old(edit self) {
  kept = @whole_before(@shown_at(@present.time - recent))
  (first, last) = @snap_stretch() else (kept, kept)
  start = min(@whole_before(first), kept)
  if last < kept { @entries.remove_range(last + 1, kept) }
  @entries.remove_range(0, start)
}

// Makes the cursor's frame the present, and forgets all that came after it.
pub fn Timeline.cut_to(edit self, take cursor: Cursor) {
  @entries.truncate(cursor.index + 1)
  @present = cursor.frame
}

pub fn Timeline.at_present(self) -> Cursor { Cursor { index: @last(), frame: @present } }

// Works out a frame, from the cursor if that's on the way, or else from the nearest whole one.
pub fn Timeline.seek(self, edit cursor: Cursor, index: Int) {
  start = @whole_before(index)
  if not (start <= cursor.index <= index) {
    whole = @entries[start].whole else panic("the first frame is always whole")
    cursor = Cursor { index: start, frame: whole.value }
  }

  while cursor.index < index {
    cursor.index += 1
    for step in @entries[cursor.index].steps { cursor.frame = cursor.frame.after(step) }
  }
}

// Whether the frame before this one is still here. If it isn't, this is the start or a break.
fn Timeline.is_continued(self, index: Int) -> Bool {
  index > 0 and @entries[index - 1].number + 1 == @entries[index].number
}

// The index of the first frame after each break.
pub fn Timeline.breaks(self) -> List<Int> {
  var found = List<Int>()
  for index in 1..@entries.size {
    if not @is_continued(index) { found.push(index) }
  }

  found
}

// What happens on the way to this frame. An event whose frame before has gone is off the timeline.
pub fn Timeline.events_at(self, index: Int) -> [Event] {
  if @is_continued(index) { @entries[index].events } else { [] }
}

pub fn Timeline.marks(self) -> List<Mark> {
  var found = List<Mark>()
  for index, entry in @entries {
    for order, event in @events_at(index) {
      found.push(Mark { id: (entry.number, order), event, index: index - 1 })
    }
  }

  found
}

// The first and last frames of the latest snap's stretch.
pub fn Timeline.snap_stretch(self) -> (Int, Int)? {
  for index in reverse 0..@entries.size {
    if not @events_at(index).has(:snapped) { continue }
    time = @entries[index].time
    end = @entries.partition_point(entry => entry.time <= time + after_snap)
    return (@shown_at(time - before_snap), end - 1)
  }

  none
}

// The frame that was on the screen as this time came, or if that has gone, the next that's left.
fn Timeline.shown_at(self, time: Duration) -> Int {
  next = @entries.partition_point(entry => entry.time < time)
  if @is_continued(next) { next - 1 } else { next }
}

fn Timeline.whole_before(self, index: Int) -> Int {
  var start = index
  while @entries[start].whole is none { start -= 1 }
  start
}
