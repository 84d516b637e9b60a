// The frames that can be seen again, of which the last is the present. A frame takes up to 600 KB,
// so only a few are kept whole. The others are worked out from those, by taking the same steps.
import ./bench { Event }
import ./frame { Frame, Step }

part timeline/keeping, timeline/marks, timeline/pin, timeline/specs

// One frame in this much time is kept whole, whatever the screen's rate. That makes about 125 of
// them, or 75 MB. A longer time would make the picture lag behind the slider.
const whole_every = 150ms

// A frame's `number` stays the same as older ones go, unlike its index. `steps` lead to it from the
// frame before, take `lasted` to watch, and bring about `events`. `original` is the frame as it was
// in the present, which only the claims keep.
data Entry {
  number: Int,
  time: Duration,
  lasted: Duration = 0s,
  steps: List<Step> = [],
  events: List<Event> = [],
  whole: Frozen<Frame>? = none,
  original: ProofOnly<Frame>,
}

pub type Timeline { entries: List<Entry>, pub readonly present: Frame, pin: Pin? = none }
  claim @entries.size > 0 and identical(@entries[@entries.size - 1].original, @present)
  // It's one story: each frame is kept whole, or is what its steps made of the one before it.
  claim every index in 0..@entries.size { is_recoverable(@entries, index) }
  claim every entry in @entries { entry.time == entry.original.time }
  claim every later in 0..@entries.size {
    every earlier in 0..later { @entries[earlier].time <= @entries[later].time }
  }
  claim every later in 0..@entries.size {
    every earlier in 0..later { @entries[earlier].number < @entries[later].number }
  }
  // The pin is on the very frame that was pinned.
  claim if @pin is some(pin) {
    any entry in @entries {
      entry.number == pin.number and identical(pin.frame.value, entry.original)
    }
  }

// A frame that has been worked out, and where it is on the timeline.
pub data Cursor { index: Int, frame: Frame }

pub fn Timeline.new(first: Frame) -> Timeline {
  Timeline {
    entries: [
      Entry { number: 0, time: first.time, whole: Frozen.of(first), original: proof_only(first) },
    ],
    present: first,
  }
}

pub fn Timeline.last(self) -> Int { @entries.size - 1 }
pub fn Timeline.lasted(self, index: Int) -> Duration { @entries[index].lasted }

// Takes a step in the present. The steps between two of the screen's frames make one frame here.
pub fn Timeline.record(edit self, step: Step, is_present_drawn: Bool) {
  claim identical(@present, (old @present).after(step))
  claim old @last() <= @last() <= old @last() + 1 and @agrees_with(old self, @last())
  claim identical(@pin, old @pin) and @pin_index() == old @pin_index()
  claim if is_present_drawn {
    @last() == old @last() + 1 and @events_at(@last()) == @present.news
  }

  before = @present.time
  if is_present_drawn or @has_copy_of_present() {
    number = @entries[@last()].number + 1
    @entries.push(Entry { number, time: before, original: proof_only(@present) })
  }

  @present = @present.after(step)
  edit entry = @entries[@entries.size - 1]
  entry.steps.push(step)
  entry.events += @present.news
  entry.lasted += @present.time - before
  entry.time = @present.time
  entry.original = proof_only(@present)
  if entry.time / whole_every != before / whole_every { entry.whole = Frozen.of(@present) }
}

// A frame that's kept whole or pinned can take no more steps, or its copy would be out of date.
fn Timeline.has_copy_of_present(self) -> Bool {
  @entries[@last()].whole is not none or @pin_index() == @last()
}

// Makes the cursor's frame the present, and forgets all that came after it. That goes for a pinned
// frame too, or the timeline would tell two stories.
pub fn Timeline.cut_to(edit self, take cursor: Cursor) {
  proved require @holds(cursor)
  claim identical(@present, cursor.frame)
  claim @last() == cursor.index and @agrees_with(old self, cursor.index + 1)
  claim identical(@pin, if old @is_pin_after(cursor.index) { none } else { old @pin })
  claim if @pin is not none { @pin_index() == old @pin_index() }

  if @is_pin_after(cursor.index) { @pin = none }
  @entries.truncate(cursor.index + 1)
  @present = cursor.frame
}

pub fn Timeline.at_present(self) -> Cursor { Cursor { index: @last(), frame: @present } }

// Works out a frame, from the cursor if that's on the way, or else from the nearest whole one.
pub fn Timeline.seek(self, edit cursor: Cursor, index: Int) {
  proved require @holds(cursor)
  claim cursor.index == index and @holds(cursor)

  start = @whole_before(index)
  if not (start <= cursor.index <= index) {
    whole = @entries[start].whole else panic("the first frame is always whole")
    cursor = Cursor { index: start, frame: whole.value }
  }

  while cursor.index < index {
    cursor.index += 1
    cursor.frame = retraced(cursor.frame, @entries[cursor.index].steps)
  }
}

fn Timeline.whole_before(self, index: Int) -> Int {
  claim 0 <= result <= index < @entries.size and @entries[result].whole is not none
  claim every later in result + 1..=index { @entries[later].whole is none }

  var start = index
  while @entries[start].whole is none {
    invariant start <= index and every later in start + 1..=index { @entries[later].whole is none }

    start -= 1
  }

  start
}

fn retraced(take frame: Frame, steps: [Step]) -> Frame {
  claim leads_to(old frame, steps, result)

  for step in steps { frame = frame.after(step) }

  frame
}

// Whether the frame before this one is still here. If it isn't, this is the start or a break.
fn Timeline.is_continued(self, index: Int) -> Bool {
  index > 0 and @entries[index - 1].number + 1 == @entries[index].number
}

// The index of the first frame after each break.
pub fn Timeline.breaks(self) -> List<Int> {
  var found = List<Int>()
  for index in 1..@entries.size {
    if not @is_continued(index) { found.push(index) }
  }

  found
}

// What happens on the way to this frame. An event whose frame before has gone is off the timeline.
pub fn Timeline.events_at(self, index: Int) -> [Event] {
  if @is_continued(index) { @entries[index].events } else { [] }
}
