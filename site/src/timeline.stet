// The frames that can be seen again, of which the last is the present. A frame takes up to 600 KB,
// so only a few are kept whole. The others are worked out from those, by taking the same steps.
import ./bench { Event }
import ./frame { Frame, Step }

const recent = 15s
const before_snap = 2s
const after_snap = 1s

// One frame in this much time is kept whole, whatever the screen's rate. That makes about 125 of
// them, or 75 MB. A longer time would make the picture lag behind the slider.
const whole_every = 150ms

// A frame's `number` stays the same as older ones go, unlike its index. `steps` lead to it from the
// frame before, take `lasted` to watch, and bring about `events`. `seen` is the frame as it was
// in the present, which only the claims keep.
data Entry {
  number: Int,
  time: Duration,
  lasted: Duration = 0s,
  steps: List<Step> = [],
  events: List<Event> = [],
  whole: Frozen<Frame>? = none,
  seen: ProofOnly<Frame>,
}

// The pin has its own copy of its frame, for when the frames that it's worked out from go.
data Pin { index: Int, frame: Frozen<Frame> }

pub type Timeline { entries: List<Entry>, pub readonly present: Frame, pin: Pin? = none }
  claim @entries.size > 0 and identical(@entries[@entries.size - 1].seen, @present)
  // It's one story: each frame is kept whole, or is what its steps made of the one before it.
  claim every index in 0..@entries.size { is_recoverable(@entries, index) }
  claim every entry in @entries { entry.time == entry.seen.time }
  claim every later in 0..@entries.size {
    every earlier in 0..later { @entries[earlier].time <= @entries[later].time }
  }
  // The pin is on the very frame that was pinned.
  claim if @pin is some(pin) {
    0 <= pin.index < @entries.size and identical(pin.frame.value, @entries[pin.index].seen)
  }

spec fn is_recoverable(entries: [Entry], index: Int) -> Bool {
  entry = entries[index]
  if entry.whole is some(whole) {
    identical(whole.value, entry.seen)
  } else {
    index > 0 and leads_to(entries[index - 1].seen, entry.steps, entry.seen)
  }
}

spec fn leads_to(from: Frame, steps: [Step], to: Frame) -> Bool {
  replayed(from, steps) is some(end) and identical(end, to)
}

spec fn replayed(from: Frame, steps: [Step]) -> Frame? {
  last = steps.last() else return from
  stepped(try replayed(from, steps[..steps.size - 1]), last)
}

fn stepped(frame: Frame, step: Step) -> Frame? { frame.after(step) }

// The cursor has exactly the frame that was watched there.
pub spec fn Timeline.holds(self, cursor: Cursor) -> Bool {
  0 <= cursor.index < @entries.size and identical(cursor.frame, @entries[cursor.index].seen)
}

// A frame that has been worked out, and where it is on the timeline.
pub data Cursor { index: Int, frame: Frame }

pub type Subject = event(Event) | pin

// `id` stays the same as older frames go. `index` is that of the last frame before an event, or of
// the pinned frame itself.
pub data Mark { key id: (Int, Int), subject: Subject, index: Int }

// It has the frames that `other` has before `end`, just as they are there, with their events.
pub spec fn Timeline.agrees_with(self, other: Timeline, end: Int) -> Bool {
  end <= @entries.size
    and end <= other.entries.size
    and every index in 0..end { identical(@entries[index], other.entries[index]) }
}

// It has this frame and its events, whether or not it keeps the frame whole.
spec fn Timeline.has(self, entry: Entry) -> Bool {
  any held in @entries {
    identical(Entry { ..held, whole: none }, Entry { ..entry, whole: none })
  }
}

pub spec fn Timeline.pinned_frame(self) -> Frame? {
  if @pin is some(pin) { pin.frame.value } else { none }
}

spec fn Timeline.is_latest_snap(self, index: Int) -> Bool {
  @events_at(index).has(:snapped)
    and every later in index + 1..@entries.size { not @events_at(later).has(:snapped) }
}

pub fn Timeline.new(first: Frame) -> Timeline {
  Timeline {
    entries: [
      Entry { number: 0, time: first.time, whole: Frozen.of(first), seen: proof_only(first) },
    ],
    present: first,
  }
}

pub fn Timeline.last(self) -> Int { @entries.size - 1 }
pub fn Timeline.lasted(self, index: Int) -> Duration { @entries[index].lasted }
pub fn Timeline.pin_index(self) -> Int? { @pin?.index }

pub fn Timeline.is_pin_after(self, index: Int) -> Bool { @pin is some(pin) and pin.index > index }

pub fn Timeline.pin_at(edit self, take cursor: Cursor) {
  proved require @holds(cursor)
  claim @pin_index() == cursor.index and identical(@pinned_frame(), some(cursor.frame))
  claim identical(self, Timeline { ..old self, pin: @pin })

  @pin = Pin { index: cursor.index, frame: Frozen.of(cursor.frame) }
}

pub fn Timeline.unpin(edit self) {
  claim identical(self, Timeline { ..old self, pin: none })

  @pin = none
}

// Takes a step in the present. If nobody has seen or pinned the last frame yet, the step is part of
// that one.
pub fn Timeline.record(edit self, step: Step, is_new_frame: Bool) {
  claim identical(@present, (old @present).after(step))
  claim old @last() <= @last() <= old @last() + 1 and @agrees_with(old self, @last())
  claim identical(@pin, old @pin)
  claim if is_new_frame {
    @last() == old @last() + 1 and @events_at(@last()) == @present.news
  }

  (before, number) = (@present.time, @entries[@last()].number + 1)
  if is_new_frame or @entries[@last()].whole is not none or @pin_index() == @last() {
    @entries.push(Entry { number, time: before, seen: proof_only(@present) })
  }

  @present = @present.after(step)
  edit entry = @entries[@entries.size - 1]
  entry.steps.push(step)
  entry.events += @present.news
  entry.lasted += @present.time - before
  entry.time = @present.time
  entry.seen = proof_only(@present)
  if entry.time / whole_every != before / whole_every { entry.whole = Frozen.of(@present) }
}

// Drops the frames that aren't recent or part of the latest snap, and that those don't build on.
// The pinned frame stays too.
pub fn Timeline.drop_old(edit self) {
  claim identical(@present, old @present) and identical(@pinned_frame(), old @pinned_frame())
  claim every entry in @entries { (old self).has(entry) }

  // These have their own copy of the times, so that a slip in the code's can't move them.
  claim every entry in old @entries {
    if entry.time >= @present.time - 15s { @has(entry) }
  }

  claim every index, snap in old @entries {
    if (old self).is_latest_snap(index) {
      every entry in old @entries {
        if snap.time - 2s <= entry.time <= snap.time + 1s { @has(entry) }
      }
    }
  }

  kept = @whole_before(@shown_at(@present.time - recent))
  (first, last) = @snap_stretch() else (kept, kept)
  start = min(@whole_before(first), kept)
  if last < kept { @drop_unpinned(last + 1, kept) }
  @drop_unpinned(0, start)

  // This is where the recent frames and the snap's are now.
  prove every index, entry in old @entries {
    if index >= kept { identical(@entries[index - (old @last() - @last())], entry) }
  }

  prove every index, entry in old @entries {
    if start <= index <= last and index < kept {
      identical(@entries[index - start + (old self).pins_before(start)], entry)
    }
  }
}

// Drops the frames from `from` up to `to`, except for a pinned one, which then has to stand alone.
fn Timeline.drop_unpinned(edit self, from: Int, to: Int) {
  proved require 0 <= from <= to < @entries.size and @entries[to].whole is not none

  if edit @pin is some(pin) and from <= pin.index < to {
    @entries[pin.index].whole = pin.frame
    @entries.remove_range(pin.index + 1, to)
    @entries.remove_range(from, pin.index)
    pin.index = from
  } else {
    @entries.remove_range(from, to)
    if edit @pin is some(pin) and pin.index >= to { pin.index -= to - from }
  }
}

// Makes the cursor's frame the present, and forgets all that came after it. That goes for a pinned
// frame too, or the timeline would tell two stories.
pub fn Timeline.cut_to(edit self, take cursor: Cursor) {
  proved require @holds(cursor)
  claim identical(@present, cursor.frame)
  claim @last() == cursor.index and @agrees_with(old self, cursor.index + 1)
  claim identical(@pin, if old @is_pin_after(cursor.index) { none } else { old @pin })

  if @is_pin_after(cursor.index) { @pin = none }
  @entries.truncate(cursor.index + 1)
  @present = cursor.frame
}

pub fn Timeline.at_present(self) -> Cursor { Cursor { index: @last(), frame: @present } }

// Works out a frame, from the cursor if that's on the way, or else from the nearest whole one.
pub fn Timeline.seek(self, edit cursor: Cursor, index: Int) {
  proved require @holds(cursor)
  claim cursor.index == index and @holds(cursor)

  start = @whole_before(index)
  if not (start <= cursor.index <= index) {
    whole = @entries[start].whole else panic("the first frame is always whole")
    cursor = Cursor { index: start, frame: whole.value }
  }

  while cursor.index < index {
    cursor.index += 1
    cursor.frame = retraced(cursor.frame, @entries[cursor.index].steps)
  }
}

fn retraced(take frame: Frame, steps: [Step]) -> Frame {
  claim leads_to(old frame, steps, result)

  for step in steps { frame = frame.after(step) }

  frame
}

// Whether the frame before this one is still here. If it isn't, this is the start or a break.
fn Timeline.is_continued(self, index: Int) -> Bool {
  index > 0 and @entries[index - 1].number + 1 == @entries[index].number
}

// The index of the first frame after each break.
pub fn Timeline.breaks(self) -> List<Int> {
  var found = List<Int>()
  for index in 1..@entries.size {
    if not @is_continued(index) { found.push(index) }
  }

  found
}

// What happens on the way to this frame. An event whose frame before has gone is off the timeline.
pub fn Timeline.events_at(self, index: Int) -> [Event] {
  if @is_continued(index) { @entries[index].events } else { [] }
}

// What happens on the way from one frame to a later one.
pub spec fn Timeline.events_between(self, from: Int, to: Int) -> [Event] {
  if 0 <= from < to <= @last() { @events_between(from, to - 1) + @events_at(to) } else { [] }
}

spec fn Timeline.events_before(self, end: Int) -> Int {
  range_list(0, end).sum(index => @events_at(index).size)
}

spec fn Timeline.pins_before(self, end: Int) -> Int {
  if @pin is some(pin) and pin.index < end { 1 } else { 0 }
}

pub fn Timeline.marks(self) -> List<Mark> {
  // Each mark leads to the pinned frame, or the last one before an event that's on the timeline.
  claim every mark in result {
    match mark.subject {
      :event(event) => 0 <= mark.index < @last() and @events_at(mark.index + 1).has(event)
      :pin => @pin_index() == mark.index
    }
  }

  // The pin has one mark, and so does each event.
  spec pins = if @pin is none { 0 } else { 1 }
  claim result.count(mark => mark.subject == :pin) == pins
  claim result.size == pins + @events_before(@entries.size)

  var found = List<Mark>()
  for index, entry in @entries {
    invariant found.size == @pins_before(index) + @events_before(index)

    for order, event in @events_at(index) {
      invariant found.count(mark => mark.subject == :pin) == @pins_before(index)
      invariant found.size == @pins_before(index) + @events_before(index) + order

      found.push(Mark { id: (entry.number, order), subject: :event(event), index: index - 1 })
    }

    if @pin_index() == index {
      found.push(Mark { id: (entry.number, -1), subject: :pin, index })
    }
  }

  found
}

// The first and last frames of the latest snap's stretch.
pub fn Timeline.snap_stretch(self) -> (Int, Int)? {
  claim (result is none) == every index in 0..@entries.size { not @events_at(index).has(:snapped) }
  claim if result is some((first, last)) { 0 <= first <= last < @entries.size }
  claim every index, snap in @entries {
    if @is_latest_snap(index) and result is some((first, last)) {
      every other, entry in @entries {
        if snap.time - 2s <= entry.time <= snap.time + 1s { first <= other <= last }
      }
    }
  }

  for index in reverse 0..@entries.size {
    if not @events_at(index).has(:snapped) { continue }
    time = @entries[index].time
    end = @entries.partition_point(entry => entry.time <= time + after_snap)
    return (@shown_at(time - before_snap), end - 1)
  }

  none
}

// The frame that was on the screen as this time came, or if that has gone, the next that's left.
fn Timeline.shown_at(self, time: Duration) -> Int {
  next = @entries.partition_point(entry => entry.time < time)
  if @is_continued(next) { next - 1 } else { next }
}

fn Timeline.whole_before(self, index: Int) -> Int {
  claim 0 <= result <= index < @entries.size and @entries[result].whole is not none
  claim every later in result + 1..=index { @entries[later].whole is none }

  var start = index
  while @entries[start].whole is none {
    invariant start <= index and every later in start + 1..=index { @entries[later].whole is none }

    start -= 1
  }

  start
}
