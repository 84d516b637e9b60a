import ./bench { Bench }
import ./frame { Action, Wait }
import ./grid { Place }
import ./hoops { Hoops }

// Hoops of 40 mm, which snap soon after they're pulled.
pub const small = Hoops { left: 20.0, right: 20.0 }

pub fn first_frame() -> Frame { Frame { bench: Bench.dipped(small) } }

fn fresh() -> Timeline { Timeline(first_frame()) }

fn Timeline.act(edit self, action: Action) { @record(:act(action), true) }

fn Timeline.watch(edit self, time: Duration, frame_time: Duration = 100ms) {
  for _ in 0..time / frame_time {
    @record(:wait(Wait { seconds: 0.05, watched: frame_time }), true)
    @drop_old()
  }
}

// Returns the time of the snap.
fn Timeline.snap(edit self) -> Duration {
  @act(:aim(small.with_gap(60.0)))
  while @present.bench.film.has(:sleeve) { @watch(100ms) }
  @present.time
}

// Bare hoops make a long wait quick to test.
fn Timeline.clear(edit self) {
  @act(:pop(:sleeve, Place {}))
  @act(:pop(:left_skin, Place {}))
  @act(:pop(:right_skin, Place {}))
}

pub fn cursor_at(timeline: Timeline, index: Int) -> Cursor {
  var cursor = timeline.at_present()
  timeline.seek(edit cursor, index)
  cursor
}

fn Timeline.time_at(self, index: Int) -> Duration { @entries[index].time }

fn Timeline.events(self) -> List<Event> {
  @marks().filter_map(mark => if mark.subject is :event(event) { event } else { none })
}

test "each frame comes back as it was, going either way" {
  var timeline = fresh()
  var seen: List<Frame> = [timeline.present]
  for action in [
    Action.stir(:sleeve, none, Place.of(40, 70)),
    :pump(:puff),
    :pop(:sleeve, Place {}),
  ] {
    timeline.act(action)
    for i in 0..5 {
      timeline.record(:wait(Wait { seconds: 0.02, watched: 40ms }), i > 0)
      seen.push(timeline.present)
    }
  }

  expect timeline.last() == 15 and timeline.entries.count(entry => entry.whole is not none) == 5
  var cursor = timeline.at_present()
  for index in List.filled_by(31, i => (15 - i).abs()) {
    timeline.seek(edit cursor, index)
    expect cursor.index == index and cursor.frame == seen[index]
  }
}

test "it holds every frame of the last 15 seconds and little more, at any frame rate" {
  frame_time = each(4ms, 16667us, 250ms)
  var timeline = fresh()
  timeline.clear()
  timeline.watch(20s, frame_time: frame_time)
  span = timeline.present.time - timeline.time_at(0)
  expect 15s < span <= 15150ms + frame_time and timeline.last() == span / frame_time
  expect timeline.entries.count(entry => entry.whole is not none) <= 102
  expect timeline.breaks().is_empty() and timeline.marks().is_empty()
}

test "an old snap stays beyond a break, until there's a later one" {
  set_time_limit(120s)
  var timeline = fresh()
  timeline.watch(3s)
  time = timeline.snap()
  timeline.watch(1100ms)
  timeline.clear()
  timeline.watch(40s)
  (first, last) = timeline.snap_stretch() else panic("the snap has gone")
  expect timeline.time_at(first) == time - 2100ms and timeline.time_at(last) == time + 1s
  expect first <= 1 and timeline.breaks() == [last + 1] and timeline.events() == [:snapped]

  before = timeline.marks()[0].index
  expect cursor_at(timeline, before).frame.bench.film.has(:sleeve)
  expect cursor_at(timeline, before + 1).frame.bench.latest == :snapped

  timeline.act(:dip)
  _ = timeline.snap()
  expect timeline.breaks().is_empty() and timeline.events() == [:dipped, :snapped]
}

test "cutting off a snap makes the one before it the latest" {
  var timeline = fresh()
  time = timeline.snap()
  timeline.watch(1s)
  timeline.act(:dip)
  _ = timeline.snap()
  timeline.cut_to(cursor_at(timeline, timeline.marks()[2].index))
  expect timeline.events() == [:snapped, :dipped] and timeline.present.bench.film.has(:sleeve)

  timeline.clear()
  timeline.watch(20s)
  expect timeline.snap_stretch().map(((_, last)) => timeline.time_at(last)) == time + 1s
}

test "events that share a frame each have a mark" {
  var timeline = fresh()
  timeline.act(:dip)
  timeline.record(:act(:dip), false)
  [one, other] = timeline.marks() else panic("there aren't two marks")
  expect timeline.last() == 1 and (one.index, other.index) == (0, 0) and one.id != other.id
}

fn Timeline.pin_frame(edit self, index: Int) -> Frame {
  cursor = cursor_at(self, index)
  @pin_at(cursor)
  cursor.frame
}

fn Timeline.at_pin(self) -> Frame {
  cursor_at(self, @pin_index() else panic("there's no pin")).frame
}

fn Timeline.whole_count(self) -> Int { @entries.count(entry => entry.whole is not none) }

test "a pinned frame stays by itself however old it gets, and goes once it has lost its pin" {
  var timeline = fresh()
  timeline.watch(300ms, frame_time: 50ms)

  // Frames 0, 3 and 6 are kept whole, and 6 is the present.
  pinned = timeline.pin_frame(each(0..=6))
  timeline.clear()
  for _ in 0..400 {
    timeline.watch(50ms, frame_time: 50ms)
    expect timeline.at_pin() == pinned and timeline.breaks().size <= 1
  }

  expect timeline.pin_index() == 0 and timeline.breaks() == [1]
  timeline.unpin()
  expect cursor_at(timeline, 0).frame == pinned
  timeline.watch(100ms)
  expect timeline.breaks().is_empty() and timeline.time_at(0) > 5s
}

test "a pin keeps its place before, in or after an old snap's stretch, and outlasts that" {
  set_time_limit(120s)
  (offset, breaks) = each((-25, 2), (-10, 1), (-1, 1), (0, 1), (10, 1), (11, 1), (12, 2))
  var timeline = fresh()
  timeline.watch(3s)
  time = timeline.snap()
  snap_index = timeline.last()
  timeline.watch(1200ms)
  pinned = timeline.pin_frame(snap_index + offset)
  timeline.clear()
  timeline.watch(20s)
  (first, last) = timeline.snap_stretch() else panic("the snap has gone")
  expect timeline.time_at(first) == time - 2100ms and timeline.time_at(last) == time + 1s
  expect timeline.at_pin() == pinned and timeline.breaks().size == breaks

  timeline.act(:dip)
  _ = timeline.snap()
  expect timeline.at_pin() == pinned and timeline.pin_index() == 0 and timeline.breaks() == [1]
  expect timeline.events() == [:dipped, :snapped]
}

test "no later step becomes part of a frame that's pinned before it's seen" {
  var timeline = fresh()
  timeline.act(:pump(:puff))
  pinned = timeline.pin_frame(1)
  timeline.record(:act(:pop(:sleeve, Place {})), false)
  expect timeline.last() == 2 and timeline.at_pin() == pinned
}

test "a cut keeps the pin unless it forgets the pinned frame" {
  (index, expected) = each((2, none), (3, some(3)), (4, some(3)))
  var timeline = fresh()
  timeline.watch(500ms)
  _ = timeline.pin_frame(3)
  timeline.cut_to(cursor_at(timeline, index))
  timeline.watch(500ms)
  expect timeline.pin_index() == expected
}

test "pinning one frame after another keeps no more of them whole" {
  var timeline = fresh()
  timeline.clear()
  for _ in 0..1000 {
    timeline.watch(20ms, frame_time: 20ms)
    _ = timeline.pin_frame(timeline.last())
  }

  expect timeline.whole_count() <= 102 and timeline.breaks().is_empty()
}

test "the pin's mark comes after the event that leads to its frame, and before the next" {
  var timeline = fresh()
  timeline.act(:dip)
  _ = timeline.pin_frame(1)
  timeline.act(:dip)
  marks = timeline.marks()
  expect marks.map(mark => mark.subject) == [:event(:dipped), :pin, :event(:dipped)]
  expect marks.map(mark => mark.index) == [0, 1, 1] and Set.of(marks.map(mark => mark.id)).size == 3
}
