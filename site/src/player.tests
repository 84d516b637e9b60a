import ./grid { Place }
import ./hoops { Hoops }
import ./timeline { cursor_at, first_frame, small }

const pull = Action.aim(Hoops { ..small, gap: 60.0 })
const pop = Action.pop(:sleeve, Place {})

fn fresh() -> Player { Player(first_frame()) }

fn Player.watch(
  edit self,
  frames: Int,
  frame_time: Duration = 100ms,
  is_slow: Bool = false,
) -> List<Event> {
  var heard = List<Event>()
  for _ in 0..frames {
    heard += @advance(Wait { seconds: 0.05, watched: frame_time }, is_slow)
  }

  heard
}

test "the past plays at the pace at which it was watched, or a quarter of that, on any screen" {
  (frame_time, is_slow) = (each(10ms, 50ms, 200ms), each(false, true))
  var player = fresh()
  _ = player.watch(10, frame_time: 20ms) + player.watch(10, is_slow: true)
  player.go_to(0)
  player.toggle_pause()
  _ = player.watch(
    2400ms / frame_time / if is_slow { 1 } else { 4 },
    frame_time: frame_time,
    is_slow: is_slow,
  )
  expect player.index() == 14 and player.time_ago() == 600ms
}

test "a screen's jitter doesn't skip or repeat a frame" {
  var player = fresh()
  _ = player.watch(10, frame_time: 17ms)
  player.go_to(0)
  player.toggle_pause()
  for i in 1..10 {
    _ = player.watch(1, frame_time: if i % 2 == 0 { 19ms } else { 15ms })
    expect player.index() == i
  }
}

test "playing jumps the break and runs on into the live film, but a replay pauses" {
  var player = fresh()
  _ = player.watch(30) + player.act(pull) + player.watch(20)
  _ = player.act(:pop(:left_skin, Place {})) + player.act(:pop(:right_skin, Place {}))
  _ = player.watch(300) + player.act(:dip) + player.watch(1)
  present = copy player.timeline.present

  player.replay_snap()
  expect player.watch(30) == [:snapped] and not player.is_paused
  expect player.watch(9).is_empty() and player.is_paused
  expect player.timeline.breaks() == [player.index() + 1]

  player.toggle_pause()
  expect player.watch(player.timeline.last() - player.index()) == [:dipped]
  expect not player.is_looking_back() and not player.is_paused and player.shown() == present
  _ = player.watch(1)
  expect player.shown().time == present.time + 100ms
}

test "a replay of a snap that has only just happened pauses at the present" {
  var player = fresh()
  _ = player.act(pull)
  while player.watch(1).is_empty() {}
  present = copy player.timeline.present
  player.replay_snap()
  expect player.watch(50) == [:snapped] and player.is_paused and player.shown() == present
  expect player.time_ago() is none
}

test "what's done just before a pause is a frame of its own" {
  var player = fresh()
  _ = player.watch(2) + player.act(pop)
  player.toggle_pause()
  _ = player.watch(5)
  paused = copy player.shown()
  player.toggle_pause()
  _ = player.watch(1)
  player.go_to(3)
  expect player.timeline.last() == 4 and player.shown() == paused
}

test "pinning and unpinning in the middle of a replay leave it to play to its end" {
  var player = fresh()
  _ = player.watch(30) + player.act(pull) + player.watch(30)
  player.replay_snap()
  var untouched = copy player
  for _ in 0..35 {
    player.toggle_pin()
    expect player.watch(1) == untouched.watch(1)
    expect player.shown() == untouched.shown() and player.is_paused == untouched.is_paused
  }

  expect player.is_paused and player.time_ago() is not none
}

test "an old frame that has lost its pin can be seen until the film is live again" {
  var player = fresh()
  _ = player.watch(2)
  player.toggle_pin()
  pinned = copy player.shown()
  _ = player.act(pop) + player.watch(200)
  player.toggle_pause()
  player.go_to(0)
  player.toggle_pin()
  _ = player.watch(5)
  expect player.shown() == pinned and player.timeline.pin_index() is none

  player.back_to_now()
  _ = player.watch(5)
  expect player.timeline.breaks() == [1]
  player.toggle_pause()
  _ = player.watch(1)
  expect player.timeline.breaks().is_empty()
}

type Frames = Int where 1 <= it <= 12
type Move = watch(Frames) | pull | pop | dip | back(u8) | on | pause | now | go_on | pin | to_pin
type Moves = List<Move> where it.size <= 24

// The ticket's rules, on a plain list that keeps every frame whole and drops none for its age. Each
// action is followed by a frame, and each frame lasts a second.
type Model {
  story: List<(Frame, List<Event>)>,
  at: Int = 0,
  is_paused: Bool = false,
  left_paused: Bool? = none,
  pin: Int? = none,
}

fn Model.go_to(edit self, at: Int) {
  (@left_paused, @is_paused, @at) = (@left_paused else @is_paused, true, at)
}

fn Model.go_on(edit self) {
  @story.truncate(@at + 1)
  if @pin is some(pinned) and pinned >= @story.size { @pin = none }
  (@left_paused, @is_paused) = (none, false)
}

const second = Wait { seconds: 0.05, watched: 1s }

fn Model.watch(edit self, action: Action?) -> List<Event> {
  if action is not none { @go_on() }
  if @is_paused { return [] }
  if @left_paused is none {
    var frame = copy @story[@at].0, events = List<Event>()
    if action is some(done) {
      frame = frame.after(:act(done))
      events += frame.news
    }

    frame = frame.after(:wait(second))
    @story.push((frame, events + frame.news))
  }

  is_moving = @at < @story.size - 1
  if is_moving { @at += 1 }
  if @at == @story.size - 1 { @left_paused = none }
  if is_moving { @story[@at].1 } else { [] }
}

test "whatever is done, the player shows, marks and sounds what a list of every frame would" (
  moves: Moves,
) {
  set_time_limit(120s)
  var player = fresh()
  var model = Model { story: [(player.shown(), [])] }
  for move in moves {
    match move {
      :watch(frames) => for _ in 0..frames {
        // The model has no breaks to jump.
        if player.timeline.breaks().has(player.index() + 1) { break }
        expect player.advance(second, false) == model.watch(none)
      }
      :pull | :pop | :dip => {
        action = if move == :pull { pull } else if move == :pop { pop } else { Action.dip }
        expect player.act(action) + player.advance(second, false) == model.watch(action)
      }
      :back(_) | :on => {
        by = if move is :back(frames) { -Int(frames) } else { 1 }
        player.go_to(player.index() + by)
        is_plain = player.index() > 0 and player.timeline.breaks().is_empty()
        model.go_to(
          if is_plain { min(model.at + by, model.story.size - 1) } else { player.shown().time / 1s }
        )
      }
      :pause => {
        player.toggle_pause()
        model.is_paused = not model.is_paused
      }
      :now => {
        player.back_to_now()
        model.is_paused = model.left_paused.take() else model.is_paused
        model.at = model.story.size - 1
      }
      :go_on => {
        player.go_on()
        model.go_on()
      }
      :pin => {
        player.toggle_pin()
        model.pin = if model.pin == model.at { none } else { model.at }
      }
      :to_pin => if (player.timeline.pin_index(), model.pin) is (some(index), some(at)) {
        player.go_to(index)
        model.go_to(at)
      }
    }

    expect player.shown() == model.story[model.at].0 and player.is_paused == model.is_paused
    expect player.timeline.present == model.story[model.story.size - 1].0
    pinned = player.timeline.pin_index().map(index => cursor_at(player.timeline, index).frame)
    expect pinned == model.pin.map(at => model.story[at].0)
    expect player.is_at_pin() == (model.pin == model.at)
    for mark in player.timeline.marks() {
      at = cursor_at(player.timeline, mark.index).frame.time / 1s
      match mark.subject {
        :event(event) => expect model.story[at + 1].1.has(event)
        :pin => expect model.pin == at
      }
    }
  }
}
