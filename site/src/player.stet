// Which frame of the timeline is shown, and whether it's running.
import ./bench { Event }
import ./frame { Action, Frame, Wait }
import ./pace
import ./timeline { Cursor, Timeline }

// A look back. `spare` is time that has passed and hasn't been played, and a replay pauses at
// `stop`.
data Visit { cursor: Cursor, was_paused: Bool, spare: Duration = 0s, stop: Int? = none }

// `is_present_drawn` is false from when something's done to the bench until the screen's next
// frame.
pub type Player {
  pub readonly timeline: Timeline,
  pub readonly is_paused: Bool,
  visit: Visit? = none,
  is_present_drawn: Bool = true,
}
  // A frame that's seen again is exactly as it was.
  claim if @visit is some(visit) { @timeline.holds(visit.cursor) }
  // Looking back never changes the present, or any other frame.
  claim every method except [go_on, act, advance, toggle_pin] {
    identical(@timeline, old @timeline)
  }
  // The pinned frame stays, however much time passes.
  claim every method except [go_on, act, toggle_pin] {
    identical(@timeline.pinned_frame(), old @timeline.pinned_frame())
  }

pub fn Player.new(first: Frame, is_paused: Bool = false) -> Player {
  Player { timeline: Timeline(first), is_paused }
}

pub fn Player.shown(self) -> read Frame {
  if @visit is some(visit) { visit.cursor.frame } else { @timeline.present }
}

pub fn Player.index(self) -> Int { @visit?.cursor.index else @timeline.last() }

// A look back goes on even at the timeline's last frame, so that it can still end as it began.
pub fn Player.is_looking_back(self) -> Bool { @visit is not none }

pub fn Player.is_live(self) -> Bool { @visit is none and not @is_paused }

pub fn Player.is_at_pin(self) -> Bool { @timeline.pin_index() == @index() }

// Going on from here would forget the pinned frame.
pub fn Player.is_before_pin(self) -> Bool { @timeline.is_pin_after(@index()) }

// It's none at the present.
pub fn Player.time_ago(self) -> Duration? {
  if @index() == @timeline.last() { none } else { @timeline.present.time - @shown().time }
}

// An index that's past either end means that end.
pub fn Player.go_to(edit self, index: Int) {
  claim @is_paused and @index() == index.clamp(0, @timeline.last())
  claim if @timeline.pin_index() == index { identical(@timeline.pinned_frame(), some(@shown())) }

  was_paused = @visit?.was_paused else @is_paused
  var cursor = @visit.take()?.cursor else @timeline.at_present()
  @timeline.seek(edit cursor, index.clamp(0, @timeline.last()))
  @visit = Visit { cursor, was_paused }
  @is_paused = true
}

pub fn Player.back_to_now(edit self) {
  claim identical(@shown(), @timeline.present)

  if @visit.take() is some(visit) { @is_paused = visit.was_paused }
}

// Pausing a replay ends it, so going on plays through to the live film.
pub fn Player.toggle_pause(edit self) {
  @is_paused = not @is_paused
  if edit @visit is some(visit) { visit.stop = none }
}

pub fn Player.replay_snap(edit self) {
  (first, last) = @timeline.snap_stretch() else return
  @go_to(first)
  if edit @visit is some(visit) { visit.stop = last }
  @is_paused = false
}

// Moves the pin to the frame that's shown, or takes it out if it's there already.
pub fn Player.toggle_pin(edit self) {
  claim if old @timeline.pin_index() == old @index() {
    @timeline.pin_index() is none
  } else {
    @timeline.pin_index() == @index() and identical(@timeline.pinned_frame(), some(old @shown()))
  }

  // It changes no frame, nor which is shown, nor whether it's running.
  claim identical(self, Player { ..old self, timeline: @timeline })
  claim identical(@shown(), old @shown()) and identical(@timeline.present, old @timeline.present)
  claim @timeline.last() == old @timeline.last()
    and @timeline.agrees_with(old @timeline, @timeline.last() + 1)

  if @is_at_pin() {
    @timeline.unpin()
  } else {
    @timeline.pin_at(@visit?.cursor else @timeline.at_present())
  }
}

// Only going on from an earlier frame can take the pin away, and that always does.
spec fn Player.keeps_pin_unless_later(self, before: Player) -> Bool {
  if before.timeline.pin_index() is some(pinned) and pinned <= before.index() {
    @timeline.pin_index() == pinned
      and identical(@timeline.pinned_frame(), before.timeline.pinned_frame())
  } else {
    @timeline.pin_index() is none
  }
}

// Makes the frame that's shown the present, and lets it run.
pub fn Player.go_on(edit self) {
  claim @is_live() and identical(@timeline.present, old @shown())
  claim @timeline.last() == old @index() and @timeline.agrees_with(old @timeline, old @index() + 1)
  claim @keeps_pin_unless_later(old self)

  if @visit.take() is some(visit) {
    @timeline.cut_to(visit.cursor)
    @is_present_drawn = true
  }

  @is_paused = false
}

// Whatever is done to the bench ends a pause, or it would seem to have done nothing. This and
// `advance` return the events to be heard.
pub fn Player.act(edit self, action: Action) -> List<Event> {
  // It acts on the frame that's shown, and nothing that came after that is left.
  claim @is_live() and identical(@timeline.present, (old @shown()).after(:act(action)))
  claim old @index() <= @timeline.last() <= old @index() + 1
  claim @timeline.agrees_with(old @timeline, @timeline.last())
  claim result == @timeline.present.news and @keeps_pin_unless_later(old self)

  @go_on()
  @timeline.record(:act(action), @is_present_drawn)
  @is_present_drawn = false
  @timeline.present.news
}

// Lets one of the screen's frames pass.
pub fn Player.advance(edit self, wait: Wait, is_slow: Bool) -> List<Event> {
  // Unless the film is live, the present waits, and only the events that are played through sound.
  claim if not (old self).is_live() {
    identical(@timeline, old @timeline)
      and result == @timeline.events_between(old @index(), @index())
  }

  claim before Timeline.record(_, step, _) { step is :wait(_) }

  is_present_drawn = replace(edit @is_present_drawn, true)

  // A browser with a coarse clock can give two frames the same time.
  if @is_paused or wait.watched <= 0s { return [] }
  if @visit is not none { return @play(pace.played(wait.watched, is_slow)) }

  @timeline.record(:wait(wait), is_present_drawn)
  @timeline.drop_old()
  @timeline.present.news
}

fn Player.play(edit self, time: Duration) -> List<Event> {
  claim identical(@timeline, old @timeline)
    and result == @timeline.events_between(old @index(), @index())

  edit visit = @visit else return []
  end = visit.stop else @timeline.last()
  var index = visit.cursor.index, heard = List<Event>()
  visit.spare += time

  // Going to the nearest frame keeps a screen's jitter from skipping one and repeating the next.
  while index < end and visit.spare * 2 > @timeline.lasted(index + 1) {
    // What's been heard is just the events in the frames that have been passed so far.
    invariant visit.cursor.index <= index <= @timeline.last()
    invariant heard == @timeline.events_between(visit.cursor.index, index)

    index += 1
    visit.spare -= @timeline.lasted(index)
    heard.extend(@timeline.events_at(index))
  }

  @timeline.seek(edit visit.cursor, index)

  // Plain playing runs on into the live film, but a replay ends in a pause.
  if index == end {
    if visit.stop is none {
      @visit = none
    } else {
      visit.stop = none
      @is_paused = true
    }
  }

  prove @index() == index and heard == (old @timeline).events_between(old @index(), index)
  heard
}
