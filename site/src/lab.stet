// The page's experiment, and the clock that drives it.
import browser
import ./bench { Bench, Breath }
import ./detail
import ./film { Piece }
import ./frame { Action, Frame, Wait }
import ./grid { Place }
import ./hand
import ./hoops { Hoops, Side }
import ./noises
import ./pace
import ./player { Player }

pub var player = Player(Frame { bench: Bench.dipped(Hoops {}) })
pub var is_slow = false

// The bench in the frame that's shown, which may be in the past.
pub live bench = @player.shown().bench

// Someone who has asked for less motion gets a still picture of the open sleeve, until they act.
task start_still {
  if not Window.matches_media("(prefers-reduced-motion: reduce)") { return }
  var opened = copy @bench
  opened.move(1.5)
  @player = Player(
    Frame { bench: opened, density: detail.still_density(window.device_pixel_ratio) },
    is_paused: true,
  )
}

pub fn advance(real_seconds: F64, density: F64) {
  seconds = pace.bench_seconds(real_seconds, @bench.film, @is_slow)
  wait = Wait { seconds, watched: pace.watched(real_seconds), density }
  noises.follow_events(@player.advance(wait, @is_slow))
}

pub fn toggle_pause() { @player.toggle_pause() }
pub fn toggle_slow_motion() { @is_slow = not @is_slow }

pub fn go_to(index: Int) { @player.go_to(index) }
pub fn step(frames: Int) { @player.go_to(@player.index() + frames) }
pub fn replay_snap() { @player.replay_snap() }
pub fn back_to_now() { @player.back_to_now() }
pub fn go_on() { @player.go_on() }
pub fn toggle_pin() { @player.toggle_pin() }

pub fn dip() { act(:dip) }
pub fn set_gap(gap: F64) { aim(@bench.wanted.with_gap(gap)) }
pub fn set_radius(side: Side, radius: F64) { aim(@bench.wanted.with_radius(side, radius)) }
pub fn set_lids(are_on: Bool) { act(:set_lids(are_on)) }
pub fn pump(breath: Breath) { act(:pump(breath)) }

pub fn stir(piece: Piece, from: Place?, to: Place) {
  proved require hand.finger == :wet

  act(:stir(piece, from, to))
}

pub fn pop(piece: Piece, at: Place) {
  proved require hand.finger == :dry

  act(:pop(piece, at))
}

fn aim(wanted: Hoops) {
  if wanted != @bench.wanted { act(:aim(wanted)) }
}

fn act(action: Action) {
  // Whichever pointer or key does it, only a wet finger stirs the film, and only a dry one pops it.
  proved require if action is :stir(_, _, _) { hand.finger == :wet }
  proved require if action is :pop(_, _) { hand.finger == :dry }

  // An action ends a pause and forgets the later frames, so an aim has to be a new one.
  proved require if action is :aim(wanted) { wanted != @bench.wanted }

  noises.follow_events(@player.act(action))
}
