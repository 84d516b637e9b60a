// The page's experiment, and the clock that drives it.
import ./bench { Bench, Breath }
import ./film { Piece }
import ./frame { Action, Frame }
import ./grid { Place }
import ./hand
import ./hoops { Hoops, Side }
import ./noises
import ./pace

pub var frame = Frame { bench: Bench.dipped(Hoops {}) }
pub var is_paused = false
pub var is_slow = false

pub live bench = @frame.bench

// Someone who has asked for less motion gets a still picture of the open sleeve, until they act.
task start_still {
  if not Window.matches_media("(prefers-reduced-motion: reduce)") { return }
  @frame.bench.move(1.5)
  @is_paused = true
}

pub fn advance(real_seconds: F64) {
  if not @is_paused {
    @frame = @frame.after(:wait(pace.wait_of(real_seconds, @bench.film, @is_slow)))
    noises.follow_events(@frame.news)
  }
}

pub fn toggle_pause() { @is_paused = not @is_paused }
pub fn toggle_slow_motion() { @is_slow = not @is_slow }

pub fn dip() { act(:dip) }
pub fn set_gap(gap: F64) { act(:aim(@bench.wanted.with_gap(gap))) }
pub fn set_radius(side: Side, radius: F64) { act(:aim(@bench.wanted.with_radius(side, radius))) }
pub fn set_lids(are_on: Bool) { act(:set_lids(are_on)) }
pub fn pump(breath: Breath) { act(:pump(breath)) }

pub fn stir(piece: Piece, from: Place?, to: Place) {
  proved require hand.finger == :wet

  act(:stir(piece, from, to))
}

pub fn pop(piece: Piece, at: Place) {
  proved require hand.finger == :dry

  act(:pop(piece, at))
}

// Whatever is done to the bench ends a pause, or it would seem to have done nothing.
fn act(action: Action) {
  // Whichever pointer or key does it, only a wet finger stirs the film, and only a dry one pops it.
  proved require if action is :stir(_, _, _) { hand.finger == :wet }
  proved require if action is :pop(_, _) { hand.finger == :dry }

  @frame = @frame.after(:act(action))
  noises.follow_events(@frame.news)
  @is_paused = false
}
