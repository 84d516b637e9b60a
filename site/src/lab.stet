// The page's experiment, and the clock that drives it.
import ./bench { Bench, Breath }
import ./film { Piece }
import ./grid { Place }
import ./hoops { Hoops, Side }

// A hidden tab gets no frames, so a long wait counts as a short one.
const longest_frame = 0.05

pub var bench = Bench.dipped(Hoops {})

pub fn advance(seconds: F64) { @bench.advance(min(seconds, longest_frame)) }

pub fn dip() { @bench = Bench.dipped(@bench.wanted) }
pub fn set_gap(gap: F64) { @bench.aim(@bench.wanted.with_gap(gap)) }
pub fn set_radius(side: Side, radius: F64) { @bench.aim(@bench.wanted.with_radius(side, radius)) }
pub fn set_lids(are_on: Bool) { @bench.set_lids(are_on) }
pub fn pump(breath: Breath) { @bench.pump(breath) }
pub fn stir(piece: Piece, from: Place?, to: Place) { @bench.stir(piece, from, to) }
pub fn pop(piece: Piece, at: Place) { @bench.pop(piece, at: at) }
