// The page's experiment, and the clock that drives it.
import ./bench { Bench }
import ./hoops { Hoops }

// A hidden tab gets no frames, so a long wait counts as a short one.
const longest_frame = 0.05

pub var bench = Bench.dipped(Hoops {})

pub fn advance(seconds: F64) { @bench.advance(min(seconds, longest_frame)) }
