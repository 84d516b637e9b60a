// The two hoops, which face each other on one axis. Lengths are in millimeters everywhere, and x
// runs along that axis from the point halfway between them.

// At the least gap, the wet wires touch.
pub const least_gap = 8.0
pub const most_gap = 160.0
pub const least_radius = 20.0
pub const most_radius = 60.0

// A hoop covers this many times its remaining distance in a second, up to its top speed.
const eagerness = 9.0
const top_speed = 140.0
const least_speed = 2.0

pub type Gap = F64 where least_gap <= it <= most_gap
pub type Radius = F64 where least_radius <= it <= most_radius

pub table Side | label: Str | sign: F64 {
  left         | "Left"     | -1.0
  right        | "Right"    | 1.0
}

pub data Hoops { gap: Gap = least_gap, left: Radius = 50.0, right: Radius = 50.0 }

pub fn Hoops.radius(self, side: Side) -> Radius {
  match side {
    :left => @left
    :right => @right
  }
}

pub fn Hoops.x(self, side: Side) -> F64 {
  claim result == if side == :left { -@gap / 2.0 } else { @gap / 2.0 }

  side.sign * @gap / 2.0
}

pub fn Hoops.are_touching(self) -> Bool { @gap == least_gap }

// A hand can pull past the end of the rail, and the hoops stop there.
pub fn within_rail(gap: F64) -> Gap { gap.clamp(least_gap, most_gap) }

pub fn Hoops.with_gap(self, gap: F64) -> Hoops { Hoops { ..self, gap: within_rail(gap) } }

pub fn Hoops.with_radius(self, side: Side, radius: F64) -> Hoops {
  allowed = radius.clamp(least_radius, most_radius)
  match side {
    :left => Hoops { ..self, left: allowed }
    :right => Hoops { ..self, right: allowed }
  }
}

// The hoops glide to where they're wanted, so that the film never has to follow a jump.
pub fn Hoops.toward(self, wanted: Hoops, seconds: F64) -> Hoops {
  Hoops {
    gap: glide(@gap, wanted.gap, seconds),
    left: glide(@left, wanted.left, seconds),
    right: glide(@right, wanted.right, seconds),
  }
}

fn glide(from: F64, to: F64, seconds: F64) -> F64 {
  step = ((to - from).abs() * eagerness).clamp(least_speed, top_speed) * seconds
  if from < to { min(from + step, to) } else { max(from - step, to) }
}
