// The film that joins the hoops, with its ends open or with air trapped inside.
import math { pi }
import ./hoops { Hoops }
import ./liquid { Liquid }
import ./profile { Profile, rim, segments, share_at }
import ./rules { is_swollen }
import ./tension

// A waist of this radius or less has closed.
const closed_radius = 1.0

// Trapped air bursts a sleeve that swells past this radius, or this far past a hoop's face.
const bursting_radius = 80.0
const bursting_overhang = 9.0

// Trapped air makes a bulge if the radius passes the larger hoop's by this many millimeters, or the
// sleeve holds over this many times the air of one with straight sides.
const bulging_margin = 0.5
const bulging_fullness = 1.05

const drag = 2.6

// A sleeve shivers more as its waist narrows, and most once that has lost this share of its width.
const shakiest_pinch = 0.4
const strongest_draft = 170.0

// The share of the air still to be pumped that moves in a second.
const pump_rate = 7.0

// `trapped` is the volume that lids on the hoops hold in, or none if the ends are open.
pub data Sleeve { shape: Profile, liquid: Liquid, trapped: F64? = none, age: F64 = 0.0 }

pub fn Sleeve.new(hoops: Hoops) -> Sleeve {
  claim result.shape.first().is_on(hoops, :left) and result.shape.last().is_on(hoops, :right)
  claim every node in result.shape.nodes { node.radius > closed_radius }
  claim result.trapped is none

  (left, right) = (rim(hoops, :left), rim(hoops, :right))
  var nodes = [left; segments + 1]
  for i in 1..segments {
    invariant every node in nodes { node.radius > closed_radius }

    nodes[i] = left * (1.0 - share_at(i)) + right * share_at(i)
  }

  nodes[segments] = right
  shape = Profile { nodes }
  Sleeve { shape, liquid: Liquid.fresh(shape.area()) }
}

// The air that's inside now. An open sleeve can recoil out through a hoop, so this is what lids
// would shut in.
pub fn Sleeve.air_inside(self) -> F64 {
  var shut = copy @shape
  shut.rest_on_lids()
  shut.volume()
}

// The same, counting any that's still being pumped in or out.
pub fn Sleeve.air(self) -> F64 { @trapped else @air_inside() }

// This counts the two ends, where a sleeve that bulges or flares is narrowest.
pub fn Sleeve.narrowest_radius(self) -> F64 {
  min(@shape.waist().radius, min(@shape.first().radius, @shape.last().radius))
}

// Between unequal hoops, a sleeve can be a full dome and still no wider than the larger one.
pub fn Sleeve.is_bulging(self, hoops: Hoops) -> Bool {
  if @trapped is none { return false }
  Hoops { gap, left, right } = hoops
  straight_air = pi / 3.0 * gap * (left * left + left * right + right * right)
  @shape.widest_radius() > max(left, right) + bulging_margin
    or @air_inside() > bulging_fullness * straight_air
}

pub fn Sleeve.has_closed(self) -> Bool {
  claim result == any i in 1..segments { @shape.nodes[i].radius <= closed_radius }

  @shape.waist().radius <= closed_radius
}

pub fn Sleeve.is_overblown(self) -> Bool {
  claim every hoops: Hoops {
    if @shape.last().is_on(hoops, :right) {
      result == (@trapped is not none and is_swollen(@shape, hoops))
    }
  }

  reach = @shape.last().x + bursting_overhang
  @trapped is not none
    and @shape.nodes.any(node => node.radius > bursting_radius or node.x.abs() > reach)
}

pub fn Sleeve.move(edit self, hoops: Hoops, seconds: F64) {
  @shape = @next_shape(hoops, seconds)
  @age += seconds
}

// The shape one tick later, by when the hoops have moved to `hoops`.
pub fn Sleeve.next_shape(self, hoops: Hoops, seconds: F64) -> Profile {
  claim result.first().is_on(hoops, :left) and result.last().is_on(hoops, :right)

  var shape = carried(@shape, hoops)
  pinch = 1.0 - shape.waist().radius / min(hoops.left, hoops.right)
  draft = strongest_draft * (pinch / shakiest_pinch).clamp(0.35, 1.0).powi(3)
  tension.pull(edit shape, drag, seconds)
  tension.ruffle(edit shape, draft, @age, seconds)
  tension.coast(edit shape, seconds)
  if @trapped is some(wanted) {
    air = @air_inside()
    tension.hold_volume(
      edit shape,
      air + (wanted - air).clamp(-air / 3.0, air / 3.0) * pump_rate * seconds,
    )
  }

  shape.nodes[0] = rim(hoops, :left)
  shape.nodes[segments] = rim(hoops, :right)
  shape
}

// Each node is carried along by the hoops, and most by the nearer one.
fn carried(shape: Profile, hoops: Hoops) -> Profile {
  (left, right) = (rim(hoops, :left) - shape.first(), rim(hoops, :right) - shape.last())
  var moved = shape
  for i in 0..=segments { moved.nodes[i] += left + (right - left) * share_at(i) }
  moved
}
