// Where the hardware is on the screen. Each hoop stands on a post, whose knob slides along a rail.
import ./camera { Lens, Point }
import ./hoops { Hoops, Side }
import ./layout { Bearing }
import ./space { Vector }

pub const rail_height = -81.0
pub const wire_width = 2.2

const wire_pieces = 120

pub data Stand { wire: List<Point>, post_top: Point, knob: Point, knob_radius: F64 }

pub fn Stand.of(hoops: Hoops, side: Side, lens: Lens) -> Stand {
  (x, radius) = (hoops.x(side), hoops.radius(side))
  Stand {
    wire: List.filled_by(
      wire_pieces + 1,
      i => lens.project(Bearing(F64(i) / F64(wire_pieces)).around(x, radius)),
    ),
    post_top: lens.project(Vector { x, y: -radius }),
    knob: on_rail(x, lens),
    knob_radius: max(3.9 * lens.scale, 10.0),
  }
}

pub fn on_rail(x: F64, lens: Lens) -> Point { lens.project(Vector { x, y: rail_height }) }

// The film lies between the hoops, so a hoop is in front of it if the eye is on the hoop's outside.
pub fn is_in_front(hoops: Hoops, side: Side, lens: Lens) -> Bool {
  side.sign * lens.eye.x > hoops.gap / 2.0
}

// The hoop whose wire, post or knob is within `reach` pixels of a point, or the nearer if both are.
pub fn hoop_at(hoops: Hoops, lens: Lens, point: Point, reach: F64) -> Side? {
  distances = Side.all.map(side => (side, Stand.of(hoops, side, lens).distance_to(point)))
  (side, distance) = try distances.min_by(each => each.1)
  if distance <= reach { side } else { none }
}

fn Stand.distance_to(self, point: Point) -> F64 {
  var least =
    min((point - @knob).length() - @knob_radius, distance_to_line(point, @post_top, @knob))
  for i in 1..@wire.size {
    least = min(least, distance_to_line(point, @wire[i - 1], @wire[i]))
  }

  least
}

fn distance_to_line(point: Point, from: Point, to: Point) -> F64 {
  line = to - from
  share = ((point - from).dot(line) / max(line.dot(line), 1e-9)).clamp(0.0, 1.0)
  (point - from - line * share).length()
}
