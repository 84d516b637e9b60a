// Where the hardware is on the screen. Each hoop stands on a post, whose knob slides along a rail.
import ./camera { Lens, Point }
import ./hoops { Hoops, Side }
import ./layout { Bearing }
import ./space { Vector }

pub const rail_height = -81.0
pub const wire_width = 2.2
pub const knob_radius = 4.6

const wire_pieces = 120

pub data Stand { wire: List<Point>, post_top: Point, knob: Point }

pub fn Stand.of(hoops: Hoops, side: Side, lens: Lens) -> Stand {
  (x, radius) = (hoops.x(side), hoops.radius(side) + wire_width / 3.0)
  Stand {
    wire: List.filled_by(
      wire_pieces + 1,
      i => lens.project(Bearing(F64(i) / F64(wire_pieces)).around(x, radius)),
    ),
    post_top: lens.project(Vector { x, y: -radius }),
    knob: on_rail(x, lens),
  }
}

pub fn on_rail(x: F64, lens: Lens) -> Point { lens.project(Vector { x, y: rail_height }) }

// The film lies between the hoops, so a hoop is in front of it if the eye is on the hoop's outside.
pub fn is_in_front(hoops: Hoops, side: Side, lens: Lens) -> Bool {
  side.sign * lens.eye.x > hoops.gap / 2.0
}
