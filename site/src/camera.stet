// Where the bench is seen from, and where each part of it lands on the screen.
import ./space { Vector }

const eye_distance = 620.0

// The screen shows at least this much of the bench, around a point just below the hoops' axis.
const view_width = 230.0
const view_height = 184.0
const aim = Vector { y: -9.0 }

// style.css gives a phone's stage this shape.
pub const view_aspect = view_width / view_height

// These keep the two hoops apart on the screen, and the rail below them.
const most_yaw = 0.85
const least_pitch = 0.0
const most_pitch = 0.5

// A place on the screen, in pixels from its top left corner.
pub data Point { x: F64 = 0.0, y: F64 = 0.0 }
pub Point is vector

pub fn Point.dot(self, other: Point) -> F64 { @x * other.x + @y * other.y }
pub fn Point.cross(self, other: Point) -> F64 { @x * other.y - @y * other.x }
pub fn Point.length(self) -> F64 { @dot(self).sqrt() }

// The eye is `yaw` radians to the right of the bench's front, and `pitch` radians above it.
pub data Camera { width: F64, height: F64, yaw: F64 = 0.36, pitch: F64 = 0.14 }

pub fn Camera.turn(edit self, yaw: F64, pitch: F64) {
  @yaw = (@yaw + yaw).clamp(-most_yaw, most_yaw)
  @pitch = (@pitch + pitch).clamp(least_pitch, most_pitch)
}

// The same view, with `density` pixels for each of this one's.
pub fn Camera.at_density(self, density: F64) -> Camera {
  Camera { ..self, width: @width * density, height: @height * density }
}

// A camera with its sines and cosines worked out. `scale` is pixels to a millimeter, at the aim.
pub data Lens { eye: Vector, right: Vector, up: Vector, forward: Vector, center: Point, scale: F64 }

pub fn Camera.lens(self) -> Lens {
  level = Vector { x: @yaw.sin(), z: @yaw.cos() }
  back = level * @pitch.cos() + Vector { y: @pitch.sin() }
  Lens {
    eye: aim + back * eye_distance,
    right: Vector { x: level.z, z: -level.x },
    up: Vector { y: @pitch.cos() } - level * @pitch.sin(),
    forward: -back,
    center: Point { x: @width / 2.0, y: @height / 2.0 },
    scale: min(@width / view_width, @height / view_height),
  }
}

pub fn Lens.depth(self, place: Vector) -> F64 { (place - @eye).dot(@forward) }

pub fn Lens.project(self, place: Vector) -> Point {
  offset = place - @eye
  @center
    + Point { x: offset.dot(@right), y: -offset.dot(@up) } * (@scale * eye_distance / @depth(place))
}

// The place on the hoops' axis that's straight above or below a point. One that's far outside the
// view counts as nearer, since it might be past where the axis vanishes.
pub fn Lens.x_under(self, point: Point) -> F64 {
  slope = ((point.x - @center.x) / (@scale * eye_distance)).clamp(-0.5, 0.5)
  across_ray = @right - @forward * slope
  @eye.dot(across_ray) / across_ray.x
}

test "a point on the screen leads back to its place on the axis" {
  lens = Camera { width: 900.0, height: 600.0, yaw: each(-0.85, 0.0, 0.5) }.lens()
  expect lens.x_under(lens.project(Vector { x: -70.0 })).is_near(-70.0, 1e-9)
}

test "from the front, right is right, up is up, and nearer things are larger" {
  lens = Camera { width: 460.0, height: 600.0, yaw: 0.0, pitch: 0.0 }.lens()
  expect lens.project(Vector { x: 10.0, y: 11.0 }) == Point { x: 250.0, y: 260.0 }
  expect lens.project(Vector { x: 10.0, y: 11.0, z: 310.0 }) == Point { x: 270.0, y: 220.0 }
}

test "the view turns only so far" {
  var camera = Camera { width: 1.0, height: 1.0 }
  camera.turn(-9.0, 9.0)
  expect (camera.yaw, camera.pitch) == (-0.85, 0.5)
}
