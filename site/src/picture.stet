// Paints the film one pixel at a time, from its farthest layer to its nearest.
import ./camera { Camera, Point }
import ./film { Film }
import ./grid { Grid }
import ./mesh { Mesh, Sight, Triangle }
import ./optics { Color, dimmed, film_color }

// A layer lets this much of the film behind it show, out of 255. A real one passes nearly all, but
// then the two sides of a sleeve wash each other out.
const see_through: u8 = 110

// The part of the screen that has film in it, as red, green, blue and alpha bytes.
pub data Picture { left: Int, top: Int, width: Int, height: Int, pixels: List<u8> }

pub fn Picture.of(film: Film, camera: Camera) -> Picture? {
  mesh = Mesh.of(film, camera)
  var picture = try Picture.around(mesh, camera)
  for tile in mesh.tiles {
    liquid = film.liquid_of(tile.piece) else panic("the mesh is of another film")
    for half in mesh.halves(tile) { picture.fill(half, liquid.thickness) }
  }

  picture
}

fn Picture.around(mesh: Mesh, camera: Camera) -> Picture? {
  var low = Point { x: camera.width, y: camera.height }, high = Point {}
  for corner in mesh.corners {
    low = Point { x: min(low.x, corner.point.x), y: min(low.y, corner.point.y) }
    high = Point { x: max(high.x, corner.point.x), y: max(high.y, corner.point.y) }
  }

  (left, top) = (pixel_after(max(low.x, 0.0)), pixel_after(max(low.y, 0.0)))
  width = pixel_after(min(high.x, camera.width)) - left
  height = pixel_after(min(high.y, camera.height)) - top
  if width <= 0 or height <= 0 { return none }
  Picture { left, top, width, height, pixels: List.filled(4 * width * height, u8(0)) }
}

// Paints each pixel whose center is in the triangle. Neighbors work out the edge between them from
// the same numbers, so no pixel is missed or painted twice.
fn Picture.fill(edit self, triangle: Triangle, thickness: Grid) {
  (across, down) = slopes(triangle) else return
  (top, middle, bottom) = downward(triangle.a.point, triangle.b.point, triangle.c.point)
  for y in max(pixel_after(top.y), @top)..min(pixel_after(bottom.y), @top + @height) {
    level = F64(y) + 0.5
    long = crossing(top, bottom, level)
    short = if level < middle.y {
      crossing(top, middle, level)
    } else {
      crossing(middle, bottom, level)
    }

    start = max(pixel_after(min(long, short)), @left)
    offset = Point { x: F64(start) + 0.5, y: level } - triangle.a.point
    var sight = triangle.a.sight + across * offset.x + down * offset.y
    row_start = (y - @top) * @width - @left
    for x in start..min(pixel_after(max(long, short)), @left + @width) {
      color = film_color(thickness.sample(sight.place), sight.facing.abs())
      @lay(4 * (row_start + x), color)
      sight += across
    }
  }
}

// Adds a layer in front of whatever the pixel has already.
inline fn Picture.lay(edit self, at: Int, color: Color) {
  edit pixel = @pixels[at..at + 4]
  pixel[0] = over(color.red, pixel[0])
  pixel[1] = over(color.green, pixel[1])
  pixel[2] = over(color.blue, pixel[2])
  pixel[3] = 255
}

inline fn over(front: u8, behind: u8) -> u8 {
  // A layer with nothing behind it is exactly its own color, and none is darkened by another.
  claim if behind == 0 { result == front } else { result >= front }

  front + dimmed(255 - front, dimmed(behind, see_through))
}

// How the sight changes with one pixel across and one down. It's none if the triangle is edge on.
fn slopes(triangle: Triangle) -> (Sight, Sight)? {
  Triangle { a, b, c } = triangle
  (to_b, to_c) = (b.point - a.point, c.point - a.point)
  (change_b, change_c) = (b.sight - a.sight, c.sight - a.sight)
  area = to_b.cross(to_c)
  if area.abs() < 1e-9 { return none }
  ((change_b * to_c.y - change_c * to_b.y) / area, (change_c * to_b.x - change_b * to_c.x) / area)
}

fn downward(a: Point, b: Point, c: Point) -> (Point, Point, Point) {
  (upper, lower) = if a.y < b.y { (a, b) } else { (b, a) }
  if c.y < upper.y {
    (c, upper, lower)
  } else if c.y < lower.y {
    (upper, c, lower)
  } else {
    (upper, lower, c)
  }
}

fn crossing(from: Point, to: Point, y: F64) -> F64 {
  from.x + (to.x - from.x) * (y - from.y) / (to.y - from.y)
}

// The first pixel whose center is at or past a coordinate.
fn pixel_after(coordinate: F64) -> Int { (coordinate - 0.5).ceil().to_int_clamped() }
