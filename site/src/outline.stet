// Which pixels a triangle of the mesh covers, and what's seen at each of them.
import ./camera { Point }
import ./mesh { Corner, Sight, Triangle }

// A pixel's column and row on the screen.
pub data Dot { x: Int, y: Int }

// The sight is known at `corner`, and changes by `across` and `down` with each pixel from there.
pub type Outline {
  top: Point,
  middle: Point,
  bottom: Point,
  corner: Corner,
  across: Sight,
  down: Sight,
}

// It's none if the triangle is edge on.
pub inline fn Outline.of(triangle: Triangle) -> Outline? {
  Triangle { a, b, c } = triangle
  (to_b, to_c) = (b.point - a.point, c.point - a.point)
  (change_b, change_c) = (b.sight - a.sight, c.sight - a.sight)
  area = to_b.cross(to_c)
  if area.abs() < 1e-9 { return none }
  (top, middle, bottom) = downward(a.point, b.point, c.point)
  across = (change_b * to_c.y - change_c * to_b.y) / area
  down = (change_c * to_b.x - change_b * to_c.x) / area
  Outline { top, middle, bottom, corner: a, across, down }
}

// The first row that it covers, and the one after its last.
pub inline fn Outline.rows(self) -> (Int, Int) { (pixel_after(@top.y), pixel_after(@bottom.y)) }

// The same for the pixels of one row whose centers are in the triangle. Neighbors work out the edge
// between them from the same numbers, so no pixel is missed or painted twice.
pub inline fn Outline.columns(self, y: Int) -> (Int, Int) {
  level = F64(y) + 0.5
  long = crossing(@top, @bottom, level)
  short = if level < @middle.y {
    crossing(@top, @middle, level)
  } else {
    crossing(@middle, @bottom, level)
  }

  (pixel_after(min(long, short)), pixel_after(max(long, short)))
}

pub spec fn Outline.covers(self, dot: Dot) -> Bool {
  @rows().0 <= dot.y < @rows().1 and @columns(dot.y).0 <= dot.x < @columns(dot.y).1
}

pub inline fn Outline.sight(self, dot: Dot) -> Sight {
  offset = Point { x: F64(dot.x) + 0.5, y: F64(dot.y) + 0.5 } - @corner.point
  @corner.sight + @down * offset.y + @across * offset.x
}

fn downward(a: Point, b: Point, c: Point) -> (Point, Point, Point) {
  (upper, lower) = if a.y < b.y { (a, b) } else { (b, a) }
  if c.y < upper.y {
    (c, upper, lower)
  } else if c.y < lower.y {
    (upper, c, lower)
  } else {
    (upper, lower, c)
  }
}

fn crossing(from: Point, to: Point, y: F64) -> F64 {
  from.x + (to.x - from.x) * (y - from.y) / (to.y - from.y)
}

// The first pixel whose center is at or past a coordinate.
pub fn pixel_after(coordinate: F64) -> Int { (coordinate - 0.5).ceil().to_int_clamped() }
