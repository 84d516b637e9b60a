// Paints the film one pixel at a time, from its farthest layer to its nearest.
import ./camera { Camera, Point }
import ./film { Film }
import ./grid { Grid }
import ./mesh { Mesh, Tile, Triangle }
import ./optics { Color, dimmed, film_color }
import ./outline { Dot, Outline, pixel_after }

// A layer lets this much of the film behind it show, out of 255. A real one passes nearly all, but
// then the two sides of a sleeve wash each other out.
const see_through: u8 = 110

// The part of the screen that has film in it, as red, green, blue and alpha bytes.
pub data Picture { left: Int, top: Int, width: Int, height: Int, pixels: List<u8> }

pub fn Picture.of(film: Film, camera: Camera) -> Picture? {
  // A pixel's color is settled by the thickness and angle of each layer there, and by nothing else.
  claim if result is some(shown) {
    whole = Mesh.of(film, camera)
    shown.is_whole() and shown.shows(film, whole, whole.tiles)
  }

  mesh = Mesh.of(film, camera)
  var picture = try Picture.around(mesh, camera)
  for done, tile in mesh.tiles {
    invariant picture.is_whole() and picture.shows(film, mesh, mesh.tiles[..done])

    liquid = film.liquid_of(tile.piece) else panic("the mesh is of another film")
    halves = mesh.halves(tile)
    picture.fill(halves[0], liquid.thickness)
    picture.fill(halves[1], liquid.thickness)
  }

  picture
}

fn Picture.around(mesh: Mesh, camera: Camera) -> Picture? {
  claim if result is some(blank) {
    blank.is_whole() and every byte in blank.pixels { byte == 0 }
  }

  var low = Point { x: camera.width, y: camera.height }, high = Point {}
  for corner in mesh.corners {
    low = Point { x: min(low.x, corner.point.x), y: min(low.y, corner.point.y) }
    high = Point { x: max(high.x, corner.point.x), y: max(high.y, corner.point.y) }
  }

  (left, top) = (pixel_after(max(low.x, 0.0)), pixel_after(max(low.y, 0.0)))
  width = pixel_after(min(high.x, camera.width)) - left
  height = pixel_after(min(high.y, camera.height)) - top
  if width <= 0 or height <= 0 { return none }
  Picture { left, top, width, height, pixels: List.filled(4 * width * height, u8(0)) }
}

// Paints each pixel whose center is in the triangle.
fn Picture.fill(edit self, triangle: Triangle, thickness: Grid) {
  proved require @is_whole()
  claim @is_filled(old self, triangle, thickness, @left, @top + @height)

  outline = Outline.of(triangle) else return
  (top, bottom) = outline.rows()
  for y in max(top, @top)..min(bottom, @top + @height) {
    invariant @is_filled(old self, triangle, thickness, @left, y)

    (start, end) = outline.columns(y)
    for x in max(start, @left)..min(end, @left + @width) {
      invariant @is_filled(old self, triangle, thickness, x, y)

      sight = outline.sight(Dot { x, y })
      @lay(Dot { x, y }, film_color(thickness.sample(sight.place), sight.facing.abs()))
    }
  }
}

// Adds a layer in front of whatever the pixel has already.
inline fn Picture.lay(edit self, dot: Dot, color: Color) {
  proved require @is_whole() and @has(dot)
  claim @has_frame_of(old self) and @pixel(dot) == laid(color, (old self).pixel(dot))
  claim every other: Dot {
    if @has(other) and other != dot { @pixel(other) == (old self).pixel(other) }
  }

  at = 4 * ((dot.y - @top) * @width + dot.x - @left)
  edit pixel = @pixels[at..at + 4]
  pixel[0] = over(color.red, pixel[0])
  pixel[1] = over(color.green, pixel[1])
  pixel[2] = over(color.blue, pixel[2])
  pixel[3] = 255
}

inline fn over(front: u8, behind: u8) -> u8 {
  // A layer with nothing behind it is exactly its own color, and none is darkened by another.
  claim if behind == 0 { result == front } else { result >= front }

  front + dimmed(255 - front, dimmed(behind, see_through))
}

// The rest of this file is the color rule, in the words that the claims above use.

spec data Layer { thickness: F64, facing: F64 }
spec data Pixel { color: Color = Color {}, alpha: u8 = 0 }

// Every pixel looks as the layers that these tiles put there should.
spec fn Picture.shows(self, film: Film, mesh: Mesh, tiles: [Tile]) -> Bool {
  require @is_whole()

  every dot: Dot {
    if @has(dot) { @pixel(dot) == seen(layers_at(film, mesh, tiles, dot)) }
  }
}

// What a stack of layers looks like, with the farthest first. This isn't told which piece they're
// in, or where, or when, so equal thicknesses at equal angles always look the same.
spec fn seen(layers: [Layer]) -> Pixel {
  // With no film a pixel is clear, and a lone layer is exactly its own color in every channel.
  claim if layers.size == 0 { result == Pixel {} }
  claim if layers is [only] {
    result == Pixel { color: film_color(only.thickness, only.facing), alpha: 255 }
  }

  nearest = layers.last() else return Pixel {}
  covered(seen(layers[..layers.size - 1]), nearest)
}

spec fn covered(behind: Pixel, front: Layer?) -> Pixel {
  opaque

  layer = front else return behind
  laid(film_color(layer.thickness, layer.facing), behind)
}

spec fn laid(front: Color, behind: Pixel) -> Pixel {
  red = over(front.red, behind.color.red)
  green = over(front.green, behind.color.green)
  blue = over(front.blue, behind.color.blue)
  Pixel { color: Color { red, green, blue }, alpha: 255 }
}

// Each tile takes its thickness from the liquid of its own piece. A spec can't panic, so this and
// `layer_at` skip any layer at which painting would panic and so return no picture.
spec fn layers_at(film: Film, mesh: Mesh, tiles: [Tile], dot: Dot) -> [Layer] {
  tile = tiles.last() else return []
  farther = layers_at(film, mesh, tiles[..tiles.size - 1], dot)
  liquid = film.liquid_of(tile.piece) else return farther
  if not (mesh.halves(tile) returns _) { return farther }
  halves = mesh.halves(tile)
  first = stacked(farther, layer_at(halves[0], liquid.thickness, dot))
  stacked(first, layer_at(halves[1], liquid.thickness, dot))
}

spec fn stacked(farther: [Layer], front: Layer?) -> [Layer] {
  claim seen(result) == covered(seen(farther), front)

  if front is some(layer) { farther + [layer] } else { farther }
}

spec fn layer_at(triangle: Triangle, thickness: Grid, dot: Dot) -> Layer? {
  opaque

  outline = try Outline.of(triangle)
  if not outline.covers(dot) { return none }
  sight = outline.sight(dot)
  if not (thickness.sample(sight.place) returns _) { return none }
  Layer { thickness: thickness.sample(sight.place), facing: sight.facing.abs() }
}

// The triangle has been laid over `before`, in reading order, up to the pixel at `x` and `y`.
spec fn Picture.is_filled(
  self,
  before: Picture,
  triangle: Triangle,
  thickness: Grid,
  x: Int,
  y: Int,
) -> Bool {
  require before.is_whole()

  @has_frame_of(before) and every dot: Dot {
    is_done = dot.y < y or (dot.y == y and dot.x < x)
    front = if is_done { layer_at(triangle, thickness, dot) } else { none }
    if @has(dot) { @pixel(dot) == covered(before.pixel(dot), front) }
  }
}

spec fn Picture.pixel(self, dot: Dot) -> Pixel {
  require @is_whole() and @has(dot)

  at = 4 * ((dot.y - @top) * @width + dot.x - @left)
  color = Color { red: @pixels[at], green: @pixels[at + 1], blue: @pixels[at + 2] }
  Pixel { color, alpha: @pixels[at + 3] }
}

spec fn Picture.has(self, dot: Dot) -> Bool {
  @left <= dot.x < @left + @width and @top <= dot.y < @top + @height
}

spec fn Picture.is_whole(self) -> Bool {
  @width > 0 and @height > 0 and @pixels.size == 4 * @width * @height
}

spec fn Picture.has_frame_of(self, other: Picture) -> Bool {
  (@left, @top, @width, @height) == (other.left, other.top, other.width, other.height)
    and @pixels.size == other.pixels.size
}
