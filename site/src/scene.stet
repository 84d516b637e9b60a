// Draws the bench on the canvas.
import browser
import math { tau }
import ./bench { Bench }
import ./camera { Camera, Lens, Point }
import ./catenoid
import ./engine
import ./hoops { Side }
import ./stand { Stand, is_in_front, on_rail, wire_width }

const backdrop = "#07080d"
const limit_color = "#ff8f7a"

// The film is painted for a screen of at most this many pixels, and enlarged to fit a bigger one.
const most_film_pixels = 1_500_000.0

// `sheet` is a spare canvas, which carries the film's pixels to the real one.
pub fn draw(
  pen: CanvasRenderingContext2D,
  sheet: OffscreenCanvas,
  bench: Bench,
  camera: Camera,
  density: F64,
) {
  lens = camera.lens()
  pen.set_transform(density, 0, 0, density, 0, 0)
  pen.line_cap = :round
  pen.line_join = :round
  pen.fill_style = backdrop
  pen.fill_rect(0, 0, camera.width + 1.0, camera.height + 1.0)
  draw_rail(pen, lens)
  draw_limit(pen, bench, lens)
  draw_stands(pen, bench, lens, in_front: false)
  film_density = min(density, (most_film_pixels / (camera.width * camera.height)).sqrt())
  draw_film(pen, sheet, bench, camera, film_density)
  draw_stands(pen, bench, lens, in_front: true)
}

fn draw_stands(pen: CanvasRenderingContext2D, bench: Bench, lens: Lens, in_front: Bool) {
  for side in Side.all {
    if is_in_front(bench.hoops, side, lens) != in_front { continue }
    draw_stand(pen, Stand.of(bench.hoops, side, lens), lens.scale)
  }
}

fn draw_film(
  pen: CanvasRenderingContext2D,
  sheet: OffscreenCanvas,
  bench: Bench,
  camera: Camera,
  density: F64,
) {
  picture = engine.picture_of(bench.film, camera.at_density(density)) else return
  (width, height) = (picture.width, picture.height)
  if sheet.width < width { sheet.width = width }
  if sheet.height < height { sheet.height = height }
  sheet_pen = sheet.get_context("2d") else return
  sheet_pen.clear_rect(0, 0, sheet.width, sheet.height)
  sheet_pen.put_image_data(ImageData(Uint8ClampedArray(picture.pixels), width), 0, 0)

  // The film's light is added to what's behind it, so the far hoop shows through.
  pen.save()
  pen.global_composite_operation = :screen
  pen.scale(1.0 / density, 1.0 / density)
  pen.draw_image(sheet, 0, 0, width, height, picture.left, picture.top, width, height)
  pen.restore()
}

// The hoops move by equal amounts, so a tick that's 5 mm further out means a gap that's 10 wider.
fn draw_rail(pen: CanvasRenderingContext2D, lens: Lens) {
  ends = [on_rail(-86.0, lens), on_rail(86.0, lens)]
  stroke(pen, ends, "#232838", 2.4 * lens.scale)
  stroke(pen, ends, "#414962", 0.5 * lens.scale, lift: 0.6 * lens.scale)
  for gap in -160..=160 by 10 {
    top = on_rail(F64(gap) / 2.0, lens) + Point { y: 2.6 * lens.scale }
    is_numbered = gap % 40 == 0
    stroke(
      pen,
      [top, top + Point { y: lens.scale * (if is_numbered { 2.6 } else { 1.2 }) }],
      "#59627f",
      1.0,
    )
    if is_numbered {
      write(pen, "{gap.abs()}", top + Point { y: 3.0 * lens.scale + 12.0 }, "#8d96b3")
    }
  }
}

// Marks the part of the rail where an open sleeve can't last.
fn draw_limit(pen: CanvasRenderingContext2D, bench: Bench, lens: Lens) {
  if not bench.film.has(:sleeve) or bench.is_sealed() { return }
  limit = catenoid.widest_gap(bench.hoops) / 2.0
  for side in Side.all {
    start = on_rail(side.sign * limit, lens)
    stroke(pen, [start, on_rail(side.sign * 86.0, lens)], "#ff8f7a55", 2.4 * lens.scale)
    stroke(pen, [start, start - Point { y: 9.0 * lens.scale }], limit_color, 1.5)
  }
}

fn draw_stand(pen: CanvasRenderingContext2D, stand: Stand, scale: F64) {
  draw_brass(pen, [stand.post_top, stand.knob], wire_width * scale)
  draw_brass(pen, stand.wire, wire_width * scale)
  draw_knob(pen, stand.knob, stand.knob_radius)
}

// Narrower and lighter strokes, each a little higher, make a line look like round wire.
fn draw_brass(pen: CanvasRenderingContext2D, path: [Point], width: F64) {
  stroke(pen, path, "#5c431c", width)
  stroke(pen, path, "#c49a4e", 0.62 * width, lift: 0.1 * width)
  stroke(pen, path, "#ffefc2", 0.18 * width, lift: 0.2 * width)
}

fn draw_knob(pen: CanvasRenderingContext2D, center: Point, radius: F64) {
  shine = pen.create_radial_gradient(
    center.x - 0.3 * radius,
    center.y - 0.5 * radius,
    0,
    center.x,
    center.y,
    radius,
  )
  shine.add_color_stop(0, "#ffefc2")
  shine.add_color_stop(0.6, "#d0a555")
  shine.add_color_stop(1, "#7a5a26")
  pen.fill_style = shine
  pen.begin_path()
  pen.arc(center.x, center.y, radius, 0, tau)
  pen.fill()
  for side in Side.all {
    arrow = [(0.28, -0.3), (0.58, 0.0), (0.28, 0.3)].map(
      ((x, y)) => center + Point { x: side.sign * x, y } * radius
    )
    stroke(pen, arrow, "#3d2a0c", 0.13 * radius)
  }
}

fn stroke(pen: CanvasRenderingContext2D, path: [Point], color: Str, width: F64, lift: F64 = 0.0) {
  pen.stroke_style = color
  pen.line_width = width
  pen.begin_path()
  for point in path { pen.line_to(point.x - lift / 2.0, point.y - lift) }
  pen.stroke()
}

fn write(pen: CanvasRenderingContext2D, text: Str, at: Point, color: Str) {
  pen.font = "12px system-ui, sans-serif"
  pen.text_align = :center
  pen.fill_style = color
  pen.fill_text(text, at.x, at.y)
}
