// Draws the bench on the canvas.
import browser
import math { tau }
import ./bench { Bench }
import ./camera { Camera, Lens, Point }
import ./catenoid
import ./engine
import ./hardware
import ./hoops { Side }
import ./optics { Color }
import ./spray { Droplet }
import ./stand { Stand, is_in_front }

const backdrop = "#07080d"

// `lit` is the hoop that the pointer has or is over, and `fingertip` is where the keys point. The
// film is painted with `film_density` pixels for each of the camera's.
pub data Shot { camera: Camera, lit: Side?, fingertip: Point?, film_density: F64 }

// `sheet` is a spare canvas, which carries the film's pixels to the real one.
pub fn draw(pen: CanvasRenderingContext2D, sheet: OffscreenCanvas, bench: Bench, shot: Shot) {
  lens = shot.camera.lens()
  pen.line_cap = :round
  pen.line_join = :round
  pen.fill_style = backdrop
  pen.fill_rect(0, 0, shot.camera.width + 1.0, shot.camera.height + 1.0)
  hardware.draw_rail(pen, lens)
  hardware.label_rail(pen, lens, shot.camera.height)
  if bench.film.has(:sleeve) and not bench.is_sealed() {
    hardware.draw_limit(pen, catenoid.widest_gap(bench.hoops), lens)
  }

  draw_stands(pen, bench, shot, in_front: false)
  draw_film(pen, sheet, bench, shot.camera, shot.film_density)
  draw_stands(pen, bench, shot, in_front: true)
  for droplet in bench.droplets { draw_droplet(pen, droplet, lens) }
  if shot.fingertip is some(point) { draw_fingertip(pen, point) }
}

// A white ring with a black edge shows on any color.
fn draw_fingertip(pen: CanvasRenderingContext2D, center: Point) {
  for (color, width) in [("black", 5.0), ("white", 2.5)] {
    pen.stroke_style = color
    pen.line_width = width
    pen.begin_path()
    pen.arc(center.x, center.y, 8, 0, tau)
    pen.stroke()
  }
}

fn draw_stands(pen: CanvasRenderingContext2D, bench: Bench, shot: Shot, in_front: Bool) {
  lens = shot.camera.lens()
  for side in Side.all {
    if is_in_front(bench.hoops, side, lens) != in_front { continue }
    stand = Stand.of(bench.hoops, side, lens)
    if shot.lit == side { hardware.draw_halo(pen, stand, lens.scale) }
    if bench.is_sealed() { hardware.draw_lid(pen, stand) }
    hardware.draw_stand(pen, stand, lens.scale)
  }
}

fn draw_film(
  pen: CanvasRenderingContext2D,
  sheet: OffscreenCanvas,
  bench: Bench,
  camera: Camera,
  density: F64,
) {
  picture = engine.picture_of(bench.film, camera.at_density(density)) else return
  (width, height) = (picture.width, picture.height)

  // Scaling may read past the picture's edge, which has to be clear however large the sheet has
  // got.
  if sheet.width <= width { sheet.width = width + 1 }
  if sheet.height <= height { sheet.height = height + 1 }
  sheet_pen = sheet.get_context("2d") else return
  sheet_pen.clear_rect(0, 0, sheet.width, sheet.height)
  sheet_pen.put_image_data(ImageData(Uint8ClampedArray(picture.pixels), width), 0, 0)

  // The film's light is added to what's behind it, so the far hoop shows through.
  pen.save()
  pen.global_composite_operation = :screen
  pen.scale(1.0 / density, 1.0 / density)
  pen.draw_image(sheet, 0, 0, width, height, picture.left, picture.top, width, height)
  pen.restore()
}

fn draw_droplet(pen: CanvasRenderingContext2D, droplet: Droplet, lens: Lens) {
  (center, opacity) = (lens.project(droplet.position), droplet.opacity())
  Color { red, green, blue } = droplet.color
  pen.fill_style = "rgb({red} {green} {blue} / {opacity})"
  pen.begin_path()
  pen.arc(center.x, center.y, droplet.radius * (0.4 + 0.6 * opacity) * lens.scale, 0, tau)
  pen.fill()
}
