// Draws the rail, and the brass and glass that stand on it.
import browser
import math { tau }
import ./camera { Lens, Point }
import ./hoops { Side }
import ./stand { Stand, on_rail, wire_width }

const rail_end = 86.0

// The hoops move by equal amounts, so a tick that's 5 mm further out means a gap that's 10 wider.
pub fn draw_rail(pen: CanvasRenderingContext2D, lens: Lens) {
  ends = [on_rail(-rail_end, lens), on_rail(rail_end, lens)]
  stroke(pen, ends, "#232838", 2.4 * lens.scale)
  stroke(pen, ends, "#414962", 0.5 * lens.scale, lift: 0.6 * lens.scale)
  for gap in -160..=160 by 10 {
    top = on_rail(F64(gap) / 2.0, lens) + Point { y: 2.6 * lens.scale }
    is_numbered = gap % 40 == 0
    stroke(
      pen,
      [top, top + Point { y: lens.scale * (if is_numbered { 2.6 } else { 1.2 }) }],
      "#59627f",
      1.0,
    )
    if is_numbered {
      write(pen, "{gap.abs()}", top + Point { y: 3.0 * lens.scale + 12.0 }, "#8d96b3")
    }
  }
}

// Says what the rail's numbers are. That goes under them, unless the stage is too low.
pub fn label_rail(pen: CanvasRenderingContext2D, lens: Lens, stage_height: F64) {
  numbers = Point { y: 5.6 * lens.scale + 12.0 }
  slant = on_rail(1.0, lens) - on_rail(0.0, lens)

  // On a slanting rail, the label keeps clear of the numbers on the low side.
  under = on_rail(0.0, lens) + numbers + Point { x: -50.0 * slant.y / slant.x, y: 15.0 }
  beside = on_rail(-rail_end, lens) + numbers - Point { x: 42.0 }
  write(pen, "Gap, in mm", if under.y + 3.0 <= stage_height { under } else { beside }, "#8d96b3")
}

// Marks the parts of the rail that are past a gap.
pub fn draw_limit(pen: CanvasRenderingContext2D, gap: F64, lens: Lens) {
  for side in Side.all {
    start = on_rail(side.sign * gap / 2.0, lens)
    stroke(pen, [start, on_rail(side.sign * rail_end, lens)], "#b8433c", 0.8 * lens.scale)
    stroke(pen, [start, start - Point { y: 10.0 * lens.scale }], "#ff6b5e", 2.0)
  }
}

// A glow, which shows that a stand can be taken hold of.
pub fn draw_halo(pen: CanvasRenderingContext2D, stand: Stand, scale: F64) {
  for width in [4.0, 6.0] {
    stroke(pen, stand.wire, "#ffdf9e22", width * scale)
    stroke(pen, [stand.post_top, stand.knob], "#ffdf9e22", width * scale)
  }
}

// A pane of glass across a hoop, which shows by two streaks of reflection.
pub fn draw_lid(pen: CanvasRenderingContext2D, stand: Stand) {
  (top, bottom) = (stand.wire[0], stand.post_top)
  lean = 0.3 * (bottom.y - top.y)
  glass = pen.create_linear_gradient(top.x - lean, top.y, bottom.x + lean, bottom.y)
  for (stop, opacity) in [
    (0.3, 0.2), (0.31, 0.55), (0.4, 0.4), (0.41, 0.2), (0.44, 0.2), (0.45, 0.45), (0.47, 0.4),
    (0.48, 0.16),
  ] {
    glass.add_color_stop(stop, "rgb(215 238 255 / {opacity})")
  }

  pen.fill_style = glass
  pen.begin_path()
  for point in stand.wire { pen.line_to(point.x, point.y) }
  pen.fill()
}

pub fn draw_stand(pen: CanvasRenderingContext2D, stand: Stand, scale: F64) {
  draw_brass(pen, [stand.post_top, stand.knob], wire_width * scale)
  draw_brass(pen, stand.wire, wire_width * scale)
  draw_knob(pen, stand.knob, stand.knob_radius)
}

// Narrower and lighter strokes, each a little higher, make a line look like round wire.
fn draw_brass(pen: CanvasRenderingContext2D, path: [Point], width: F64) {
  stroke(pen, path, "#5c431c", width)
  stroke(pen, path, "#c49a4e", 0.62 * width, lift: 0.1 * width)
  stroke(pen, path, "#ffefc2", 0.18 * width, lift: 0.2 * width)
}

fn draw_knob(pen: CanvasRenderingContext2D, center: Point, radius: F64) {
  shine = pen.create_radial_gradient(
    center.x - 0.3 * radius,
    center.y - 0.5 * radius,
    0,
    center.x,
    center.y,
    radius,
  )
  shine.add_color_stop(0, "#ffefc2")
  shine.add_color_stop(0.6, "#d0a555")
  shine.add_color_stop(1, "#7a5a26")
  pen.fill_style = shine
  pen.begin_path()
  pen.arc(center.x, center.y, radius, 0, tau)
  pen.fill()
  for side in Side.all {
    arrow = [(0.28, -0.3), (0.58, 0.0), (0.28, 0.3)].map(
      ((x, y)) => center + Point { x: side.sign * x, y } * radius
    )
    stroke(pen, arrow, "#3d2a0c", 0.13 * radius)
  }
}

fn stroke(pen: CanvasRenderingContext2D, path: [Point], color: Str, width: F64, lift: F64 = 0.0) {
  pen.stroke_style = color
  pen.line_width = width
  pen.begin_path()
  for point in path { pen.line_to(point.x - lift / 2.0, point.y - lift) }
  pen.stroke()
}

fn write(pen: CanvasRenderingContext2D, text: Str, at: Point, color: Str) {
  pen.font = "12px system-ui, sans-serif"
  pen.text_align = :center
  pen.fill_style = color
  pen.fill_text(text, at.x, at.y)
}
