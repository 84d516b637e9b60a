// A chart of every color that the film can have, with a ring on the one under the pointer.
import browser
import ./hand
import ./mesh { Spot }
import ./optics { film_color, thickest }

const width = 640
const height = 180

pub view ColorChart() {
  live spot: Spot? = if hand.pointed_at is some(:film(found)) { found } else { none }

  <section>
    <h2>"Color, by thickness and angle"</h2>
    <div class="color-chart">
      <div class="angles"><span>"0°"</span><span>"45°"</span><span>"90°"</span></div>
      <div class="colors">
        <canvas
          id="colors"
          width={width}
          height={height}
          role="img"
          aria-label="From thin to thick: black, silver, gold, purple, blue, then pinks and greens"
          on.mount={keep_painted(element)}
        ></canvas>
        if @spot is some(spot) {
          <div
            class="ring"
            style.left="{100.0 * spot.thickness / thickest}%"
            style.top="{100.0 * spot.degrees() / 90.0}%"
          ></div>
        }
      </div>
      <div class="thicknesses"><span>"0"</span><span>"800"</span><span>"1600 nm"</span></div>
    </div>
    <p class="reading">
      if @spot is some(spot) {
        <strong>"{spot.thickness.to_fixed(0)} nm"</strong>" thick, seen at "
        <strong>"{spot.degrees().to_fixed(0)}°"</strong>" from face on."
      } else {
        "Point at the film to measure it."
      }
    </p>
  </section>
}

// A browser that resets its graphics gives the canvas back blank.
fn keep_painted(canvas: HTMLCanvasElement) {
  paint(canvas)
  canvas.on_contextrestored(_ => paint(canvas))
}

fn paint(canvas: HTMLCanvasElement) {
  pen = canvas.get_context("2d") else return
  var pixels = List<u8>()
  for y in 0..height {
    facing = (90.0 * (F64(y) + 0.5) / F64(height)).to_radians().cos()
    for x in 0..width {
      color = film_color(thickest * (F64(x) + 0.5) / F64(width), facing)
      pixels.extend([color.red, color.green, color.blue, 255])
    }
  }

  pen.put_image_data(ImageData(Uint8ClampedArray(pixels), width), 0, 0)
}
