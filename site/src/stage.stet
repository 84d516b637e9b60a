// The canvas, and the loop that runs and draws each frame.
import browser
import ./camera { Camera }
import ./lab
import ./scene

pub view Stage() {
  <canvas
    id="stage"
    role="img"
    aria-label="Two hoops and their soap film"
    on.mount={await animate(element)}
  ></canvas>
}

fn animate(canvas: HTMLCanvasElement) {
  pen = canvas.get_context("2d") else return
  sheet = OffscreenCanvas(1, 1)
  var last_frame = await Window.next_frame()
  loop {
    now = await Window.next_frame()
    lab.advance((now - last_frame) / 1000.0)
    last_frame = now

    camera = Camera { width: F64(canvas.client_width), height: F64(canvas.client_height) }
    density = min(window.device_pixel_ratio, 2.0)
    resize(canvas, camera.at_density(density))
    scene.draw(pen, sheet, lab.bench, camera, density)
  }
}

// Setting a canvas's size is slow even if it's the same, so this only does so when it has changed.
fn resize(canvas: HTMLCanvasElement, camera: Camera) {
  (width, height) = (camera.width.round().to_int_clamped(), camera.height.round().to_int_clamped())
  if canvas.width != width { canvas.width = width }
  if canvas.height != height { canvas.height = height }
}
