// The canvas, and the loop that runs and draws each frame.
import browser
import ./camera { Camera }
import ./hand
import ./lab
import ./scene

pub view Stage() {
  <canvas
    id="stage"
    class="finger-{hand.finger.name}"
    role="img"
    aria-label="Two hoops and their soap film"
    class.on-hoop={hand.hoop is not none}
    class.on-film={hand.target is some(:film(_))}
    class.holding={hand.is_holding}
    on.pointerdown={hand.press(event)}
    on.pointermove={hand.move(event)}
    on.pointerup={hand.release(event)}
    on.pointercancel={hand.release(event)}
    on.pointerleave={hand.leave()}
    on.mount={await animate(element)}
  ></canvas>
}

fn animate(canvas: HTMLCanvasElement) {
  pen = canvas.get_context("2d") else return
  sheet = OffscreenCanvas(1, 1)
  var last_frame = await Window.next_frame()
  loop {
    now = await Window.next_frame()
    lab.advance((now - last_frame) / 1000.0)
    last_frame = now

    hand.survey(F64(canvas.client_width), F64(canvas.client_height))
    density = min(window.device_pixel_ratio, 2.0)
    resize(canvas, hand.camera.at_density(density))
    pen.set_transform(density, 0, 0, density, 0, 0)
    shot = scene.Shot { camera: hand.camera, lit: hand.hoop, film_density: density }
    scene.draw(pen, sheet, lab.bench, shot)
  }
}

// Setting a canvas's size is slow even if it's the same, so this only does so when it has changed.
fn resize(canvas: HTMLCanvasElement, camera: Camera) {
  (width, height) = (camera.width.round().to_int_clamped(), camera.height.round().to_int_clamped())
  if canvas.width != width { canvas.width = width }
  if canvas.height != height { canvas.height = height }
}
