// The canvas, and the loop that runs and draws each frame.
import browser
import ./camera { Camera }
import ./detail
import ./hand
import ./keys
import ./lab
import ./mouse
import ./scene { Shot }
import ./viewpoint

pub view Stage() {
  <canvas
    id="stage"
    class="finger-{hand.finger.name}"
    role="application"
    tabindex="0"
    aria-label="Two hoops and their soap film. The arrow keys point, and the space bar presses."
    class.on-hoop={hand.hoop is not none}
    class.on-film={hand.target is some(:film(_))}
    class.holding={hand.is_holding}
    on.pointerdown={mouse.press(event)}
    on.pointermove={mouse.move(event)}
    on.pointerup={mouse.release(event)}
    on.pointercancel={mouse.release(event)}
    on.pointerleave={mouse.leave(event)}
    on.keydown={keys.press_on_stage(event)}
    on.keyup={keys.release_on_stage(event)}
    on.blur={keys.leave_stage()}
    on.mount={await animate(element)}
  ></canvas>
}

fn animate(canvas: HTMLCanvasElement) {
  pen = canvas.get_context("2d") else return
  sheet = OffscreenCanvas(1, 1)
  var live_density = 1.0
  var last_frame = await Window.next_frame()
  loop {
    now = await Window.next_frame()
    lab.advance((now - last_frame) / 1000.0, live_density)
    last_frame = now
    viewpoint.resize(F64(canvas.client_width), F64(canvas.client_height))
    hand.survey()
    fit(pen, viewpoint.camera)

    started = window.performance.now()
    film_density = lab.player.shown().density
    shot = Shot {
      camera: viewpoint.camera,
      lit: hand.hoop,
      fingertip: hand.key_point,
      film_density,
    }

    scene.draw(pen, sheet, lab.bench, shot)
    if lab.player.is_live() {
      live_density = detail.next_density(live_density, window.performance.now() - started)
    }
  }
}

// Gives the canvas enough pixels to be sharp, and lets the pen go on counting in the camera's.
fn fit(pen: CanvasRenderingContext2D, camera: Camera) {
  density = min(window.device_pixel_ratio, 2.0)
  width = (camera.width * density).round().to_int_clamped()
  height = (camera.height * density).round().to_int_clamped()

  // Setting a canvas's size is slow, even if it's the size that it already has.
  canvas = pen.canvas
  if canvas.width != width { canvas.width = width }
  if canvas.height != height { canvas.height = height }
  pen.set_transform(density, 0, 0, density, 0, 0)
}
