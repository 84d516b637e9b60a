// All that the keyboard does: its shortcuts, its pointer on the stage, and the help for them.
import widgets/shortcuts { Command }
import ./camera { Point }
import ./film { Piece }
import ./hand
import ./lab
import ./layout { Bearing }
import ./viewpoint

// An arrow key moves the keyboard's pointer this many millimeters, which can't skip the bubble.
const key_step = 4.0

// `along` is a share of the way along a piece, and `turns` go from its top toward its front.
data StrokeEnd { along: F64, turns: F64 }

// The shortcut that touches the film makes a slanting stroke up the middle of its front.
const stroke_from = StrokeEnd { along: 0.4, turns: 0.36 }
const stroke_to = StrokeEnd { along: 0.6, turns: 0.16 }

type Shortcut = dip | swap_finger | touch | pause | slow | step_back | step_on | replay | pin

const commands: List<Command<Shortcut>> = [
  Command { id: :dip, label: "Dip the hoops", keys: "d" },
  Command { id: :swap_finger, label: "Wet or dry your finger", keys: "f" },
  Command { id: :touch, label: "Touch the film", keys: "t" },
  Command { id: :pause, label: "Pause or go on", keys: "p" },
  Command { id: :slow, label: "Slow down or speed up", keys: "s" },
  Command { id: :step_back, label: "Step back a frame", keys: "," },
  Command { id: :step_on, label: "Step on a frame", keys: "." },
  Command { id: :replay, label: "Replay the snap", keys: "r" },
  Command { id: :pin, label: "Pin or unpin this frame", keys: "k" },
]

var listener = shortcuts.Listener()

pub fn press_shortcut(event: KeyEvent) {
  chosen = @listener.press(event, commands) else return
  match chosen {
    :dip => lab.dip()
    :swap_finger => hand.choose(if hand.finger == :wet { :dry } else { :wet })
    :touch => touch_anywhere()
    :pause => lab.toggle_pause()
    :slow => lab.toggle_slow_motion()
    :step_back => lab.step(-1)
    :step_on => lab.step(1)
    :replay => lab.replay_snap()
    :pin => lab.toggle_pin()
  }
}

// A shortcut doesn't point, so it touches the first piece that there is.
fn touch_anywhere() {
  piece = Piece.all.first_where(piece => lab.bench.film.has(piece)) else return
  layout = lab.bench.film.liquid_of(piece)?.layout else return
  from = layout.place(stroke_from.along, Bearing(stroke_from.turns))
  to = layout.place(stroke_to.along, Bearing(stroke_to.turns))
  match hand.finger {
    :wet => lab.stir(piece, from, to)
    :dry => lab.pop(piece, from)
  }
}

// The keyboard has a pointer too, so it can do all that a mouse can. The space bar is its button.
pub fn press_on_stage(event: KeyEvent) {
  if event.ctrl or event.alt or event.meta { return }
  point = hand.held_point(:keyboard) else hand.key_point else viewpoint.camera.lens().center
  match event.key {
    "ArrowLeft" => nudge(point, Point { x: -1.0 })
    "ArrowRight" => nudge(point, Point { x: 1.0 })
    "ArrowUp" => nudge(point, Point { y: -1.0 })
    "ArrowDown" => nudge(point, Point { y: 1.0 })
    " " => if not event.repeat { hand.take_hold(:keyboard, point) }
    else => return
  }

  event.prevent_default()
}

fn nudge(from: Point, way: Point) {
  camera = viewpoint.camera
  to = from + way * (key_step * camera.lens().scale)
  hand.slide(:keyboard, Point {
    x: to.x.clamp(0.0, camera.width),
    y: to.y.clamp(0.0, camera.height),
  })
}

pub fn release_on_stage(event: KeyEvent) {
  if event.key == " " { hand.let_go(:keyboard) }
}

// A key that's let go somewhere else is never reported, so the keys let go when the focus leaves.
pub fn leave_stage() {
  hand.let_go(:keyboard)
  if hand.key_point is not none { hand.stop_pointing() }
}

pub view Help() {
  <details class="help">
    <summary>"Tips and keys"</summary>
    <p>"Drag the dark backdrop to look round the bench."</p>
    <p>
      "Or tab to the bench, and point with the arrow keys. Hold the space bar to press or drag."
    </p>
    <p>
      "A film that's left alone drains to silver, then black, and pops. A wet finger tops it up."
    </p>
    <p>
      "Rewind holds the last 15 seconds, and the latest snap beyond a break. Slide it, step a frame"
      " at a time, or press a mark to go to just before its event. End the pause to play from there."
    </p>
    <p>
      "In the past you can look round and measure. Anything that you do to the bench goes on from"
      " that frame and forgets what came after, and so does “Go on from here”. “Back to now” keeps"
      " it all."
    </p>
    <p>
      "“Pin this frame” keeps the frame that's shown, however old it gets. Press the blue “Pin” mark"
      " to come back and try something else, as often as you like. There's one pin, so pinning another"
      " frame moves it, and “Unpin” takes it out. Going on from an earlier frame forgets it too."
    </p>
    <p>"The green trail on the waist chart is the sleeve's path over the last 3 seconds."</p>
    <shortcuts.Sheet commands={commands}/>
  </details>
}
