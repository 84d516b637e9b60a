// The keyboard's shortcuts, and the help that lists them.
import widgets/shortcuts { Command }
import ./hand
import ./lab

type Action = dip | swap_finger | touch | pause | slow | step_back | step_on | replay | pin

const commands: List<Command<Action>> = [
  Command { id: :dip, label: "Dip the hoops", keys: "d" },
  Command { id: :swap_finger, label: "Wet or dry your finger", keys: "f" },
  Command { id: :touch, label: "Touch the film", keys: "t" },
  Command { id: :pause, label: "Pause or go on", keys: "p" },
  Command { id: :slow, label: "Slow down or speed up", keys: "s" },
  Command { id: :step_back, label: "Step back a frame", keys: "," },
  Command { id: :step_on, label: "Step on a frame", keys: "." },
  Command { id: :replay, label: "Replay the snap", keys: "r" },
  Command { id: :pin, label: "Pin or unpin this frame", keys: "k" },
]

var listener = shortcuts.Listener()

pub fn press(event: KeyEvent) {
  chosen = @listener.press(event, commands) else return
  match chosen {
    :dip => lab.dip()
    :swap_finger => hand.choose(if hand.finger == :wet { :dry } else { :wet })
    :touch => hand.touch_anywhere()
    :pause => lab.toggle_pause()
    :slow => lab.toggle_slow_motion()
    :step_back => lab.step(-1)
    :step_on => lab.step(1)
    :replay => lab.replay_snap()
    :pin => lab.toggle_pin()
  }
}

pub view Help() {
  <details class="help">
    <summary>"Tips and keys"</summary>
    <p>"Drag the dark backdrop to look round the bench."</p>
    <p>
      "Or tab to the bench, and point with the arrow keys. Hold the space bar to press or drag."
    </p>
    <p>
      "A film that's left alone drains to silver, then black, and pops. A wet finger tops it up."
    </p>
    <p>
      "Rewind holds the last 15 seconds, and the latest snap beyond a break. Slide it, step a frame"
      " at a time, or press a mark to go to just before its event. End the pause to play from there."
    </p>
    <p>
      "In the past you can look round and measure. Anything that you do to the bench goes on from"
      " that frame and forgets what came after, and so does “Go on from here”. “Back to now” keeps"
      " it all."
    </p>
    <p>
      "“Pin this frame” keeps the frame that's shown, however old it gets. Press the blue “Pin” mark"
      " to come back and try something else, as often as you like. There's one pin, so pinning another"
      " frame moves it, and “Unpin” takes it out. Going on from an earlier frame forgets it too."
    </p>
    <p>"The green trail on the waist chart is the sleeve's path over the last 3 seconds."</p>
    <shortcuts.Sheet commands={commands}/>
  </details>
}
