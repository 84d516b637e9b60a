// The timeline's controls, and the notice that says when the stage shows the past.
import icons { Icon }
import ./lab
import ./words

live ago = lab.player.time_ago().map(time => words.ago(time))

pub view PastNotice() {
  if @ago is some(ago) {
    <div class="past"><p><strong>"This is the past:"</strong>" {ago}"</p></div>
  }
}

pub view Rewind() {
  live is_looking_back = lab.player.is_looking_back()

  <div class="rewind" role="group" aria-label="Timeline">
    <div class="scrubber">
      <label for="rewind">"Rewind"</label>
      <StepButton label="Step back" frames={-1}/>
      <div class="track">
        <input
          id="rewind"
          type="range"
          min="0"
          max={lab.player.timeline.last()}
          value={lab.player.index()}
          aria-valuetext={@ago else "Now"}
          on.input={lab.go_to(value)}
        />
      </div>
      <StepButton label="Step on" frames={1}/>
    </div>

    // These buttons disable themselves, so they hand the focus to the slider.
    <div class="ways">
      <button
        class="small"
        disabled={not @is_looking_back}
        on.click={
          lab.go_on()
          Window.focus("rewind")
        }
      >
        "Go on from here"
      </button>
      <button
        class="small"
        disabled={not @is_looking_back}
        on.click={
          lab.back_to_now()
          Window.focus("rewind")
        }
      >
        "Back to now"
      </button>
    </div>
  </div>
}

view StepButton(label: Str, frames: Int) {
  <button class="ghost icon small" aria-label={label} data-tip={label} on.click={lab.step(frames)}>
    <Icon name={if frames < 0 { icons.step_back } else { icons.step_forward }}/>
  </button>
}
