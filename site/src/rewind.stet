// The timeline's controls, and the notice that says when the stage shows the past.
import icons { Icon }
import ./lab
import ./slider { Slider }
import ./timeline { Mark }
import ./words

live ago = lab.player.time_ago().map(time => words.ago(time))
live last = lab.player.timeline.last()
live marks = lab.player.timeline.marks()

pub view PastNotice() {
  <div class="notice-row">
    if @ago is some(ago) {
      <div class="past">
        <p><strong>"This is the past:"</strong>" {ago}"</p>
        if lab.player.is_before_pin() { <p>"Trying something else here forgets the pin."</p> }
      </div>
    }
  </div>
}

pub view Rewind() {
  live is_looking_back = lab.player.is_looking_back()

  <div class="rewind" role="group" aria-label="Timeline">
    <div class="scrubber">
      <label for="rewind">"Rewind"</label>
      <StepButton label="Step back" frames={-1}/>
      <div class="track">
        <Marks/>
        <Slider
          id="rewind"
          min="0"
          max={@last}
          position={F64(lab.player.index())}
          aria-valuetext={@ago else "Now"}
          on.slide={lab.go_to(value.to_int_clamped())}
        />
        <Ticks/>
      </div>
      <StepButton label="Step on" frames={1}/>
    </div>
    <div class="ways">
      <button class="small pinning" on.click={lab.toggle_pin()}>
        if lab.player.is_at_pin() { "Unpin" } else { "Pin this frame" }
      </button>
      <button
        class="small"
        disabled={lab.player.timeline.snap_stretch() is none}
        on.click={lab.replay_snap()}
      >
        "Replay the snap"
      </button>

      // These two disable themselves, so they hand the focus to the slider.
      <button
        class="small"
        disabled={not @is_looking_back}
        on.click={
          lab.go_on()
          Window.focus("rewind")
        }
      >
        "Go on from here"
      </button>
      <button
        class="small"
        disabled={not @is_looking_back}
        on.click={
          lab.back_to_now()
          Window.focus("rewind")
        }
      >
        "Back to now"
      </button>
    </div>
  </div>
}

view StepButton(label: Str, frames: Int) {
  <button class="ghost icon small" aria-label={label} data-tip={label} on.click={lab.step(frames)}>
    <Icon name={if frames < 0 { icons.step_back } else { icons.step_forward }}/>
  </button>
}

// Each mark's box grows by the way to the next one. That puts it over its place on the slider
// if there's room, and beside its neighbors if there isn't.
view Marks() {
  <div class="marks">
    <span style.flex-grow={percent_of(@marks.first())}></span>
    for i, mark in @marks {
      (word, name) = words.names(mark.subject)
      <span class="mark" style.flex-grow={percent_of(@marks.get(i + 1)) - percent_of(mark)}>
        <button
          class="plain"
          class.snap={mark.subject == :event(:snapped)}
          class.pin={mark.subject == :pin}
          aria-label={name}
          data-tip={name}
          on.click={lab.go_to(mark.index)}
        >
          {word}
        </button>
      </span>
    }
  </div>
}

view Ticks() {
  <div class="ticks">
    for mark in @marks {
      <span class="tick" style.left="{percent_of(mark)}%"></span>
    }
    for i, index in lab.player.timeline.breaks() key i {
      <span
        class="break"
        class.before-pin={lab.player.timeline.pin_index() == index}
        class.after-pin={lab.player.timeline.pin_index() == index - 1}
        role="img"
        aria-label="A break in the timeline"
        style.left="{percent_at(F64(index) - 0.5)}%"
      ></span>
    }
  </div>
}

// How far along the slider a mark is. With no mark, that's the right end.
fn percent_of(mark: Mark?) -> F64 { mark.map(it => percent_at(F64(it.index))) else 100.0 }

// It goes by half a percent, so that the live film doesn't pay to lay out the marks in every frame.
// The pin can be on the only frame that there is, which is at the left end.
fn percent_at(index: F64) -> F64 { (200.0 * index / F64(max(@last, 1))).round() / 2.0 }
