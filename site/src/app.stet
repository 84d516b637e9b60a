import icons { Icon }
import site
import widgets/tooltips
import ./bench { Bench }
import ./camera
import ./frame
import ./hand
import ./keys
import ./lab
import ./noises
import ./panel { Panel }
import ./player { Player }
import ./rewind { PastNotice, Rewind }
import ./speaker { BrowserSpeaker, Speaker }
import ./stage { Stage }
import ./timeline { Timeline }
import ./words

const config = site.Config { base: "./", wasm: ["site/src/engine"] }

with Speaker = BrowserSpeaker {}

// The film can only be touched by way of the function that asks which finger it is.
claim never uses Bench.pop except [frame.perform]
claim never uses Bench.stir except [frame.perform]
claim never uses Player.act except [lab.act]

// Otherwise an action is only ever taken again, to work out a frame of the past.
claim never uses frame.perform except [Player.act, Player.advance, Timeline.seek]

// Every sound comes from the one function that asks whether the sound is on.
claim never uses Speaker except [noises.play]

// Sliding, stepping and jumping are silent.
claim never uses noises.follow_events except [lab.act, lab.advance]

view Page() {
  <main class="dark" on.keydown={keys.press_shortcut(event)}>
    <section class="theater" style.--view-aspect={camera.view_aspect}>
      <header>
        <h1>"Film Between Two Hoops"</h1>
        <Playback/>
        <FingerChoice/>
        <button class="primary" on.click={lab.dip()}>
          <Icon name={icons.bubbles}/>"Dip again"
        </button>
      </header>
      <Stage/>
      <PastNotice/>
      <Caption/>
      <Rewind/>
    </section>
    <Panel/>
    <tooltips.Tooltips/>
  </main>
}

view Playback() {
  <div class="playback">
    <Toggle label="Pause" is_on={lab.player.is_paused} on.toggle={lab.toggle_pause()}>
      <Icon name={icons.pause}/>
    </Toggle>
    <Toggle label="Slow motion" is_on={lab.is_slow} on.toggle={lab.toggle_slow_motion()}>
      <Icon name={icons.snail}/>
    </Toggle>
    <Toggle label="Sound" is_on={noises.is_on} on.toggle={noises.toggle()}>
      <Icon name={if noises.is_on { icons.volume_2 } else { icons.volume_x }}/>
    </Toggle>
  </div>
}

view Toggle(label: Str, is_on: Bool, on.toggle, children: view()) {
  <button
    class="ghost icon"
    aria-label={label}
    data-tip={label}
    aria-pressed={is_on}
    on.click={on.toggle()}
  >
    children()
  </button>
}

view FingerChoice() {
  <div class="segmented" role="group" aria-label="Finger">
    <button aria-pressed={hand.finger == :wet} on.click={hand.choose(:wet)}>
      <Icon name={icons.droplet}/>"Wet finger"
    </button>
    <button aria-pressed={hand.finger == :dry} on.click={hand.choose(:dry)}>
      <Icon name={icons.pointer}/>"Dry finger"
    </button>
  </div>
}

view Caption() {
  live caption = words.caption(lab.bench)

  <p class="caption" role="status">
    <strong>{@caption.headline}</strong>" "<span>{@caption.hint}</span>
  </p>
}
