// The page's one way to make a sound. It's a port, so that a test can listen.
import browser

pub port Speaker {
  // A plip slides from one pitch to another, in hertz.
  plip(from: F64, to: F64)
}

// A browser allows sound only after a click, so this is made for the first plip, which comes from
// the click that turns the sound on.
var audio: AudioContext? = none

pub data BrowserSpeaker {}

pub BrowserSpeaker is Speaker {
  fn plip(self, from: F64, to: F64) { sound_tone(from, to) }
}

fn sound_tone(from: F64, to: F64) {
  if @audio is none and window.supports("AudioContext") { @audio = AudioContext() }
  context = @audio else return
  now = context.current_time

  tone = OscillatorNode(context)
  tone.frequency.set_value_at_time(from, now)
  tone.frequency.exponential_ramp_to_value_at_time(to, now + 0.07)

  volume = GainNode(context)
  volume.gain.set_value_at_time(0.25, now)
  volume.gain.exponential_ramp_to_value_at_time(0.001, now + 0.14)

  tone.connect(volume)
  volume.connect(context.destination)
  tone.start(now)
  tone.stop(now + 0.14)
}
