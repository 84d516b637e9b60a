// A small plip for each thing that happens to the film.
import browser
import ./bench { Event }
import ./lab

// A browser allows sound only after a click, so this is made when sound is first turned on.
var audio: AudioContext? = none
pub var is_on = false

pub fn toggle() {
  @is_on = not @is_on
  if @audio is none and window.supports("AudioContext") { @audio = AudioContext() }
  play(:popped(:bubble))
}

task follow_events {
  restart on lab.bench.latest

  play(lab.bench.latest)
}

// A plip slides from one pitch to another, in hertz. Smaller things are higher.
table pitches(event: Event) -> (F64, F64) {
  :dipped or :rejoined                  => (180.0, 420.0)
  :snapped                              => (420.0, 1500.0)
  :burst                                => (420.0, 60.0)
  :popped(:bubble) or :drained(:bubble) => (1300.0, 2600.0)
  :popped(_) or :drained(_)             => (950.0, 190.0)
}

fn play(event: Event) {
  context = @audio else return
  if not @is_on { return }
  (from, to) = pitches(event)
  now = context.current_time

  tone = OscillatorNode(context)
  tone.frequency.set_value_at_time(from, now)
  tone.frequency.exponential_ramp_to_value_at_time(to, now + 0.07)

  volume = GainNode(context)
  volume.gain.set_value_at_time(0.25, now)
  volume.gain.exponential_ramp_to_value_at_time(0.001, now + 0.14)

  tone.connect(volume)
  volume.connect(context.destination)
  tone.start(now)
  tone.stop(now + 0.14)
}
