// A small plip for each thing that happens to the film.
import ./bench { Event }
import ./speaker { Speaker }

pub var is_on = false

// Turning the sound on makes a plip, to show that it works. It borrows the smallest one.
pub fn toggle() {
  @is_on = not @is_on
  play(:popped(:bubble))
}

pub fn follow_events(events: [Event]) {
  claim play.calls.size == events.size

  for event in events { play(event) }
}

// A plip slides from one pitch to another, in hertz. Smaller things are higher.
table pitches(event: Event) -> (F64, F64) {
  :dipped or :rejoined                  => (180.0, 420.0)
  :snapped                              => (420.0, 1500.0)
  :burst                                => (420.0, 60.0)
  :popped(:bubble) or :drained(:bubble) => (1300.0, 2600.0)
  :popped(_) or :drained(_)             => (950.0, 190.0)
}

fn play(event: Event) {
  claim Speaker.plip.calls.size == if old @is_on { 1 } else { 0 }

  if not @is_on { return }
  (from, to) = pitches(event)
  Speaker.plip(from, to)
}
