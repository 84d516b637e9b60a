// How fast the bench's time runs. A collapse is over in a blink, so time lingers on it.
import ./film { Film }

// A hidden tab gets no frames, so a long wait counts as a short one.
const longest_frame = 0.05

// No screen is this slow, so nobody was watching a frame that took longer.
const longest_watched = 0.3

// Slow motion takes this many times as long, in the past and the present alike.
const slowdown = 4

const lingering = 0.14

// Time slows when the waist is losing more than this share of its width in a second.
const brisk_closing = 1.4

// How long a frame that took `real_seconds` was watched for.
pub fn watched(real_seconds: F64) -> Duration {
  seconds = if real_seconds > longest_watched { longest_frame } else { max(real_seconds, 0.0) }
  Duration.from_float_seconds(seconds) else panic("the time isn't a number")
}

// How much of the past is played in a frame that's watched for `time`.
pub fn played(time: Duration, is_slow: Bool) -> Duration {
  if is_slow { time / slowdown } else { time }
}

// The seconds that pass on the bench in a frame that took `real_seconds`.
pub fn bench_seconds(real_seconds: F64, film: Film, is_slow: Bool) -> F64 {
  rate = if is_slow { min(suspense(film) / 2.0, 1.0 / F64(slowdown)) } else { suspense(film) }
  real_seconds.clamp(0.0, longest_frame) * rate
}

fn suspense(film: Film) -> F64 {
  rate = match film {
    :joined(sleeve) => {
      waist = sleeve.shape.waist()
      brisk_closing / max(-waist.speed / waist.radius, brisk_closing)
    }
    // The bubble's age is the time since the snap.
    :apart(remains) => if remains.bubble is some(bubble) { 2.5 * bubble.age } else { 1.0 }
  }

  rate.clamp(lingering, 1.0)
}
