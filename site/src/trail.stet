// Where the sleeve has been on the waist chart.
import ./bench { Bench, Event }

const trail_time = 3s

// `is_start` says that this is where a new sleeve began, so no line leads to it.
pub data Waypoint { time: Duration, gap: F64, radius: F64, is_start: Bool }

pub data Trail { points: List<Waypoint> = [] }

// Follows the bench to how it is at `time`. `news` is what has happened since the last call.
pub fn Trail.follow(edit self, bench: Bench, news: [Event], time: Duration) {
  claim every point in @points { time - point.time <= 3s }

  // No line leads from an earlier sleeve to a new one.
  claim if bench.film.has(:sleeve) and (news.has(:dipped) or news.has(:rejoined)) {
    @points.last() is some(point) and point.is_start and point.time == time
  }

  @points.retain(point => time - point.time <= trail_time)
  :joined(sleeve) = bench.film else return
  is_start = news.has(:dipped) or news.has(:rejoined)

  // Until time passes, only a dip can move the dot.
  if is_start or @points.last()?.time != time {
    @points.push(Waypoint {
      time,
      gap: bench.hoops.gap,
      radius: sleeve.narrowest_radius(),
      is_start,
    })
  }
}
