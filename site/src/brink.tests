// The "Snaps past" figure is a promise to a gentle hand. These tests take it at its word.
import ./bench { Bench }
import ./pace
import ./words

type Diameter = Int where 40 <= it <= 120

fn hoops_across(left: Int, right: Int) -> Hoops {
  Hoops { left: F64(left) / 2.0, right: F64(right) / 2.0 }
}

// The liquid is slow to work out, and has no effect on the shape, so it's left as it is.
fn watch(edit bench: Bench, frames: Int) {
  for _ in 0..frames {
    bench.move(pace.bench_seconds(1.0 / 60.0, bench.film, false))
  }
}

fn ease_to(edit bench: Bench, gap: F64) {
  while bench.wanted.gap < gap {
    bench.aim(bench.wanted.with_gap(bench.wanted.gap + 1.0))
    watch(edit bench, 60)
  }
}

fn expect_promise_kept(sizes: Hoops, frames_after_dip: Int = 180) {
  var bench = Bench.dipped(sizes)
  watch(edit bench, frames_after_dip)
  figure = snaps_past(sizes)
  expect words.figures(bench).limit.value == "{figure} mm"
  ease_to(edit bench, figure)
  watch(edit bench, 30 * 60)
  expect bench.film.has(:sleeve) and bench.hoops.gap == figure

  ease_to(edit bench, figure + 2.0)
  for _ in 0..10 {
    if bench.film.has(:sleeve) { watch(edit bench, 60) }
  }

  expect bench.film.has(:left_skin) and bench.film.has(:right_skin) and bench.film.has(:bubble)
}

test "a sleeve that's eased to the figure holds for 30 seconds, and 2 mm further it snaps" {
  set_time_limit(120s)
  (left, right) = each((120, 40), (78, 76), (100, 85), (120, 116), (100, 100))
  expect_promise_kept(hoops_across(left, right))
}

test "the figure is kept for any sizes, whenever the easing starts" (
  left: Diameter,
  right: Diameter,
  frames_after_dip: u8,
) {
  set_time_limit(120s)
  expect_promise_kept(hoops_across(left, right), frames_after_dip: frames_after_dip)
}

// Rounding leaves some figures nearer than others to the limit of a sleeve at rest.
fn room_at_figure(sizes: Hoops) -> F64 { catenoid.widest_gap(sizes) - snaps_past(sizes) }

test "the figure is kept for the sizes where it leaves the least room, and the most" {
  set_time_limit(120s)
  left = each(40, 65, 90, 120)
  pairs = List.filled_by(81, i => hoops_across(left, 40 + i))
  sign = each(1.0, -1.0)
  expect_promise_kept(pairs.min_by(sizes => sign * room_at_figure(sizes)) else panic("no pairs"))
}
