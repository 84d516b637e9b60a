import ./bench { Bench }
import ./hoops { Hoops }

test "time runs true for a resting sleeve, lingers on its snap, and then picks up" {
  var bench = Bench.dipped(Hoops {})
  bench.move(2.0)
  expect bench_seconds(0.02, bench.film, false) == 0.02
  expect bench_seconds(0.02, bench.film, true) == 0.005
  expect bench_seconds(600.0, bench.film, false) == 0.05

  bench.aim(Hoops { gap: 80.0 })
  while bench.film is :joined(sleeve) and sleeve.shape.waist().radius > 8.0 { bench.move(0.001) }
  expect bench_seconds(0.02, bench.film, false) < 0.004
  bench.move(0.05)
  expect bench.film.has(:bubble) and bench_seconds(0.02, bench.film, false) < 0.004
  bench.move(0.5)
  expect bench_seconds(0.02, bench.film, false) == 0.02
}

test "a slow frame is watched in full, but a spell in a hidden tab counts as one short frame" {
  expect watched(0.02) == 20ms and watched(0.25) == 250ms
  expect watched(each(0.5, 600.0)) == 50ms
}
