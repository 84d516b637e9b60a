import math { pi }
import ./catenoid

// Moves the hoops steadily from `from` to `to`, and stops early if the waist closes.
fn draw_out(edit sleeve: Sleeve, from: Hoops, to: Hoops, seconds: F64) {
  ticks = (seconds / tension.longest_tick).to_int_clamped()
  for tick in 1..=ticks {
    if sleeve.has_closed() or sleeve.is_overblown() { return }
    gap = from.gap + (to.gap - from.gap) * F64(tick) / F64(ticks)
    sleeve.move(to.with_gap(gap), tension.longest_tick)
  }
}

fn rested(hoops: Hoops, trapped: F64? = none) -> Sleeve {
  var sleeve = Sleeve { ..Sleeve(hoops), trapped }
  draw_out(edit sleeve, hoops, hoops, 3.0)
  sleeve
}

test "an open sleeve settles into a catenoid" {
  // A catenoid with a neck of 40 mm reaches a radius of 50 mm at 40 × ln 2 from its middle.
  sleeve = rested(Hoops { gap: 55.452 })
  for node in sleeve.shape.nodes {
    expect node.radius.is_near(40.0 * (node.x / 40.0).cosh(), 0.5)
  }
}

test "a waist has closed at 2 mm across, wherever it is, and not at a hair more" {
  var sleeve = Sleeve(Hoops {})
  node = each(1, 20, 39)
  sleeve.shape.nodes[node].radius = 1.001
  expect not sleeve.has_closed()
  sleeve.shape.nodes[node].radius = 1.0
  expect sleeve.has_closed()
}

test "whatever the hoops' sizes, the waist holds just short of the catenoid's limit and closes just past it" {
  set_time_limit(120s)
  (left, right) = each((20.0, 20.0), (20.0, 60.0), (60.0, 20.0), (45.0, 33.0), (60.0, 60.0))
  start = Hoops { left, right }
  limit = catenoid.widest_gap(start)
  (short, past) = (start.with_gap(limit * 0.98), start.with_gap(limit * 1.02))

  var sleeve = Sleeve(start)
  draw_out(edit sleeve, start, short, 2.5)
  draw_out(edit sleeve, short, short, 2.0)
  expect not sleeve.has_closed()

  draw_out(edit sleeve, short, past, 0.2)
  draw_out(edit sleeve, past, past, 2.0)
  expect sleeve.has_closed()
}

// How far the film wavers in a second, a quarter of the way along.
fn shiver(hoops: Hoops) -> F64 {
  var sleeve = Sleeve(Hoops {})
  draw_out(edit sleeve, Hoops {}, hoops, 2.0)
  draw_out(edit sleeve, hoops, hoops, 4.0)
  var least = F64.infinity(), most = 0.0
  for _ in 0..100 {
    draw_out(edit sleeve, hoops, hoops, 0.01)
    least = min(least, sleeve.shape.nodes[segments / 4].radius)
    most = max(most, sleeve.shape.nodes[segments / 4].radius)
  }

  most - least
}

test "a sleeve shivers visibly near its limit, and hardly at all when it's short" {
  expect shiver(Hoops { gap: 65.0 }) > 1.0
  expect shiver(Hoops { gap: 30.0 }) < 0.1
}

test "a cylinder's worth of trapped air holds a cylinder, far past where an open sleeve closes" {
  sleeve = rested(Hoops { gap: 150.0 }, trapped: pi * 50.0 * 50.0 * 150.0)
  for node in sleeve.shape.nodes { expect node.radius.is_near(50.0, 0.3) }
}

test "more air makes it bulge into part of a sphere" {
  // A sphere of radius 50 mm passes through hoops of radius 40 mm that are 60 mm apart.
  sleeve = rested(Hoops { gap: 60.0, left: 40.0, right: 40.0 }, trapped: pi * 132_000.0)
  for node in sleeve.shape.nodes { expect node.x.hypot(node.radius).is_near(50.0, 0.3) }
}

test "squeezing keeps the trapped air, until the sleeve bursts" {
  (start, squeezed) = (Hoops { gap: 80.0 }, Hoops { gap: 55.0 })
  var sleeve = rested(start, trapped: 600_000.0)
  draw_out(edit sleeve, start, squeezed, 0.3)
  expect sleeve.shape.volume().is_near(600_000.0, 600.0)
  expect sleeve.shape.widest_radius() > 60.0 and not sleeve.is_overblown()

  draw_out(edit sleeve, squeezed, Hoops {}, 0.5)
  expect sleeve.is_overblown()
}

test "a sealed tube that's longer than its circumference pinches off, as Plateau found" {
  air_per_millimeter = pi * 20.0 * 20.0
  thin = Hoops { left: 20.0, right: 20.0 }
  expect not rested(thin.with_gap(115.0), trapped: air_per_millimeter * 115.0).has_closed()
  expect rested(thin.with_gap(140.0), trapped: air_per_millimeter * 140.0).has_closed()
}
