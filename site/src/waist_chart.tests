import test_tabs { BrowserTab, becomes_true, css, wait }
import ./visit { open_bench, states, trail_lines }

with test_tabs

fn number(tab: BrowserTab, target: Str, attribute: Str) -> F64 {
  tab.attribute(target, attribute)?.to_float() else panic("it has no such number")
}

test "the dot rests on the curve, which ends at the limit, and goes when the sleeve does" {
  set_time_limit(120s)
  tab = open_bench()
  dot = css(".waist-chart circle")

  // A gap of 58 mm is 28 + 268 × 58 / 160 across, and a waist of 77.2 mm is 96 - 90 × 77.2 / 120
  // down.
  expect number(tab, dot, "cx").is_near(125.15, 0.1) and number(tab, dot, "cy").is_near(38.1, 0.8)
  expect number(tab, css(".beyond"), "x") == 139.0
  curve = tab.attribute(css(".curve"), "points") else panic("there's no curve")
  expect curve.starts_with("28,21 ")
    and curve.contains(" 120.9,36 ")
    and curve.ends_with(" 139,54.7")

  tab.type("Gap", "100")
  wait(1500ms)
  expect tab.count(dot) == 0
}

test "the trail covers 3 seconds, falls off the curve at a snap, and outlasts the sleeve by that long" {
  set_time_limit(120s)
  tab = open_bench(settling: 5s)
  [resting] = trail_lines(tab) else panic("it isn't one line")
  expect resting.size == 61
  expect resting.all(((gap, waist)) => gap.is_near(58.0, 0.1) and waist.is_near(77.2, 2.0))

  tab.type("Gap", "72")
  expect becomes_true(5s, () => states(tab) == "capped capped")
  wait(2s)
  [falling] = trail_lines(tab) else panic("it isn't one line")
  (gap, waist) = falling[falling.size - 1]
  expect gap.is_near(72.0, 0.5) and waist < 10.0
  wait(1100ms)
  expect trail_lines(tab).is_empty()
}

test "a dip or a joining starts a new line in the trail" {
  set_time_limit(120s)
  tab = open_bench(settling: 500ms)
  tab.click("Dip again")
  tab.type("Gap", "90")
  expect becomes_true(5s, () => states(tab) == "capped capped")
  expect trail_lines(tab).size == 2 and trail_lines(tab)[1][0].0.is_near(8.0, 0.1)

  tab.type("Gap", "8")
  expect becomes_true(5s, () => states(tab) == "joined joined")
  [.., snapped, joined] = trail_lines(tab) else panic("it has too few lines")
  expect snapped[snapped.size - 1].1 < 10.0 and joined.all(((_, waist)) => waist > 99.0)
}
