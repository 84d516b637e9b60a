import test_tabs { BrowserTab, becomes_true, wait }
import ./visit {
  color_of, has_red_mark, headline, is_drawn, on_stage, open_bench, point_at, poke, stage, states,
}

with test_tabs

fn light_at(tab: BrowserTab, x: F64, y: F64, z: F64 = 0.0) -> Int {
  color = color_of(tab, x, y, z: z)
  color.r + color.g + color.b
}

// Using a control ends a pause. No frame comes before the next one, so the film stays as it was.
fn click_and_freeze(tab: BrowserTab, control: Str) {
  tab.click(control)
  tab.click("Pause")
  wait(100ms)
}

test "a glass lid shows across each hoop for just as long as air is trapped" {
  set_time_limit(120s)
  tab = open_bench()
  tab.click("Pause")
  wait(100ms)
  on_lids =
    [-29.0, 29.0].flat_map(x => [(x, 35.0, 0.0), (x, -35.0, 0.0), (x, 0.0, -30.0), (x, 0.0, 30.0)])
  bare = on_lids.map(((x, y, z)) => light_at(tab, x, y, z: z))
  waist = color_of(tab, 0.0, 30.0)

  click_and_freeze(tab, "Trap the air")
  for i, (x, y, z) in on_lids { expect light_at(tab, x, y, z: z) > bare[i] + 15 }
  expect color_of(tab, 0.0, 30.0) == waist

  // The red marks don't apply to a sealed sleeve.
  expect not has_red_mark(tab, 33.14)

  click_and_freeze(tab, "Trap the air")
  expect on_lids.map(((x, y, z)) => light_at(tab, x, y, z: z)) == bare
  expect has_red_mark(tab, 33.14)

  tab.click("Puff in")
  tab.click("Dry finger")
  tab.press("t")
  wait(2s)
  expect states(tab) == "bare bare"
  for (x, y, z) in on_lids { expect not is_drawn(tab, x, y, z: z) }
}

test "only the hoop that's under the pointer glows" {
  set_time_limit(120s)
  tab = open_bench()
  for x in [-29.0, 29.0] {
    expect not is_drawn(tab, x + 2.0, -65.0)
    point_at(tab, x, 50.0)
    wait(100ms)
    expect is_drawn(tab, x + 2.0, -65.0) and not is_drawn(tab, 2.0 - x, -65.0)
  }
}

test "a snap shows a tiny bubble, which a dry finger pops, leaving the skins" {
  set_time_limit(120s)
  tab = open_bench()
  tab.type("Gap", "100")
  expect becomes_true(5s, () => states(tab) == "capped capped")
  wait(1s)
  tab.click("Pause")
  wait(100ms)

  // With these hoops it's 12 mm across, and it has hardly left the waist yet.
  for (x, y) in [(-1.0, 0.0), (1.0, 0.0), (0.0, -1.0), (0.0, 1.0)] {
    expect is_drawn(tab, 4.0 * x, 4.0 * y) and not is_drawn(tab, 8.0 * x, 8.0 * y)
  }

  tab.click("Dry finger")
  poke(tab, 0.0, 0.0)
  expect headline(tab) == "Pop goes the bubble." and states(tab) == "capped capped"
  wait(1500ms)
  expect not is_drawn(tab, 0.0, 0.0) and is_drawn(tab, -50.0, 0.0) and is_drawn(tab, 50.0, 0.0)
}

// How many of 49 points show anything, where the bubble floats 12 seconds after a snap.
fn drawn_above_hoops(tab: BrowserTab) -> Int {
  List
    .filled_by(49, i => (F64(i % 7) - 14.0, F64(i / 7) + 55.0))
    .count(((x, y)) => is_drawn(tab, x, y, z: 6.0))
}

test "as the skins join, the bubble turns to mist above them, unless it's been popped already" {
  set_time_limit(120s)
  has_bubble = each(true, false)
  tab = open_bench()
  tab.type("Gap", "80")
  wait(7s)
  if not has_bubble {
    tab.click("Dry finger")
    poke(tab, 7.0, 32.0)
    expect headline(tab) == "Pop goes the bubble."
  }

  wait(5s)
  expect drawn_above_hoops(tab) == if has_bubble { 49 } else { 0 }
  tab.type("Gap", "8")
  expect becomes_true(2s, () => headline(tab) == "The skins have joined up.")
  expect if has_bubble { 0 < drawn_above_hoops(tab) < 40 } else { drawn_above_hoops(tab) == 0 }

  wait(1500ms)
  expect drawn_above_hoops(tab) == 0 and states(tab) == "joined joined"
}

test "a popped sleeve leaves a mist on the stage, and soon nothing" {
  set_time_limit(120s)
  tab = open_bench()
  heights = List.filled_by(30, i => F64(2 * i - 30))
  tab.click("Dry finger")
  poke(tab, 0.0, 0.0)
  wait(100ms)
  expect 0 < heights.count(y => is_drawn(tab, 0.0, y)) < 15
  wait(1500ms)
  expect heights.count(y => is_drawn(tab, 0.0, y)) == 0
}

// How many of 60 pixels in a row have any of the rail's lettering.
fn ink_in_row(tab: BrowserTab, middle: F64, y: F64) -> Int {
  List.filled_by(60, i => middle + F64(i - 30)).count(x => tab.color_at(stage, x, y).b > 60)
}

test "the rail's numbers have a label under them, or beside them if the stage is low" {
  set_time_limit(120s)
  tab = open_bench(settling: 200ms, window: (1000, 700))
  (middle, rail) = on_stage(tab, 0.0, -81.0)
  expect ink_in_row(tab, middle, rail + 40.0) > 15

  tab.resize(800, 300)
  wait(200ms)
  (end, level) = on_stage(tab, -86.0, -81.0)
  expect ink_in_row(tab, end - 42.0, level + 15.0) > 15
}
