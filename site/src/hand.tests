import test_tabs { BrowserTab, css, wait }
import ./visit {
  amounts, color_of, drag, grab, headline, is_drawn, is_paused, marks, on_stage, open_bench,
  open_phone, past, phone, point_at, poke, stage, states, step_back, stir_sleeve, total_difference,
  turn_view,
}

with test_tabs

test "dragging a hoop's wire draws the hoops apart, until the sleeve snaps" {
  set_time_limit(120s)
  tab = open_bench()
  drag(tab, [on_stage(tab, 29.0, 50.0), on_stage(tab, 45.0, 50.0)])
  point_at(tab, 70.0, 50.0)
  wait(1500ms)
  expect tab.value("Gap") == "90" and states(tab) == "capped capped"
}

test "a knob that's pushed past the middle stops there, and comes back with the pointer" {
  set_time_limit(120s)
  tab = open_bench()
  grab(tab, -29.0, -81.0)
  for x in -28..=10 by 2 { point_at(tab, F64(x), -81.0) }
  expect tab.value("Gap") == "8"
  for x in -10..=20 by 2 { point_at(tab, F64(-x), -81.0) }
  expect tab.value("Gap") == "40"
}

test "two fingers each keep their own hoop, and an interrupted touch lets go" {
  set_time_limit(120s)
  tab = open_bench()
  for (finger, x) in [(1, -29.0), (2, 29.0)] {
    (left, top) = on_stage(tab, x, -65.0)
    tab.finger_down(stage, left, top, finger: finger)
  }

  for (finger, x) in [(1, -20.0), (2, 20.0)] {
    (left, top) = on_stage(tab, x, -65.0)
    tab.finger_move(stage, left, top, finger: finger)
  }

  expect tab.value("Gap") == "40"
  tab.cancel_touch()
  wait(1s)

  // If a finger still counted as holding on, this pull would be shared with it.
  grab(tab, 20.0, -65.0)
  point_at(tab, 26.0, -65.0)
  expect tab.value("Gap") == "52"
}

test "dragging the backdrop turns the view, and leaves the hoops alone" {
  set_time_limit(120s)
  tab = open_bench()
  expect is_drawn(tab, 40.0, 0.0)
  turn_view(tab)
  wait(100ms)
  expect not is_drawn(tab, 40.0, 0.0) and tab.value("Gap") == "58"
}

test "a wet finger changes the colors and pops nothing, and a dry one pops the sleeve" {
  set_time_limit(120s)
  (stirred, untouched) = (open_bench(settling: 0s), open_bench())
  stir_sleeve(stirred)
  wait(300ms)
  expect total_difference(color_of(stirred, 0.0, 10.0), color_of(untouched, 0.0, 10.0)) > 40
  expect states(stirred) == "joined joined"

  stirred.click("Dry finger")
  poke(stirred, 0.0, 0.0)
  expect headline(stirred) == "Pop goes the sleeve." and states(stirred) == "bare bare"
  wait(2s)
  for x in [-29.0, 0.0, 29.0] { expect not is_drawn(stirred, x, 0.0) }
}

test "a dry finger pops one skin at a time, and can still hold a hoop or miss" {
  set_time_limit(120s)
  tab = open_bench()
  tab.click("Dry finger")
  poke(tab, 29.0, 50.0)
  poke(tab, 0.0, 70.0)
  point_at(tab, 0.0, 0.0)
  tab.right_click(stage)
  expect states(tab) == "joined joined"

  tab.type("Gap", "100")
  wait(2s)
  poke(tab, 50.0, 0.0)
  poke(tab, 50.0, 0.0)
  expect headline(tab) == "Pop goes the right skin." and states(tab) == "capped bare"
  wait(2s)
  expect is_drawn(tab, -50.0, 0.0) and not is_drawn(tab, 50.0, 0.0)
}

test "on a phone, a touch just inside a wire lands on the film, and one just outside takes the hoop" {
  set_time_limit(120s)
  tab = open_bench(settling: 1500ms, window: phone)
  for (z, rings) in [(-38.0, 1), (-66.0, 0)] {
    (left, top) = on_stage(tab, 29.0, 0.0, z: z)
    tab.finger_down(stage, left, top)
    tab.finger_move(stage, left - 8.0, top)
    wait(100ms)
    tab.finger_up()
    wait(100ms)
    expect (tab.value("Gap") == "58") == (rings == 1) and tab.count(css(".ring")) == rings
  }
}

test "on a phone, a dry finger that slides from the backdrop onto the past's film only measures it" {
  set_time_limit(120s)
  tab = open_phone()
  for button in ["Pin this frame", "Dry finger", "Step back"] { tab.tap(button) }
  tab.finger_down(stage, 195.0, 20.0)
  tab.finger_move(stage, 195.0, 150.0)
  wait(100ms)
  tab.finger_up()
  wait(100ms)
  expect tab.has_text(css(".reading"), " nm thick, seen at ") and tab.has_text(css(".reading"), "°")
  expect past(tab) == "This is the past: 0.05 s ago Trying something else here forgets the pin."
  expect states(tab) == "joined joined" and is_paused(tab) and marks(tab) == ["Pin"]
}

test "a click on a knob that slips a pixel down forgets nothing, and a pull then does" {
  set_time_limit(120s)
  tab = open_bench(settling: 6s, window: (1280, 800))
  tab.press("k")
  wait(1s)
  step_back(tab, 60)
  (left, top) = on_stage(tab, 29.0, -81.0)
  drag(tab, [(left, top), (left, top + 1.0)])
  wait(100ms)
  expect past(tab) == "This is the past: 3.00 s ago Trying something else here forgets the pin."
  expect is_paused(tab) and amounts(tab)[0] == "58 mm" and marks(tab) == ["Pin"]

  drag(tab, [(left, top + 1.0), (left + 20.0, top + 1.0)])
  expect (tab.value("Gap").to_float() else 0.0).is_near(70.0, 1.0)
  expect past(tab) is none and not is_paused(tab) and marks(tab).is_empty()
}

// Holds the right hoop at a height, and moves a long way down and a hair across.
fn fidget(tab: BrowserTab, gap: F64, height: F64, by_finger: Bool) {
  (left, top) = on_stage(tab, gap / 2.0, height)
  if by_finger {
    tab.finger_down(stage, left, top)
    tab.finger_move(stage, left + 0.25, top + 20.0)
  } else {
    tab.point_at(stage, left, top)
    tab.pointer_down()
    tab.point_at(stage, left + 0.25, top + 20.0)
  }

  expect tab.count(css(".on-hoop.holding")) == 1
  if by_finger { tab.finger_up() } else { tab.pointer_up() }
}

test "holding a hoop without changing the gap does nothing, in the past or the present" {
  set_time_limit(240s)
  tab = open_bench()
  tab.press("k")
  tab.press(each("p", ","))
  before = tab.screen()
  for height in [-81.0, -65.0, 50.0] {
    for by_finger in [false, true] { fidget(tab, 58.0, height, by_finger) }
  }

  for _ in 0..7 { tab.press_in(stage, "right") }
  for _ in 0..15 { tab.press("down") }
  tab.key_down("space")
  tab.press("down")
  expect tab.count(css(".on-hoop.holding")) == 1
  tab.key_up("space")
  expect tab.screen() == before and is_paused(tab) and marks(tab) == ["Pin"]
}

test "pulling a hoop against the end of the rail forgets nothing" {
  set_time_limit(120s)
  tab = open_bench()
  tab.type("Gap", "160")
  wait(2s)
  tab.press("k")
  tab.press(",")
  before = tab.screen()
  grab(tab, 80.0, -81.0)
  point_at(tab, 95.0, -81.0)
  expect tab.screen() == before and tab.count(css(".on-hoop.holding")) == 1

  point_at(tab, 75.0, -81.0)
  expect tab.value("Gap") == "150" and past(tab) is none
}
