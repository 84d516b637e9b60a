import test_tabs { wait }
import ./visit { is_drawn, on_stage, open_bench, point_at, stage, states }

with test_tabs

test "dragging a hoop's wire draws the hoops apart, until the sleeve snaps" {
  tab = open_bench()
  point_at(tab, 29.0, 50.0)
  tab.pointer_down()
  point_at(tab, 45.0, 50.0)
  tab.pointer_up()
  point_at(tab, 70.0, 50.0)
  wait(1s)
  expect tab.value("Gap") == "90" and states(tab) == "capped capped"
}

test "a knob that's pushed past the middle stops there, and comes back with the pointer" {
  tab = open_bench()
  point_at(tab, -29.0, -81.0)
  tab.pointer_down()
  for x in -28..=10 by 2 { point_at(tab, F64(x), -81.0) }
  expect tab.value("Gap") == "8"
  for x in -10..=20 by 2 { point_at(tab, F64(-x), -81.0) }
  expect tab.value("Gap") == "40"
}

test "two fingers each keep their own hoop, and an interrupted touch lets go" {
  tab = open_bench()
  for (finger, x) in [(1, -29.0), (2, 29.0)] {
    (left, top) = on_stage(tab, x, -65.0)
    tab.finger_down(stage, left, top, finger: finger)
  }

  for (finger, x) in [(1, -20.0), (2, 20.0)] {
    (left, top) = on_stage(tab, x, -65.0)
    tab.finger_move(stage, left, top, finger: finger)
  }

  expect tab.value("Gap") == "40"
  tab.cancel_touch()
  wait(1s)

  // If a finger still counted as holding on, this pull would be shared with it.
  point_at(tab, 20.0, -65.0)
  tab.pointer_down()
  point_at(tab, 26.0, -65.0)
  expect tab.value("Gap") == "52"
}

test "dragging the backdrop turns the view, and leaves the hoops alone" {
  tab = open_bench()
  expect is_drawn(tab, 40.0, 0.0)
  tab.point_at(stage, 10.0, 50.0)
  tab.pointer_down()
  tab.point_at(stage, 100.0, 50.0)
  tab.pointer_up()
  wait(100ms)
  expect not is_drawn(tab, 40.0, 0.0) and tab.value("Gap") == "58"
}
