import test_tabs { BrowserTab, TestColor, css, wait }
import ./visit { open_phone, past, stage, states }

with test_tabs

const warning = "Trying something else here forgets the pin."

// How many points of the stage have something drawn on them, and one of the notice's lines on top.
fn hidden_points(tab: BrowserTab) -> Int {
  scene = tab.bounding_box(stage)
  var hidden = 0
  for line in tab.bounding_boxes(css(".past p")) {
    if not line.overlaps(scene) { continue }
    for i in 0..120 {
      x = line.x - scene.x + line.width * F64(i % 40) / 40.0
      y = line.y - scene.y + line.height * F64(i / 40 + 1) / 4.0
      if tab.color_at(stage, x, y) != TestColor { r: 7, g: 8, b: 13, a: 255 } { hidden += 1 }
    }
  }

  hidden
}

test "on a phone, the warning about the pin leaves the bubble in view, and the stage as it was" {
  set_time_limit(240s)
  tab = open_phone()
  tab.type("Gap", "72")
  wait(14s)
  live_box = tab.bounding_box(stage)
  tab.tap("Pin this frame")
  for _ in 0..40 { tab.press(",") }
  wait(100ms)
  expect past(tab) == "This is the past: 2.00 s ago {warning}" and states(tab) == "capped capped"
  expect hidden_points(tab) == 0 and tab.bounding_box(stage) == live_box
}

test "on a phone, saying that this is the past leaves the bubble over large hoops in view" {
  set_time_limit(240s)
  tab = open_phone()
  tab.type("Left hoop", "120")
  tab.type("Right hoop", "120")
  tab.type("Gap", "90")
  wait(22s)
  tab.tap("Step back")
  wait(100ms)
  expect past(tab) == "This is the past: 0.05 s ago" and states(tab) == "capped capped"
  expect hidden_points(tab) == 0
}
