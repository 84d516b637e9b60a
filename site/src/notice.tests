import test_tabs { BoundingBox, BrowserTab, css, wait }
import ./visit { open_phone, past, stage, states, step_back }

with test_tabs

const warning = "Trying something else here forgets the pin."

test "on a phone, the warning about the pin leaves the stage as it was" {
  set_time_limit(240s)
  tab = open_phone()
  tab.type("Gap", "72")
  wait(14s)
  live_box = tab.bounding_box(stage)
  tab.tap("Pin this frame")
  step_back(tab, 40)
  wait(100ms)
  expect past(tab) == "This is the past: 2.00 s ago {warning}" and states(tab) == "capped capped"
  expect tab.bounding_box(stage) == live_box
}

test "on a phone, saying that this is the past leaves the bubble over large hoops in view" {
  set_time_limit(240s)
  tab = open_phone()
  tab.type("Left hoop", "120")
  tab.type("Right hoop", "120")
  tab.type("Gap", "90")
  wait(22s)
  tab.tap("Step back")
  wait(100ms)
  expect past(tab) == "This is the past: 0.05 s ago" and states(tab) == "capped capped"
  expect not tab.bounding_box(css(".past p")).overlaps(tab.bounding_box(stage))
}

// These are on both sides of each width at which the notice or the stage is laid out afresh.
const windows: List<(Int, Int)> = [
  (200, 400), (320, 568), (390, 800), (480, 800), (481, 800), (608, 900), (609, 900), (800, 390),
  (960, 600), (961, 600), (1280, 300), (1280, 800), (1920, 1080),
]

fn neighbors(tab: BrowserTab) -> List<BoundingBox> {
  tab.bounding_boxes(css("header, #stage, .caption, .rewind button:not(.plain), aside"))
}

fn holds(outer: BoundingBox, inner: BoundingBox) -> Bool {
  outer.x <= inner.x
    and inner.x + inner.width <= outer.x + outer.width
    and outer.y <= inner.y
    and inner.y + inner.height <= outer.y + outer.height
}

// The film and the hoops are only ever drawn on the stage, whatever their size and the view.
test "in any window, the notice is one box beside the stage, which covers and moves nothing" {
  set_time_limit(400s)
  tab = open_phone()
  tab.type("Gap", "72")

  // A frame that's over a minute old has the longest notice.
  tab.set_frame_rate(4)
  wait(70s)
  tab.press("k")
  tab.press("p")
  layouts = windows.map(((width, height)) => {
    tab.resize(width, height)
    neighbors(tab)
  })

  tab.press("r")
  for i, (width, height) in windows {
    tab.resize(width, height)
    expect tab.has_text(css(".past"), "This is the past: 1 min") and tab.is_visible(warning)
    notice = tab.bounding_box(css(".past"))
    expect neighbors(tab) == layouts[i] and not layouts[i].any(box => box.overlaps(notice))
    expect holds(BoundingBox { x: 0.0, y: 0.0, width: F64(width), height: F64(height) }, notice)
    expect tab.bounding_boxes(css(".past *")).all(words => holds(notice, words))
    expect not tab.overflows_horizontally(css(".past, .past p"))
  }
}
