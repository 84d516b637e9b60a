import test_tabs { BrowserTab, css, wait }
import ./visit { headline, on_stage, open_bench, stage, states }

with test_tabs

test "the keyboard alone can stir, snap, pop each piece and dip again, with the sound on" {
  set_time_limit(120s)
  tab = open_bench()
  tab.press_in("Sound", "enter")
  tab.press("t")
  expect states(tab) == "joined joined" and tab.attribute("Sound", "aria-pressed") == "true"

  tab.press_in("Gap", "end")
  wait(1500ms)
  tab.press("f")
  for (piece, left) in [
    ("left skin", "bare capped"), ("right skin", "bare bare"), ("bubble", "bare bare"),
  ] {
    tab.press("t")
    expect headline(tab) == "Pop goes the {piece}." and states(tab) == left
  }

  tab.press("t")
  tab.press("d")
  expect states(tab) == "joined joined"

  tab.press("p")
  expect tab.attribute("Pause", "aria-pressed") == "true"
  tab.press("s")
  expect tab.attribute("Slow motion", "aria-pressed") == "true"
}

test "the keyboard alone can measure the right skin, and pop it while the left one stays" {
  set_time_limit(120s)
  tab = open_bench()
  tab.type("Gap", "100")
  wait(2s)

  // From the middle of the stage, twelve steps of 4 mm lead to the right hoop.
  for _ in 0..12 { tab.press_in(stage, "right") }
  wait(100ms)
  expect tab.count(css(".ring")) == 1 and tab.has_text(css(".reading"), " nm thick")
  tab.press("f")
  tab.press("space")
  expect headline(tab) == "Pop goes the right skin." and states(tab) == "capped bare"
}

test "a drag by the keys does just what the mouse's does, on the film, a hoop or the backdrop" {
  set_time_limit(120s)
  (mouse, keys, idle) = (open_bench(settling: 0s), open_bench(settling: 0s), open_bench())
  box = mouse.bounding_box(stage)
  step = 4.0 * min(box.width / 230.0, box.height / 184.0)

  // Each drag starts this many steps to the right of the middle and down from it.
  (across, down) = each((0, 0), (7, 15), (22, 0))
  (x, y) = (box.width / 2.0 + step * F64(across), box.height / 2.0 + step * F64(down))
  mouse.point_at(stage, x, y)
  mouse.pointer_down()
  for i in 1..=3 { mouse.point_at(stage, x - step * F64(i), y) }
  mouse.pointer_up()
  mouse.point_at(stage, x - step * 3.0, y - step)
  mouse.hover("Pause")

  keys.focus(stage)
  for _ in 0..across { keys.press("right") }
  for _ in 0..down { keys.press("down") }
  keys.key_down("space")
  for _ in 0..3 {
    keys.key_repeat("space")
    keys.press("left")
  }

  keys.key_up("space")
  keys.press("up")
  keys.press("tab")

  wait(500ms)
  expect difference(keys, mouse) < 5 and difference(keys, idle) > 40
}

// The most that a color differs between two stages, along a line across their middles.
fn difference(a: BrowserTab, b: BrowserTab) -> Int {
  var most = 0
  for x in -44..=44 by 8 {
    (left, top) = on_stage(a, F64(x), -9.0)
    (one, other) = (a.color_at(stage, left, top), b.color_at(stage, left, top))
    most = max(most, (one.r - other.r).abs() + (one.g - other.g).abs() + (one.b - other.b).abs())
  }

  most
}
