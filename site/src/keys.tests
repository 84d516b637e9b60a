import test_tabs { BrowserTab, TestColor, css, wait }
import ./visit {
  color_of, drag, headline, is_paused, is_pressed, open_bench, point_at, stage, states,
  total_difference,
}

with test_tabs

test "the keyboard alone can stir, snap, pop each piece and dip again, with the sound on" {
  set_time_limit(120s)
  tab = open_bench()
  tab.press_in("Sound", "enter")
  tab.press("t")
  expect states(tab) == "joined joined" and is_pressed(tab, "Sound")

  tab.press_in("Gap", "end")
  wait(1500ms)
  tab.press("f")
  for (piece, left) in [
    ("left skin", "bare capped"), ("right skin", "bare bare"), ("bubble", "bare bare"),
  ] {
    tab.press("t")
    expect headline(tab) == "Pop goes the {piece}." and states(tab) == left
  }

  tab.press("t")
  tab.press("d")
  expect states(tab) == "joined joined"

  tab.press("p")
  expect is_paused(tab)
  tab.press("s")
  expect is_pressed(tab, "Slow motion")
}

test "the keyboard alone can measure the right skin, and pop it while the left one stays" {
  set_time_limit(120s)
  tab = open_bench()
  tab.type("Gap", "100")
  wait(2s)

  // From the middle of the stage, twelve steps of 4 mm lead to the right hoop.
  for _ in 0..12 { tab.press_in(stage, "right") }
  wait(100ms)
  expect tab.count(css(".ring")) == 1 and tab.has_text(css(".reading"), " nm thick")
  tab.press("f")
  tab.press("space")
  expect headline(tab) == "Pop goes the right skin." and states(tab) == "capped bare"
}

test "the keys' pointer shows, stops at the stage's edge, and lets go when the focus leaves" {
  set_time_limit(120s)
  tab = open_bench()
  box = tab.bounding_box(stage)
  for _ in 0..30 { tab.press_in(stage, "up") }
  tab.key_down("space")
  wait(100ms)
  expect tab.color_at(stage, box.width / 2.0, 7.5).r > 200 and tab.count(css(".holding")) == 1

  tab.focus("Gap")
  wait(100ms)
  expect tab.color_at(stage, box.width / 2.0, 7.5).r == 7 and tab.count(css(".holding")) == 0
}

test "the pointer that moved last goes on measuring when the other one leaves" {
  set_time_limit(120s)
  tab = open_bench()
  point_at(tab, 0.0, 0.0)
  tab.press_in(stage, "up")
  tab.hover("Gap")
  expect is_measuring(tab)

  point_at(tab, 0.0, 0.0)
  tab.focus("Gap")
  expect is_measuring(tab)
  tab.hover("Gap")
  expect not is_measuring(tab)
}

fn is_measuring(tab: BrowserTab) -> Bool {
  wait(100ms)
  tab.count(css(".ring")) == 1
}

test "a nudge of the mouse doesn't make the keys jerk the hoop that they hold" {
  set_time_limit(120s)
  tab = open_bench()
  for _ in 0..7 { tab.press_in(stage, "right") }
  for _ in 0..15 { tab.press("down") }
  tab.key_down("space")
  tab.point_at(stage, 10.0, 10.0)
  tab.press("left")

  // One step is 4 mm across the screen and a little more along the rail, and both hoops take it.
  expect tab.value("Gap") == "50"
}

test "a drag by the keys does just what the mouse's does, on the film, a hoop or the backdrop" {
  set_time_limit(120s)

  // Each drag starts this many steps to the right of the middle and down from it.
  (across, down) = each((0, 0), (7, 15), (22, 0))
  by_mouse = colors_after(tab => {
    box = tab.bounding_box(stage)
    (width, height) = (box.width.round(), box.height.round())
    step = 4.0 * min(width / 230.0, height / 184.0)
    (x, y) = (width / 2.0 + step * F64(across), height / 2.0 + step * F64(down))
    drag(tab, List.filled_by(4, i => (x - step * F64(i), y)))
    tab.hover("Pause")
  })

  by_keys = colors_after(tab => {
    tab.focus(stage)
    for _ in 0..across { tab.press("right") }
    for _ in 0..down { tab.press("down") }
    tab.key_down("space")
    for _ in 0..3 {
      tab.key_repeat("space")
      tab.press("left")
    }

    // By now the keys have let go, so this step moves nothing.
    tab.key_up("space")
    tab.press("left")
    tab.press("tab")
  })

  expect greatest_difference(by_keys, by_mouse) < 5
    and greatest_difference(by_keys, colors_after(_ => {})) > 40
}

// The colors along a line across the stage. Tabs that are open together draw their frames at
// different moments, so each run has the browser to itself.
fn colors_after(steps: fn(BrowserTab)) -> List<TestColor> {
  tab = open_bench(settling: 1s)
  steps(tab)
  wait(500ms)
  colors = List.filled_by(12, i => color_of(tab, F64(8 * i - 44), -9.0))
  tab.close()
  colors
}

fn greatest_difference(ones: [TestColor], others: [TestColor]) -> Int {
  var most = 0
  for i, one in ones { most = max(most, total_difference(one, others[i])) }
  most
}
