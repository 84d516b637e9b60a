import test_tabs { BrowserTab, TestColor, becomes_true, css, role, wait }
import ./visit {
  amounts, breaks, caption, color_of, drag, grab, headline, is_drawn, is_paused, is_pressed, mark,
  marks, measure_appearance, on_stage, open_bench, past, point_at, poke, states, step_back,
  stir_sleeve, trail_lines, turn_view,
}

with test_tabs

fn slider(tab: BrowserTab) -> Text { tab.value("Rewind") }
fn is_at_right_end(tab: BrowserTab) -> Bool { tab.attribute("Rewind", "max") == slider(tab) }

test "a stirred frame is seen again exactly as it was, and the present waits for minutes" {
  set_time_limit(240s)
  tab = open_bench(settling: 3s)
  stir_sleeve(tab)
  wait(1s)
  tab.press("p")
  (first, index) = (measure_appearance(tab), slider(tab))
  tab.press("p")
  wait(5s)
  tab.press("p")
  second = measure_appearance(tab)
  expect second != first and past(tab) is none and is_at_right_end(tab)

  tab.type("Rewind", index)
  expect measure_appearance(tab) == first and past(tab) == "This is the past: 5.00 s ago"

  tab.set_frame_rate(1)
  wait(3m)
  tab.set_frame_rate(20)
  wait(1s)
  tab.click("Back to now")
  expect is_paused(tab) and past(tab) is none and measure_appearance(tab) == second
}

test "the buttons and keys step by one frame and stop at the ends, and the page comes back running" {
  set_time_limit(120s)
  tab = open_bench(settling: 1s)
  expect tab.is_disabled("Back to now") and tab.is_disabled("Go on from here")
  tab.click(role(:button, "Step back"))
  tab.key_down(",")
  tab.key_repeat(",")
  tab.key_up(",")
  expect is_paused(tab) and past(tab) == "This is the past: 0.15 s ago"
  tab.press_in("Rewind", "left")
  tab.press(".")
  tab.click(role(:button, "Step on"))
  expect past(tab) == "This is the past: 0.10 s ago"

  tab.press_in("Rewind", "home")
  tab.press(",")
  expect slider(tab) == "0" and tab.value("Gap") == "58"
  tab.press("end")
  tab.press(".")
  wait(200ms)
  expect is_at_right_end(tab) and past(tab) is none and is_paused(tab)

  tab.press(",")
  tab.press_in("Back to now", "enter")
  wait(200ms)
  expect not is_paused(tab) and is_at_right_end(tab) and tab.is_focused("Rewind")
}

test "paused and hidden time don't count" {
  set_time_limit(120s)
  tab = open_bench(settling: 1s)
  tab.press("p")
  wait(2s)
  tab.press("p")
  tab.hide()
  wait(1m)
  tab.show()
  wait(1s)
  tab.type("Rewind", "0")

  // The tab's return is a frame too.
  expect past(tab) == "This is the past: 2.05 s ago"
}

test "whatever is done to the bench in the past makes that frame the present, and ends the pause" {
  set_time_limit(120s)
  tab = open_bench(settling: 1500ms)
  for control in [
    "Gap", "Left hoop", "Right hoop", "Puff in", "Sip out", "Trap the air", "Dip again", "t", "d",
    "knob", "film", "Go on from here",
  ] {
    wait(200ms)
    tab.type("Rewind", "25")
    wait(100ms)
    expect past(tab) is not none
    match control {
      "Gap" | "Left hoop" | "Right hoop" => tab.type(control, "50")
      "t" | "d" => tab.press(control)
      "knob" => drag(tab, [on_stage(tab, 29.0, -81.0), on_stage(tab, 26.0, -81.0)])
      "film" => poke(tab, 0.0, 0.0)
      else => tab.click(control)
    }

    expect past(tab) is none and not is_paused(tab) and is_at_right_end(tab)
    expect slider(tab) == if control == "Go on from here" { "25" } else { "26" }
  }

  expect states(tab) == "joined joined" and amounts(tab) == ["58 mm", "100 mm", "100 mm"]
}

test "the snap's mark leads to the last frame of the sleeve, and one step crosses the snap" {
  set_time_limit(120s)
  tab = open_bench(settling: 3s)
  expect tab.is_disabled("Replay the snap")
  tab.press("r")
  expect past(tab) is none and not is_paused(tab)
  tab.type("Gap", "72")
  wait(4s)
  expect tab.is_enabled("Replay the snap") and marks(tab) == ["Snap"]

  tab.click(mark("Snap"))
  expect is_paused(tab) and past(tab) is not none and states(tab) == "joined joined"
  [line] = trail_lines(tab) else panic("it isn't one line")
  expect line[0].1.is_near(77.2, 2.0) and line[line.size - 1].1 < 10.0

  tab.press(".")
  wait(100ms)
  expect states(tab) == "capped capped" and is_drawn(tab, 0.0, 3.0)
  expect headline(tab) == "Snap! Two flat skins and a tiny bubble."
  tab.press(",")
  expect states(tab) == "joined joined"
}

fn mist(tab: BrowserTab) -> List<TestColor> {
  List.filled_by(40, i => color_of(tab, 0.0, F64(2 * i - 40)))
}

test "a pop plays again with the same mist, and going on from before it undoes it" {
  set_time_limit(120s)
  tab = open_bench(settling: 3s)
  tab.click("Dry finger")
  poke(tab, 0.0, 0.0)
  wait(200ms)
  first = mist(tab)
  wait(1800ms)
  expect mist(tab) != first and tab.name_of(mark("Pop")) == "Pop of the sleeve"

  tab.click(mark("Pop"))
  expect states(tab) == "joined joined"
  tab.press("p")
  wait(200ms)
  expect mist(tab) == first and past(tab) is not none
  wait(2s)
  expect states(tab) == "bare bare" and past(tab) is none and not is_paused(tab)

  tab.click(mark("Pop"))
  tab.click("Go on from here")
  expect marks(tab).is_empty()
  wait(5s)
  expect states(tab) == "joined joined" and marks(tab).is_empty()
}

test "trapping the air before the pull takes the snap out of the story" {
  set_time_limit(120s)
  tab = open_bench(settling: 3s)
  before = slider(tab)
  tab.type("Gap", "72")
  wait(4s)
  tab.type("Rewind", before)
  expect tab.value("Gap") == "58"
  tab.click("Trap the air")
  tab.type("Gap", "72")
  wait(10s)
  expect states(tab) == "joined joined" and marks(tab).is_empty()
  expect tab.is_disabled("Replay the snap")
}

test "a snap of a minute ago is beyond a break, and replays for 3 seconds" {
  set_time_limit(400s)
  tab = open_bench(settling: 3s)
  tab.set_frame_rate(10)
  tab.type("Gap", "72")
  wait(10s)
  expect breaks(tab) == 0
  wait(30s)
  tab.click("Dip again")
  expect marks(tab) == ["Snap", "Dip"]
  wait(20s)
  expect tab.is_visible(role(:img, "A break in the timeline")) and marks(tab) == ["Snap"]

  tab.click("Replay the snap")
  expect states(tab) == "joined joined"
  wait(2800ms)
  expect not is_paused(tab)
  wait(400ms)
  expect is_paused(tab) and states(tab) == "capped capped"

  tab.click("Back to now")
  expect states(tab) == "joined joined" and tab.value("Gap") == "58" and not is_paused(tab)
}

test "pausing a replay ends it, so going on plays through to the live film" {
  set_time_limit(120s)
  tab = open_bench(settling: 3s)
  tab.type("Gap", "72")
  wait(6s)
  tab.click("Replay the snap")
  wait(1s)
  tab.press("p")
  expect is_paused(tab) and caption(tab) == "Too far! No open sleeve can span this gap."

  tab.press("p")
  wait(3s)
  expect past(tab) is not none and not is_paused(tab)
  wait(4s)
  expect past(tab) is none and not is_paused(tab) and states(tab) == "capped capped"
}

test "slow motion and the finger aren't rewound, and the past then plays at a quarter of its pace" {
  set_time_limit(120s)
  tab = open_bench(settling: 3s)
  wait(2s)
  tab.click("Slow motion")
  tab.click("Dry finger")
  step_back(tab, 80)
  expect past(tab) == "This is the past: 4.00 s ago"
  expect is_pressed(tab, "Slow motion") and is_pressed(tab, "Dry finger")

  tab.press("p")
  wait(4s)
  expect past(tab) == "This is the past: 3.00 s ago"
}

test "a joining's mark has a short word, and a full name for a screen reader" {
  set_time_limit(120s)
  tab = open_bench(settling: 3s)
  tab.type("Gap", "72")
  wait(4s)
  tab.type("Gap", "8")
  wait(3s)
  expect caption(tab) == "The skins have joined up. Draw the hoops apart again."
  expect marks(tab)[1] == "Join" and tab.name_of(mark("Join")) == "Joining"
}

test "before a burst the lids are on, and looking round and measuring forget nothing" {
  set_time_limit(120s)
  tab = open_bench(settling: 3s)
  while states(tab) == "joined joined" {
    tab.click("Puff in")
    wait(500ms)
  }

  tab.click(mark("Burst"))
  wait(100ms)
  expect tab.is_checked("Trap the air") and tab.texts(css(".figures dt"))[0] == "Bulge"
  expect is_drawn(tab, -86.0, -81.0)

  turn_view(tab)
  point_at(tab, 0.0, 0.0)
  wait(100ms)
  expect not is_drawn(tab, -86.0, -81.0) and tab.has_text(css(".reading"), " nm thick")
  expect marks(tab) == ["Burst"] and is_paused(tab)

  tab.press(".")
  wait(100ms)
  expect states(tab) == "bare bare" and not is_drawn(tab, -86.0, -81.0)
}

test "a dip between a snap and a joining takes the joining's place" {
  set_time_limit(120s)
  tab = open_bench(settling: 3s)
  tab.type("Gap", "72")
  wait(4s)
  tab.type("Gap", "8")
  wait(3s)
  expect marks(tab) == ["Snap", "Join"]

  tab.type("Rewind", "130")
  expect states(tab) == "capped capped"
  tab.press("d")
  expect states(tab) == "joined joined" and not is_paused(tab) and marks(tab) == ["Snap", "Dip"]

  tab.press("r")
  expect becomes_true(4s, () => is_paused(tab))
  expect states(tab) == "capped capped"
}

test "marks that are close together can each be pressed, and those with room are over their frames" {
  set_time_limit(120s)
  tab = open_bench(settling: 1s)
  tab.press("d")
  tab.type("Gap", "90")
  wait(3s)
  ticks = tab.bounding_boxes(css(".tick"))
  for i, word in ["Dip", "Snap"] {
    chip = tab.bounding_box(mark(word))
    expect (chip.x + chip.width / 2.0).is_near(ticks[i].x, 1.0)
  }

  for key in ["f", "t", "t", "t"] {
    tab.press(key)
    wait(50ms)
  }

  for (piece, before) in [
    ("left skin", "capped capped"), ("right skin", "bare capped"), ("bubble", "bare bare"),
  ] {
    tab.click(role(:button, "Pop of the {piece}"))
    expect states(tab) == before
  }
}

test "a hoop that's held through a jump back is pulled on from where it was then" {
  set_time_limit(120s)
  tab = open_bench()
  before = slider(tab)
  grab(tab, 29.0, -81.0)
  point_at(tab, 14.75, -81.0)
  wait(200ms)
  expect tab.value("Gap") == "30"
  while slider(tab) != before { tab.press(",") }
  point_at(tab, 15.75, -81.0)
  expect tab.value("Gap") == "60" and past(tab) is none
}

test "with two skins, which take the most, and a pin, the page stays under 100 MB and stops growing" {
  set_time_limit(400s)
  tab = open_bench(settling: 3s)
  tab.resize(320, 240)
  tab.set_frame_rate(10)
  tab.type("Gap", "72")
  wait(4s)
  tab.press("k")
  wait(16s)
  full = tab.memory()
  wait(20s)
  expect states(tab) == "capped capped" and 60_000_000 < full < 100_000_000
  expect tab.memory() < full + 2_000_000
}

test "dragging the thumb off a running film shows each place that it gets to" {
  set_time_limit(120s)
  tab = open_bench(settling: 2s)
  tab.type("Gap", "90")
  wait(2s)
  box = tab.bounding_box("Rewind")
  tab.point_at("Rewind", box.width - 8.0, box.height / 2.0)
  tab.pointer_down()
  for (share, shown) in [(0.25, "joined joined"), (0.9, "capped capped"), (0.4, "joined joined")] {
    tab.point_at("Rewind", share * box.width, box.height / 2.0)
    wait(50ms)
    expect states(tab) == shown and is_drawn(tab, 0.0, 25.0) == (shown == "joined joined")
  }

  tab.pointer_up()
  expect is_paused(tab) and marks(tab) == ["Snap"]
}
