import test_tabs { BrowserTab, TestColor, css, role, wait }
import ./visit { is_paused, open_bench, past, point_at, stage, states }

with test_tabs

fn slider(tab: BrowserTab) -> Text { tab.value("Rewind") }
fn is_at_right_end(tab: BrowserTab) -> Bool { tab.attribute("Rewind", "max") == slider(tab) }

// A grid of the stage's pixels, and all the words and numbers that describe the bench.
fn note(tab: BrowserTab) -> (List<TestColor>, List<Text>) {
  point_at(tab, 0.0, 5.0)
  wait(100ms)
  expect tab.has_text(css(".reading"), " nm thick")
  box = tab.bounding_box(stage)
  colors = List.filled_by(
    64,
    i => tab.color_at(
      stage,
      box.width / 2.0 + 20.0 * F64(i % 8 - 4),
      box.height / 2.0 + 20.0 * F64(i / 8 - 5),
    ),
  )
  chart = [tab.attribute(css(".trail"), "d"), tab.attribute(css(".waist-chart circle"), "cy")]
  (colors, tab.texts(css(".figures dd, .reading, .caption, .amount")) + chart.filter_map(it => it))
}

test "a stirred frame is seen again exactly as it was, and the present waits for minutes" {
  set_time_limit(240s)
  tab = open_bench(settling: 3s)
  point_at(tab, 0.0, -15.0)
  tab.pointer_down()
  point_at(tab, 0.0, 15.0)
  tab.pointer_up()
  wait(1s)
  tab.press("p")
  (first, index) = (note(tab), slider(tab))
  tab.press("p")
  wait(5s)
  tab.press("p")
  second = note(tab)
  expect second != first and past(tab) is none and is_at_right_end(tab)

  tab.type("Rewind", index)
  expect note(tab) == first and past(tab) == "This is the past: 5.00 s ago"

  tab.set_frame_rate(1)
  wait(3m)
  tab.set_frame_rate(20)
  wait(1s)
  tab.click("Back to now")
  expect is_paused(tab) and past(tab) is none and note(tab) == second
}

test "the buttons and keys step by one frame and stop at the ends, and the page comes back running" {
  set_time_limit(120s)
  tab = open_bench(settling: 1s)
  expect tab.is_disabled("Back to now") and tab.is_disabled("Go on from here")
  tab.click(role(:button, "Step back"))
  tab.key_down(",")
  tab.key_repeat(",")
  tab.key_up(",")
  expect is_paused(tab) and past(tab) == "This is the past: 0.15 s ago"
  tab.press_in("Rewind", "left")
  tab.press(".")
  tab.click(role(:button, "Step on"))
  expect past(tab) == "This is the past: 0.10 s ago"

  tab.press_in("Rewind", "home")
  tab.press(",")
  expect slider(tab) == "0" and tab.value("Gap") == "58"
  tab.press("end")
  tab.press(".")
  wait(200ms)
  expect is_at_right_end(tab) and past(tab) is none and is_paused(tab)

  tab.press(",")
  tab.press_in("Back to now", "enter")
  wait(200ms)
  expect not is_paused(tab) and is_at_right_end(tab) and tab.is_focused("Rewind")
}

test "paused and hidden time don't count" {
  set_time_limit(120s)
  tab = open_bench(settling: 1s)
  tab.press("p")
  wait(2s)
  tab.press("p")
  tab.hide()
  wait(1m)
  tab.show()
  wait(1s)
  tab.type("Rewind", "0")

  // The tab's return is a frame too.
  expect past(tab) == "This is the past: 2.05 s ago"
}

test "whatever is done to the bench in the past makes that frame the present, and ends the pause" {
  set_time_limit(120s)
  tab = open_bench(settling: 1500ms)
  for control in [
    "Gap", "Left hoop", "Right hoop", "Puff in", "Sip out", "Trap the air", "Dip again", "t", "d",
    "knob", "film", "Go on from here",
  ] {
    wait(200ms)
    tab.type("Rewind", "25")
    wait(100ms)
    expect past(tab) is not none
    match control {
      "Gap" | "Left hoop" | "Right hoop" => tab.type(control, "50")
      "t" | "d" => tab.press(control)
      "knob" | "film" => {
        point_at(
          tab,
          if control == "knob" { 29.0 } else { 0.0 },
          if control == "knob" { -81.0 } else { 0.0 },
        )
        tab.pointer_down()
        if control == "knob" { point_at(tab, 26.0, -81.0) }
        tab.pointer_up()
      }
      else => tab.click(control)
    }

    expect past(tab) is none and not is_paused(tab) and is_at_right_end(tab)
    expect slider(tab) == if control == "Go on from here" { "25" } else { "26" }
  }

  expect states(tab) == "joined joined"
    and tab.texts(css(".amount")) == ["58 mm", "100 mm", "100 mm"]
}
