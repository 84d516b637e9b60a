import test_tabs { BrowserTab, css, wait }
import ./visit { amounts, is_paused, mark, marks, open_phone, past }

with test_tabs

const panel = css("aside")

// How far a slider's thumb is from its left end.
fn thumb(tab: BrowserTab, slider: Str) -> F64 {
  [low, high] = ["min", "max"].filter_map(name => tab.attribute(slider, name)?.to_float())
    else panic("it has no ends")
  value = tab.value(slider).to_float() else panic("it has no value")
  8.0 + (tab.bounding_box(slider).width - 16.0) * (value - low) / (high - low)
}

// Leaves the page paused just before a snap, with a pin after it.
fn go_back_from_pin(tab: BrowserTab) {
  tab.type("Gap", "72")
  wait(4s)
  tab.tap("Pin this frame")
  tab.tap(mark("Snap"))
}

test "a swipe up from a slider's track or thumb scrolls the panel, and the past stays as it was" {
  set_time_limit(120s)
  tab = open_phone()
  go_back_from_pin(tab)
  shown = past(tab)
  for slider in ["Left hoop", "Gap", "Right hoop"] {
    for x in [40.0, thumb(tab, slider)] {
      top = tab.bounding_box(slider).y
      tab.finger_down(slider, x, 14.0)
      tab.finger_move(slider, x, 14.0 - 150.0)
      tab.finger_up()
      wait(100ms)
      expect tab.bounding_box(slider).y < top - 100.0
      expect amounts(tab) == ["72 mm", "100 mm", "100 mm"] and tab.value("Gap") == "72"
      expect tab.value("Left hoop") == "100" and tab.value("Right hoop") == "100"
      expect shown is not none and past(tab) == shown and is_paused(tab)
      expect marks(tab) == ["Snap", "Pin"]
      tab.scroll_by(panel, 0.0, -1000.0)
    }
  }
}

test "a finger that drags a thumb sideways works the slider before it lifts" {
  set_time_limit(120s)
  tab = open_phone()
  tab.tap("Pause")
  x = thumb(tab, "Gap")
  tab.finger_down("Gap", x, 14.0)
  tab.finger_move("Gap", x - 30.0, 14.0)

  // The thumb covers 152 mm in 205 pixels.
  expect amounts(tab)[0] == "36 mm" and not is_paused(tab)

  // It keeps its hold when it comes back to where it began, and when it strays off the track.
  tab.finger_move("Gap", x, -40.0)
  expect amounts(tab)[0] == "58 mm"
}

test "a tap on a slider's track moves the thumb there" {
  set_time_limit(120s)
  tab = open_phone()
  tab.tap("Pause")
  tab.tap("Left hoop")
  expect amounts(tab) == ["58 mm", "80 mm", "100 mm"] and not is_paused(tab)
  expect tab.value("Left hoop") == "80"
}
