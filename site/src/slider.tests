import test_tabs { BrowserTab, css, wait }
import ./visit { amounts, is_paused, mark, marks, open_phone, past }

with test_tabs

const panel = css("aside")

// How far a slider's thumb is from its left end.
fn thumb(tab: BrowserTab, slider: Str) -> F64 {
  [low, high] = ["min", "max"].filter_map(name => tab.attribute(slider, name)?.to_float())
    else panic("it has no ends")
  value = tab.value(slider).to_float() else panic("it has no value")
  8.0 + (tab.bounding_box(slider).width - 16.0) * (value - low) / (high - low)
}

// Leaves the page paused just before a snap, with a pin after it.
fn go_back_from_pin(tab: BrowserTab) {
  tab.type("Gap", "72")
  wait(4s)
  tab.tap("Pin this frame")
  tab.tap(mark("Snap"))
}

test "a swipe up from a slider's track or thumb scrolls the panel, and the past stays as it was" {
  set_time_limit(120s)
  tab = open_phone()
  go_back_from_pin(tab)
  shown = past(tab)
  for slider in ["Left hoop", "Gap", "Right hoop"] {
    for x in [40.0, thumb(tab, slider)] {
      top = tab.bounding_box(slider).y
      tab.finger_down(slider, x, 14.0)
      tab.finger_move(slider, x, 14.0 - 150.0)
      tab.finger_up()
      wait(100ms)
      expect tab.bounding_box(slider).y < top - 100.0
      expect amounts(tab) == ["72 mm", "100 mm", "100 mm"] and tab.value("Gap") == "72"
      expect tab.value("Left hoop") == "100" and tab.value("Right hoop") == "100"
      expect shown is not none and past(tab) == shown and is_paused(tab)
      expect marks(tab) == ["Snap", "Pin"]
      tab.scroll_by(panel, 0.0, -1000.0)
    }
  }
}

test "a finger that drags a thumb sideways works the slider before it lifts" {
  set_time_limit(120s)
  tab = open_phone()
  tab.tap("Pause")
  x = thumb(tab, "Gap")
  tab.finger_down("Gap", x, 14.0)
  tab.finger_move("Gap", x - 30.0, 14.0)

  // The thumb covers 152 mm in 205 pixels.
  expect amounts(tab)[0] == "36 mm" and not is_paused(tab)

  // It keeps its hold when it comes back to where it began, and when it strays off the track.
  tab.finger_move("Gap", x, -40.0)
  expect amounts(tab)[0] == "58 mm"
}

test "a finger that drags the thumb of Rewind pauses there before it lifts, and the frame stays" {
  set_time_limit(120s)
  tab = open_phone()
  wait(2s)
  tab.finger_down("Rewind", thumb(tab, "Rewind"), 14.0)
  tab.finger_move("Rewind", tab.bounding_box("Rewind").width / 2.0, 14.0)
  expect is_paused(tab) and past(tab) == "This is the past: 2.50 s ago"

  tab.finger_up()
  wait(500ms)
  expect is_paused(tab) and past(tab) == "This is the past: 2.50 s ago"
}

test "a tap on a slider's track moves the thumb there" {
  set_time_limit(120s)
  tab = open_phone()
  tab.tap("Pause")
  tab.tap("Left hoop")
  expect amounts(tab) == ["58 mm", "80 mm", "100 mm"] and not is_paused(tab)
  expect tab.value("Left hoop") == "80"
}

test "a tap that stops a coasting panel leaves the slider under it alone" {
  set_time_limit(120s)
  tab = open_phone()
  tab.tap("Pause")
  tab.finger_down("Left hoop", 40.0, 14.0)

  // Nothing coasts in a test, so this stands in for the browser's stopping.
  tab.fire_event(panel, "scrollend")
  tab.finger_up()
  expect amounts(tab)[1] == "100 mm" and tab.value("Left hoop") == "100" and is_paused(tab)
}

// All that the page says, and what each of its controls is set to.
fn words_and_settings(tab: BrowserTab) -> (Text, List<Text>) {
  (tab.screen(), ["Rewind", "Gap", "Left hoop", "Right hoop"].map(slider => tab.value(slider)))
}

// The points that a swipe goes through, from where it starts. A browser scrolls for any that sets
// off at least as far up or down as sideways.
const swipes: List<List<(F64, F64)>> = [
  [(0.0, 60.0)],
  [(48.0, 48.0)],
  [(-6.0, 0.0), (-8.0, 60.0)],
  [(0.0, 32.0), (60.0, 40.0)],
]

test "a swipe that scrolls the panel or the page changes nothing else, from any control" {
  set_time_limit(400s)

  // The panel scrolls in the first of these windows, and the whole page in the second.
  (width, height, part) = each((390, 800, "aside"), (800, 390, "main"))
  tab = open_phone(window: (width, height))
  go_back_from_pin(tab)
  before = words_and_settings(tab)

  // There's no room to swipe up from the header.
  (area, touchable) = (css(part), css("{part} :is(input, button, label, #colors):not(header *)"))
  for i in 0..tab.count(touchable) {
    for swipe in swipes {
      // This brings the control into view, with room to scroll on.
      tab.scroll_by(area, 0.0, -2000.0)
      tab.scroll_by(area, 0.0, max(tab.bounding_boxes(touchable)[i].y - 0.9 * F64(height), 0.0))
      (box, corner) = (tab.bounding_boxes(touchable)[i], tab.bounding_box(area))
      (x, y) = (box.x + 0.3 * box.width - corner.x, box.y + 8.0 - corner.y)
      tab.finger_down(area, x, y)
      expect words_and_settings(tab) == before
      inward = if x < corner.width / 2.0 { 1.0 } else { -1.0 }
      for (across, up) in swipe { tab.finger_move(area, x + inward * across, y - up) }
      tab.finger_up()
      expect tab.bounding_boxes(touchable)[i].y < box.y and words_and_settings(tab) == before
    }
  }
}
