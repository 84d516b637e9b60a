import test_tabs { BrowserTab, css, wait }
import ./visit {
  breaks, caption, is_paused, mark, marks, measure_appearance, open_bench, past, phone, states,
  step_back, stir_sleeve,
}

with test_tabs

fn button(tab: BrowserTab) -> Text { tab.texts(css(".pinning")).join("") }

// The marks and the breaks, from left to right as they're drawn.
fn layout(tab: BrowserTab) -> List<Text> {
  var found = tab.bounding_boxes(css(".break")).map(box => (box.x + box.width / 2.0, Text("break")))
  for i, tick in tab.bounding_boxes(css(".tick")) { found.push((tick.x, marks(tab)[i])) }
  found.sorted_by(it => it.0).map(it => it.1)
}

test "a pinned swirl is seen again exactly as it was, 40 seconds later" {
  set_time_limit(400s)
  tab = open_bench(settling: 3s)
  stir_sleeve(tab)
  wait(1s)
  tab.press("p")
  pinned = measure_appearance(tab)
  tab.click("Pin this frame")
  expect is_paused(tab) and button(tab) == "Unpin" and measure_appearance(tab) == pinned

  tab.press("p")
  tab.set_frame_rate(10)
  wait(40s)
  expect layout(tab) == ["Pin", "break"] and button(tab) == "Pin this frame"
  expect measure_appearance(tab) != pinned and tab.name_of(mark("Pin")) == "Pin"

  tab.click(mark("Pin"))
  expect past(tab) == "This is the past: 40.10 s ago" and is_paused(tab)
  expect measure_appearance(tab) == pinned and button(tab) == "Unpin"
}

test "one thing after another can be tried from the pin" {
  set_time_limit(400s)
  tab = open_bench(settling: 3s, window: phone, frame_rate: 10)
  tab.type("Gap", "62")
  wait(3s)
  tab.press("k")
  expect not is_paused(tab) and past(tab) is none
  tab.type("Gap", "72")
  wait(30s)
  expect states(tab) == "capped capped"

  tab.click(mark("Pin"))
  expect states(tab) == "joined joined" and tab.value("Gap") == "62"
  tab.click("Trap the air")
  tab.type("Gap", "72")
  wait(20s)
  expect states(tab) == "joined joined" and marks(tab) == ["Pin"]

  tab.click(mark("Pin"))
  expect tab.value("Gap") == "62" and not tab.is_checked("Trap the air")
}

test "playing from an old pin jumps to the old snap, and then on to the live film" {
  set_time_limit(400s)
  tab = open_bench(settling: 3s, window: phone, frame_rate: 10)
  tab.press("k")
  wait(10s)
  tab.type("Gap", "72")
  wait(30s)
  expect layout(tab) == ["Pin", "break", "Snap", "break"]

  tab.click("Replay the snap")
  wait(2800ms)
  expect not is_paused(tab)
  wait(500ms)
  expect is_paused(tab) and states(tab) == "capped capped"

  tab.click(mark("Pin"))
  tab.press("p")
  wait(20s)
  expect past(tab) is none and not is_paused(tab) and states(tab) == "capped capped"
}

test "a pin on a sleeve's last frame outlasts its snap" {
  set_time_limit(400s)
  tab = open_bench(settling: 3s)
  tab.type("Gap", "72")
  wait(4s)
  tab.click(mark("Snap"))
  (index, figures) = (tab.value("Rewind"), tab.texts(css(".figures dd")))
  tab.press("k")
  expect is_paused(tab) and tab.value("Rewind") == index and marks(tab) == ["Pin", "Snap"]

  tab.click("Back to now")
  tab.click("Dip again")
  tab.set_frame_rate(10)
  wait(3s)
  tab.type("Gap", "72")
  wait(20s)
  expect marks(tab) == ["Pin", "Snap"]

  tab.click(mark("Pin"))
  expect states(tab) == "joined joined" and tab.texts(css(".figures dd")) == figures
}

test "pinning another frame moves the pin, and an old frame goes after it's unpinned" {
  set_time_limit(400s)
  tab = open_bench(settling: 3s, window: phone, frame_rate: 10)
  tab.press("k")
  tab.type("Gap", "40")
  wait(5s)
  tab.press("k")
  wait(30s)
  expect marks(tab) == ["Pin"]
  tab.click(mark("Pin"))
  expect tab.value("Gap") == "40"

  shown = tab.texts(css(".past, .figures dd, .amount"))
  tab.click("Unpin")
  wait(1s)
  expect marks(tab).is_empty() and tab.texts(css(".past, .figures dd, .amount")) == shown
  expect is_paused(tab) and breaks(tab) == 1

  tab.click("Back to now")
  wait(1s)
  expect breaks(tab) == 0
}

test "a pin between an old snap and the last 15 seconds has a break on each side" {
  set_time_limit(400s)
  tab = open_bench(settling: 3s, window: phone, frame_rate: 10)
  tab.type("Gap", "90")
  wait(5s)
  tab.press("k")
  wait(17s)
  expect layout(tab) == ["Snap", "break", "Pin", "break"]
  [one, other] = tab.bounding_boxes(css(".break")) else panic("there aren't two breaks")
  expect other.x - one.x > 12.0
}

test "the only frame that there is can be pinned, and k takes the pin out again" {
  set_time_limit(120s)
  tab = open_bench(settling: 200ms, has_reduced_motion: true)
  tab.press("k")
  expect is_paused(tab) and marks(tab) == ["Pin"] and tab.value("Rewind") == "0"
  expect tab.attribute(css(".tick"), "style") == "left: 0%;"
  tab.press("k")
  expect is_paused(tab) and marks(tab).is_empty() and button(tab) == "Pin this frame"
}

test "going on from before the pin forgets it, after a warning, and from it or later doesn't" {
  set_time_limit(120s)
  (key, is_before) = each((",", true), ("", false), (".", false))
  tab = open_bench(settling: 500ms)
  tab.press("k")
  wait(500ms)
  tab.click(mark("Pin"))
  if not key.is_empty() { tab.press(key) }
  expect tab.is_visible("Trying something else here forgets the pin.") == is_before

  tab.click(each("Go on from here", "Puff in"))
  wait(500ms)
  expect marks(tab) == if is_before { [] } else { ["Pin"] }
}

test "the key that touches the film forgets nothing in a past that has no film" {
  set_time_limit(120s)
  tab = open_bench(settling: 3s)
  tab.click("Dry finger")
  tab.press("t")
  wait(2s)
  tab.press("k")
  wait(1s)
  step_back(tab, 40)
  expect caption(tab) == "Pop goes the sleeve. Dip the hoops for a fresh sleeve."

  tab.press("t")
  wait(100ms)
  expect past(tab) == "This is the past: 2.00 s ago Trying something else here forgets the pin."
  expect is_paused(tab) and marks(tab) == ["Pop", "Pin"]
}

test "the tips explain the pin, and list its key" {
  set_time_limit(120s)
  tab = open_bench(settling: 0s)
  tab.click("Tips and keys")
  expect tab.has_text(css(".help"), "“Pin this frame” keeps the frame that's shown")
  expect tab.has_text(css(".shortcuts"), "Pin or unpin this frame")
}
