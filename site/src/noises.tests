import test_tabs { BrowserTab, becomes_true, wait }
import ./visit { headline, open_bench, states }

type QuietSpeaker {}

QuietSpeaker is Speaker {
  fn plip(self, _from: F64, _to: F64) {}
}

with test_tabs, Speaker = QuietSpeaker {}

const dip = (180.0, 420.0)
const join = dip
const snap = (420.0, 1500.0)
const burst = (420.0, 60.0)
const pop = (950.0, 190.0)
const tiny_pop = (1300.0, 2600.0)

fn heard() -> List<(F64, F64)> {
  Speaker.plip.calls.map(call => (call.args.from, call.args.to))
}

// Turning the sound on makes a tiny pop, to show that it works.
fn open_with_sound() -> BrowserTab {
  tab = open_bench()
  tab.click("Sound")
  tab
}

// A snap, a joining, a burst, a dip, and then a snap whose three pieces are popped.
fn try_everything(tab: BrowserTab) {
  for (gap, caption) in [
    ("90", "Snap! Two flat skins and a tiny bubble."),
    ("8", "The skins have joined up."),
  ] {
    tab.type("Gap", gap)
    expect becomes_true(5s, () => headline(tab) == caption)
  }

  for _ in 0..12 { tab.click("Puff in") }
  expect becomes_true(5s, () => headline(tab) == "The trapped air burst the sleeve.")

  tab.click("Dip again")
  tab.type("Gap", "90")
  expect becomes_true(5s, () => states(tab) == "capped capped")
  tab.click("Dry finger")
  for _ in 0..3 { tab.press("t") }
  expect headline(tab) == "Pop goes the bubble."
}

test "with the sound on, each snap, joining, burst, dip and pop makes one plip" {
  set_time_limit(120s)
  try_everything(open_with_sound())
  expect heard() == [tiny_pop, snap, join, burst, dip, snap, pop, pop, tiny_pop]
}

test "the page is silent until the sound is turned on, and saves nothing up" {
  set_time_limit(120s)
  tab = open_bench()
  try_everything(tab)
  expect heard().is_empty()

  tab.click("Sound")
  wait(1s)
  expect heard() == [tiny_pop]
}

test "once the sound is turned off again, a snap, a pop and a dip are silent" {
  set_time_limit(120s)
  tab = open_with_sound()
  tab.click("Sound")
  tab.type("Gap", "90")
  expect becomes_true(5s, () => states(tab) == "capped capped")
  tab.click("Dry finger")
  tab.press("t")
  expect states(tab) == "bare capped"
  tab.click("Dip again")
  wait(1s)
  expect states(tab) == "joined joined" and heard() == [tiny_pop]
}

test "each press of Dip again makes one plip, and the snap makes one more" {
  set_time_limit(120s)
  tab = open_with_sound()
  tab.click("Dip again")
  wait(1s)
  expect heard() == [tiny_pop, dip]

  tab.click("Dip again")
  wait(1s)
  expect heard() == [tiny_pop, dip, dip]

  tab.type("Gap", "90")
  wait(3s)
  expect heard() == [tiny_pop, dip, dip, snap]
}
