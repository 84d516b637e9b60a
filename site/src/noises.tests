import test_tabs { BrowserTab, becomes_true, role, wait }
import ./visit { headline, mark, open_bench, states }

type QuietSpeaker {}

QuietSpeaker is Speaker {
  fn plip(self, _from: F64, _to: F64) {}
}

with test_tabs, Speaker = QuietSpeaker {}

// The button's tooltip says "Sound" too.
const sound = role(:button, "Sound")

const dip = (180.0, 420.0)
const join = dip
const snap = (420.0, 1500.0)
const burst = (420.0, 60.0)
const pop = (950.0, 190.0)
const tiny_pop = (1300.0, 2600.0)

fn heard() -> List<(F64, F64)> {
  Speaker.plip.calls.map(call => (call.args.from, call.args.to))
}

// Turning the sound on makes a tiny pop, to show that it works. Nobody looks at the stage here, and
// a small one is quick to paint.
fn open_with_sound() -> BrowserTab {
  tab = open_bench(settling: 0s, window: (320, 240))
  tab.click(sound)
  tab
}

// A snap, a joining, a burst, a dip, and then a snap whose three pieces are popped.
fn try_everything(tab: BrowserTab) {
  for (gap, caption) in [
    ("90", "Snap! Two flat skins and a tiny bubble."),
    ("8", "The skins have joined up."),
  ] {
    tab.type("Gap", gap)
    expect becomes_true(5s, () => headline(tab) == caption)
  }

  for _ in 0..12 { tab.click("Puff in") }
  expect becomes_true(5s, () => headline(tab) == "The trapped air burst the sleeve.")

  tab.click("Dip again")
  tab.type("Gap", "90")
  expect becomes_true(5s, () => states(tab) == "capped capped")
  tab.click("Dry finger")
  for _ in 0..3 { tab.press("t") }
  expect headline(tab) == "Pop goes the bubble."
}

test "with the sound on, each snap, joining, burst, dip and pop makes one plip" {
  set_time_limit(120s)
  try_everything(open_with_sound())
  expect heard() == [tiny_pop, snap, join, burst, dip, snap, pop, pop, tiny_pop]
}

test "the page is silent until the sound is turned on, and saves nothing up" {
  set_time_limit(120s)
  tab = open_bench()
  try_everything(tab)
  expect heard().is_empty()

  tab.click(sound)
  wait(1s)
  expect heard() == [tiny_pop]
}

test "once the sound is turned off again, a snap, a pop and a dip are silent" {
  set_time_limit(120s)
  tab = open_with_sound()
  tab.click(sound)
  tab.type("Gap", "90")
  expect becomes_true(5s, () => states(tab) == "capped capped")
  tab.click("Dry finger")
  tab.press("t")
  expect states(tab) == "bare capped"
  tab.click("Dip again")
  wait(1s)
  expect states(tab) == "joined joined" and heard() == [tiny_pop]
}

test "each press of Dip again makes one plip, and the snap makes one more" {
  set_time_limit(120s)
  tab = open_with_sound()
  tab.click("Dip again")
  wait(1s)
  expect heard() == [tiny_pop, dip]

  tab.click("Dip again")
  wait(1s)
  expect heard() == [tiny_pop, dip, dip]

  tab.type("Gap", "90")
  wait(3s)
  expect heard() == [tiny_pop, dip, dip, snap]
}

type Move = dip | touch | pull | close | toggle

// Every run of three moves, end to end, since opening a page for each would take minutes.
fn every_run() -> List<Move> {
  Move.all.flat_map(a => Move.all.flat_map(b => Move.all.flat_map(c => [a, b, c])))
}

test "whatever is done, and in any order, each event makes one plip if the sound is on" {
  set_time_limit(1600s)
  tab = open_with_sound()
  tab.click("Dry finger")

  // `pieces` has the plip that each piece would pop with, in the order that the key touches them.
  var pieces: List<(F64, F64)> = [pop], has_sleeve = true
  var expected: List<(F64, F64)> = [tiny_pop], is_heard = true
  for move in every_run() {
    var plip: (F64, F64)? = none
    match move {
      :dip => {
        tab.click("Dip again")
        (plip, pieces, has_sleeve) = (dip, [pop], true)
      }
      :touch => {
        tab.press("t")
        if not pieces.is_empty() { plip = pieces.remove(0) }
        has_sleeve = false
      }
      :pull => {
        tab.type("Gap", "90")
        wait(2s)
        if has_sleeve {
          (plip, pieces, has_sleeve) = (snap, [pop, pop, tiny_pop], false)
        }
      }
      :close => {
        tab.type("Gap", "8")
        wait(2s)
        if pieces.size == 3 { (plip, pieces, has_sleeve) = (join, [pop], true) }
      }
      :toggle => {
        tab.click(sound)
        (plip, is_heard) = (tiny_pop, not is_heard)
      }
    }

    if is_heard and plip is some(made) { expected.push(made) }
    expect heard() == expected
  }
}

test "each piece that drains makes a plip" {
  set_time_limit(400s)
  tab = open_with_sound()
  tab.type("Gap", "80")
  expect becomes_true(5m, () => headline(tab) == "The bubble drained away.")
  expect states(tab) == "bare bare" and heard() == [tiny_pop, snap, pop, pop, tiny_pop]
}

test "an event plips each time that it's played through, and never for a slide, a step or a jump" {
  set_time_limit(120s)
  tab = open_with_sound()
  wait(3s)
  tab.type("Gap", "72")
  wait(4s)
  expect heard() == [tiny_pop, snap]

  for index in ["10", "135", "10", "135"] {
    tab.type("Rewind", index)
    wait(100ms)
  }

  tab.press_in(mark("Snap"), "enter")
  for key in [".", ","] {
    tab.press(key)
    wait(100ms)
  }

  tab.click("Back to now")
  wait(500ms)
  expect heard() == [tiny_pop, snap]

  tab.click("Replay the snap")
  wait(4s)
  expect heard() == [tiny_pop, snap, snap]

  tab.click(sound)
  tab.click("Replay the snap")
  wait(4s)
  expect heard() == [tiny_pop, snap, snap]
}

test "an event that has been forgotten isn't heard again" {
  set_time_limit(120s)
  tab = open_with_sound()
  for key in ["d", "f", "t"] {
    wait(200ms)
    tab.press(key)
  }

  tab.press_in(mark("Pop"), "enter")
  tab.click("Go on from here")
  wait(500ms)
  tab.type("Rewind", "0")
  tab.press("p")
  wait(2s)
  expect heard() == [tiny_pop, dip, pop, dip]
}

test "pinning a frame, going to it and unpinning it are silent, even if it has an event" {
  set_time_limit(120s)
  tab = open_with_sound()
  wait(3s)
  has_dip = each(false, true)
  if has_dip { tab.click("Dip again") }
  tab.click("Pin this frame")
  wait(2s)
  tab.press_in(mark("Pin"), "enter")
  wait(100ms)
  tab.click("Unpin")
  wait(100ms)
  expect heard() == if has_dip { [tiny_pop, dip] } else { [tiny_pop] }
}
