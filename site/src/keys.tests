import test_tabs { css, wait }
import ./visit { headline, open_bench, stage, states }

with test_tabs

test "the keyboard alone can stir, snap, pop each piece and dip again, with the sound on" {
  set_time_limit(120s)
  tab = open_bench()
  tab.press_in("Sound", "enter")
  tab.press("t")
  expect states(tab) == "joined joined" and tab.attribute("Sound", "aria-pressed") == "true"

  tab.press_in("Gap", "end")
  wait(1500ms)
  tab.press("f")
  for (piece, left) in [
    ("left skin", "bare capped"), ("right skin", "bare bare"), ("bubble", "bare bare"),
  ] {
    tab.press("t")
    expect headline(tab) == "Pop goes the {piece}." and states(tab) == left
  }

  tab.press("t")
  tab.press("d")
  expect states(tab) == "joined joined"

  tab.press("p")
  expect tab.attribute("Pause", "aria-pressed") == "true"
  tab.press("s")
  expect tab.attribute("Slow motion", "aria-pressed") == "true"
}

test "the keyboard alone can measure the right skin, and pop it while the left one stays" {
  set_time_limit(120s)
  tab = open_bench()
  tab.type("Gap", "100")
  wait(2s)

  // From the middle of the stage, twelve steps of 4 mm lead to the right hoop.
  for _ in 0..12 { tab.press_in(stage, "right") }
  wait(100ms)
  expect tab.count(css(".ring")) == 1 and tab.has_text(css(".reading"), " nm thick")
  tab.press("f")
  tab.press("space")
  expect headline(tab) == "Pop goes the right skin." and states(tab) == "capped bare"
}
