import test_tabs { wait }
import ./visit { headline, open_bench, states }

with test_tabs

test "the keyboard alone can stir, snap, pop each piece and dip again, with the sound on" {
  set_time_limit(120s)
  tab = open_bench()
  tab.press_in("Sound", "enter")
  tab.press("t")
  expect states(tab) == "joined joined" and tab.attribute("Sound", "aria-pressed") == "true"

  tab.press_in("Gap", "end")
  wait(1500ms)
  tab.press("f")
  for (piece, left) in [
    ("left skin", "bare capped"), ("right skin", "bare bare"), ("bubble", "bare bare"),
  ] {
    tab.press("t")
    expect headline(tab) == "Pop goes the {piece}." and states(tab) == left
  }

  tab.press("t")
  tab.press("d")
  expect states(tab) == "joined joined"

  tab.press("p")
  expect tab.attribute("Pause", "aria-pressed") == "true"
  tab.press("s")
  expect tab.attribute("Slow motion", "aria-pressed") == "true"
}
