import test_tabs { becomes_true, css, wait }
import ./visit {
  amounts, caption, figure, has_red_mark, headline, is_drawn, is_paused, mark, open_bench, phone,
  stage, states,
}

with test_tabs

test "the page opens on a catenoid, and gives its true figures" {
  set_time_limit(120s)
  tab = open_bench()
  wait(1s)
  expect headline(tab) == "Draw the hoops apart." and states(tab) == "joined joined"
  expect amounts(tab) == ["58 mm", "100 mm", "100 mm"]

  // 38.6 × cosh(29 / 38.6) is 50, and that catenoid holds 328 mL.
  expect figure(tab, "Waist").is_near(77.2, 1.0) and figure(tab, "Air inside").is_near(328.0, 2.0)
  expect figure(tab, "Snaps past") == 65.0
  expect is_drawn(tab, 0.0, 36.0) and not is_drawn(tab, 0.0, 41.0)

  // A red mark stands on the rail at half the limit, on each side.
  expect has_red_mark(tab, -33.14) and has_red_mark(tab, 33.14)
}

test "the waist holds at 65 mm, and at 68 it snaps into two skins" {
  set_time_limit(120s)
  tab = open_bench()
  tab.type("Gap", "65")
  wait(2s)
  expect headline(tab) == "The waist is shivering."
  expect is_drawn(tab, 0.0, 29.0) and not is_drawn(tab, 0.0, 36.0)

  tab.type("Gap", "68")
  wait(2s)
  expect headline(tab) == "Snap! Two flat skins and a tiny bubble."
    and states(tab) == "capped capped"
  expect is_drawn(tab, -34.0, -25.0)
    and is_drawn(tab, 34.0, -25.0)
    and not is_drawn(tab, 0.0, -25.0)
  expect tab.texts(css(".figures dd")) == ["–", "–", "65 mm"]
  expect tab.is_disabled("Puff in") and tab.is_disabled("Trap the air")

  tab.type("Gap", "8")
  wait(2s)
  expect headline(tab) == "The skins have joined up." and states(tab) == "joined joined"
}

test "with hoops of 120 and 40 mm, the sleeve holds at the figure, and snaps 2 mm past it" {
  set_time_limit(240s)
  tab = open_bench(settling: 0s)
  tab.type("Left hoop", "120")
  tab.type("Right hoop", "40")
  tab.click("Dip again")
  wait(3s)
  expect tab.value("Gap") == "38" and figure(tab, "Snaps past") == 42.0

  for gap in 39..=42 {
    tab.type("Gap", "{gap}")
    wait(1s)
  }

  wait(30s)
  expect headline(tab) == "The waist is shivering." and states(tab) == "joined joined"

  tab.type("Gap", "43")
  wait(1s)
  tab.type("Gap", "44")
  expect becomes_true(10s, () => states(tab) == "capped capped")
  expect headline(tab) == "Snap! Two flat skins and a tiny bubble."
}

test "shrinking a hoop snaps the sleeve, and a dip gives one that fits" {
  set_time_limit(120s)
  tab = open_bench()
  tab.type("Right hoop", "40")
  wait(1500ms)
  expect states(tab) == "capped capped" and figure(tab, "Snaps past") == 39.0
  expect is_drawn(tab, -29.0, 40.0) and not is_drawn(tab, 29.0, 40.0)

  tab.click("Dip again")
  tab.click("Dip again")
  wait(2s)
  expect states(tab) == "joined joined"
  expect amounts(tab) == ["35 mm", "100 mm", "40 mm"] and tab.value("Gap") == "35"
}

test "trapped air keeps its volume, bulges when it's squeezed, and at last bursts" {
  set_time_limit(120s)
  tab = open_bench()
  tab.click("Trap the air")
  air = figure(tab, "Air inside")
  tab.type("Gap", "32")
  wait(1s)
  expect headline(tab) == "The trapped air makes it bulge." and figure(tab, "Air inside") == air

  // An arc that rises 10 mm over 32 adds 77 mL to the cylinder's 251.
  expect figure(tab, "Bulge").is_near(120.0, 1.0)
  expect is_drawn(tab, 0.0, 57.0) and not is_drawn(tab, 0.0, 64.0)

  tab.type("Gap", "8")
  wait(1s)
  expect headline(tab) == "The trapped air burst the sleeve." and states(tab) == "bare bare"
  expect not tab.is_checked("Trap the air")
}

test "with the air trapped, no gap is given for the snap until the lids come off" {
  set_time_limit(120s)
  tab = open_bench(settling: 3s)
  tab.click("Trap the air")
  wait(1s)
  expect tab.texts(css(".figures div")).has("Snaps past –")
  expect caption(tab)
    == "Glass lids trap the air. Push the hoops together, or puff, to make it bulge."

  tab.click("Trap the air")
  expect tab.texts(css(".figures div")).has("Snaps past 65 mm")
}

test "a puff adds a fifth, a sip takes it back, and opening the lids lets it go" {
  set_time_limit(120s)
  tab = open_bench()
  air = figure(tab, "Air inside")
  tab.click("Puff in")
  tab.click("Puff in")
  tab.click("Sip out")
  wait(1s)
  expect tab.is_checked("Trap the air") and figure(tab, "Air inside").is_near(1.2 * air, 1.2)

  tab.click("Trap the air")
  wait(3s)
  expect figure(tab, "Air inside").is_near(328.0, 2.0)
}

test "between unequal hoops, a dome is called a bulge, and bursts at the eighth puff" {
  set_time_limit(240s)
  tab = open_bench(settling: 3s)
  tab.type("Left hoop", "120")
  tab.type("Right hoop", "40")
  wait(2s)
  tab.click("Dip again")
  wait(3s)
  expect tab.value("Gap") == "38"
  for puffs in 1..=8 {
    expect states(tab) == "joined joined"
    tab.click("Puff in")
    wait(2s)
    if puffs == 2 {
      expect figure(tab, "Air inside").is_near(189.0, 2.0) and figure(tab, "Waist") == 40.0
      expect headline(tab) == "Glass lids trap the air."
    } else if puffs == 5 {
      expect figure(tab, "Air inside").is_near(326.0, 3.0)
      expect headline(tab) == "The trapped air makes it bulge." and figure(tab, "Bulge") == 120.0
    }
  }

  expect headline(tab) == "The trapped air burst the sleeve."
}

test "between equal hoops, one puff leaves a waist and two make a bulge" {
  set_time_limit(120s)
  tab = open_bench(settling: 3s)
  for (label, width) in [("Waist", 89.0), ("Bulge", 103.0)] {
    tab.click("Puff in")
    wait(2s)
    expect figure(tab, label).is_near(width, 1.0)
  }
}

test "a pause freezes a collapse, and trapping the air then saves the sleeve" {
  set_time_limit(120s)
  tab = open_bench()
  tab.type("Gap", "75")
  wait(300ms)
  tab.click("Pause")
  waist = figure(tab, "Waist")
  wait(2s)
  expect headline(tab) == "Too far!" and figure(tab, "Waist") == waist

  tab.click("Trap the air")
  wait(2s)
  expect not is_paused(tab) and states(tab) == "joined joined"
}

test "whatever is done to the bench ends a pause" {
  set_time_limit(120s)
  tab = open_bench(settling: 200ms)
  for control in [
    "Gap", "Left hoop", "Right hoop", "Puff in", "Sip out", "Trap the air", "Dip again",
    "Wet finger", "Dry finger",
  ] {
    tab.click("Pause")
    expect is_paused(tab)
    match control {
      "Gap" | "Left hoop" | "Right hoop" => tab.type(control, "50")
      "Wet finger" | "Dry finger" => {
        tab.click(control)
        tab.press("t")
      }
      else => tab.click(control)
    }

    expect not is_paused(tab)
  }
}

test "slow motion draws a collapse out" {
  set_time_limit(120s)
  tab = open_bench()
  tab.click("Slow motion")
  tab.type("Gap", "100")
  wait(1500ms)
  expect headline(tab) == "Too far!"
  wait(2s)
  expect states(tab) == "capped capped"
}

test "with reduced motion, the page opens paused on a finished sleeve" {
  set_time_limit(120s)
  tab = open_bench(settling: 200ms, has_reduced_motion: true)
  expect is_paused(tab)
  expect figure(tab, "Waist").is_near(77.2, 2.0) and is_drawn(tab, -20.0, 0.0)
}

test "the page fits a phone" {
  set_time_limit(120s)
  tab = open_bench(settling: 1s, window: (360, 740))
  expect not tab.overflows_horizontally(css("html"))
  expect not tab.bounding_box("Dry finger").overlaps(tab.bounding_box("Dip again"))
  expect is_drawn(tab, 0.0, 34.0) and not is_drawn(tab, 0.0, 44.0)
}

test "no run of clicks and keys breaks the page" {
  set_time_limit(120s)
  tab = open_bench(settling: 0s)
  tab.run_random_steps(30)
  expect states(tab) is "joined joined" | "capped capped" | "capped bare" | "bare capped"
    | "bare bare"
}

test "on a phone, the film is as large as the width allows, and in view with every control" {
  set_time_limit(120s)
  tab = open_bench(settling: 1s, window: phone, has_touch_screen: each(false, true))
  tab.click("Dip again")
  wait(1s)
  box = tab.bounding_box(stage)
  expect box.y >= 0.0 and box.width == 390.0 and box.height / 184.0 >= 390.0 / 230.0
  for control in [
    "Puff in", "Sip out", "Trap the air", "Gap", "Left hoop", "Right hoop", "Rewind", "Step back",
    "Step on", "Replay the snap", "Go on from here", "Back to now", "Pin this frame", mark("Dip"),
  ] {
    place = tab.bounding_box(control)
    expect place.y >= box.y + box.height and place.y + place.height <= 800.0
    expect place.x >= 0.0 and place.x + place.width <= 390.0
  }

  expect not tab.bounding_box("Dry finger").overlaps(tab.bounding_box("Dip again"))
  tab.click("Puff in")
  tab.click("Tips and keys")
  expect tab.has_text(css(".help"), "Rewind holds the last 15 seconds")
  expect tab.bounding_box(stage) == box and not tab.overflows_horizontally(css("html, aside"))
}
