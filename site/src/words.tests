test "the caption warns of a sleeve that has drained to silver" {
  bench = Bench.dipped(Hoops {})
  var sleeve = Sleeve(bench.hoops)
  expect about_open(sleeve, bench).0 == "Draw the hoops apart."
  sleeve.liquid.thickness.cells.fill(100.0)
  expect about_open(sleeve, bench).0 == "The color is draining away."
}

test "a sleeve that only flares is narrowest at its smaller hoop" {
  // It starts as a cone, which holds π / 3 × 8 × (60² + 60 × 20 + 20²) cubic millimeters.
  shown = figures(Bench.dipped(Hoops { left: 60.0, right: 20.0 }))
  expect shown[0] == Figure { label: "Waist", value: "40 mm" } and shown[1].value == "44 mL"
}

test "a sleeve that recoils when its lids come off never holds less than no air" {
  var bench = Bench.dipped(Hoops { left: 60.0, right: 20.0 })
  bench.aim(bench.wanted.with_gap(22.0))
  bench.move(2.0)
  for _ in 0..5 { bench.pump(:puff) }
  bench.move(2.0)
  bench.set_lids(false)
  for _ in 0..40 {
    bench.move(0.01)
    expect bench.film.has(:sleeve) and not figures(bench)[1].value.starts_with("-")
  }
}

test "when the lids come off a bulge, the caption and the figure both stop calling it one" {
  var bench = Bench.dipped(Hoops {})
  bench.move(2.0)
  for _ in 0..3 { bench.pump(:puff) }
  bench.move(2.0)
  expect caption(bench).0 == "The trapped air makes it bulge."
    and figures(bench)[0].label == "Bulge"

  bench.set_lids(false)
  expect caption(bench).0 == "Draw the hoops apart."
  expect figures(bench)[0] == Figure { label: "Waist", value: "100 mm" }
}

test "skins that were snapped apart on touching hoops join once those part and meet, as it says" {
  var bench = Bench.dipped(Hoops {})
  bench.aim(Hoops { gap: 8.0 })
  for _ in 0..60 { bench.pump(:sip) }
  bench.move(6.0)
  expect bench.latest == :snapped
  expect caption(bench).1 == "Part the hoops, and touch them together again to join the skins."

  bench.aim(Hoops { gap: 9.0 })
  bench.move(0.5)
  expect caption(bench).1 == "Touch the hoops together to join the skins, or dip again."

  bench.aim(Hoops { gap: 8.0 })
  bench.move(0.5)
  expect caption(bench).0 == "The skins have joined up."
}

test ago {
  16667us => "0.02 s ago"
  14500ms => "14.50 s ago"
  59999ms => "1 min 0.00 s ago"
  754s    => "12 min 34.00 s ago"
}
