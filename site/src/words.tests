type WholeRadius = Int where 20 <= it <= 60

test "the caption warns of a sleeve that has drained to silver" {
  bench = Bench.dipped(Hoops {})
  var sleeve = Sleeve(bench.hoops)
  expect about_open(sleeve, bench).headline == "Draw the hoops apart."
  sleeve.liquid.thickness.cells.fill(100.0)
  expect about_open(sleeve, bench).headline == "The color is draining away."
}

test "a sleeve that only flares is narrowest at its smaller hoop" {
  // It starts as a cone, which holds π / 3 × 8 × (60² + 60 × 20 + 20²) cubic millimeters.
  shown = figures(Bench.dipped(Hoops { left: 60.0, right: 20.0 }))
  expect shown.width == Figure { label: "Waist", value: "40 mm" } and shown.air.value == "44 mL"
}

test "a sleeve that recoils when its lids come off never holds less than no air" {
  var bench = Bench.dipped(Hoops { left: 60.0, right: 20.0 })
  bench.aim(bench.wanted.with_gap(22.0))
  bench.move(2.0)
  for _ in 0..5 { bench.pump(:puff) }
  bench.move(2.0)
  bench.set_lids(false)
  for _ in 0..40 {
    bench.move(0.01)
    expect bench.film.has(:sleeve) and not figures(bench).air.value.starts_with("-")
  }
}

test "between any hoops, a puffed sleeve bulges just when it's wider than both, or 5% fuller than a straight one" (
  left: WholeRadius,
  right: WholeRadius,
) {
  set_time_limit(120s)
  var bench = Bench.dipped(Hoops { left: F64(left), right: F64(right) })
  bench.move(0.5)

  // The hoops are on the move throughout, and the air is still being pumped in.
  bench.aim(bench.wanted.with_gap(0.8 * bench.wanted.gap))
  for tenth in 0..24 {
    if tenth % 3 == 0 { bench.pump(:puff) }
    bench.move(0.1)
    :joined(sleeve) = bench.film else return

    // A new sleeve has straight sides.
    is_fuller = sleeve.air_inside() > 1.05 * Sleeve(bench.hoops).shape.volume()
    widest = sleeve.shape.nodes.map(node => 2.0 * node.radius).max() else panic("it has no nodes")
    if is_fuller or widest > F64(2 * max(left, right) + 1) {
      expect figures(bench).width == Figure { label: "Bulge", value: "{widest.to_fixed(0)} mm" }
    } else {
      expect figures(bench).width.label == "Waist"
    }
  }
}

test "when the lids come off a bulge, the caption and the figure both stop calling it one" {
  var bench = Bench.dipped(Hoops {})
  bench.move(2.0)
  for _ in 0..3 { bench.pump(:puff) }
  bench.move(2.0)
  expect caption(bench).headline == "The trapped air makes it bulge."
    and figures(bench).width.label == "Bulge"

  bench.set_lids(false)
  expect caption(bench).headline == "Draw the hoops apart."
  expect figures(bench).width == Figure { label: "Waist", value: "100 mm" }
}

test "skins that were snapped apart on touching hoops join once those part and meet, as it says" {
  var bench = Bench.dipped(Hoops {})
  bench.aim(Hoops { gap: 8.0 })
  for _ in 0..60 { bench.pump(:sip) }
  bench.move(6.0)
  expect bench.latest == :snapped
  expect caption(bench).hint == "Part the hoops, and touch them together again to join the skins."

  bench.aim(Hoops { gap: 9.0 })
  bench.move(0.5)
  expect caption(bench).hint == "Touch the hoops together to join the skins, or dip again."

  bench.aim(Hoops { gap: 8.0 })
  bench.move(0.5)
  expect caption(bench).headline == "The skins have joined up."
}

test ago {
  16667us => "0.02 s ago"
  14500ms => "14.50 s ago"
  59999ms => "1 min 0.00 s ago"
  754s    => "12 min 34.00 s ago"
}
