test "the caption warns of a sleeve that has drained to silver" {
  bench = Bench.dipped(Hoops {})
  var sleeve = Sleeve(bench.hoops)
  expect about_open(sleeve, bench).0 == "Draw the hoops apart."
  sleeve.liquid.thickness.cells.fill(100.0)
  expect about_open(sleeve, bench).0 == "The color is draining away."
}

test "a sleeve that only flares is narrowest at its smaller hoop" {
  // It starts as a cone, which holds π / 3 × 8 × (60² + 60 × 20 + 20²) cubic millimeters.
  shown = figures(Bench.dipped(Hoops { left: 60.0, right: 20.0 }))
  expect shown[0] == Figure { label: "Waist", value: "40 mm" } and shown[1].value == "44 mL"
}
