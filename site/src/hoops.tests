test "the hoops arrive exactly where they're wanted, and never jump" (from: Hoops, wanted: Hoops) {
  var hoops = from
  for _ in 0..200 {
    next = hoops.toward(wanted, 0.01)
    expect (next.gap - hoops.gap).abs() <= 1.41
    hoops = next
  }

  expect hoops == wanted
}

test "the hoops stop at the ends of the rail" {
  expect Hoops {}.with_gap(900.0).gap == 160.0
  expect Hoops {}.with_gap(-5.0).are_touching()
}

test "each hoop has its own size and place" {
  hoops = Hoops { gap: 30.0 }.with_radius(:right, 25.0)
  expect (hoops.x(:left), hoops.radius(:left)) == (-15.0, 50.0)
  expect (hoops.x(:right), hoops.radius(:right)) == (15.0, 25.0)
}
