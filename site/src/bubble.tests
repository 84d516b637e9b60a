import math { pi }

fn pinched(hoops: Hoops) -> Bubble { Bubble.pinched_from(Sleeve(hoops), hoops) }

test "a bubble is born long, keeps its air as it wobbles, and ends up round and tiny" {
  (hoop, radius) = each((20.0, 3.9), (60.0, 6.7))
  hoops = Hoops { gap: 90.0, left: 60.0, right: hoop }
  var bubble = pinched(hoops)
  expect bubble.shape().last().x > 1.5 * radius
  for _ in 0..300 {
    expect (bubble.shape().volume() / (4.0 / 3.0 * pi * radius.powi(3))).is_near(1.0, 0.01)
    expect bubble.shape().nodes.all(node => node.x.hypot(node.radius) < 2.0 * radius)
    bubble.drift(hoops, 0.01)
  }

  expect bubble.shape().nodes.all(node => node.x.hypot(node.radius).is_near(radius, 0.01))
}

test "a bubble floats clear of the hoops, and stays just above them for as long as it lasts" {
  hoops = Hoops { gap: each(8.0, 160.0), left: 20.0, right: each(20.0, 60.0) }
  var bubble = pinched(hoops)
  for _ in 0..400 { bubble.drift(hoops, 0.05) }
  for _ in 0..4800 {
    bubble.drift(hoops, 0.05)
    expect 0.0 < bubble.center.y - bubble.radius - hoops.right < 10.0
    expect bubble.center.x.abs() < hoops.gap / 2.0 and bubble.center.z.abs() < 15.0
  }
}
