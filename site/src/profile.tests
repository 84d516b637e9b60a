fn hourglass() -> Profile {
  Profile.along([
    Node { x: -3.0, radius: 6.0 },
    Node { radius: 2.0 },
    Node { x: 9.0, radius: 14.0 },
  ])
}

test "nodes are spaced evenly, however uneven the path" {
  nodes = hourglass().nodes
  for i in 0..segments { expect nodes[i].distance_to(nodes[i + 1]).is_near(0.5, 1e-9) }
}

test "the waist is found when it's off center" {
  expect hourglass().waist_index() == 10
  expect hourglass().waist().radius.is_near(2.0, 1e-9)
  expect hourglass().widest_radius() == 14.0
}

test "a cylinder has the area, the volume and the normal from school" {
  tube = Profile.along([Node { x: -5.0, radius: 3.0 }, Node { x: 5.0, radius: 3.0 }])
  expect tube.area().is_near(60.0 * pi, 1e-9)
  expect tube.volume().is_near(90.0 * pi, 1e-9)
  expect tube.normal(each(0, 7, segments)) == Normal { x: 0.0, radial: 1.0 }
}

test "a ball holds the same air however it's stretched" {
  expect Profile.ball(10.0, stretch: each(0.7, 1.0, 1.5)).volume().is_near(4188.8, 10.0)
}
