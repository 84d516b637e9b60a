fn ramp() -> Grid {
  Grid.filled_by(6, 8, (column, row) => F64(column + 10 * row))
}

test "both ways of sampling follow a ramp" {
  place = Place { column: 2.25, row: 3.5 }
  expect ramp().sample(place) == 37.25 and ramp().sample_sharply(place) == 37.25
  expect ramp().slope(2, 3) == Place { column: 1.0, row: 10.0 }
}

test "rows wrap round, and columns stop at the edge" {
  expect ramp().at(0, -1) == 70.0 and ramp().at(9, 8) == 5.0
  expect ramp().sample(Place { column: -3.0, row: 7.5 }) == 35.0
}

test "a sharp sample doesn't overshoot beside a step" {
  step = Grid.filled_by(6, 4, (column, _) => if column < 3 { 0.0 } else { 100.0 })
  expect step.sample_sharply(Place { column: 1.6, row: 1.0 }) == 0.0
  expect step.sample_sharply(Place { column: 3.4, row: 1.0 }) == 100.0
}

test "a dab reaches across the seam, and no further than its radius" {
  var dabbed = Grid.filled_by(6, 8, (_, _) => 0.0)
  dabbed.dab(Place.of(0, 0), 2.0, true, (value, weight) => value + weight)
  expect dabbed.at(0, 0) == 1.0 and dabbed.at(0, 7) == 0.5625
  expect dabbed.cells.count(value => value > 0.0) == 6
}
