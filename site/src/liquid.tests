import ./layout { Bearing }

fn Liquid.at(self, along: F64, turns: F64) -> F64 {
  @thickness.sample(@layout.place(along, Bearing(turns)))
}

fn Liquid.rest(edit self, tenths: Int) {
  for _ in 0..tenths * 2 { @flow(@area, 0.05) }
}

fn even(layout: Layout) -> Liquid { Liquid.filled_by(layout, 1.0, _ => 600.0) }

test "an even film thins, and most of all at the top" {
  var liquid = even(each(Layout.tube, :disc, :ball))
  liquid.rest(50)
  expect 520.0 < liquid.average() < 565.0
  expect liquid.at(0.3, 0.0) + 80.0 < liquid.at(0.3, 0.5)
}

test "stretching thins a film, and letting it back thickens it again" {
  var liquid = even(:ball)
  liquid.flow(2.0, 0.0)
  expect liquid.average().is_near(487.35, 0.01)
  liquid.flow(1.0, 0.0)
  expect liquid.average().is_near(600.0, 0.01)
}

test "a skin keeps the pattern of its own end of the sleeve" {
  tube = Liquid.filled_by(:tube, 1.0, place => 400.0 + 200.0 * place.column / 95.0 + place.row)
  disc = tube.part(1.0, 0.5, :disc, 1.0)

  // Halfway in on the disc was three quarters along the tube, and a quarter turn is row 84.
  expect disc.at(0.5, 0.25).is_near(400.0 + 150.0 + 84.0, 0.5)
}
