import ./layout { Bearing }

fn Liquid.at(self, along: F64, turns: F64) -> F64 {
  @thickness.sample(@layout.place(along, Bearing(turns)))
}

// Gusts move the liquid about, so this averages over a sixth of a turn.
fn Liquid.around(self, turns: F64) -> F64 {
  Grid.filled_by(5, 9, (i, k) => @at(0.1 * F64(i), turns + 0.02 * F64(k - 4))).average()
}

fn Liquid.rest(edit self, tenths: Int) {
  for _ in 0..tenths * 2 { @flow(@area, 0.05) }
}

fn even(layout: Layout) -> Liquid { Liquid.filled_by(layout, 1.0, _ => 600.0) }

test "an even film thins, and most of all at the top" {
  set_time_limit(120s)
  var liquid = even(each(Layout.tube, :disc, :ball))
  liquid.rest(50)
  expect 520.0 < liquid.average() < 565.0

  // At first the plumes thin the bottom too, since that's where they start.
  liquid.rest(50)
  expect liquid.around(0.0) + 80.0 < liquid.around(0.5)
}

test "settling moves liquid from the top to the bottom, and loses none" {
  var liquid = even(:disc)
  for _ in 0..100 { liquid.drain(1.0, 0.05) }
  expect liquid.average().is_near(600.0, 1e-6)
  expect liquid.at(0.3, 0.0).is_near(539.5, 0.5) and liquid.at(0.3, 0.5).is_near(660.5, 0.5)
}

type Nanometers = Int where 5 <= it <= 1600

fn even_disc(on_film: Nanometers, off_film: Nanometers) -> Liquid {
  Liquid.filled_by(
    :disc,
    1.0,
    place => F64(if Layout.disc.along(place) >= 0.0 { on_film } else { off_film }),
  )
}

test "liquid that's off a skin doesn't count toward its average, or settle into it" (
  on_film: Nanometers,
  off_film: Nanometers,
) {
  var liquid = Liquid { ..even_disc(on_film, off_film), age: 3.0 }
  expect liquid.average() == F64(on_film) and liquid.has_drained() == (on_film <= 45)

  var plain = even_disc(on_film, on_film)
  liquid.drain(1.0, 0.05)
  plain.drain(1.0, 0.05)
  expect liquid.at(0.5, 0.3) == plain.at(0.5, 0.3)
}

test "each cell that's on the film counts equally toward the average, whatever the piece" {
  layout = each(Layout.tube, :disc, :ball)
  liquid = Liquid.filled_by(layout, 1.0, place => 5.0 + place.column * place.row % 997.0)
  var on_film = List<F64>()
  for i, cell in liquid.thickness.cells {
    if layout.along(Place.of(i % layout.columns, i / layout.columns)) >= 0.0 { on_film.push(cell) }
  }

  expect liquid.average() == math.sum(on_film) / F64(on_film.size)
}

test "stretching thins a film, and letting it back thickens it again" {
  var liquid = even(:ball)
  liquid.flow(2.0, 0.0)
  expect liquid.average().is_near(504.54, 0.01)
  liquid.flow(1.0, 0.0)
  expect liquid.average().is_near(600.0, 0.01)
}

test "a skin keeps the pattern of its own end of the sleeve" {
  tube = Liquid.filled_by(:tube, 1.0, place => 400.0 + 200.0 * place.column / 95.0 + place.row)
  disc = tube.part(1.0, 0.5, :disc, 1.0)

  // Halfway in on the disc was three quarters along the tube, and a quarter turn is row 72.
  expect disc.at(0.5, 0.25).is_near(400.0 + 150.0 + 72.0, 0.5)
}

test "a new skin's middle is a smooth patch, as thick as the waist was on average" {
  wedge = Liquid.filled_by(:tube, 1.0, place => 880.0 - 570.0 * Layout.tube.height(place.row))
  disc = wedge.part(each(0.0, 1.0), 0.5, :disc, 1.0)
  for step in 0..24 {
    turns = F64(step) / 24.0
    expect disc.at(0.98, turns).is_near(880.0, 0.1) and disc.at(0.9, turns).is_near(880.0, 1.0)
  }

  // There's no edge to the patch, and further out the wedge is all there.
  for step in 1..=70 {
    (inner, outer) = (F64(step) / 70.0, F64(step - 1) / 70.0)
    expect disc.at(inner, 0.5).is_near(disc.at(outer, 0.5), 35.0)
  }

  expect disc.at(0.4, 0.5) - disc.at(0.4, 0.0) > 1000.0
}

// The average height of the film that's much thinner than the rest.
fn Liquid.height_of_patch(self) -> F64 {
  var total = 0.0, count = 0.0
  for i, cell in @thickness.cells {
    if cell > 250.0 { continue }
    total += @layout.height(F64(i / @layout.columns))
    count += 1.0
  }

  total / count
}

test "a thin patch floats up, on either side of a sleeve and on a skin" {
  var liquid = even(each(Layout.tube, :disc))
  place = liquid.layout.place(0.5, Bearing(each(0.25, 0.75)))
  liquid.thickness.dab(place, 9.0, liquid.layout.wraps, (_, _) => 100.0)
  expect liquid.height_of_patch().is_near(0.0, 0.01)
  liquid.rest(10)
  expect liquid.height_of_patch() > 0.1
}

test "a finger drags the film the way that it goes, even across a sleeve's seam" {
  var liquid = Liquid.filled_by(:tube, 1.0, place => if place.row > 144.0 { 100.0 } else { 900.0 })
  liquid.stir(Place.of(48, 278), Place.of(48, 14))
  liquid.rest(3)
  expect liquid.thickness.at(48, 12) < 250.0 and liquid.thickness.at(5, 12) > 850.0
  expect liquid.thickness.at(48, 140) > 850.0 and liquid.thickness.at(48, 150) < 150.0
}

test "a stroke along the top of a skin doesn't stir its bottom" {
  var liquid = even(:disc)
  liquid.stir(Layout.disc.place(0.05, Bearing(0.97)), Layout.disc.place(0.05, Bearing(0.03)))
  expect liquid.current.spin.sample(Layout.disc.place(0.05, Bearing(0.5)) / 2.0) == 0.0
}

// Whether the film is unchanged more than `reach` cells from a place. `scale` is a cell's size.
fn is_kept_beyond(before: Grid, after: Grid, scale: F64, place: Place, reach: F64) -> Bool {
  for i, cell in after.cells {
    here = Place.of(i % after.columns, i / after.columns) * scale
    if (here - place).length() > reach and cell != before.cells[i] { return false }
  }

  true
}

test "wherever a finger touches a skin, it acts there and nowhere else" (along: u8, turns: u8) {
  set_time_limit(120s)
  before = even(:disc)
  place = Layout.disc.place((F64(along) / 255.0).powi(3), Bearing(F64(turns) / 255.0))
  var liquid = copy before
  liquid.wet(place, 300.0)
  liquid.stir(place + Place { column: 2.0 }, place)
  expect liquid.thickness.sample(place) > 800.0 and liquid.current != before.current
  expect is_kept_beyond(before.thickness, liquid.thickness, 1.0, place, 8.0)
  expect is_kept_beyond(before.current.spin, liquid.current.spin, 2.0, place, 16.0)
}

test "a skin's plumes start only in its lower half" {
  var liquid = even(:disc)
  for number in 0..500 { liquid.feed_plume(number, 0.05) }
  expect liquid.average() < 600.0 and liquid.thickness.cells[80 * 144..].all(cell => cell == 600.0)
}

test "no amount of stirring makes a thickness that a film can't have" (strokes: [(u8, u8); 6]) {
  var liquid = even(:ball)
  var from = Place {}
  for (along, turns) in strokes {
    to = Layout.ball.place(F64(along) / 255.0, Bearing(F64(turns) / 255.0))
    liquid.wet(to, 2000.0)
    liquid.stir(from, to)
    liquid.rest(2)
    from = to
    expect liquid.thickness.cells.all(cell => 5.0 <= cell <= 1600.0)
  }
}
