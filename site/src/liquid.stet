// The liquid in one piece of film, as a map of its thickness in nanometers.
import math { tau }
import ./current { Current }
import ./grid { Grid, Place }
import ./layout { Bearing, Layout, disc_margin }
import ./optics { thickest }
import ./scatter { scatter }

// Two layers of soap, with nothing left between them.
const thinnest = 5.0

// A film whose average thickness falls to this pops by itself, once it's this many seconds old. An
// old sleeve snaps into pieces that are thinner still, and they need that long to be seen.
const drained_thickness = 45.0
const shortest_life = 3.0
const fresh_thickness = 880.0

// A film that's thinner than this on average is mostly silver and black.
const silver_thickness = 150.0

// Each second, this share of the liquid drips off the hoops.
const drip_rate = 0.014

// Each second, the liquid goes this share of the way to lying in level bands.
const settling_rate = 0.05

// A film with twice the area isn't half as thick, since it draws liquid from the wet wires.
const thinning_power = 0.25

const gust_spin = 8.0
const plumes_a_second = 7.0
const growing_plumes = 4

// A fingertip's radius in cells, and the nanometers that it leaves for each cell that it crosses.
const fingertip = 8.0
const wetness = 6.0
const strongest_stir = 30.0

// A new skin has an even patch in its middle, which fades into the sleeve's pattern between these
// shares of its radius.
const patch_radius = 0.12
const pattern_radius = 0.5

// `area` is the film's area when the liquid was last spread over it.
pub data Liquid { layout: Layout, thickness: Grid, current: Current, area: F64, age: F64 = 0.0 }

// A sleeve comes out of the soap marbled, and still swirling.
pub fn Liquid.fresh(area: F64) -> Liquid {
  var liquid = Liquid.filled_by(:tube, area, place => {
    turn = tau * place.row / F64(Layout.tube.rows)
    marbling = (7.0 * turn + 2.5 * (place.column / 9.0 + 3.0 * turn).sin()).sin()
    fresh_thickness * settled_share(Layout.tube.height(place.row)) * (1.0 + 0.07 * marbling)
  })

  for number in 0..12 { liquid.gust(number + 100) }
  liquid
}

// The liquid of a stretch of this film, laid out for a new piece. `from` and `to` are shares of the
// way along this film's profile, and become the two ends of the new one's.
pub fn Liquid.part(self, from: F64, to: F64, layout: Layout, area: F64) -> Liquid {
  middle = @average_around(to)
  Liquid.filled_by(layout, area, place => {
    along = max(layout.along(place), 0.0)
    carried = @thickness.sample(@layout.place(from + (to - from) * along, layout.bearing(place)))
    if layout == :disc { carried + (middle - carried) * mixing(1.0 - along) } else { carried }
  })
}

// A whole ring of the sleeve closes to one point of a skin, so its liquid mixes there. This is how
// well it has mixed at a share of the skin's radius.
fn mixing(radius: F64) -> F64 {
  inward = ((pattern_radius - radius) / (pattern_radius - patch_radius)).clamp(0.0, 1.0)
  inward * inward * (3.0 - 2.0 * inward)
}

fn Liquid.average_around(self, along: F64) -> F64 {
  ring = List.filled_by(
    @layout.rows,
    row => @thickness.sample(@layout.place(along, Bearing(F64(row) / F64(@layout.rows)))),
  )
  math.sum(ring) / F64(ring.size)
}

fn Liquid.filled_by(layout: Layout, area: F64, thickness_at: fn(Place) -> F64) -> Liquid {
  thickness = Grid.filled_by(
    layout.columns,
    layout.rows,
    (column, row) => thickness_at(Place.of(column, row)),
  )
  Liquid { layout, thickness, current: Current.still(layout), area }
}

// Only liquid that's on the film counts, which leaves out the corners of a disc's grid.
pub fn Liquid.average(self) -> F64 {
  if @layout != :disc { return @thickness.average() }

  var total = 0.0, count = 0
  for row in 0..@layout.rows {
    (margin, columns) = (disc_margin(row), @layout.columns)
    on_film = @thickness.cells[row * columns + margin..(row + 1) * columns - margin]
    total += math.sum(on_film)
    count += on_film.size
  }

  total / F64(count)
}

pub fn Liquid.is_silver(self) -> Bool { @average() < silver_thickness }

pub fn Liquid.has_drained(self) -> Bool {
  @age >= shortest_life and @average() <= drained_thickness
}

// Lets `seconds` pass, by the end of which the film has this area.
pub fn Liquid.flow(edit self, area: F64, seconds: F64) {
  claim if old @age == 0.0 and seconds <= 1.0 { @age <= 1.0 }

  @drain((@area / area).pow(thinning_power) * (1.0 - drip_rate * seconds), seconds)
  @area = area
  @disturb(seconds)
  @age += seconds
  @current.advance(@thickness, @layout, seconds)
  @thickness = @current.carry(@thickness, seconds)
}

// A wet finger leaves a drop, which is this much thicker at its middle than the film was.
pub fn Liquid.wet(edit self, place: Place, drop: F64) {
  @thickness.dab(
    place,
    fingertip,
    @layout.wraps,
    (value, weight) => min(value + drop * weight, thickest),
  )
}

// A moving finger drags the film with it, between two eddies that turn opposite ways.
pub fn Liquid.stir(edit self, from: Place, to: Place) {
  stroke = @layout.way_between(from, to)
  length = stroke.length()
  steps = (length / fingertip).ceil().to_int_clamped()
  for step in 1..=steps {
    place = from + stroke * (F64(step) / F64(steps))
    aside = Place { column: -stroke.row, row: stroke.column } * (0.8 * fingertip / length)
    spin = min(6.0 + 5.0 * length, strongest_stir)
    @current.twist(@layout, place + aside, 1.2 * fingertip, spin)
    @current.twist(@layout, place - aside, 1.2 * fingertip, -spin)
    @wet(place, wetness * length / F64(steps))
  }
}

// A real film is never still. The wire sucks thin patches into it, which float up as plumes, and
// now and then a gust sets it swirling.
fn Liquid.disturb(edit self, seconds: F64) {
  // The bubble has no wire, and is smaller than a gust.
  if @layout == :ball { return }

  // A skin has about half the area of a sleeve, so it catches half as many gusts.
  gusts_a_second = if @layout == :tube { 3.0 } else { 1.5 }
  for number in count_by(@age, gusts_a_second)..count_by(@age + seconds, gusts_a_second) {
    @gust(number)
  }

  oldest = count_by(@age, plumes_a_second)
  for number in oldest..oldest + growing_plumes { @feed_plume(number, seconds) }
}

fn count_by(age: F64, rate: F64) -> Int { (age * rate).to_int_clamped() }

fn Liquid.gust(edit self, number: Int) {
  (turns, along, size) = scatter(number)
  spin = if number % 2 == 0 { gust_spin } else { -gust_spin }
  place = @layout.place(0.15 + 0.7 * along, Bearing(turns))
  @current.twist(@layout, place, 14.0 + 16.0 * size, spin)
}

fn Liquid.feed_plume(edit self, number: Int, seconds: F64) {
  (turns, along, size) = scatter(number)
  from_wire = 0.04 + 0.3 * along * along
  is_far_end = @layout == :tube and number % 2 == 0
  place = @layout.place(
    if is_far_end { 1.0 - from_wire } else { from_wire },
    Bearing(0.27 + 0.46 * turns),
  )
  @thickness.dab(
    place,
    4.0 + 4.0 * size,
    @layout.wraps,
    (value, weight) => value * (1.0 - weight * seconds),
  )
}

// Thins the whole film to the share that's `kept`, and lets it settle toward the bottom.
fn Liquid.drain(edit self, kept: F64, seconds: F64) {
  (average, columns) = (@average(), @layout.columns)
  for row in 0..@layout.rows {
    settled = average * settled_share(@layout.height(F64(row)))
    for edit cell in @thickness.cells[row * columns..(row + 1) * columns] {
      cell = ((cell + (settled - cell) * settling_rate * seconds) * kept).clamp(thinnest, thickest)
    }
  }
}

// A settled film is a wedge. This is its thickness at a height, as a share of its average.
fn settled_share(height: F64) -> F64 { 1.0 - 0.65 * height }
