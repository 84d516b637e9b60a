// The liquid in one piece of film, as a map of its thickness in nanometers.
import ./grid { Grid, Place }
import ./layout { Layout }
import ./optics { thickest }

// Two layers of soap, with nothing left between them.
const thinnest = 5.0

// A film whose average thickness falls to this pops by itself.
const drained_thickness = 45.0
const fresh_thickness = 950.0

// Each second, this share of the liquid drips off the hoops.
const drip_rate = 0.014

// Each second, the liquid goes this share of the way to lying in level bands.
const settling_rate = 0.05

// A film with twice the area isn't half as thick, since it draws liquid from the wet wires.
const thinning_power = 0.3

// `area` is the film's area when the liquid was last spread over it.
pub data Liquid { layout: Layout, thickness: Grid, area: F64 }

pub fn Liquid.fresh(area: F64) -> Liquid {
  Liquid.filled_by(
    :tube,
    area,
    place => fresh_thickness * settled_share(Layout.tube.height(place.row)),
  )
}

// The liquid of a stretch of this film, laid out for a new piece. `from` and `to` are shares of the
// way along this film's profile, and become the two ends of the new one's.
pub fn Liquid.part(self, from: F64, to: F64, layout: Layout, area: F64) -> Liquid {
  Liquid.filled_by(layout, area, place => {
    along = from + (to - from) * max(layout.along(place), 0.0)
    @thickness.sample(@layout.place(along, layout.bearing(place)))
  })
}

fn Liquid.filled_by(layout: Layout, area: F64, thickness_at: fn(Place) -> F64) -> Liquid {
  thickness = Grid.filled_by(
    layout.columns,
    layout.rows,
    (column, row) => thickness_at(Place.of(column, row)),
  )
  Liquid { layout, thickness, area }
}

pub fn Liquid.average(self) -> F64 { @thickness.average() }
pub fn Liquid.has_drained(self) -> Bool { @average() <= drained_thickness }

// Lets `seconds` pass, by the end of which the film has this area.
pub fn Liquid.flow(edit self, area: F64, seconds: F64) {
  @drain((@area / area).pow(thinning_power) * (1.0 - drip_rate * seconds), seconds)
  @area = area
}

// Thins the whole film to the share that's `kept`, and lets it settle toward the bottom.
fn Liquid.drain(edit self, kept: F64, seconds: F64) {
  (average, columns) = (@average(), @layout.columns)
  for row in 0..@layout.rows {
    settled = average * settled_share(@layout.height(F64(row)))
    for edit cell in @thickness.cells[row * columns..(row + 1) * columns] {
      cell = ((cell + (settled - cell) * settling_rate * seconds) * kept).clamp(thinnest, thickest)
    }
  }
}

// A settled film is a wedge. This is its thickness at a height, as a share of its average.
fn settled_share(height: F64) -> F64 { 1.0 - 0.65 * height }
