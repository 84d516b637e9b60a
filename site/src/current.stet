// The currents in a film, which is a flat fluid that can't be compressed. They're worked out on the
// liquid's flat map, at half its resolution, and take no account of how the film curves.
import ./grid { Grid, Place }
import ./layout { Layout }

const coarseness = 2

// How hard a nanometer of extra thickness is pulled down.
const gravity = 9.0

// The share of its spin that the air takes from an eddy in a second.
const drag = 0.7

// In cells a second. Nothing may go right round the smallest grid in one frame.
const top_speed = 120.0

// The air also keeps an eddy from being felt far off, which lets a few sweeps find the stream.
const screening = 0.02
const sweeps = 4
const overshoot = 1.6

// `spin` is the vorticity. The liquid runs along the contours of `stream`, which is 0 at the wire.
// `wet` is 1 on the film, and 0 at the wire and beyond it.
pub data Current { spin: Grid, stream: Grid, wet: Grid }

pub fn Current.still(layout: Layout) -> Current {
  (columns, rows) = (layout.columns / coarseness, layout.rows / coarseness)
  calm = Grid.filled_by(columns, rows, (_, _) => 0.0)
  wet = Grid.filled_by(columns, rows, (column, row) => {
    along = layout.along(Place.of(column, row) * F64(coarseness))
    if 0 < column < columns - 1 and along > 0.0 { 1.0 } else { 0.0 }
  })

  Current { spin: calm, stream: calm, wet }
}

// Where thick film lies beside thin, it's heavier, and the two start to turn over.
pub fn Current.advance(edit self, thickness: Grid, layout: Layout, seconds: F64) {
  rises = List.filled_by(@spin.rows, row => layout.rise(F64(row * coarseness)))
  @spin = Grid.filled_by(@spin.columns, @spin.rows, (column, row) => {
    carried = @spin.sample(Place.of(column, row) - velocity(@stream, column, row) * seconds)
    imbalance = thickness.slope(column * coarseness, row * coarseness).column * rises[row]
    carried * (1.0 - drag * seconds) - gravity * imbalance * seconds
  })

  for _ in 0..sweeps { @relax() }
}

// Brings the stream closer to the one that has this spin, by successive over-relaxation.
fn Current.relax(edit self) {
  (columns, rows) = (@stream.columns, @stream.rows)
  edit stream = @stream.cells
  for row in 0..rows {
    (above, here, below) =
      ((row + rows - 1) % rows * columns, row * columns, (row + 1) % rows * columns)
    for column in 1..columns - 1 {
      at = here + column
      around = @spin.cells[at]
        + stream[above + column]
        + stream[below + column]
        + stream[at + 1]
        + stream[at - 1]
      stream[at] =
        around * (@wet.cells[at] * (overshoot / (4.0 + screening))) + stream[at] * (1.0 - overshoot)
    }
  }
}

inline fn velocity(stream: Grid, column: Int, row: Int) -> Place {
  slope = stream.slope(column, row)
  Place {
    column: slope.row.clamp(-top_speed, top_speed),
    row: -slope.column.clamp(-top_speed, top_speed),
  }
}

// Moves a pattern with the current. Each cell takes the value from upstream of it.
pub fn Current.carry(self, pattern: Grid, seconds: F64) -> Grid {
  (columns, rows, reach) = (@stream.columns, @stream.rows, F64(coarseness) * seconds)
  across =
    Grid.filled_by(columns, rows, (column, row) => velocity(@stream, column, row).column * reach)
  down = Grid.filled_by(columns, rows, (column, row) => velocity(@stream, column, row).row * reach)
  Grid.filled_by(pattern.columns, pattern.rows, (column, row) => {
    place = Place.of(column, row)
    coarse = place / F64(coarseness)
    pattern.sample_sharply(
      place - Place { column: across.sample(coarse), row: down.sample(coarse) }
    )
  })
}

// Sets an eddy turning. The place and the radius are on the liquid's grid.
pub fn Current.twist(edit self, layout: Layout, place: Place, radius: F64, spin: F64) {
  @spin.dab(
    place / F64(coarseness),
    radius / F64(coarseness),
    layout.wraps,
    (value, weight) => value + (spin - value) * weight,
  )
}
