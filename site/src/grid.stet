// A number for each cell of a flat map of the film. The rows wrap round, as they do on a tube.
import math

// A place on a grid, or a velocity across it, counted in cells.
pub data Place { column: F64 = 0.0, row: F64 = 0.0 }
pub Place is vector

pub fn Place.of(column: Int, row: Int) -> Place { Place { column: F64(column), row: F64(row) } }
pub fn Place.length(self) -> F64 { (@column * @column + @row * @row).sqrt() }

// With a bound on a grid's size, finding a cell needs no tests for overflow, which are slow in
// Wasm.
const most_cells = 1024
pub type Extent = Int where 1 <= it <= most_cells

pub data Grid { columns: Extent, rows: Extent, cells: List<F64> }

pub inline fn Grid.filled_by(columns: Extent, rows: Extent, value: fn(Int, Int) -> F64) -> Grid {
  var cells = List.filled(columns * rows, 0.0)
  for row in 0..rows {
    for column in 0..columns { cells[row * columns + column] = value(column, row) }
  }

  Grid { columns, rows, cells }
}

pub fn Grid.average(self) -> F64 { math.sum(@cells) / F64(@cells.size) }

// A row may be up to one turn outside the grid. A column that's outside it means the nearest edge.
inline fn Grid.index(self, column: Int, row: Int) -> Int {
  wrapped = if row < 0 { row + @rows } else if row >= @rows { row - @rows } else { row }
  wrapped * @columns + max(min(column, @columns - 1), 0)
}

pub inline fn Grid.at(self, column: Int, row: Int) -> F64 { @cells[@index(column, row)] }

pub inline fn Grid.slope(self, column: Int, row: Int) -> Place {
  Place {
    column: (@at(column + 1, row) - @at(column - 1, row)) / 2.0,
    row: (@at(column, row + 1) - @at(column, row - 1)) / 2.0,
  }
}

// Blends the four cells round a place.
pub inline fn Grid.sample(self, place: Place) -> F64 {
  (column, row, within) = locate(place)
  above = blend(@at(column, row), @at(column + 1, row), within.column)
  below = blend(@at(column, row + 1), @at(column + 1, row + 1), within.column)
  blend(above, below, within.row)
}

// Fits a curve through the sixteen cells round a place. A pattern that's moved every frame by
// `sample` is a blur within seconds, and this keeps its streaks.
pub inline fn Grid.sample_sharply(self, place: Place) -> F64 {
  (column, row, within) = locate(place)
  curve(
    @curve_along(column, row - 1, within.column),
    @curve_along(column, row, within.column),
    @curve_along(column, row + 1, within.column),
    @curve_along(column, row + 2, within.column),
    within.row,
  )
}

inline fn Grid.curve_along(self, column: Int, row: Int, share: F64) -> F64 {
  curve(@at(column - 1, row), @at(column, row), @at(column + 1, row), @at(column + 2, row), share)
}

// Changes the cells within `radius` of a place. `change` gets a cell's value and its weight, which
// falls smoothly from 1 at the middle to 0 at the edge. It goes on across the seam only if the film
// `wraps`.
pub fn Grid.dab(edit self, center: Place, radius: F64, wraps: Bool, change: fn(F64, F64) -> F64) {
  (left, top, _) = locate(center - Place { column: radius, row: radius })
  (right, bottom, _) = locate(center + Place { column: radius, row: radius })
  for row in top..=bottom {
    if not wraps and not (0 <= row < @rows) { continue }
    for column in max(left, 0)..min(right + 1, @columns) {
      distance = (Place.of(column, row) - center).length() / radius
      if distance >= 1.0 { continue }
      (index, falloff) = (@index(column, row), 1.0 - distance * distance)
      @cells[index] = change(@cells[index], falloff * falloff)
    }
  }
}

// The cell that a place is in, and how far across it the place is.
inline fn locate(place: Place) -> (Int, Int, Place) {
  ((column, across), (row, down)) = (split(place.column), split(place.row))
  (column, row, Place { column: across, row: down })
}

// A number's floor, and the fraction that's left. Going by fixed point takes just one conversion.
inline fn split(number: F64) -> (Int, F64) {
  fixed = (number * 65536.0).to_int_clamped(-most_cells * 65536, most_cells * 65536)
  (fixed >> 16, F64(fixed & 65535) * (1.0 / 65536.0))
}

inline fn blend(from: F64, to: F64, share: F64) -> F64 { from + (to - from) * share }

// A Catmull-Rom curve from b to c. It's kept between the two, so it invents no new extremes.
inline fn curve(a: F64, b: F64, c: F64, d: F64, share: F64) -> F64 {
  cubic = 3.0 * (b - c) + d - a
  square = 2.0 * a - 5.0 * b + 4.0 * c - d
  value = b + 0.5 * share * (c - a + share * (square + share * cubic))
  (low, high) = if b < c { (b, c) } else { (c, b) }
  if value < low { low } else if value > high { high } else { value }
}
