// How each shape of film is laid out flat on a grid. A tube or a ball is unrolled, with its profile
// along the columns and a full turn down the rows. A disc is seen face on, so its rows don't wrap.
import math { tau }
import ./grid { Place }
import ./space { Vector }

pub table Layout | columns: Int | rows: Int | wraps: Bool {
  tube           | 96           | 288       | true
  disc           | 144          | 144       | false
  ball           | 24           | 48        | true
}

const disc_center = Place { column: 71.5, row: 71.5 }
const disc_radius = 70.0

// An angle round the hoops' axis, in turns from the top toward the front.
pub data Bearing { turns: F64, up: F64, front: F64 }

pub fn Bearing.new(turns: F64) -> Bearing {
  Bearing { turns, up: (tau * turns).cos(), front: (tau * turns).sin() }
}

// The place that's `x` along the axis, and `radius` out from it on this bearing.
pub fn Bearing.around(self, x: F64, radius: F64) -> Vector {
  Vector { x, y: radius * @up, z: radius * @front }
}

// `along` is the share of the way along the film's profile.
pub fn Layout.place(self, along: F64, bearing: Bearing) -> Place {
  match self {
    :tube | :ball => Place { column: along * F64(@columns - 1), row: bearing.turns * F64(@rows) }
    :disc =>
      disc_center + Place { column: bearing.front, row: bearing.up } * (disc_radius * (1.0 - along))
  }
}

// This is below 0 in the corners of a disc's grid, which are off the film.
pub fn Layout.along(self, place: Place) -> F64 {
  match self {
    :tube | :ball => place.column / F64(@columns - 1)
    :disc => 1.0 - (place - disc_center).length() / disc_radius
  }
}

// How many cells are off the film at each end of a row of a disc's grid.
pub fn disc_margin(row: Int) -> Int {
  height = F64(row) - disc_center.row
  half_width = max(disc_radius * disc_radius - height * height, 0.0).sqrt()
  (disc_center.column - half_width).ceil().to_int() else panic("the margin isn't a number")
}

pub fn Layout.bearing(self, place: Place) -> Bearing {
  offset = place - disc_center
  match self {
    :tube | :ball => Bearing(place.row / F64(@rows))
    :disc => Bearing((offset.column.atan2(offset.row) / tau).floor_mod(1.0))
  }
}

// The shortest way from one place to another, which on a tube may cross the seam.
pub fn Layout.way_between(self, from: Place, to: Place) -> Place {
  (way, turn) = (to - from, F64(@rows))
  if @wraps {
    Place { ..way, row: way.row - turn * (way.row / turn).round() }
  } else {
    way
  }
}

// How high a row is, from -1 at the bottom of the film to 1 at its top.
pub fn Layout.height(self, row: F64) -> F64 {
  match self {
    :tube | :ball => (tau * row / F64(@rows)).cos()
    :disc => ((row - disc_center.row) / disc_radius).clamp(-1.0, 1.0)
  }
}

// How much higher the film gets from one row to the next.
pub fn Layout.rise(self, row: F64) -> F64 { @height(row + 0.5) - @height(row - 0.5) }

test "a place leads back to where it is on the film" {
  layout = each(Layout.tube, :disc, :ball)
  place = layout.place(0.25, Bearing(0.7))
  expect layout.along(place).is_near(0.25, 1e-9) and layout.bearing(place).turns.is_near(0.7, 1e-9)
  expect layout.height(layout.place(0.0, Bearing(0.0)).row).is_near(1.0, 1e-9)
  expect layout.height(layout.place(0.0, Bearing(0.5)).row).is_near(-1.0, 1e-9)
}
