// The mist that a piece of film turns into as it pops. It's only for show, and soon gone.
import ./film { Film, Piece }
import ./grid { Place }
import ./layout { Bearing }
import ./optics { Color, film_color }
import ./profile { Profile, segments }
import ./scatter { scatter }
import ./space { Vector }

const lifetime = 1.1
const area_per_droplet = 11.0
const tear_speed = 520.0
const gravity = Vector { y: -130.0 }

// A droplet's age is below 0 until the tear reaches it.
pub data Droplet { position: Vector, velocity: Vector, color: Color, radius: F64, age: F64 }

pub fn Droplet.opacity(self) -> F64 { min(1.0 - @age / lifetime, 1.0) }

// The droplets of a piece that tears open from `origin`, which is on its liquid's grid.
pub fn mist_of(film: Film, piece: Piece, origin: Place) -> List<Droplet> {
  claim result.is_empty() == not film.has(piece)

  shape = film.shape_of(piece) else return []
  liquid = film.liquid_of(piece) else return []
  hole = position_on(shape, liquid.layout.along(origin), liquid.layout.bearing(origin))
  List.filled_by((shape.area() / area_per_droplet).to_int_clamped(60, 1500), number => {
    // Squaring the number breaks up the spirals that an even spread would make.
    (turns, along, vigor) = scatter(number * number)
    position = position_on(shape, along, Bearing(turns))
    distance = (position - hole).length()
    Droplet {
      position: film.center_of(piece) + position,
      velocity: (position - hole) * ((25.0 + 130.0 * vigor * vigor) / (distance + 1.0)),
      color: film_color(liquid.thickness.sample(liquid.layout.place(along, Bearing(turns))), 0.2),
      radius: 0.62 - 0.4 * vigor,
      age: -distance / tear_speed,
    }
  })
}

fn position_on(shape: Profile, along: F64, bearing: Bearing) -> Vector {
  node = shape.nodes[(along * F64(segments)).round().to_int_clamped(0, segments)]
  bearing.around(node.x, node.radius)
}

pub fn fall(edit droplets: List<Droplet>, seconds: F64) {
  for edit droplet in droplets {
    droplet.age += seconds
    if droplet.age < 0.0 { continue }
    droplet.velocity += (gravity - droplet.velocity * 2.5) * seconds
    droplet.position += droplet.velocity * seconds
  }

  droplets.retain(droplet => droplet.age < lifetime)
}
