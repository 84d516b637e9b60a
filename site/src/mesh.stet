// The film as small tiles on the screen. Painting and pointing both use these, so a finger touches
// exactly what the eye sees.
import ./camera { Camera, Lens, Point }
import ./film { Film, Piece }
import ./grid { Place }
import ./layout { Bearing, Layout }
import ./profile { Profile, segments, share_at }
import ./space { Vector }

const slices = 96

// `place` is on the liquid's grid. `facing` is the cosine of the viewing angle, and its sign says
// which side of the film is seen, so it passes smoothly through 0 at the film's outline.
pub data Sight { place: Place = Place {}, facing: F64 = 0.0 }
pub Sight is vector

pub data Corner { point: Point, depth: F64, sight: Sight }
pub data Triangle { a: Corner, b: Corner, c: Corner }

// A tile has four corners, of which `first` is the index of the first.
pub data Tile { piece: Piece, first: Int, depth: F64 }

// The tiles are in order, from the farthest to the nearest.
pub data Mesh { corners: List<Corner> = [], tiles: List<Tile> = [] }

spec fn Mesh.tiles_of(self, piece: Piece) -> Int { @tiles.count(tile => tile.piece == piece) }

spec fn Mesh.has_gained(self, before: Mesh, piece: Piece, tiles: Int) -> Bool {
  every other: Piece {
    @tiles_of(other) == before.tiles_of(other) + if other == piece { tiles } else { 0 }
  }
}

pub fn Mesh.of(film: Film, camera: Camera) -> Mesh {
  // Each piece of film has a full set of tiles, and a piece that has gone has none.
  claim every piece: Piece {
    result.tiles_of(piece) == if film.has(piece) { segments * slices } else { 0 }
  }

  var mesh = Mesh {}
  for piece in Piece.all {
    shape = film.shape_of(piece) else continue
    liquid = film.liquid_of(piece) else continue
    mesh.add(piece, spin(shape, film.center_of(piece), liquid.layout, camera.lens()))
  }

  mesh.tiles.sort_by(tile => -tile.depth)
  mesh
}

// Turns a profile about its axis. Each node gives a ring of corners, whose last repeats its first.
fn spin(shape: Profile, center: Vector, layout: Layout, lens: Lens) -> List<Corner> {
  bearings = List.filled_by(slices + 1, slice => Bearing(F64(slice) / F64(slices)))
  var corners = List<Corner>()
  for i, node in shape.nodes {
    normal = shape.normal(i)
    for bearing in bearings {
      position = center + bearing.around(node.x, node.radius)
      to_eye = lens.eye - position
      facing = bearing.around(normal.x, normal.radial).dot(to_eye) / to_eye.length()
      sight = Sight { place: layout.place(share_at(i), bearing), facing }
      corners.push(Corner { point: lens.project(position), depth: lens.depth(position), sight })
    }
  }

  corners
}

fn Mesh.add(edit self, piece: Piece, corners: [Corner]) {
  claim @has_gained(old self, piece, segments * slices)

  for ring in 0..segments {
    for slice in 0..slices {
      invariant @has_gained(old self, piece, ring * slices + slice)

      at = ring * (slices + 1) + slice
      depth = (corners[at].depth + corners[at + slices + 2].depth) / 2.0
      @tiles.push(Tile { piece, first: @corners.size + at, depth })
    }
  }

  @corners.extend(corners)
}

pub fn Mesh.halves(self, tile: Tile) -> [Triangle; 2] {
  (a, c) = (@corners[tile.first], @corners[tile.first + slices + 2])
  [
    Triangle { a, b: @corners[tile.first + 1], c },
    Triangle { a, b: @corners[tile.first + slices + 1], c },
  ]
}

// What's seen at a point, or none if the point is outside the triangle.
fn Triangle.sight_at(self, point: Point) -> Sight? {
  (to_b, to_c, offset) = (@b.point - @a.point, @c.point - @a.point, point - @a.point)
  (of_b, of_c) = (offset.cross(to_c) / to_b.cross(to_c), to_b.cross(offset) / to_b.cross(to_c))
  if not (of_b >= 0.0 and of_c >= 0.0 and of_b + of_c <= 1.0) { return none }
  @a.sight + (@b.sight - @a.sight) * of_b + (@c.sight - @a.sight) * of_c
}

// A spot on the film, with the two numbers that set its color.
pub data Spot { piece: Piece, place: Place, is_outside: Bool, thickness: F64, facing: F64 }

pub fn Spot.degrees(self) -> F64 { min(@facing, 1.0).acos().to_degrees() }

// Every layer of film behind a point on the screen, with the nearest first.
pub fn Mesh.spots_at(self, film: Film, point: Point) -> List<Spot> {
  // A finger only finds film that's there, and reads the thickness that it has at that spot.
  claim every spot in result {
    film.has(spot.piece)
      and film.liquid_of(spot.piece) is some(liquid)
      and identical(spot.thickness, liquid.thickness.sample(spot.place))
  }

  var spots = List<Spot>()
  for tile in reverse @tiles {
    for half in @halves(tile) {
      sight = half.sight_at(point) else continue
      liquid = film.liquid_of(tile.piece) else panic("the mesh is of another film")
      thickness = liquid.thickness.sample(sight.place)
      spots.push(Spot {
        piece: tile.piece,
        place: sight.place,
        is_outside: sight.facing > 0.0,
        thickness,
        facing: sight.facing.abs(),
      })
    }
  }

  spots
}
