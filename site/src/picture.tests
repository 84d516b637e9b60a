import ./bubble { Bubble }
import ./film { Piece, Remains }
import ./hoops { Hoops, Side }
import ./profile { Node, Profile, rim }
import ./skin { Skin }
import ./sleeve { Sleeve }
import ./space { Vector }

// From here a millimeter is one pixel, and the hoops' axis is 91 pixels down.
const front = Camera { width: 230.0, height: 200.0, yaw: 0.0, pitch: 0.0 }

fn Picture.color_at(self, x: Int, y: Int) -> Color? {
  if not (@left <= x < @left + @width and @top <= y < @top + @height) { return none }
  pixel = @pixels[4 * ((y - @top) * @width + x - @left)..]
  if pixel[3] == 0 { return none }
  Color { red: pixel[0], green: pixel[1], blue: pixel[2] }
}

fn Color.channels(self) -> [F64; 3] { [F64(@red), F64(@green), F64(@blue)] }

// A cylinder whose thickness is 300 nm at its top, and 2 nm more for each degree round from there.
fn tube() -> Film {
  var sleeve = Sleeve(Hoops { gap: 60.0 })
  Grid { columns, rows, .. } = sleeve.liquid.thickness
  sleeve.liquid.thickness =
    Grid.filled_by(columns, rows, (_, row) => 300.0 + 720.0 * F64(row) / F64(rows))
  :joined(sleeve)
}

// The film just before it snaps, or just after.
fn collapsing(has_snapped: Bool) -> Film {
  hoops = Hoops { gap: 80.0, left: 55.0, right: 35.0 }
  var sleeve = Sleeve(hoops)
  while not sleeve.has_closed() { sleeve.move(hoops, 0.0005) }
  if has_snapped { Film.snapped(sleeve, hoops) } else { :joined(sleeve) }
}

// Flat skins of 300 nm on the left and 500 on the right, and a round bubble of 700 above them.
fn at_rest() -> Film {
  hoops = Hoops { gap: 120.0, left: 40.0, right: 25.0 }
  skins = Side.all.map(side => Skin {
    ..Skin.cut_from(Sleeve(hoops), hoops, side),
    shape: Profile.along([rim(hoops, side), Node { x: hoops.x(side) }]),
  })

  bubble = Bubble {
    ..Bubble.pinched_from(Sleeve(hoops), hoops),
    center: Vector { y: 55.0 },
    age: 60.0,
  }

  var film = Film.apart(Remains { left: skins[0], right: skins[1], bubble })
  for (piece, thickness) in [(Piece.left_skin, 300.0), (:right_skin, 500.0), (:bubble, 700.0)] {
    if edit film.liquid_of(piece) is some(liquid) { liquid.thickness.cells.fill(thickness) }
  }

  film
}

test "a tube is drawn where perspective puts it, with no holes" {
  picture = Picture.of(tube(), front) else panic("there's no picture")

  // Its near side is 570 mm from the eye, so half its length is 30 × 620 / 570 pixels.
  expect (picture.left, picture.width) == (82, 66)
  expect (picture.top, picture.height) == (41, 100)
  for y in 42..140 {
    for x in 86..144 { expect picture.color_at(x, y) is not none }
  }
}

test "a point finds the near side of a tube first, with its thickness and angle" {
  // This ray passes 25 mm above the axis, so it meets both sides at 30°. It climbs at 3.1°, so
  // those are 63.1° and 303.1° round from the top.
  spots = Mesh.of(tube(), front).spots_at(tube(), Point { x: 115.3, y: 66.0 })
  expect spots.size == 2 and spots.all(spot => spot.facing.is_near(0.866, 0.005))
  expect spots[0].thickness.is_near(426.3, 0.5) and spots[1].thickness.is_near(906.2, 0.5)
}

test "a point on a skin finds that skin, with its own thickness and the true angle to the eye" {
  (film, camera) = (at_rest(), Camera { ..front, yaw: each(-0.8, 0.4), pitch: 0.3 })
  mesh = Mesh.of(film, camera)
  for (piece, x, thickness) in [(Piece.left_skin, -60.0, 300.0), (:right_skin, 60.0, 500.0)] {
    for place in [Vector { x, y: 21.0, z: 3.0 }, Vector { x, y: -7.0, z: -16.0 }] {
      [spot] = mesh.spots_at(film, camera.lens().project(place)) else panic("it isn't one layer")
      to_eye = camera.lens().eye - place
      expect spot.piece == piece and spot.thickness == thickness
      expect spot.facing.is_near(to_eye.x.abs() / to_eye.length(), 0.001)
    }
  }
}

test "the bubble is drawn where it is and at its size, and is seen more aslant toward its edge" {
  var film = at_rest()
  film.remove(:left_skin)
  film.remove(:right_skin)

  // At four pixels to a millimeter, it's 34 across, and its middle is 256 above the screen's.
  camera = front.at_density(4.0)
  picture = Picture.of(film, camera) else panic("there's no picture")
  expect (picture.left, picture.top, picture.width, picture.height) == (443, 127, 34, 34)
  for (aside, facing) in [(0.3, 1.0), (10.2, 0.8), (13.6, 0.6)] {
    spots = Mesh.of(film, camera).spots_at(film, Point { x: 460.0 + aside, y: 144.0 })
    expect spots.size == 2
    expect spots.all(spot => spot.piece == :bubble and spot.facing.is_near(facing, 0.01))
  }
}

test "each pixel's color comes from the thickness and angle of its layers, and from nothing else" {
  film = collapsing(each(false, true))
  camera = Camera { ..front, yaw: each(-0.8, 0.3), pitch: 0.2 }
  mesh = Mesh.of(film, camera)
  picture = Picture.of(film, camera) else panic("there's no picture")
  var lone_layers = 0
  for y in 0..200 by 7 {
    for x in 30..200 by 5 {
      spots = mesh.spots_at(film, Point { x: F64(x) + 0.5, y: F64(y) + 0.5 })
      expect (picture.color_at(x, y) is none) == spots.is_empty()
      for channel, shown in (picture.color_at(x, y) else Color {}).channels() {
        var expected = 0.0
        for spot in reverse spots {
          layer = film_color(spot.thickness, spot.facing).channels()[channel]
          expected = layer + 0.433 * expected * (1.0 - layer / 255.0)
        }

        expect shown.is_near(expected, if spots.size > 1 { 3.0 } else { 0.0 })
      }

      lone_layers += Int(spots.size == 1)
    }
  }

  expect lone_layers > 30
}

test "bare hoops need no picture" {
  var film = tube()
  film.remove(:sleeve)
  expect Picture.of(film, front) is none
}
