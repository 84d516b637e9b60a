import ./hoops { Hoops }
import ./sleeve { Sleeve }

// From here a millimeter is one pixel, and the hoops' axis is 91 pixels down.
const front = Camera { width: 230.0, height: 200.0, yaw: 0.0, pitch: 0.0 }

fn Picture.color_at(self, x: Int, y: Int) -> Color? {
  if not (@left <= x < @left + @width and @top <= y < @top + @height) { return none }
  pixel = @pixels[4 * ((y - @top) * @width + x - @left)..]
  if pixel[3] == 0 { return none }
  Color { red: pixel[0], green: pixel[1], blue: pixel[2] }
}

fn Color.channels(self) -> [F64; 3] { [F64(@red), F64(@green), F64(@blue)] }

// A cylinder whose thickness is 300 nm at its top, and 2 nm more for each degree round from there.
fn tube() -> Film {
  var sleeve = Sleeve(Hoops { gap: 60.0 })
  Grid { columns, rows, .. } = sleeve.liquid.thickness
  sleeve.liquid.thickness =
    Grid.filled_by(columns, rows, (_, row) => 300.0 + 720.0 * F64(row) / F64(rows))
  :joined(sleeve)
}

// The film just before it snaps, or just after.
fn collapsing(has_snapped: Bool) -> Film {
  hoops = Hoops { gap: 80.0, left: 55.0, right: 35.0 }
  var sleeve = Sleeve(hoops)
  while not sleeve.has_closed() { sleeve.move(hoops, 0.0005) }
  if has_snapped { Film.snapped(sleeve, hoops) } else { :joined(sleeve) }
}

test "a tube is drawn where perspective puts it, with no holes" {
  picture = Picture.of(tube(), front) else panic("there's no picture")

  // Its near side is 570 mm from the eye, so half its length is 30 × 620 / 570 pixels.
  expect (picture.left, picture.width) == (82, 66)
  expect (picture.top, picture.height) == (41, 100)
  for y in 42..140 {
    for x in 86..144 { expect picture.color_at(x, y) is not none }
  }
}

test "a point finds the near side of a tube first, with its thickness and angle" {
  // This ray passes 25 mm above the axis, so it meets both sides at 30°. It climbs at 3.1°, so
  // those are 63.1° and 303.1° round from the top.
  spots = Mesh.of(tube(), front).spots_at(tube(), Point { x: 115.3, y: 66.0 })
  expect spots.size == 2 and spots.all(spot => spot.facing.is_near(0.866, 0.005))
  expect spots[0].thickness.is_near(426.3, 0.5) and spots[1].thickness.is_near(906.2, 0.5)
}

test "each pixel's color comes from the thickness and angle of its layers, and from nothing else" {
  film = collapsing(each(false, true))
  camera = Camera { ..front, yaw: each(-0.8, 0.3), pitch: 0.2 }
  mesh = Mesh.of(film, camera)
  picture = Picture.of(film, camera) else panic("there's no picture")
  var lone_layers = 0
  for y in 0..200 by 7 {
    for x in 30..200 by 5 {
      spots = mesh.spots_at(film, Point { x: F64(x) + 0.5, y: F64(y) + 0.5 })
      expect (picture.color_at(x, y) is none) == spots.is_empty()
      for channel, shown in (picture.color_at(x, y) else Color {}).channels() {
        var expected = 0.0
        for spot in reverse spots {
          layer = film_color(spot.thickness, spot.facing).channels()[channel]
          expected = layer + 0.433 * expected * (1.0 - layer / 255.0)
        }

        expect shown.is_near(expected, if spots.size > 1 { 3.0 } else { 0.0 })
      }

      lone_layers += Int(spots.size == 1)
    }
  }

  expect lone_layers > 30
}

test "bare hoops need no picture" {
  var film = tube()
  film.remove(:sleeve)
  expect Picture.of(film, front) is none
}
