import ./hoops { Hoops }
import ./sleeve { Sleeve }

// From here a millimeter is one pixel, and the hoops' axis is 91 pixels down.
const front = Camera { width: 230.0, height: 200.0, yaw: 0.0, pitch: 0.0 }

fn Picture.color_at(self, x: Int, y: Int) -> Color? {
  if not (@left <= x < @left + @width and @top <= y < @top + @height) { return none }
  pixel = @pixels[4 * ((y - @top) * @width + x - @left)..]
  if pixel[3] == 0 { return none }
  Color { red: F64(pixel[0]), green: F64(pixel[1]), blue: F64(pixel[2]) }
}

fn Color.is_near(self, exact: Color) -> Bool {
  [(@red, exact.red), (@green, exact.green), (@blue, exact.blue)].all(
    ((shown, wanted)) => shown.is_near(min(wanted, 255.0), 3.0)
  )
}

fn tube() -> Film { :joined(Sleeve(Hoops { gap: 60.0 })) }

// The film just before it snaps, or just after.
fn collapsing(has_snapped: Bool) -> Film {
  hoops = Hoops { gap: 80.0, left: 55.0, right: 35.0 }
  var sleeve = Sleeve(hoops)
  while not sleeve.has_closed() { sleeve.move(hoops, 0.0005) }
  if has_snapped { Film.snapped(sleeve, hoops) } else { :joined(sleeve) }
}

test "a tube is drawn where perspective puts it, with no holes" {
  picture = Picture.of(tube(), front) else panic("there's no picture")

  // Its near side is 570 mm from the eye, so half its length is 30 × 620 / 570 pixels.
  expect (picture.left, picture.width) == (82, 66)
  expect (picture.top, picture.height) == (41, 100)
  for y in 42..140 {
    for x in 86..144 { expect picture.color_at(x, y) is not none }
  }
}

test "a point finds the near side of a tube first, with its thickness and angle" {
  // This ray passes 25 mm above the axis, so it meets both sides at 30°. On the near side that's
  // 22.6 mm up, where a fresh film is 950 × (1 - 0.65 × 22.6 / 50) nm thick.
  spots = Mesh.of(tube(), front).spots_at(tube(), Point { x: 115.3, y: 66.0 })
  expect spots.size == 2 and spots.all(spot => spot.facing.is_near(0.866, 0.005))
  expect spots[0].thickness.is_near(671.0, 2.0) and spots[1].thickness < 630.0
}

test "each pixel's color comes from the thickness and angle of its layers, and from nothing else" {
  film = collapsing(each(false, true))
  camera = Camera { ..front, yaw: each(-0.8, 0.3), pitch: 0.2 }
  mesh = Mesh.of(film, camera)
  picture = Picture.of(film, camera) else panic("there's no picture")
  var lone_layers = 0
  for y in 0..200 by 7 {
    for x in 30..200 by 5 {
      spots = mesh.spots_at(film, Point { x: F64(x) + 0.5, y: F64(y) + 0.5 })
      var expected = Color {}
      for spot in reverse spots {
        expected = film_color(spot.thickness, spot.facing) + expected * 0.2
      }

      expect (picture.color_at(x, y) is none) == spots.is_empty()
      expect (picture.color_at(x, y) else Color {}).is_near(expected)
      lone_layers += Int(spots.size == 1)
    }
  }

  expect lone_layers > 30
}

test "bare hoops need no picture" {
  var film = tube()
  film.remove(:sleeve)
  expect Picture.of(film, front) is none
}
