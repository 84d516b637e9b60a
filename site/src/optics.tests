fn Color.strongest(self) -> Str {
  if @red > max(@green, @blue) { "red" } else if @green > @blue { "green" } else { "blue" }
}

test "face on, the colors come in Newton's order" {
  expect film_color(0.0, 1.0) == Color {}

  silver = film_color(100.0, 1.0)
  expect min(silver.red, min(silver.green, silver.blue)) > 165.0

  gold = film_color(160.0, 1.0)
  expect gold.red > gold.green > 2.0 * gold.blue

  expect film_color(240.0, 1.0).strongest() == "blue"

  magenta = film_color(400.0, 1.0)
  expect min(magenta.red, magenta.blue) > 2.0 * magenta.green

  expect film_color(500.0, 1.0).strongest() == "green"
}

test "at a slant, a film has the hue of a thinner one, and is brighter" {
  // At 60°, light crosses the film at 40.6°, whose cosine is 0.759.
  (slanted, thinner) = (film_color(500.0, 0.5), film_color(379.5, 1.0))
  expect slanted.strongest() == "red" and slanted.red > thinner.red
  expect (slanted.blue / slanted.red).is_near(thinner.blue / thinner.red, 0.02)
  expect (slanted.green / slanted.red).is_near(thinner.green / thinner.red, 0.02)
}

type Nanometers = Int where 0 <= it <= 1600
type Percent = Int where 0 <= it <= 100

test "every color fits the screen" (thickness: Nanometers, facing: Percent) {
  color = film_color(F64(thickness), F64(facing) / 100.0)
  for channel in [color.red, color.green, color.blue] { expect 0.0 <= channel <= 255.0 }
}
