fn Color.strongest(self) -> Str {
  if @red > max(@green, @blue) { "red" } else if @green > @blue { "green" } else { "blue" }
}

test "face on, the colors come in Newton's order" {
  expect film_color(0.0, 1.0) == Color {}

  silver = film_color(100.0, 1.0)
  expect min(silver.red, min(silver.green, silver.blue)) > 165

  gold = film_color(160.0, 1.0)
  expect gold.red > gold.green and gold.green / 2 > gold.blue

  expect film_color(240.0, 1.0).strongest() == "blue"

  magenta = film_color(400.0, 1.0)
  expect min(magenta.red, magenta.blue) / 2 > magenta.green

  expect film_color(500.0, 1.0).strongest() == "green"
}

test "at a slant, a film has the hue of a thinner one" {
  // At 60°, light crosses the film at 40.6°, whose cosine is 0.759.
  (slanted, thinner) = (film_color(500.0, 0.5), film_color(379.5, 1.0))
  expect slanted.strongest() == "red"
  expect (F64(slanted.blue) / F64(slanted.red)).is_near(F64(thinner.blue) / F64(thinner.red), 0.02)
  expect (F64(slanted.green) / F64(slanted.red)).is_near(
    F64(thinner.green) / F64(thinner.red),
    0.02,
  )
}

test "away from the lamp's gleam, a film is brighter at a slant" {
  // Both of these have the detour of the first silver band.
  expect film_color(135.0, 0.3).green > film_color(109.0, 0.85).green + 50
}

fn Color.is_share_of(self, full: Color, share: F64) -> Bool {
  [(@red, full.red), (@green, full.green), (@blue, full.blue)].all(
    ((part, whole)) => F64(part).is_near(F64(whole) * share, 1.0)
  )
}

test "the tables give the color that Snell's law does, at every thickness that a film can have" {
  for degrees in 0..=80 by 10 {
    angle = F64(degrees).to_radians()
    inside = (angle.sin() / 1.33).asin()
    brightness = F64(slant_at(angle.cos()).brightness) / 255.0
    for nanometers in 0..=1600 by 8 {
      detour = (2.0 * 1.33 * F64(nanometers) * inside.cos()).floor()
      shown = film_color(F64(nanometers), angle.cos())

      // The table of angles rounds down, which can shorten a detour by a nanometer.
      expect [detour, detour - 1.0].any(near => shown.is_share_of(interference(near), brightness))
    }
  }
}
