// How finely the film is painted. It's as fine as the device can manage at a smooth frame rate.

const coarsest = 0.6
const finest = 2.0

// The film's pixels for each of the screen's in the next frame, given how long this one took to
// draw. A browser that hides its clock reports no time at all, which says nothing about its speed.
pub fn next_density(density: F64, milliseconds: F64) -> F64 {
  if milliseconds > 11.0 {
    max(density * 0.98, coarsest)
  } else if 0.0 < milliseconds < 7.0 {
    min(density * 1.02, finest)
  } else {
    density
  }
}

// A page that opens paused has no frame rate to go by, so it matches the screen.
pub fn still_density(pixel_ratio: F64) -> F64 { pixel_ratio.clamp(1.0, finest) }

test "slow frames lower the density and quick ones raise it, within limits" {
  expect next_density(1.0, 30.0) == 0.98 and next_density(1.0, 3.0) == 1.02
  expect next_density(1.0, each(0.0, 9.0)) == 1.0
  expect next_density(0.6, 30.0) == 0.6 and next_density(2.0, 3.0) == 2.0
}
