// The color of a soap film. Light that reflects from its front meets light that reflects from its
// back, and each wavelength is strengthened or canceled by how much further the second has gone.
import math { pi }

const refractive_index = 1.33

// Thicknesses and wavelengths are in nanometers.
pub const thickest = 1600.0
const longest_detour = 4300

// An sRGB color, whose channels run from 0 to 255.
pub data Color { red: F64 = 0.0, green: F64 = 0.0, blue: F64 = 0.0 }
pub Color is vector

const white = Color { red: 255.0, green: 255.0, blue: 255.0 }

// White light, as each visible wavelength with the color that the eye sees in it.
const spectrum: List<(F64, Color)> = List
  .filled_by(35, i => 390.0 + 10.0 * F64(i))
  .map(wavelength => (wavelength, linear_color_of(wavelength)))

const color_by_detour: List<Color> = List.filled_by(longest_detour + 1, i => interference(F64(i)))

// This is the only source of a film's color, and it knows nothing but these two numbers. `facing`
// is the cosine of the viewing angle, so it's 1 face on and 0 edge on.
pub fn film_color(thickness: F64, facing: F64) -> Color {
  detour = 2.0 * thickness * (refractive_index * refractive_index - 1.0 + facing * facing).sqrt()
  tint = color_by_detour[(detour + 0.5).to_int_clamped(0, longest_detour)]

  // A film reflects more at a slant, and edge on it's nearly a mirror. A screen hasn't the range
  // for Fresnel's real curve, so this is a gentler one.
  slant = 1.0 - facing
  glare = 0.5 * slant * slant * slant * slant * slant * slant
  tint * ((0.7 + 0.3 * slant) * (1.0 - glare)) + white * glare
}

// Adds up white light, one wavelength at a time. The front reflection turns a wave upside down, so
// with no detour the two cancel, and the thinnest film is black.
fn interference(detour: F64) -> Color {
  var reflected = Color {}, all = Color {}
  for (wavelength, seen) in spectrum {
    reflected += seen * (pi * detour / wavelength).sin().powi(2)
    all += seen
  }

  Color {
    red: encoded(reflected.red / all.red),
    green: encoded(reflected.green / all.green),
    blue: encoded(reflected.blue / all.blue),
  }
}

// The CIE 1931 observer, as fitted by Wyman, Sloan and Shirley, turned into linear sRGB.
fn linear_color_of(wavelength: F64) -> Color {
  x = 1.056 * lobe(wavelength, 599.8, 37.9, 31.0)
    + 0.362 * lobe(wavelength, 442.0, 16.0, 26.7)
    - 0.065 * lobe(wavelength, 501.1, 20.4, 26.2)
  y = 0.821 * lobe(wavelength, 568.8, 46.9, 40.5) + 0.286 * lobe(wavelength, 530.9, 16.3, 31.1)
  z = 1.217 * lobe(wavelength, 437.0, 11.8, 36.0) + 0.681 * lobe(wavelength, 459.0, 26.0, 13.8)
  Color {
    red: 3.2406 * x - 1.5372 * y - 0.4986 * z,
    green: -0.9689 * x + 1.8758 * y + 0.0415 * z,
    blue: 0.0557 * x - 0.2040 * y + 1.0570 * z,
  }
}

fn lobe(wavelength: F64, peak: F64, width_below: F64, width_above: F64) -> F64 {
  offset = (wavelength - peak) / (if wavelength < peak { width_below } else { width_above })
  (-0.5 * offset * offset).exp()
}

// Some of these colors are purer than a screen can show, and get the nearest that it can.
fn encoded(light: F64) -> F64 {
  shown = light.clamp(0.0, 1.0)
  255.0 * (if shown < 0.0031308 { 12.92 * shown } else { 1.055 * shown.pow(1.0 / 2.4) - 0.055 })
}
