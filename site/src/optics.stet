// The color of a soap film. Light that reflects from its front meets light that reflects from its
// back, and each wavelength is strengthened or canceled by how much further the second has gone.
import math { pi }

const refractive_index = 1.33

// Thicknesses and wavelengths are in nanometers.
pub const thickest = 1600.0
const longest_detour = 4300

const angle_steps = 4096

pub data Color { red: u8 = 0, green: u8 = 0, blue: u8 = 0 }

// Amounts of the screen's three primaries, on a scale where they can be added.
data Light { red: F64 = 0.0, green: F64 = 0.0, blue: F64 = 0.0 }
Light is vector

// What a viewing angle does: the detour for each nanometer of film, and the brightness out of 255.
data Slant { detour: F64, brightness: u8 }

// White light, as each visible wavelength with the light that the eye sees in it.
const wavelengths: List<F64> = List.filled_by(35, i => 390.0 + 10.0 * F64(i))
const spectrum: List<(F64, Light)> = wavelengths.map(length => (length, light_of(length)))

const tints: List<Color> = List.filled_by(longest_detour + 1, i => interference(F64(i)))

const slants: List<Slant> =
  List.filled_by(angle_steps + 1, i => slant_at(F64(i) / F64(angle_steps)))

// This is the only source of a film's color, and it knows nothing but these two numbers. `facing`
// is the cosine of the viewing angle, so it's 1 face on and 0 edge on.
pub inline fn film_color(thickness: F64, facing: F64) -> Color {
  slant = slants[(facing * F64(angle_steps)).to_int_clamped(0, angle_steps)]
  tint = tints[(thickness * slant.detour).to_int_clamped(0, longest_detour)]
  Color {
    red: dimmed(tint.red, slant.brightness),
    green: dimmed(tint.green, slant.brightness),
    blue: dimmed(tint.blue, slant.brightness),
  }
}

pub inline fn dimmed(channel: u8, brightness: u8) -> u8 {
  u8((Int(channel) * (Int(brightness) + 1)) >> 8)
}

// A film reflects more at a slant. A screen hasn't the range for Fresnel's real curve, so this is a
// gentler one. A lamp beside the eye adds a gleam where the film faces it, and the last few degrees
// are dimmed, which smooths the film's outline.
fn slant_at(facing: F64) -> Slant {
  gleam = 0.5 * facing.powi(60)
  brightness = min(1.06 - 0.62 * facing + gleam, 1.0) * min(0.4 + 25.0 * facing * facing, 1.0)
  Slant {
    detour: 2.0 * (refractive_index * refractive_index - 1.0 + facing * facing).sqrt(),
    brightness: to_byte(brightness),
  }
}

fn to_byte(share: F64) -> u8 { u8((255.0 * share).round().to_int_clamped(0, 255)) }

// Adds up white light, one wavelength at a time. The front reflection turns a wave upside down, so
// with no detour the two cancel, and the thinnest film is black.
fn interference(detour: F64) -> Color {
  var reflected = Light {}, all = Light {}
  for (wavelength, seen) in spectrum {
    reflected += seen * (pi * detour / wavelength).sin().powi(2)
    all += seen
  }

  Color {
    red: encoded(reflected.red / all.red),
    green: encoded(reflected.green / all.green),
    blue: encoded(reflected.blue / all.blue),
  }
}

// The CIE 1931 observer, as fitted by Wyman, Sloan and Shirley, turned into linear sRGB.
fn light_of(wavelength: F64) -> Light {
  x = 1.056 * lobe(wavelength, 599.8, 37.9, 31.0)
    + 0.362 * lobe(wavelength, 442.0, 16.0, 26.7)
    - 0.065 * lobe(wavelength, 501.1, 20.4, 26.2)
  y = 0.821 * lobe(wavelength, 568.8, 46.9, 40.5) + 0.286 * lobe(wavelength, 530.9, 16.3, 31.1)
  z = 1.217 * lobe(wavelength, 437.0, 11.8, 36.0) + 0.681 * lobe(wavelength, 459.0, 26.0, 13.8)
  Light {
    red: 3.2406 * x - 1.5372 * y - 0.4986 * z,
    green: -0.9689 * x + 1.8758 * y + 0.0415 * z,
    blue: 0.0557 * x - 0.2040 * y + 1.0570 * z,
  }
}

fn lobe(wavelength: F64, peak: F64, width_below: F64, width_above: F64) -> F64 {
  offset = (wavelength - peak) / (if wavelength < peak { width_below } else { width_above })
  (-0.5 * offset * offset).exp()
}

// Some of these colors are purer than a screen can show, and get the nearest that it can.
fn encoded(light: F64) -> u8 {
  shown = light.clamp(0.0, 1.0)
  to_byte(if shown < 0.0031308 { 12.92 * shown } else { 1.055 * shown.pow(1.0 / 2.4) - 0.055 })
}
