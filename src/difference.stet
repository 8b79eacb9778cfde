// How different two colors look, by CIEDE2000. Unlike a contrast ratio, it counts hue and chroma as
// well as lightness. The formula is as in Sharma, Wu and Dalal's implementation notes (2005).
import ./rgb { Rgb }

// A difference in tenths of ΔE, rounded down. A ΔE of 1 is barely visible, and black and white are
// 100 apart.
pub type Difference = Int where it >= 0

// Thin strokes of text need a much larger difference than two patches that touch.
pub const distinct = 100

pub fn between(first: Rgb, second: Rgb) -> Difference {
  tenths = (10.0 * ciede2000(to_lab(first), to_lab(second))).floor()
  tenths.to_int(0, Int.max_value()) else panic("a distance is a number, and isn't negative")
}

pub fn text(tenths: Difference) -> Text { "{tenths / 10}.{tenths % 10}" }

// CIELAB, with sRGB's own white.
type Lab { lightness: F64, a: F64, b: F64 }

fn to_lab(color: Rgb) -> Lab {
  (red, green, blue) = color.light()
  x = compress((0.4124 * red + 0.3576 * green + 0.1805 * blue) / 0.9505)
  y = compress(0.2126 * red + 0.7152 * green + 0.0722 * blue)
  z = compress((0.0193 * red + 0.1192 * green + 0.9505 * blue) / 1.089)
  Lab { lightness: 116.0 * y - 16.0, a: 500.0 * (x - y), b: 200.0 * (y - z) }
}

fn compress(share: F64) -> F64 {
  if share > 216.0 / 24_389.0 { share.cbrt() } else { (24_389.0 / 27.0 * share + 16.0) / 116.0 }
}

fn ciede2000(first: Lab, second: Lab) -> F64 {
  stretch = 1.5 - 0.5 * vividness((first.a.hypot(first.b) + second.a.hypot(second.b)) / 2.0)
  (first_chroma, first_hue) = polar(first.a * stretch, first.b)
  (second_chroma, second_hue) = polar(second.a * stretch, second.b)

  // This goes the short way round. A gray's hue means nothing, but then `hue_gap` is 0 anyway.
  var turn = second_hue - first_hue
  if turn.abs() > 180.0 { turn -= turn.sign() * 360.0 }
  mean_hue = (first_hue + turn / 2.0).floor_mod(360.0)
  mean_chroma = (first_chroma + second_chroma) / 2.0
  from_middle = ((first.lightness + second.lightness) / 2.0 - 50.0).powi(2)

  lightness_gap =
    (second.lightness - first.lightness) / (1.0 + 0.015 * from_middle / (20.0 + from_middle).sqrt())

  chroma_gap = (second_chroma - first_chroma) / (1.0 + 0.045 * mean_chroma)
  hue_gap = 2.0 * (first_chroma * second_chroma).sqrt() * sin(turn / 2.0)
    / (1.0 + 0.015 * mean_chroma * hue_weight(mean_hue))

  // Among the blues, differences of chroma and of hue aren't independent.
  blueness = (-((mean_hue - 275.0) / 25.0).powi(2)).exp()
  rotation = -2.0 * vividness(mean_chroma) * sin(60.0 * blueness)
  (
    lightness_gap.powi(2) + chroma_gap.powi(2) + hue_gap.powi(2) + rotation * chroma_gap * hue_gap
  ).sqrt()
}

// Returns the chroma, and the hue in degrees.
fn polar(a: F64, b: F64) -> (F64, F64) { (a.hypot(b), b.atan2(a).to_degrees().floor_mod(360.0)) }

// Rises from 0 for a gray to nearly 1 for a strong color.
fn vividness(chroma: F64) -> F64 { (chroma.powi(7) / (chroma.powi(7) + F64(25).powi(7))).sqrt() }

fn hue_weight(hue: F64) -> F64 {
  1.0
    - 0.17 * cos(hue - 30.0)
    + 0.24 * cos(2.0 * hue)
    + 0.32 * cos(3.0 * hue + 6.0)
    - 0.20 * cos(4.0 * hue - 63.0)
}

fn sin(degrees: F64) -> F64 { degrees.to_radians().sin() }
fn cos(degrees: F64) -> F64 { degrees.to_radians().cos() }
