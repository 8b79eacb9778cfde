// The contrast ratio of WCAG 2, which says how readable text is on a background.
import ./rgb { Rgb }

// A ratio in hundredths, so 4.5:1 is 450. As WCAG requires, it's never rounded up.
pub type Ratio = Int where 100 <= it <= 2100

// What WCAG's level AA asks of text at an ordinary size.
pub const readable = 450

// Returns 0 for black and 1 for white.
pub fn luminance(color: Rgb) -> F64 {
  (red, green, blue) = color.light()
  0.2126 * red + 0.7152 * green + 0.0722 * blue
}

pub fn ratio(first: Rgb, second: Rgb) -> Ratio {
  (one, other) = (luminance(first) + 0.05, luminance(second) + 0.05)
  hundredths = (100.0 * (max(one, other) / min(one, other))).floor()
  hundredths.to_int(100, 2100) else panic("a luminance is between 0 and 1")
}

// Returns whether white text is easier to read on this color than black is.
pub fn is_dark(color: Rgb) -> Bool { ratio(color, Rgb(0xffffff)) > ratio(color, Rgb(0x000000)) }

pub fn text(hundredths: Ratio) -> Text { "{hundredths / 100}.{(hundredths % 100).zero_pad(2)}" }

pub table grade(hundredths: Ratio) -> Str {
  700..=2100 => "AAA"
  450..=699  => "AA"
  else       => "too low"
}
