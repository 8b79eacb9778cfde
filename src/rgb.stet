// A color as it's written in a palette: 8 bits of sRGB for each channel.
import colors

pub data Rgb { red: u8, green: u8, blue: u8 }

// Takes a number that's written as 0xrrggbb.
pub fn Rgb.new(number: u32) -> Rgb {
  require number <= 0xffffff

  Rgb { red: u8(number >> 16), green: u8((number >> 8) & 0xff), blue: u8(number & 0xff) }
}

// Reads #rrggbb, in either case.
pub fn Rgb.from_hex(text: Str) -> Rgb? {
  digits = try text.strip_prefix("#")
  if digits.size != 6 { return none }
  Rgb(u32(try digits.parse_digits(16)))
}

pub fn Rgb.number(self) -> Int { 0x10000 * Int(@red) + 0x100 * Int(@green) + Int(@blue) }

pub fn Rgb.hex(self) -> Text { "#{@red.hex(2)}{@green.hex(2)}{@blue.hex(2)}" }

// Returns the light that each channel gives, from 0 to 1.
pub fn Rgb.light(self) -> (F64, F64, F64) { (to_light(@red), to_light(@green), to_light(@blue)) }

// A screen can't give less light than none or more than its most, so the rest is cut off.
pub fn Rgb.from_light(red: F64, green: F64, blue: F64) -> Rgb {
  Rgb { red: to_level(red), green: to_level(green), blue: to_level(blue) }
}

fn to_level(light: F64) -> u8 {
  u8((colors.linear_to_srgb(light) * 255.0).round().to_int_clamped(0, 255))
}

// A search for mends asks for these millions of times.
const lights: List<F64> = List.filled_by(256, level => colors.srgb_to_linear(F64(level) / 255.0))

fn to_light(channel: u8) -> F64 { lights[channel] }

expect Rgb(0x0a80ff) == Rgb { red: 10, green: 128, blue: 255 }
expect Rgb(0x0a80ff).hex() == "#0a80ff"
expect Rgb(0x0a80ff).number() == 0x0a80ff

test "the table has just what the formula gives at run time" {
  for level in 0..256 {
    expect to_light(u8(level)) == colors.srgb_to_linear(F64(level) / 255.0)
  }
}
