// A color as it's written in a palette: 8 bits of sRGB for each channel.

pub data Rgb { red: u8, green: u8, blue: u8 }

// Takes a number that's written as 0xrrggbb.
pub fn Rgb.new(number: u32) -> Rgb {
  require number <= 0xffffff

  Rgb { red: u8(number >> 16), green: u8((number >> 8) & 0xff), blue: u8(number & 0xff) }
}

pub fn Rgb.hex(self) -> Text { "#{@red.hex(2)}{@green.hex(2)}{@blue.hex(2)}" }

expect Rgb(0x0a80ff) == Rgb { red: 10, green: 128, blue: 255 }
expect Rgb(0x0a80ff).hex() == "#0a80ff"
