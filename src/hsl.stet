// Hue, saturation and lightness, as CSS defines them. They're whole numbers, so that a nudge and
// its opposite cancel exactly, and are fine enough that every Rgb has an Hsl of its own.
import ./rgb { Rgb }

pub const full_turn = 36_000
pub const full_amount = 10_000

// In hundredths of a degree.
pub type Hue = Int where 0 <= it < full_turn

// In hundredths of a percent.
pub type Amount = Int where 0 <= it <= full_amount

pub data Hsl { hue: Hue, saturation: Amount, lightness: Amount }

pub table Channel | coarse_step: Int | fine_step: Int {
  hue             | 500              | 100
  saturation      | 500              | 100
  lightness       | 200              | 50
}

pub fn Hsl.from_rgb(color: Rgb) -> Hsl {
  (red, green, blue) = (Int(color.red), Int(color.green), Int(color.blue))
  high = max(red, max(green, blue))
  low = min(red, min(green, blue))
  chroma = high - low
  lightness = nearest((high + low) * full_amount, 510)
  if chroma == 0 { return Hsl { hue: 0, saturation: 0, lightness } }

  // The hue in sixths of a turn, multiplied by the chroma.
  sixths = if high == red {
    (green - blue).floor_mod(6 * chroma)
  } else if high == green {
    2 * chroma + blue - red
  } else {
    4 * chroma + red - green
  }

  Hsl {
    hue: nearest(sixths * full_turn, 6 * chroma),
    saturation: nearest(chroma * full_amount, 255 - (high + low - 255).abs()),
    lightness,
  }
}

fn nearest(numerator: Int, denominator: Int) -> Int { (numerator + denominator / 2) / denominator }

pub fn Hsl.to_rgb(self) -> Rgb {
  Rgb { red: @level(0), green: @level(full_turn / 3), blue: @level(2 * full_turn / 3) }
}

// Returns the level of the primary color that has this hue. It's highest within a sixth of a turn
// of that hue, and lowest beyond a third.
fn Hsl.level(self, primary: Hue) -> u8 {
  twelfth = full_turn / 12
  distance = min((@hue - primary).abs(), full_turn - (@hue - primary).abs())
  closeness = (3 * twelfth - distance).clamp(-twelfth, twelfth)
  reach = @saturation * min(@lightness, full_amount - @lightness)
  whole = full_amount * full_amount * twelfth
  u8(nearest(255 * (@lightness * full_amount * twelfth + reach * closeness), whole))
}

pub fn Hsl.get(self, channel: Channel) -> Int {
  match channel {
    :hue => @hue
    :saturation => @saturation
    :lightness => @lightness
  }
}

// The hue goes round its circle, and the other two stop at their ends.
pub fn Hsl.nudged(self, channel: Channel, step: Int) -> Hsl {
  claim every other: Channel { other == channel or result.get(other) == @get(other) }
  claim result.get(channel)
    == if channel is :hue {
      (@hue + step).floor_mod(full_turn)
    } else {
      max(0, min(@get(channel) + step, full_amount))
    }

  value = @get(channel) + step
  match channel {
    :hue => Hsl { ..self, hue: value.floor_mod(full_turn) }
    :saturation => Hsl { ..self, saturation: value.clamp(0, full_amount) }
    :lightness => Hsl { ..self, lightness: value.clamp(0, full_amount) }
  }
}
