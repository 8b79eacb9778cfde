// The palette that's being edited.
import arrays
import ./hsl { Channel, Hsl }
import ./palette { Palette, Slot, slot_count }

// `tunings` has each color's hue, saturation and lightness. Working them out again after each nudge
// would let rounding build up, and a color would lose its hue on the way through gray or black.
pub type Draft { pub readonly palette: Palette, tunings: [Hsl; slot_count] }

pub fn Draft.new(palette: Palette) -> Draft {
  claim result.palette == palette

  Draft { palette, tunings: arrays.map(palette.colors, color => Hsl.from_rgb(color)) }
}

pub fn Draft.tuning(self, slot: Slot) -> Hsl { @tunings[Int(slot)] }

pub fn Draft.nudge(edit self, slot: Slot, channel: Channel, step: Int) {
  claim every other: Slot {
    other == slot or @palette.get(other) == (old @palette).get(other)
  }

  tuning = @tuning(slot).nudged(channel, step)
  @tunings[Int(slot)] = tuning
  @palette.colors[Int(slot)] = tuning.to_rgb()
}
