// Palettes, and palette files, for the tests to share.
import random
import ./document { Document }
import ./hsl { Hsl }
import ./palette { Palette, Slot }
import ./rgb { Rgb }

pub fn starter_with(changes: [(Slot, u32)]) -> Palette {
  var changed = Palette.starter()
  for (slot, color) in changes { changed = changed.with_color(slot, Rgb(color)) }
  changed
}

pub fn with_red(color: u32) -> Palette { starter_with([(:red, color)]) }

// Returns the palette after one press of H on this color.
pub fn with_hue_raised(start: Palette, slot: Slot) -> Palette {
  start.with_color(slot, Hsl.from_rgb(start.get(slot)).nudged(:hue, 500).to_rgb())
}

// A file with comments, and just one color.
pub const dusk = "# Dusk\nred = #ff0000  # errors\n"

// Returns a file's text: a comment, and then the whole starter palette but for this red.
pub fn starter_file(red: u32 = 0xe0605a) -> Text {
  "# Dusk\n" + Document.parse("").text_with(with_red(red))
}

// A generated Palette is mostly near black or white, which every vision sees alike.
pub fn colorful_palette(seed: u32) -> Palette {
  var rng = random.new(seed), colorful = Palette.starter()
  for edit color in colorful.colors { color = Rgb(u32(rng.below(0x1000000))) }
  colorful
}

// A search found these. Their closest pair is ΔE 10.1 apart.
const clear_colors: List<u32> = [
  0x000000, 0xe7ecf4, 0xbbd6fb, 0x69892a, 0xfff0e4, 0xbd916e, 0x2ebb0f, 0xc89dfa, 0xa2ff03,
  0x6470ff, 0x4a8289, 0x8aa09a, 0x7c7c5e, 0xf99bcd, 0xd55baf, 0xbcc875, 0x7fd5ad, 0xd5ff9a,
]

pub fn clear_palette() -> Palette {
  starter_with(Slot.all.map(slot => (slot, clear_colors[Int(slot)])))
}
