// A terminal's 18 colors: the background, the foreground and the 16 ANSI colors.
import ./contrast
import ./rgb { Rgb }

// A color's place in the palette. On the screen, the slots form a grid of two rows in this order.
pub table Slot   | label: Str   | starter: u32 {
  background     | "background" | 0x1b1e24
  black          | "black"      | 0x2e333d
  red            | "red"        | 0xe0605a
  green          | "green"      | 0x6fa04a
  yellow         | "yellow"     | 0xd9b04c
  blue           | "blue"       | 0x5a8fe0
  magenta        | "magenta"    | 0xb977c9
  cyan           | "cyan"       | 0x3fb0ac
  white          | "white"      | 0xc4c8cf
  foreground     | "foreground" | 0xd8dbe0
  bright_black   | "br.black"   | 0x69707d
  bright_red     | "br.red"     | 0xff8a80
  bright_green   | "br.green"   | 0x9bd670
  bright_yellow  | "br.yellow"  | 0xffe48a
  bright_blue    | "br.blue"    | 0x8ab8ff
  bright_magenta | "br.magenta" | 0xe6a3f0
  bright_cyan    | "br.cyan"    | 0x74e0dc
  bright_white   | "br.white"   | 0xffffff
}

pub const slot_count = 18
pub const grid_columns = 9

pub fn Slot.column(self) -> Int { Int(self) % grid_columns }
pub fn Slot.row(self) -> Int { Int(self) / grid_columns }

pub type Direction = left | right | up | down

// The grid wraps around at its edges.
pub fn Slot.neighbor(self, direction: Direction) -> Slot {
  (column, row) = match direction {
    :left => ((@column() - 1).floor_mod(grid_columns), @row())
    :right => ((@column() + 1) % grid_columns, @row())
    :up | :down => (@column(), 1 - @row())
  }

  Slot.all[row * grid_columns + column]
}

pub data Palette { colors: [Rgb; slot_count] }

// The palette that a new file starts from.
pub fn Palette.starter() -> Palette {
  var colors = [Rgb(0); slot_count]
  for at, slot in Slot.all { colors[at] = Rgb(slot.starter) }
  Palette { colors }
}

pub fn Palette.get(self, slot: Slot) -> Rgb { @colors[Int(slot)] }

pub fn Palette.with_color(self, slot: Slot, color: Rgb) -> Palette {
  claim every other: Slot {
    result.get(other) == if other == slot { color } else { @get(other) }
  }

  var changed = copy self
  changed.colors[Int(slot)] = color
  changed
}

// Returns the contrast of text in this color against the background.
pub fn Palette.contrast(self, slot: Slot) -> contrast.Ratio {
  contrast.ratio(@get(slot), @get(:background))
}

expect Slot.red.neighbor(:right) == :green and Slot.red.neighbor(:left) == :black
expect Slot.red.neighbor(:down) == :bright_red and Slot.red.neighbor(:up) == :bright_red
expect Slot.background.neighbor(:left) == :white
expect Slot.bright_white.neighbor(:right) == :foreground
