// Helpers for the tests that look at whole screens.
import random
import extra/term_ui as ui
import extra/tui { Frame, Style }
import ./app { App }
import ./palette { Palette }
import ./rgb { Rgb }
import ./view

pub const left = "\x1b[D"
pub const right = "\x1b[C"
pub const down = "\x1b[B"

pub fn frame_after(
  typed: Str,
  size: (Int, Int) = (80, 24),
  start: Palette = Palette.starter(),
  name: Str = "dusk.txt",
) -> Frame {
  play(typed, size, start, name).1
}

pub fn app_after(typed: Str, start: Palette = Palette.starter()) -> App {
  play(typed, (80, 24), start, "dusk.txt").0
}

fn play(typed: Str, size: (Int, Int), start: Palette, name: Str) -> (App, Frame) {
  var app = App.new(start, name), session = ui.Session.new(size)
  session.send_keys(typed, uses_alt: false)
  frame = session.render((edit provider) => with ui.View = edit provider {
    _ = view.show(edit app, :true_color)
  })

  (app, frame)
}

pub fn message_after(typed: Str, columns: Int = 80, start: Palette = Palette.starter()) -> Text {
  frame_after(typed, (columns, 24), start).text().lines()[22].trim()
}

// A generated Palette is mostly near black or white, which every vision sees alike.
pub fn colorful_palette(seed: u32) -> Palette {
  var rng = random.new(seed), colorful = Palette.starter()
  for edit color in colorful.colors { color = Rgb(u32(rng.below(0x1000000))) }
  colorful
}

// A search found these. Their closest pair is ΔE 10.1 apart.
const clear_colors: List<u32> = [
  0x000000, 0xe7ecf4, 0xbbd6fb, 0x69892a, 0xfff0e4, 0xbd916e, 0x2ebb0f, 0xc89dfa, 0xa2ff03,
  0x6470ff, 0x4a8289, 0x8aa09a, 0x7c7c5e, 0xf99bcd, 0xd55baf, 0xbcc875, 0x7fd5ad, 0xd5ff9a,
]

pub fn clear_palette() -> Palette {
  var clear = Palette.starter()
  for at, color in clear_colors { clear.colors[at] = Rgb(color) }
  clear
}

pub data Cell { char: Char, style: Style }

// Returns the frame's rows. Every character that the editor draws is one cell wide.
pub fn cells(frame: Frame) -> List<List<Cell>> {
  frame.runs().map(row => row.flat_map(run => {
    run.text.char_list().map(char => Cell { char, style: run.style })
  }))
}

// Returns the column and the row where this text first appears.
pub fn locate(frame: Frame, text: Str) -> (Int, Int) {
  for row, line in frame.text().lines() {
    if line.find_bytes(text) is some(at) { return (line[..at].char_count(), row) }
  }

  panic("{text} isn't on the screen")
}
