// Drawing with a palette's colors. They always go out as 24-bit colors, and the terminal library
// picks the nearest that the terminal has, so no approximation can get back into the numbers.
import extra/tui { Frame, Style }
import ../contrast
import ../pair { Pair }
import ../palette { Palette }
import ../rgb { Rgb }
import ../vision { Vision }

pub data Box { column: Int, row: Int, width: Int, height: Int }

pub fn terminal_color(color: Rgb) -> tui.Color { :rgb(color.red, color.green, color.blue) }

pub fn style(text: Rgb, background: Rgb) -> Style {
  Style { color: terminal_color(text), background: terminal_color(background) }
}

// Black or white text, whichever is easier to read on this color.
pub fn legible_on(background: Rgb) -> Style {
  style(if contrast.is_dark(background) { Rgb(0xffffff) } else { Rgb(0x000000) }, background)
}

// A box that a small terminal has squeezed to nothing isn't drawn.
pub fn fill(edit frame: Frame, box: Box, color: Rgb) {
  blank = " ".repeat(max(box.width, 0))
  for row in box.row..box.row + box.height {
    frame.put(box.column, row, blank, Style { background: terminal_color(color) })
  }
}

// Ends the text with an ellipsis if it's too wide.
pub fn fit(text: Str, width: Int) -> Text { tui.truncate(text, max(width, 0)) }

// Follows `lead` with as many whole names as fit. `rest` is told how many were left out, and
// returns what stands in for them.
pub fn fit_pairs(lead: Str, pairs: [Pair], width: Int, rest: fn(Int) -> Text) -> Text {
  names = pairs.map(pair => pair.label())
  var shown = names.size, line = lead + names.join(", ")
  while shown > 0 and line.char_count() > width {
    shown -= 1
    line = lead + (names[..shown] + [rest(names.size - shown)]).join(", ")
  }

  line
}

// Draws two blocks that touch. If one is the background, it has text in the other's color.
pub fn side_by_side(edit frame: Frame, box: Box, pair: Pair, palette: Palette, vision: Vision) {
  Pair { first, second } = pair
  (left, right) = (vision.sees(palette.get(first)), vision.sees(palette.get(second)))
  half = box.width / 2
  fill(edit frame, Box { ..box, width: half }, left)
  fill(edit frame, Box { ..box, column: box.column + half, width: half }, right)
  if first is :background and half >= 4 {
    frame.put(box.column + (half - 4) / 2, box.row + box.height / 2, "Text", style(right, left))
  }
}
