// The grid of swatches, with the normal colors above the bright ones.
import colors { ColorSupport }
import extra/term_ui as ui
import extra/tui { Frame, Style }
import ../app { App }
import ../contrast
import ../pair { Pair }
import ../palette { Slot, grid_columns }
import ./paint { Box }

table title(support: ColorSupport) -> Str {
  :true_color         => "Colors, and their contrast against the background"
  :ansi256            => "Approximate colors (this terminal has 256), exact contrast"
  :ansi16             => "Approximate colors (this terminal has 16), exact contrast"
  :no_color or :plain => "Colors are off in this terminal, but the contrast is exact"
}

pub fn show(app: App, support: ColorSupport, swatch_height: Size) {
  ui.panel(title(support), () => {
    ui.canvas(height: :fixed(2 * swatch_height + 3), (edit frame) => {
      for slot in Slot.all { draw_swatch(edit frame, app, slot, swatch_height) }
    })
  })
}

fn draw_swatch(edit frame: Frame, app: App, slot: Slot, height: Size) {
  left = frame.columns * slot.column() / grid_columns
  right = frame.columns * (slot.column() + 1) / grid_columns
  top = 1 + slot.row() * (height + 1)
  box = Box { column: left + 1, row: top, width: right - left - 1, height }
  if slot.row() == 0 {
    heading = if slot is :background { "bg / fg" } else { slot.name }
    frame.put(box.column, 0, paint.fit(heading, box.width), Style {
      bold: slot.column() == app.chosen.column(),
    })
  }

  paint.fill(edit frame, box, app.shown(slot))
  if slot == app.chosen {
    for row in top..top + height { frame.put(left, row, "▶", Style { bold: true }) }
  }

  if slot is not :background {
    // The number is the real color's, and the mark is for any vision's.
    ratio = app.palette().contrast(slot)
    is_low = not Pair.with_background(slot).passes(app.palette())
    frame.put(box.column, top + height, caption(ratio, is_low, box.width), Style { bold: is_low })
  }
}

// If there's too little room, the number gives way to the mark.
fn caption(ratio: contrast.Ratio, is_low: Bool, width: Int) -> Text {
  number = contrast.text(ratio)
  if not is_low or width < 1 { return paint.fit(number, width) }
  if number.size + 2 <= width { "{number} !" } else { "{paint.fit(number, width - 1)}!" }
}
