// The mends on offer for the pair that's on show.
import extra/term_ui as ui
import extra/tui { Frame, Style }
import ../app { App }
import ../difference
import ../mends { Mend }
import ./paint { Box }

const indent = 3

pub fn show(app: App, offers: [Mend]) {
  ui.dialog("offers", "Mends for {app.compared().label()}", width: :fixed(76), () => {
    for at, mend in offers {
      ui.text(heading(at + 1, mend), style: Style { bold: true })
      ui.canvas(height: :fixed(2), (edit frame) => {
        frame.put(indent, 0, harms(mend, frame.columns - indent), Style {})
        draw_colors(edit frame, app, mend, row: 1)
      })
    }

    ui.text("An offer's digit takes it. Any other key goes back.")
  })
}

fn heading(number: Int, mend: Mend) -> Text {
  "{number}".pad_end(indent)
    + "{mend.slot.name} {mend.color.hex()}  size {difference.text(mend.size)}  "
    + "clears {mend.cleared.with_noun("warning", "warnings")}"
}

fn harms(mend: Mend, width: Int) -> Text {
  if mend.harms.is_empty() { return "harms nothing" }
  paint.fit_pairs("harms ", mend.harms, width, left_out => {
    if left_out < mend.harms.size {
      "and {left_out} more"
    } else {
      left_out.with_noun("pair", "pairs")
    }
  })
}

fn draw_colors(edit frame: Frame, app: App, mend: Mend, row: Int) {
  mended = app.palette().with_color(mend.slot, mend.color)
  half = (frame.columns - indent) / 2
  for (column, caption, palette) in [
    (indent, "old", app.palette()),
    (indent + half, "new", mended),
  ] {
    frame.put(column, row, caption, Style {})
    box = Box { column: column + 4, row, width: half - 6, height: 1 }
    paint.side_by_side(edit frame, box, app.compared(), palette, app.preview)
  }
}
