// Two colors side by side, as each vision sees them.
import extra/term_ui as ui
import extra/tui { Frame, Style }
import ../app { App }
import ../vision { Vision }
import ./paint { Box }

const label_width = 12
const score_width = 10

// In a narrower panel, there'd be too little left of the colors.
pub const min_width = 34

pub fn show(app: App, width: Size) {
  pair = app.compared()
  ui.panel("{pair.first.label} | {pair.second.label}", width: :fixed(width), () => {
    ui.canvas((edit frame) => draw(edit frame, app))
  })
}

fn draw(edit frame: Frame, app: App) {
  // Rows that the visions don't need go to a large view of the preview.
  top = max(frame.rows - Vision.all.size, 0)
  if top > 1 {
    large = Box { column: 0, row: 0, width: frame.columns, height: top - 1 }
    paint.side_by_side(edit frame, large, app.compared(), app.palette(), app.preview)
  }

  // If they don't all fit, those that do best are the ones to leave out.
  worst = Vision.all.sorted_by(vision => app.compared().score(app.palette(), vision))
  shown = Vision.all.filter(vision => worst.first_items(frame.rows).has(vision))
  for at, vision in shown { draw_vision(edit frame, app, vision, top + at) }
}

fn draw_vision(edit frame: Frame, app: App, vision: Vision, row: Int) {
  pair = app.compared()
  frame.put(0, row, vision.label, Style { underline: vision == app.preview })

  width = max(frame.columns - label_width - score_width, 0)
  strip = Box { column: label_width, row, width, height: 1 }
  paint.side_by_side(edit frame, strip, pair, app.palette(), vision)

  is_troubled = pair.troubles(app.palette(), vision)
  score = pair.measure().text(pair.score(app.palette(), vision)).pad_start(score_width - 2)
  column = label_width + width
  caption = paint.fit(score + if is_troubled { " !" } else { "" }, frame.columns - column)
  frame.put(column, row, caption, Style { bold: is_troubled })
}
