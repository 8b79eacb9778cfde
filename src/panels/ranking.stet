// The list of warnings, which scrolls to keep the selected one in view.
import extra/term_ui as ui
import extra/tui { Frame, Style }
import ../app { App }
import ../vision { Vision }
import ../warnings { Warning }
import ./paint { Box }

// The widest pair and the widest score, each with a space after it.
const pair_width = 22
const score_width = 7

// A list of this width has room for each pair's colors, and for what's wrong in words.
const roomy = 60

pub fn show(app: App) {
  ranked = app.warnings()
  selected = app.selected_row(ranked)
  count = if selected is some(row) { "{row + 1} of {ranked.size}" } else { "{ranked.size}" }
  ui.panel("Warnings, worst first ({count})", width: :fill, () => {
    if ranked.is_empty() { return ui.text("Every pair is clear in every simulation.") }

    ui.canvas((edit frame) => {
      top = ((selected else 0) - frame.rows / 2).clamp(0, max(ranked.size - frame.rows, 0))
      for row, warning in ranked[top..].first_items(frame.rows) {
        draw_warning(edit frame, app, row, warning, is_selected: selected == top + row)
      }
    })
  })
}

fn draw_warning(edit frame: Frame, app: App, row: Int, warning: Warning, is_selected: Bool) {
  pair = warning.pair
  is_contrast = pair.measure() is :contrast
  var column = 0, line = pair.label().pad_end(pair_width)
  if frame.columns >= roomy {
    paint.fill(edit frame, Box { column: 0, row, width: 2, height: 1 }, app.shown(pair.first))
    paint.fill(edit frame, Box { column: 2, row, width: 2, height: 1 }, app.shown(pair.second))
    column = 5
    line += if is_contrast { "too faint  " } else { "look alike " }
  }

  line += pair.measure().text(warning.score).pad_end(score_width) + readers(warning)
  width = frame.columns - column
  style = Style { reverse: is_selected, dim: warning.is_often_meant and not is_selected }
  frame.put(column, row, paint.fit(line, width).pad_end(width), style)
}

// Returns the message for a warning that's just been selected.
pub fn explanation(warning: Warning) -> Text {
  "{problem(warning)}{aside(warning)} x switches sides."
}

// Returns that message for a screen with no room for the list. It begins with what the row would
// show, including that it's dimmed, since its end may be cut off.
pub fn row_with_explanation(warning: Warning) -> Text {
  row = "{warning.pair.label()} {warning.pair.measure().text(warning.score)} {readers(warning)}."
  "{row}{aside(warning)} {problem(warning)} x switches sides."
}

fn problem(warning: Warning) -> Text {
  measure = warning.pair.measure()
  match measure {
    :contrast => "Hard to read: contrast is under {measure.text(measure.passing)}."
    :difference => "Easy to confuse: they're under {measure.text(measure.passing)} apart."
  }
}

fn aside(warning: Warning) -> Str {
  if warning.is_often_meant { " Often intended." } else { "" }
}

// Names who does worst, and counts the others who have trouble.
fn readers(warning: Warning) -> Text {
  if warning.troubled == Vision.all.size { return "everyone" }
  if warning.troubled == 1 { return warning.vision.label }
  "{warning.vision.label} +{warning.troubled - 1}"
}
