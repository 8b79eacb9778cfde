// Sample text, in the ways that terminal programs use the colors.
import extra/term_ui as ui
import extra/tui { Frame }
import ../app { App }
import ../palette { Slot }
import ./paint { Box }

// The first four lines have every color, since a small terminal shows no more than those.
const lines: List<List<(Slot, Text)>> = [
  [
    (:blue, "~/app "),
    (:magenta, "main "),
    (:foreground, "$ make test "),
    (:bright_black, "# again"),
  ],
  [(:green, "passed 41 "), (:red, "failed 2 "), (:yellow, "skipped 3 "), (:cyan, "in 4s")],
  [
    (:bright_green, "+ added "),
    (:bright_red, "- removed "),
    (:bright_yellow, "warning "),
    (:bright_cyan, "@@ 12"),
  ],
  [
    (:bright_blue, "src/ "),
    (:bright_magenta, "logo.png "),
    (:white, "todo "),
    (:bright_white, "README "),
    (:black, "hidden"),
  ],
  [(:red, "error: "), (:foreground, "couldn't reach the server")],
  [(:green, "success: "), (:foreground, "all files were copied")],
  [
    (:magenta, "if "),
    (:blue, "count"),
    (:foreground, "("),
    (:green, "\"pears\""),
    (:foreground, ") > "),
    (:yellow, "12 "),
    (:bright_black, "// a dozen"),
  ],
]

pub fn show(app: App) {
  ui.panel("Sample", width: :fill, () => ui.canvas((edit frame) => draw(edit frame, app)))
}

fn draw(edit frame: Frame, app: App) {
  background = app.shown(:background)
  paint.fill(
    edit frame,
    Box { column: 0, row: 0, width: frame.columns, height: frame.rows },
    background,
  )
  for row, line in lines {
    var column = 1
    for (slot, text) in line {
      frame.put(column, row, text, paint.style(app.shown(slot), background))
      column += text.size
    }
  }
}
