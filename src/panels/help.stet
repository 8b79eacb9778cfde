// The keys, and what the numbers mean.
import extra/term_ui as ui
import extra/tui { Run, Style }

// All of these take 88 columns, or 80 without undo. A narrower screen keeps the last three, since ?
// leads to the rest.
table Reminder | keys: Str | min_columns: Int {
  color        | "←↑↓→"    | 80
  nudge        | "h s l"   | 80
  vision       | "v"       | 80
  warnings     | "n p"     | 80
  mend         | "m"       | 80
  undo         | "u"       | 88
  save         | "w"       | 0
  help         | "?"       | 0
  quit         | "q"       | 0
}

const all_keys = [
  ("arrows", "choose a color"),
  ("h s l", "lower its hue, saturation or lightness"),
  ("H S L", "raise them"),
  ("f", "switch between coarse and fine steps"),
  ("v V", "preview the next or previous kind of vision"),
  ("n p", "select the next or previous warning (Tab too)"),
  ("x", "choose the other color of the pair"),
  ("Esc", "deselect the warning"),
  ("m", "offer mends for the pair on show"),
  ("M", "take the small mends that harm no pair"),
  ("u r", "undo, redo"),
  ("e", "export a theme for kitty"),
  ("w q", "save, quit"),
]

pub fn key_line(columns: Size) {
  var runs = List<Run>()
  for reminder in Reminder.all {
    if columns < reminder.min_columns { continue }
    if not runs.is_empty() { runs.push(Run { text: " " }) }
    runs.push(Run { text: " {reminder.keys}", style: Style { bold: true } })
    runs.push(Run { text: " {reminder.name}" })
  }

  ui.styled_text(runs, wraps: false)
}

pub fn show() {
  ui.dialog("help", "Help", width: :fixed(64), () => {
    for (keys, job) in all_keys { ui.label("{keys.pad_end(8)}{job}") }
    ui.separator()
    ui.text(
      "A contrast under 4.5:1 is hard to read, and colors under ΔE 10 apart are easy to confuse. "
        + "Warnings cover every vision, whichever is previewed. Each names the one that does worst, "
        + "and +2 means that two more have trouble. Pairs that are often alike on purpose are dimmed "
        + "and come last. A ! marks trouble for any vision. The simulations are approximate."
    )
  })
}
