// The chosen color's numbers.
import extra/term_ui as ui
import extra/tui { Style }
import ../app { App }
import ../contrast

pub fn show(app: App) {
  ui.panel("{app.chosen.name} {app.palette.get(app.chosen).hex()}", padding: (1, 0), () => {
    contrast_line(app)
  })
}

fn contrast_line(app: App) {
  // The background has no contrast of its own, so it shows that of ordinary text.
  slot = if app.chosen is :background { :foreground } else { app.chosen }
  ratio = app.palette.contrast(slot)
  ui.label("contrast   {contrast.text(ratio)}:1 {contrast.grade(ratio)}", style: Style {
    bold: ratio < contrast.readable,
  })
}
