// Lays out the screen, and passes keys to the app.
import extra/term_ui as ui
import extra/tui { Style }
import ./app { App }
import ./keys
import ./panels/comparison
import ./panels/ranking
import ./panels/sample
import ./panels/swatches
import ./panels/tuner

// This runs again after every key, so the state changes only inside a handler.
pub fn show(edit app: App) {
  ui.with_size((columns, rows) => {
    header(app)
    swatches.show(app, swatch_height: max(rows / 14, 1))
    ui.row(height: :fixed(if rows < 32 { 6 } else { 9 }), () => {
      tuner.show(app)
      if columns >= 64 { sample.show(app) }
    })

    ui.row(height: :fill, () => {
      ranking.show(app)
      comparison.show(app)
    })

    ui.label(app.message)
  })

  if ui.is_pressed(:char('q')) { ui.quit() }
  ui.on_event(event => {
    :key(key, mods) = event else return false
    app.apply(keys.action_for(key, mods) else return false)
    true
  })
}

fn header(app: App) {
  ui.row(() => {
    ui.spacer()
    is_simulated = app.preview is not :typical
    ui.label(" Preview: {app.preview.description} ", style: Style { reverse: is_simulated })
  })
}
