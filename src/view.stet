// Lays out the screen, and passes keys to the app.
import extra/term_ui as ui
import ./app { App }
import ./keys
import ./panels/swatches
import ./panels/tuner

// This runs again after every key, so the state changes only inside a handler.
pub fn show(edit app: App) {
  ui.with_size((_, rows) => {
    swatches.show(app, swatch_height: max(rows / 14, 1))
    tuner.show(app)
    ui.spacer()
    ui.label(app.message)
  })

  if ui.is_pressed(:char('q')) { ui.quit() }
  ui.on_event(event => {
    :key(key, mods) = event else return false
    app.apply(keys.action_for(key, mods) else return false)
    true
  })
}
