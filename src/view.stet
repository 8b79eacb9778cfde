// Lays out the screen, and passes keys to the app.
import colors { ColorSupport }
import extra/term_ui as ui
import extra/tui { Style }
import ./app { App, Message, Request }
import ./keys
import ./panels/comparison
import ./panels/dialogs
import ./panels/help
import ./panels/paint
import ./panels/ranking
import ./panels/sample
import ./panels/swatches
import ./panels/tuner
import ./price { Price }

// On a shorter screen, the list of warnings is cut off.
fn shows_list(rows: Size) -> Bool { rows >= 18 }

// This runs again after every key, so the state changes only inside a handler.
pub fn show(edit app: App, support: ColorSupport) -> Request? {
  var request: Request? = none
  ui.intercept_keys(event => {
    :key(key, mods) = event else return false
    request = app.apply(keys.action_for(key, mods) else return false)
    true
  })

  draw(app, support)
  request
}

fn draw(app: App, support: ColorSupport) {
  ui.with_size((columns, rows) => {
    header(app, columns, rows)

    // If the screen is too short, it's the panels that are cut off, and not the footer.
    footer_height = if rows >= 24 { 2 } else { 1 }
    height = max(rows - 1 - footer_height, 0)
    ui.column(height: :fixed(height), () => panels(app, support, columns, rows))
    footer(app.message.map(message => message_line(message, columns, rows)), columns, footer_height)
  })

  if app.dialog is some(dialog) { dialogs.show(app, dialog) }
}

fn panels(app: App, support: ColorSupport, columns: Size, rows: Size) {
  swatches.show(app, support, swatch_height: max(rows / 14, 1))
  ui.row(height: :fixed(if rows < 32 { 6 } else { 9 }), () => {
    tuner.show(app)
    if columns >= 64 { sample.show(app) }
  })

  ui.row(height: :fill, () => {
    ranking.show(app)
    comparison.show(app, width: max(columns * 2 / 5, comparison.min_width))
  })
}

fn header(app: App, columns: Size, rows: Size) {
  ui.row(() => {
    // This comes first, where a long name can't push it off the screen.
    mark = if app.unsaved().is_empty() { "" } else { "(edited) " }
    ui.label(" {mark}{app.file_name}", style: Style { bold: true }, width: :fill)
    var preview = " Preview: {app.preview.description} "
    if not shows_list(rows) {
      count = " {app.warnings().size.with_noun("warning", "warnings")} "
      ui.label(count)

      // Once the name has given up its room, the preview goes next.
      preview = paint.fit(preview, columns - 1 - mark.size - count.size)
    }

    ui.label(preview, style: Style { reverse: app.preview is not :typical })
  })
}

// On a short screen, a message takes the place of the keys.
fn footer(message: Text?, columns: Size, height: Size) {
  has_room = height > 1
  if has_room or message is not none { ui.label(" {message else ""}") }
  if has_room or message is none { help.key_line(columns) }
}

fn message_line(message: Message, columns: Size, rows: Size) -> Text {
  match message {
    :text(text) => text
    :price(price) => price_line(price, columns - 1)
    :selected(warning) if shows_list(rows) => ranking.explanation(warning)
    :selected(warning) => ranking.row_with_explanation(warning)
  }
}

fn price_line(price: Price, width: Int) -> Text {
  counts = "{price.cleared.with_noun("warning", "warnings")} cleared, {price.raised.size} new"
  if price.raised.is_empty() { return "{counts}." }
  paint.fit_pairs("{counts}: ", price.raised, width, _ => "…")
}
