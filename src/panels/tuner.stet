// The chosen color's sliders and contrast.
import extra/term_ui as ui
import extra/tui { Frame, Style }
import ../app { App }
import ../contrast
import ../hsl { Channel }
import ../pair { Pair }
import ./paint

// The columns that a slider leaves for its name, its value and its keys.
const name_width = 16
const key_width = 2

pub fn show(app: App) {
  steps = if app.has_fine_steps { " · fine steps" } else { "" }
  title = "{app.chosen.name} {app.palette().get(app.chosen).hex()}{steps}"
  ui.panel(title, width: :fill, padding: (1, 0), () => {
    for channel in Channel.all {
      ui.canvas(height: :fixed(1), (edit frame) => draw_slider(edit frame, app, channel))
    }

    contrast_line(app)
  })
}

// The track shows the colors that nudging this channel leads to.
fn draw_slider(edit frame: Frame, app: App, channel: Channel) {
  tuning = app.draft.tuning(app.chosen)
  value = tuning.get(channel)
  (top, unit) = if channel is :hue { (hsl.full_turn - 1, "°") } else { (hsl.full_amount, "%") }
  frame.put(
    0,
    0,
    "{channel.name.pad_end(10)} {"{(value + 50) / 100}".pad_start(3)}{unit}",
    Style {},
  )

  start = name_width + key_width
  last = frame.columns - start - key_width - 1
  if last < 1 { return }

  key = channel.name.first_bytes(1)
  frame.put(name_width, 0, key, Style { bold: true })
  frame.put(frame.columns - 1, 0, key.upper_ascii(), Style { bold: true })
  for cell in 0..=last {
    color = tuning.nudged(channel, top * cell / last - value).to_rgb()
    mark = if cell == (value * last + top / 2) / top { "●" } else { " " }
    frame.put(start + cell, 0, mark, paint.legible_on(app.preview.sees(color)))
  }
}

fn contrast_line(app: App) {
  slot = Pair.with_background(app.chosen).second
  ratio = app.palette().contrast(slot)
  subject = if slot == app.chosen { "" } else { " for text" }
  ui.label("contrast   {contrast.text(ratio)}:1 {contrast.grade(ratio)}{subject}", style: Style {
    bold: ratio < contrast.readable,
  })
}
