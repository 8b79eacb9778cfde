// Helpers for the tests that look at whole screens.
import extra/term_ui as ui
import extra/tui { Frame, Style }
import ./app { App }
import ./palette { Palette }
import ./view

pub const left = "\x1b[D"
pub const right = "\x1b[C"
pub const down = "\x1b[B"

pub fn frame_after(
  typed: Str,
  size: (Int, Int) = (80, 24),
  start: Palette = Palette.starter(),
  name: Str = "dusk.txt",
) -> Frame {
  play(typed, size, start, name).1
}

pub fn screen_after(typed: Str) -> Text { frame_after(typed).text() }

pub fn app_after(typed: Str, start: Palette = Palette.starter()) -> App {
  play(typed, (80, 24), start, "dusk.txt").0
}

fn play(typed: Str, size: (Int, Int), start: Palette, name: Str) -> (App, Frame) {
  var app = App.new(start, name), session = ui.Session.new(size)
  session.send_keys(typed, uses_alt: false)
  frame = render(edit app, edit session)
  (app, frame)
}

// Gives the app the keys that were sent to the session, and draws it.
pub fn render(edit app: App, edit session: ui.Session) -> Frame {
  session.render((edit provider) => with ui.View = edit provider {
    _ = view.show(edit app, :true_color)
  })
}

pub fn message_after(typed: Str, columns: Int = 80, start: Palette = Palette.starter()) -> Text {
  frame_after(typed, (columns, 24), start).text().lines()[22].trim()
}

pub data Cell { char: Char, style: Style }

// Returns the frame's rows. Every character that the editor draws is one cell wide.
pub fn cells(frame: Frame) -> List<List<Cell>> {
  frame.runs().map(row => row.flat_map(run => {
    run.text.char_list().map(char => Cell { char, style: run.style })
  }))
}

// Returns the column and the row where this text first appears.
pub fn locate(frame: Frame, text: Str) -> (Int, Int) {
  for row, line in frame.text().lines() {
    if line.find_bytes(text) is some(at) { return (line[..at].char_count(), row) }
  }

  panic("{text} isn't on the screen")
}
