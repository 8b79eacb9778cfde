// palette [FILE]
//
// Edits a terminal color palette, and shows which pairs readers might struggle with.
import cli
import io
import screen_io { ScreenIo }
import sockets
import system { Setting }
import tasks
import terminal
import extra/term_ui as ui
import ./app { App }
import ./document
import ./leftovers
import ./palette_file { PaletteFile }
import ./rescue { Copies }
import ./signals
import ./state { State, interrupted_code }
import ./theme { Theme }

// Tunes a terminal color palette, and warns of pairs that are hard to read or easy to confuse.
data Options {
  file: cli.File?,  // the palette, which needn't exist yet (default: palette.txt)
}

Options is cli.Cli { file as "FILE" }

// The limits in package.stet can't name what's beside a file, so it's this claim, with those on the
// functions that it lists, that keeps the program to the palette, its copies and its theme.
claim never uses files except [
  PaletteFile.open,
  PaletteFile.save,
  PaletteFile.lacks,
  Copies.latest,
  Copies.add,
  Theme.export,
]

claim never uses Copies.add except [leftovers.leave]

// So the claims on `carry_out` cover every save and export, and every exit that the user asks for.
claim never uses PaletteFile.save except [State.carry_out]
claim never uses Theme.export except [State.carry_out]
claim never uses App.mark_saved except [State.carry_out]
claim never uses State.carry_out except [State.respond]
claim never uses ui.quit except [State.carry_out]

// Starting afresh would count edits as saved, or someone else's changes as seen. `main` claims
// that `State.open` runs only once.
claim never uses App.new except [State.open]
claim never uses PaletteFile.open except [State.open]

// The mouse is left to the terminal, so that a color's code can be selected and copied.
const screen_options = ui.Options { uses_mouse: false, uses_alt: false }

// Takes over the terminal, runs the view until it ends, and then puts the terminal back.
fn run_on_screen(edit state: State, queue: sockets.SignalQueue) {
  support = terminal.palette(:output)
  (other, received) = terminal.full_screen(
    signals.time_to_stop,
    screen => with ScreenIo = screen.io() {
      (_, signal) = tasks.race(
        () => ui.run(edit state, screen_options, (edit draft, edit provider) => {
          with ui.View = edit provider { draft.respond(support) }
        }),
        () => queue.next(),
      )

      signal
    },
  )

  // If a signal stopped the program, it exits by that signal once main has returned.
  if (received else other) is some(signal) { Signals.exit_with_signal(signal) }
}

fn main() -> u8 {
  claim State.open.calls.size <= 1

  // However the screen closes, it goes on to deal with the edits that weren't saved.
  claim after run_on_screen(_, _) returned _ { leftovers.leave called }
  claim after run_on_screen(_, _) failed _ { leftovers.leave called }

  options = cli.read<Options>("palette") catch e { return cli.report(e) }
  name: Setting = if options.file is some(file) { file.setting() } else { "palette.txt" }
  var state = State.open(name) catch e {
    return match e {
      io.Error(error) => io.report(1, "palette: {error}")
      document.BadLine(bad) =>
        io.report(1, "palette: {name}, line {bad.number}: {bad.problem.message}")
    }
  }

  // The signals are held until the edits are safe, in case one comes again.
  sockets.receive_signals(signals.others(), queue => {
    run_on_screen(edit state, queue) catch e {
      leftovers.leave(state)
      return io.report(1, "palette: can't use the terminal: {e}")
    }

    leftovers.leave(state)
    state.exit_code else interrupted_code
  })
}
