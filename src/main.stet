// palette [FILE]
//
// Edits a terminal color palette, and shows which pairs readers might struggle with.
import cli
import colors { ColorSupport }
import io
import screen_io { ScreenIo }
import sockets
import system { Setting }
import tasks
import terminal
import unix { SignalKind }
import extra/term_ui as ui
import ./app { App, Request, Save }
import ./document
import ./palette { Palette, Slot }
import ./palette_file { PaletteFile }
import ./rescue { Copies }
import ./theme { Theme }
import ./view

// Tunes a terminal color palette, and warns of pairs that are hard to read or easy to confuse.
data Options {
  file: cli.File?,  // the palette, which needn't exist yet (default: palette.txt)
}

Options is cli.Cli { file as "FILE" }

// The limits in package.stet can't name what's beside a file, so it's this claim, with those on the
// functions that it lists, that keeps the program to the palette, its copies and its theme.
claim never uses files except [
  PaletteFile.open,
  PaletteFile.save,
  PaletteFile.lacks,
  Copies.latest,
  Copies.add,
  Theme.export,
]

claim never uses Copies.add except [State.leave_unsaved]

// So the claims on `carry_out` cover every save and export, and every exit that the user asks for.
claim never uses PaletteFile.save except [State.carry_out]
claim never uses Theme.export except [State.carry_out]
claim never uses App.mark_saved except [State.carry_out]
claim never uses State.carry_out except [State.respond]
claim never uses ui.quit except [State.carry_out]

// Starting afresh would count edits as saved, or someone else's changes as seen. `main` claims
// that `open` runs only once.
claim never uses App.new except [open]
claim never uses PaletteFile.open except [open]

// How long the program has to finish after a signal such as SIGTERM. Putting the screen back waits
// for a terminal that has stalled, so any limit could end the program before its edits are rescued.
const time_to_stop = forever

// The mouse is left to the terminal, so that a color's code can be selected and copied.
const screen_options = ui.Options { uses_mouse: false, uses_alt: false }

// As a shell reports Ctrl-C.
const interrupted_code = 130

type State {
  app: App,
  file: PaletteFile,
  copies: Copies,
  theme: Theme,
  // This is set when the user ends the editor. If it ends without one, it was cut short.
  exit_code: u8? = none,
}

fn open(name: Setting) -> State {
  path: Path = "{name}"
  file = PaletteFile.open(path)
  missing = file.document.missing()
  greeting = if file.text is none {
    "This is a new file, so it begins with the starter palette. w saves it."
  } else if missing.is_empty() {
    ""
  } else {
    "The file lacks {missing.size.with_noun("color", "colors")}, taken from the starter: "
      + missing.map(slot => slot.name).join(", ")
  }

  copies = Copies.beside(name)
  notice = if copies.latest() is some(latest) { "{latest} holds unsaved edits. " } else { "" }
  message = (notice + greeting).trim_end()
  State {
    app: App.new(file.document.palette(), path.display(), message),
    file,
    copies,
    theme: Theme.beside(name),
  }
}

fn State.carry_out(edit self, request: Request) {
  // The file is given just the colors that were asked for, and overwritten only if that was too.
  claim before PaletteFile.save(_, palette, overwrites) {
    request is :save(save) and palette == save.palette and overwrites == save.overwrites
  }

  claim if request is :save(_) { PaletteFile.save called }

  // An export has just the colors that were asked for. Even if it fails, it isn't an edit or a
  // save.
  claim before Theme.export(_, palette) { request == :export(palette) }
  claim if request is :export(_) { Theme.export called and @app.is_unchanged_from(old @app) }

  // Colors count as saved only once the file has them.
  claim before App.mark_saved(_, marked) {
    any PaletteFile.save(_, palette, _) returned _ { marked == palette }
  }

  claim @app.saved == old @app.saved
    or any PaletteFile.save(_, palette, _) returned _ { @app.saved == palette }

  // A save that fails never ends the editor.
  claim before ui.quit() {
    request is :quit | :interrupt
      or (request is :save(save) and save.then_quits and PaletteFile.save returned _)
  }

  // A save on the way out quits once it succeeds, even if it has to ask first.
  claim if request is :save(save) and save.then_quits {
    after PaletteFile.save(_, _, _) returned _ { ui.quit called }
  }

  claim before App.ask_to_overwrite(_, then_quits) {
    request is :save(save) and then_quits == save.then_quits
  }

  // A save that fails is never passed over in silence.
  claim after PaletteFile.save(_, _, _) failed _ { App.ask_to_overwrite called or App.tell called }
  claim after PaletteFile.save(_, _, _) failed palette_file.ChangedElsewhere(_) {
    App.ask_to_overwrite called
  }

  // If the disk is at fault, the user is told, and the edits stay unsaved even if they're undone.
  claim after PaletteFile.save(_, _, _) failed io.Error(_) {
    App.tell called and every slot: Slot {
      @app.draft.palette.get(slot) == @app.saved.get(slot) or @app.in_doubt.has(slot)
    }
  }

  // Whether it fails or asks, each color that the file then lacks is left unsaved.
  claim after PaletteFile.save(_, palette, _) failed _ {
    any PaletteFile.lacks(_, wanted) returned lacking {
      wanted == palette and every slot in lacking { @app.in_doubt.has(slot) }
    }
  }

  claim if request is :quit | :interrupt { ui.quit called }
  claim if ui.quit called { @exit_code is not none } else { @exit_code == old @exit_code }
  claim @app.draft == old @app.draft

  match request {
    :save(save) => @save(save)
    :export(palette) => @export(palette)
    :quit => @end(0)
    :interrupt => @end(interrupted_code)
  }
}

fn State.save(edit self, save: Save) {
  @file.save(save.palette, save.overwrites) catch e {
    @app.mark_not_saved(@file.lacks(save.palette), may_have_written: e is io.Error(_))
    return match e {
      palette_file.ChangedElsewhere(_) => @app.ask_to_overwrite(save.then_quits)
      io.Error(error) => @app.tell("Not saved: {error.reason}")
    }
  }

  @app.mark_saved(save.palette)
  @app.tell("Saved.")
  if save.then_quits { @end(0) }
}

fn State.export(edit self, palette: Palette) {
  name = @theme.export(palette) catch e {
    return match e {
      theme.WouldReplacePalette(_) => @app.tell("Not exported: it would replace the palette")
      theme.NotPlain(other) => @app.tell("Not exported: {other.name} isn't a plain theme")
      io.Error(error) => @app.tell("Not exported: {error.reason}")
    }
  }

  @app.tell("Exported {name}.")
}

fn State.end(edit self, exit_code: u8) {
  @exit_code = exit_code
  ui.quit()
}

// Draws the screen, and handles the key that was pressed, if there was one.
fn State.respond(edit self, support: ColorSupport) {
  // A request is carried out just as the app made it.
  claim before State.carry_out(_, request) {
    last App.apply returned some(asked) and asked == request
  }

  claim after App.apply(_, _) returned some(_) { State.carry_out called }

  // Drawing changes neither the colors nor which of them are saved.
  claim @app.saved == old @app.saved or PaletteFile.save returned _
  claim @app.draft == old @app.draft or App.apply called

  // Nor does it count as the user's ending the editor.
  claim @exit_code == old @exit_code or State.carry_out called

  if view.show(edit @app, support) is some(request) { @carry_out(request) }
}

// The screen catches the four usual requests to stop. This returns the other signals that would
// end the program on the spot, and that can be caught here.
fn other_signals() -> List<SignalKind> {
  SignalKind.all.filter(signal => {
    signal is not :term | :int | :hup | :quit
      and signal is not :winch | :tstp | :cont | :chld | :urg
      and can_catch(signal)
  })
}

// A Mac lacks some of Linux's signals, and `receive_signals` panics if it can't catch one.
fn can_catch(signal: SignalKind) -> Bool {
  if not signal.can_be_received { return false }
  level = Signals.open_queue([signal]) else return false
  _ = Signals.release(level, failed: false)
  true
}

// Takes over the terminal, runs the view until it ends, and then puts the terminal back.
fn run_on_screen(edit state: State, signals: sockets.SignalQueue) {
  support = terminal.palette(:output)
  (other, received) = terminal.full_screen(time_to_stop, screen => with ScreenIo = screen.io() {
    (_, signal) = tasks.race(
      () => ui.run(edit state, screen_options, (edit draft, edit provider) => {
        with ui.View = edit provider { draft.respond(support) }
      }),
      () => signals.next(),
    )

    signal
  })

  // If a signal stopped the program, it exits by that signal once main has returned.
  if (received else other) is some(signal) { Signals.exit_with_signal(signal) }
}

// Keeps the edits in a rescue copy, unless the user gave them up. They're also printed, as lines of
// a palette file, so that they can be pasted back.
fn State.leave_unsaved(self) {
  claim Copies.add called
    == (@exit_code is none
      and (not @app.unsaved().is_empty()
        or any PaletteFile.lacks(_, _) returned lost { not lost.is_empty() }))

  // Once there's been a save, it takes the file's having every color to go without a copy.
  claim if @exit_code is none and @app.unsaved().is_empty() {
    PaletteFile.lacks called == @file.has_saved
  }

  claim before PaletteFile.lacks(_, palette) { palette == @app.draft.palette }

  // The copy has what a save would have written.
  claim before Copies.add(_, text) { text == @file.document.text_with(@app.draft.palette) }

  // Printing on a terminal that has gone may never finish, so the copy comes first.
  claim before Copies.add(_, _) { Console.print never called }

  var unsaved = @app.unsaved()

  // Something else may have overwritten what was saved, and then only the screen had it.
  if unsaved.is_empty() and @exit_code is none and @file.has_saved {
    unsaved = @file.lacks(@app.palette())
  }

  if unsaved.is_empty() { return }

  note = if @exit_code is none {
    @rescue()
  } else {
    "There's no rescue copy, since you chose to quit."
  }

  Console.print("# {system.unquoted_line(note)}")
  Console.print("# These edits weren't saved:")
  for slot in unsaved { Console.print(document.entry_text(@app.palette(), slot)) }
}

// Returns a sentence that names the copy, or says why there's none.
fn State.rescue(self) -> Text {
  path = @copies.add(@file.document.text_with(@app.palette())) catch e {
    return "A rescue copy couldn't be written: {e.reason}"
  }

  "There's a rescue copy in {path}"
}

fn main() -> u8 {
  claim open.calls.size <= 1

  // However the screen closes, it goes on to deal with the edits that weren't saved.
  claim after run_on_screen(_, _) returned _ { State.leave_unsaved called }
  claim after run_on_screen(_, _) failed _ { State.leave_unsaved called }

  options = cli.read<Options>("palette") catch e { return cli.report(e) }
  name: Setting = if options.file is some(file) { file.setting() } else { "palette.txt" }
  var state = open(name) catch e {
    return match e {
      io.Error(error) => io.report(1, "palette: {error}")
      document.BadLine(bad) =>
        io.report(1, "palette: {name}, line {bad.number}: {bad.problem.message}")
    }
  }

  // The signals are held until the edits are safe, in case one comes again.
  sockets.receive_signals(other_signals(), signals => {
    run_on_screen(edit state, signals) catch e {
      state.leave_unsaved()
      return io.report(1, "palette: can't use the terminal: {e}")
    }

    state.leave_unsaved()
    state.exit_code else interrupted_code
  })
}
