// The app together with its files. This is where its requests to save, export or quit are carried
// out.
import colors { ColorSupport }
import io
import system { Setting }
import extra/term_ui as ui
import ./app { App, Request, Save }
import ./greeting
import ./palette { Palette, Slot }
import ./palette_file { PaletteFile }
import ./rescue { Copies }
import ./theme { Theme }
import ./view

// As a shell reports Ctrl-C.
pub const interrupted_code = 130

pub type State {
  pub readonly app: App,
  pub readonly file: PaletteFile,
  pub readonly copies: Copies,
  theme: Theme,
  // This is set when the user ends the editor.
  pub readonly exit_code: u8? = none,
}

pub fn State.open(name: Setting) -> State {
  path: Path = "{name}"
  file = PaletteFile.open(path)
  copies = Copies.beside(name)
  var app = App.new(file.document.palette(), path.display())
  if greeting.text(file, copies.latest()) is some(text) { app.tell(text) }
  State { app, file, copies, theme: Theme.beside(name) }
}

// Returns whether the screen, which has closed, did so without the user's quitting.
pub fn State.was_cut_short(self) -> Bool { @exit_code is none }

fn State.carry_out(edit self, request: Request) {
  // The file is given just the colors that were asked for, and overwritten only if that was too.
  claim before PaletteFile.save(_, palette, overwrites) {
    request is :save(save) and palette == save.palette and overwrites == save.overwrites
  }

  claim if request is :save(_) { PaletteFile.save called }

  // An export has just the colors that were asked for. Even if it fails, it isn't an edit or a
  // save.
  claim before Theme.export(_, palette) { request == :export(palette) }
  claim if request is :export(_) { Theme.export called and @app.is_unchanged_from(old @app) }

  // Colors count as saved only once the file has them.
  claim before App.mark_saved(_, marked) {
    any PaletteFile.save(_, palette, _) returned _ { marked == palette }
  }

  claim @app.saved == old @app.saved
    or any PaletteFile.save(_, palette, _) returned _ { @app.saved == palette }

  // A save that fails never ends the editor.
  claim before ui.quit() {
    request is :quit | :interrupt
      or (request is :save(save) and save.then_quits and PaletteFile.save returned _)
  }

  // A save on the way out quits once it succeeds, even if it has to ask first.
  claim if request is :save(save) and save.then_quits {
    after PaletteFile.save(_, _, _) returned _ { ui.quit called }
  }

  claim before App.ask_to_overwrite(_, then_quits) {
    request is :save(save) and then_quits == save.then_quits
  }

  // A save that fails is never passed over in silence.
  claim after PaletteFile.save(_, _, _) failed _ { App.ask_to_overwrite called or App.tell called }
  claim after PaletteFile.save(_, _, _) failed palette_file.ChangedElsewhere(_) {
    App.ask_to_overwrite called
  }

  // If the disk is at fault, the user is told, and the edits stay unsaved even if they're undone.
  claim after PaletteFile.save(_, _, _) failed io.Error(_) {
    App.tell called and every slot: Slot {
      @app.draft.palette.get(slot) == @app.saved.get(slot) or @app.in_doubt.has(slot)
    }
  }

  // Whether it fails or asks, each color that the file then lacks is left unsaved.
  claim after PaletteFile.save(_, palette, _) failed _ {
    any PaletteFile.lacks(_, wanted) returned lacking {
      wanted == palette and every slot in lacking { @app.in_doubt.has(slot) }
    }
  }

  claim if request is :quit | :interrupt { ui.quit called }
  claim if ui.quit called { @exit_code is not none } else { @exit_code == old @exit_code }
  claim @app.draft == old @app.draft

  match request {
    :save(save) => @save(save)
    :export(palette) => @export(palette)
    :quit => @end(0)
    :interrupt => @end(interrupted_code)
  }
}

fn State.save(edit self, save: Save) {
  @file.save(save.palette, save.overwrites) catch e {
    @app.mark_not_saved(@file.lacks(save.palette), may_have_written: e is io.Error(_))
    return match e {
      palette_file.ChangedElsewhere(_) => @app.ask_to_overwrite(save.then_quits)
      io.Error(error) => @app.tell("Not saved: {error.reason}")
    }
  }

  @app.mark_saved(save.palette)
  @app.tell("Saved.")
  if save.then_quits { @end(0) }
}

fn State.export(edit self, palette: Palette) {
  name = @theme.export(palette) catch e {
    return match e {
      theme.WouldReplacePalette(_) => @app.tell("Not exported: it would replace the palette")
      theme.NotPlain(other) => @app.tell("Not exported: {other.name} isn't a plain theme")
      io.Error(error) => @app.tell("Not exported: {error.reason}")
    }
  }

  @app.tell("Exported {name}.")
}

fn State.end(edit self, exit_code: u8) {
  @exit_code = exit_code
  ui.quit()
}

// Draws the screen, and handles the key that was pressed, if there was one.
pub fn State.respond(edit self, support: ColorSupport) {
  // A request is carried out just as the app made it.
  claim before State.carry_out(_, request) {
    last App.apply returned some(asked) and asked == request
  }

  claim after App.apply(_, _) returned some(_) { State.carry_out called }

  // Drawing changes neither the colors nor which of them are saved.
  claim @app.saved == old @app.saved or PaletteFile.save returned _
  claim @app.draft == old @app.draft or App.apply called

  // Nor does it count as the user's ending the editor.
  claim @exit_code == old @exit_code or State.carry_out called

  if view.show(edit @app, support) is some(request) { @carry_out(request) }
}
