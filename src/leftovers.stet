// What an editor leaves behind when its screen has closed: a rescue copy if it was cut short, and a
// printed list of the colors that the palette doesn't have.
import system
import ./document
import ./palette { Palette, Slot }
import ./palette_file { PaletteFile }
import ./rescue { Copies }
import ./state { State }

pub fn leave(state: State) {
  claim Copies.add called
    == (state.exit_code is none
      and (not state.app.unsaved().is_empty()
        or any PaletteFile.lacks(_, _) returned lost { not lost.is_empty() }))

  // Once there's been a save, it takes the file's having every color to go without a copy.
  claim if state.exit_code is none and state.app.unsaved().is_empty() {
    PaletteFile.lacks called == state.file.has_saved
  }

  claim before PaletteFile.lacks(_, palette) { palette == state.app.draft.palette }

  // The copy has what a save would have written.
  claim before Copies.add(_, text) {
    text == state.file.document.text_with(state.app.draft.palette)
  }

  // Printing on a terminal that has gone may never finish, so the copy comes first.
  claim before Copies.add(_, _) { Console.print never called }

  slots = left_over(state)
  if slots.is_empty() { return }

  note = if state.was_cut_short() {
    write_copy(state)
  } else {
    "There's no rescue copy, since you chose to quit."
  }

  print_colors(note, state.app.palette(), slots)
}

// Returns the unsaved colors. If there are none, it returns any saved ones that something else has
// overwritten, which only the screen still had. Quitting doesn't look for those.
fn left_over(state: State) -> List<Slot> {
  unsaved = state.app.unsaved()
  if not unsaved.is_empty() { return unsaved }
  if state.was_cut_short() and state.file.has_saved {
    state.file.lacks(state.app.palette())
  } else {
    []
  }
}

// Returns a sentence that names the copy, or says why there's none.
fn write_copy(state: State) -> Text {
  path = state.copies.add(state.file.document.text_with(state.app.palette())) catch e {
    return "A rescue copy couldn't be written: {e.reason}"
  }

  "There's a rescue copy in {path}"
}

// These are lines of a palette file, so that they can be pasted back.
fn print_colors(note: Str, palette: Palette, slots: [Slot]) {
  Console.print("# {system.unquoted_line(note)}")
  Console.print("# These edits weren't saved:")
  for slot in slots { Console.print(document.entry_text(palette, slot)) }
}
