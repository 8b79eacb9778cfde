// The message that the editor opens with.
import ./palette_file { PaletteFile }

// Names the latest rescue copy, if there is one, and says which colors came from the starter.
pub fn text(file: PaletteFile, latest_copy: Text?) -> Text? {
  notice = if latest_copy is some(name) { "{name} holds unsaved edits. " } else { "" }
  message = (notice + about_starter(file)).trim_end()
  if message.is_empty() { none } else { message }
}

fn about_starter(file: PaletteFile) -> Text {
  if file.text is none {
    return "This is a new file, so it begins with the starter palette. w saves it."
  }

  missing = file.document.missing()
  if missing.is_empty() { return "" }
  "The file lacks {missing.size.with_noun("color", "colors")}, taken from the starter: "
    + missing.map(slot => slot.name).join(", ")
}
