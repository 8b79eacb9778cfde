// The boxes that cover the editor until the next key.
import extra/term_ui as ui
import ../app { App, Dialog }
import ./help
import ./offers

pub fn show(app: App, dialog: Dialog) {
  match dialog {
    :help => help.show()
    :offers(mends) => offers.show(app, mends)
    :quit => question("Unsaved edits", [
      "You've edited {app.unsaved().size.with_noun("color", "colors")} without saving.",
      "",
      "w  save and quit",
      "y  quit without saving",
    ])
    :overwrite(_) => question("Not saved", [
      "Something else has changed the file.",
      "",
      "y  overwrite its changes",
    ])
  }
}

fn question(title: Str, lines: [Text]) {
  ui.dialog(title, title, () => {
    for line in lines { ui.label(line) }
    ui.label("Any other key goes back.")
  })
}
