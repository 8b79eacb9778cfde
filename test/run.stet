// Types into the built program, PROGRAM, on a terminal of its own, and checks what it draws.
//
// It opens, edits, saves and exports a real file, and closes a real terminal. Whole screens are
// tested in src/view.tests.
import exec
import file_details
import io
import net
import settings
import tasks
import extra/tui

// The running program. `screen` is a terminal emulator, which its output is played on.
type Editor { child: exec.Child, terminal: net.ConnId, screen: tui.Pane }

// Opens themes/dusk.txt, and waits for the first screen.
fn Editor.start() -> Editor {
  program = settings.program("PROGRAM") else panic("PROGRAM isn't set")
  options = exec.Start {
    input: :terminal,
    output: :terminal,
    rows: 24,
    columns: 80,
    input_permit: exec.any_input(),
  }

  :started(child) = exec.start("{program} themes/dusk.txt", options) else panic("it didn't start")
  terminal = Exec.stream(child, :input) else panic("it has no terminal")
  var editor = Editor { child, terminal, screen: tui.Pane.new(80, 24, 0) }
  editor.wait_for("red #e0605a")
  editor
}

fn Editor.wait_for(edit self, text: Str) {
  while not @screen.frame(0).text().contains(text) {
    output = tasks.limit_waits(10s, () => @terminal.next()) catch _ { none }
    _ = @screen.push(output else panic("it didn't show {text}, but {@screen.frame(0).text()}"))
  }
}

// Types the keys, and waits until the screen shows `answer`.
fn Editor.press(edit self, keys: Str, answer: Str) {
  @terminal.add(keys.bytes)
  @wait_for(answer)
}

fn Editor.press_within(edit self, limit: Duration, keys: Str, answer: Str) {
  pressed = Clock.monotonic()
  @press(keys, answer)
  taken = Clock.monotonic() - pressed
  if taken > limit { panic("{keys} took {taken}") }
}

// Closes the terminal, and waits for the program to end.
fn Editor.close(take self) {
  Net.close(@terminal)
  _ = exec.wait_for_end(@child)
}

// Far more than anyone would write, all of which has to survive a save.
const comments = "# a comment\n".repeat(10_000)

fn edit_and_save() {
  var editor = Editor.start()
  editor.press("\x1b[C", "green #00ff00")

  // This previews a simulation, darkens the green twice and undoes one of those.
  editor.press("vvlluw", "Saved.")
  editor.terminal.add("q".bytes)

  // Read to the end, since it can't end while the terminal's buffer is full.
  while tasks.limit_waits(10s, () => editor.terminal.next()) is not none {}
  if not exec.wait_for_end(editor.child) is :exited(0) { panic("it didn't end cleanly") }
  if not io.read_text("themes/dusk.txt").starts_with("{comments}green = #00f500  # success\n") {
    panic("it didn't save the real green in its place")
  }
}

// The theme is a link into another folder, and is exported twice.
fn export_through_a_link() {
  io.make_folders("kitty")
  io.save("kitty/current.conf", "color1 #ff0000\n")
  file_details.make_symlink("../kitty/current.conf", "themes/dusk.conf")
  var editor = Editor.start()
  for (key, red) in [("l", "#de5851"), ("u", "#e0605a")] {
    editor.press(key, "red {red}")
    editor.press("e", "Exported dusk.conf.")
    lines = io.read_text("kitty/current.conf").lines()
    if lines.size != 18 or lines[3] != "color1 {red}" {
      panic("the theme isn't of the present colors")
    }
  }

  editor.close()
  if file_details.link_target("themes/dusk.conf") != "../kitty/current.conf".bytes {
    panic("it didn't keep the link")
  }

  if io.list_names("kitty") != ["current.conf"] { panic("it left a file behind") }
}

fn edit_and_close() {
  before = io.read_text("themes/dusk.txt")
  var editor = Editor.start()
  editor.press("lllv", "red #db4740")
  editor.close()
  if io.read_text("themes/dusk.txt") != before { panic("it changed the palette unasked") }
  if io.read_text("themes/dusk.txt.unsaved") != before.replace("#e0605a", "#db4740") {
    panic("the rescue copy isn't what a save would have written")
  }
}

// A dead connection takes no output for a long while, and only then closes.
fn edit_stall_and_stop() {
  var editor = Editor.start()
  editor.press("l", "red #de5851")

  // Each preview redraws the colors, until the terminal's buffer is full.
  for _ in 0..200 {
    editor.terminal.add("v".bytes)
    _ = tasks.sleep(10ms)
  }

  _ = Exec.signal(editor.child, :term, group: false)
  _ = tasks.sleep(7s)
  editor.close()
  if not io.read_text("themes/dusk.txt.unsaved2").contains("\nred = #de5851\n") {
    panic("the second rescue copy lacks the edit")
  }
}

// With no file, the editor has the starter. Its red/green is among the slowest to find offers for.
fn mend_and_close() {
  var editor = Editor.start()
  editor.press("nn", "red | green")
  editor.press_within(250ms, "m", "green #7cbf35")
  editor.press_within(2s, "4M", "21 warnings became 11")
  editor.close()
  if not io.read_text("themes/dusk.txt.unsaved").contains("\nbright_cyan = #70eed4\n") {
    panic("the rescue copy lacks the mends")
  }

  io.remove("themes/dusk.txt.unsaved")
}

fn main() {
  io.make_folders("themes")
  mend_and_close()
  io.save("themes/dusk.txt", "{comments}green = #00ff00  # success\n")
  edit_and_save()
  export_through_a_link()
  edit_and_close()
  edit_stall_and_stop()
}
