// Types into the built program, PROGRAM, on a terminal of its own, and checks what it draws.
//
// It opens, edits, saves and exports a real file, and closes a real terminal. Whole screens are
// tested in src/view.tests.
import exec
import file_details
import io
import net
import settings
import tasks
import extra/tui

// Plays the program's output on `screen`, which is a terminal emulator, until that shows `text`.
fn wait_for(terminal: net.Conn, edit screen: tui.Pane, text: Str) {
  while not screen.frame(0).text().contains(text) {
    output = tasks.limit_waits(10s, () => terminal.next()) catch _ { none }
    _ = screen.push(output else panic("it didn't show {text}, but {screen.frame(0).text()}"))
  }
}

// Far more than anyone would write, all of which has to survive a save.
const comments = "# a comment\n".repeat(10_000)

fn start() -> exec.Child {
  program = settings.program("PROGRAM") else panic("PROGRAM isn't set")
  options = exec.Start {
    input: :terminal,
    output: :terminal,
    rows: 24,
    columns: 80,
    input_permit: exec.any_input(),
  }

  :started(child) = exec.start("{program} themes/dusk.txt", options) else panic("it didn't start")
  child
}

fn edit_and_save() {
  child = start()
  terminal = Exec.stream(child, :input) else panic("it has no terminal")
  var screen = tui.Pane.new(80, 24, 0)
  wait_for(terminal, edit screen, "red #e0605a")
  terminal.add("\x1b[C".bytes)
  wait_for(terminal, edit screen, "green #00ff00")

  // This previews a simulation, darkens the green twice and undoes one of those.
  terminal.add("vvlluw".bytes)
  wait_for(terminal, edit screen, "Saved.")
  terminal.add("q".bytes)

  // Read to the end, since it can't end while the terminal's buffer is full.
  while tasks.limit_waits(10s, () => terminal.next()) is not none {}
  if not exec.wait_for_end(child) is :exited(0) { panic("it didn't end cleanly") }
  if not io.read_text("themes/dusk.txt").starts_with("{comments}green = #00f500  # success\n") {
    panic("it didn't save the real green in its place")
  }
}

// The theme is a link into another folder, and is exported twice.
fn export_through_a_link() {
  io.make_folders("kitty")
  io.save("kitty/current.conf", "color1 #ff0000\n")
  file_details.make_symlink("../kitty/current.conf", "themes/dusk.conf")
  child = start()
  terminal = Exec.stream(child, :input) else panic("it has no terminal")
  var screen = tui.Pane.new(80, 24, 0)
  wait_for(terminal, edit screen, "red #e0605a")
  for (key, red) in [("l", "#de5851"), ("u", "#e0605a")] {
    terminal.add(key.bytes)
    wait_for(terminal, edit screen, "red {red}")
    terminal.add("e".bytes)
    wait_for(terminal, edit screen, "Exported dusk.conf.")
    lines = io.read_text("kitty/current.conf").lines()
    if lines.size != 18 or lines[3] != "color1 {red}" {
      panic("the theme isn't of the present colors")
    }
  }

  Net.close(terminal)
  _ = exec.wait_for_end(child)
  if file_details.link_target("themes/dusk.conf") != "../kitty/current.conf".bytes {
    panic("it didn't keep the link")
  }

  if io.list_names("kitty") != ["current.conf"] { panic("it left a file behind") }
}

fn edit_and_close() {
  before = io.read_text("themes/dusk.txt")
  child = start()
  terminal = Exec.stream(child, :input) else panic("it has no terminal")
  var screen = tui.Pane.new(80, 24, 0)
  wait_for(terminal, edit screen, "red #e0605a")
  terminal.add("lllv".bytes)
  wait_for(terminal, edit screen, "red #db4740")
  Net.close(terminal)

  _ = exec.wait_for_end(child)
  if io.read_text("themes/dusk.txt") != before { panic("it changed the palette unasked") }
  if io.read_text("themes/dusk.txt.unsaved") != before.replace("#e0605a", "#db4740") {
    panic("the rescue copy isn't what a save would have written")
  }
}

// A dead connection takes no output for a long while, and only then closes.
fn edit_stall_and_stop() {
  child = start()
  terminal = Exec.stream(child, :input) else panic("it has no terminal")
  var screen = tui.Pane.new(80, 24, 0)
  wait_for(terminal, edit screen, "red #e0605a")
  terminal.add("l".bytes)
  wait_for(terminal, edit screen, "red #de5851")

  // Each preview redraws the colors, until the terminal's buffer is full.
  for _ in 0..200 {
    terminal.add("v".bytes)
    _ = tasks.sleep(10ms)
  }

  _ = Exec.signal(child, :term, group: false)
  _ = tasks.sleep(7s)
  Net.close(terminal)

  _ = exec.wait_for_end(child)
  if not io.read_text("themes/dusk.txt.unsaved2").contains("\nred = #de5851\n") {
    panic("the second rescue copy lacks the edit")
  }
}

fn expect_answer(terminal: net.Conn, edit screen: tui.Pane, keys: Str, text: Str, limit: Duration) {
  pressed = Clock.monotonic()
  terminal.add(keys.bytes)
  wait_for(terminal, edit screen, text)
  taken = Clock.monotonic() - pressed
  if taken > limit { panic("{keys} took {taken}") }
}

// With no file, the editor has the starter. Its red/green is among the slowest to find offers for.
fn mend_and_close() {
  child = start()
  terminal = Exec.stream(child, :input) else panic("it has no terminal")
  var screen = tui.Pane.new(80, 24, 0)
  wait_for(terminal, edit screen, "red #e0605a")
  terminal.add("nn".bytes)
  wait_for(terminal, edit screen, "red | green")
  expect_answer(terminal, edit screen, "m", "green #7cbf35", 250ms)
  expect_answer(terminal, edit screen, "4M", "21 warnings became 11", 2s)
  Net.close(terminal)

  _ = exec.wait_for_end(child)
  if not io.read_text("themes/dusk.txt.unsaved").contains("\nbright_cyan = #70eed4\n") {
    panic("the rescue copy lacks the mends")
  }

  io.remove("themes/dusk.txt.unsaved")
}

fn main() {
  io.make_folders("themes")
  mend_and_close()
  io.save("themes/dusk.txt", "{comments}green = #00ff00  # success\n")
  edit_and_save()
  export_through_a_link()
  edit_and_close()
  edit_stall_and_stop()
}
