// Opening a palette in the real main: what's said of the file, and what's refused.
import file_details
import io
import ./main as program
import ./rig { play, run_with, saved }
import ./samples { dusk, starter_file }

with rig

test "a saved file opens again with nothing missing, and saving it again changes nothing" {
  io.save("dusk.txt", dusk)
  expect run_with("lwq") == 0 and Stdout.out.contains("lacks")
  (first_save, start) = (saved(), Stdout.out.size)
  expect run_with("wq") == 0 and saved() == first_save
  expect Stdout.out[start..].contains("#f50000") and not Stdout.out[start..].contains("lacks")
}

test "opening a palette names its latest rescue copy, and neither loads nor changes any" {
  Env.arguments = ["themes/dusk.txt"]
  io.make_folders("themes")
  io.save("themes/dusk.txt", starter_file())
  io.save("themes/dusk.txt.unsaved", starter_file(red: 0xdb4740))

  screen = play([:keys("l"), :signal(:term)]).opening.screen
  expect screen.contains("\n dusk.txt.unsaved holds unsaved edits.")
  expect screen.contains("red #e0605a") and Stdout.out.ends_with("red = #de5851\n")
  expect io.read_text("themes/dusk.txt.unsaved2") == starter_file(red: 0xde5851)

  expect play([:keys("lwq")]).opening.screen.contains("\n dusk.txt.unsaved2 holds unsaved edits.")
  expect io.read_text("themes/dusk.txt.unsaved") == starter_file(red: 0xdb4740)
  expect io.read_text("themes/dusk.txt.unsaved2") == starter_file(red: 0xde5851)
}

test "a rescue copy is named ahead of whatever else there is to say about the file" {
  (text, more) = each((none, "This is a new file"), (some(dusk), "The file lacks 17 colors"))
  if text is some(contents) { io.save("dusk.txt", contents) }
  io.save("dusk.txt.unsaved", dusk)
  expect play([:keys("q")]).opening.screen
    .contains("\n dusk.txt.unsaved holds unsaved edits. {more}")
}

test "a damaged file is refused and left alone" {
  io.save("dusk.txt", "# Dusk\nred = #ff00\n")
  expect program.main() == 1 and saved() == "# Dusk\nred = #ff00\n"
  expect Log.lines.any(line => line.contains("line 2: expected a color of six hex digits"))
}

test "a file that can't be read isn't taken for a new one" {
  io.save("dusk.txt", dusk)
  Fs.denied = ["dusk.txt"]
  expect program.main() == 1 and Log.lines.any(line => line.contains("dusk.txt"))
}

test "a mistyped folder is refused before the screen opens" {
  Env.arguments = ["thems/dusk.txt"]
  expect run_with("q") == 1 and Stdout.out.is_empty() and io.list_names(".").is_empty()
  expect Log.lines == [`palette: "thems": no such file or folder`]
}

test "a link into a missing folder is refused, and the error says where it leads" {
  file_details.make_symlink("thems/dusk.txt", "dusk.txt")
  expect run_with("q") == 1
  expect Log.lines.last() == `palette: "dusk.txt -> thems/dusk.txt": no such file or folder`
}
