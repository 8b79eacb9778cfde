// Starting and quitting the real main. It's also run by opening.tests, saving.tests, export.tests,
// leftovers.tests, signals.tests, terminals.tests and session.tests.
import ./rig { Step, play, run_with, saved, seen_after_each }
import ./samples { dusk, starter_file }

with rig

test "q quits, the terminal is put back, and nothing is written" {
  expect run_with("q") == 0 and Terminal.mode is :normal
  expect Stdout.out.contains("Warnings") and not io.exists("dusk.txt")
}

test "the first session in README.md goes as it says" {
  Env.arguments = ["tmp/dusk.txt"]
  io.make_folders("tmp")
  run = play(["nn", "m", "1", "w", "e", "q"].map(keys => Step.keys(keys)))
  [selected, offered, mended, written, exported, _] = run.after else panic("there are six steps")
  expect run.opening.screen.contains("Warnings, worst first (21)")
  expect run.opening.message()
    == "This is a new file, so it begins with the starter palette. w saves it."
  expect selected.screen.contains("red/green             ΔE 1.2 green-blind")
  expect selected.screen.contains("red | green")
  expect offered.screen.contains("1  red #ec8185  size 9.6  clears 2 warnings")
  expect offered.screen.contains("harms red/br.red")
  expect mended.screen.starts_with(" (edited) ")
  expect mended.message() == "2 warnings cleared, 1 new: red/br.red"
  expect written.message() == "Saved." and exported.message() == "Exported dusk.conf."
  expect io.read_text("tmp/dusk.txt").contains("\nred = #ec8185\n")
  expect io.read_text("tmp/dusk.conf").contains("\ncolor1 #ec8185\n") and run.exit_code == 0
}

test "Ctrl-C isn't a success" { expect run_with("\x03") == 130 }

test "with no argument, the file is palette.txt" {
  Env.arguments = []
  expect run_with("wq") == 0
  expect io.read_text("palette.txt").starts_with("background = #1b1e24\nblack = #2e333d\n")
}

test "quitting with edits can save them" {
  io.save("dusk.txt", dusk)
  expect run_with(each("lqw", "l\x03w")) == 0 and saved().contains("#f50000")
}

test "with nothing unsaved, Ctrl-C at the help or the offers ends the editor" {
  io.save("dusk.txt", starter_file())
  expect run_with(each("?", "m") + "\x03") == 130
}

test "with edits, Ctrl-C only closes the help or the offers" {
  io.save("dusk.txt", starter_file())
  (opener, title) = each(("?", "╭ Help "), ("m", "╭ Mends for "))
  seen = seen_after_each(["l", opener, "\x03"])
  expect seen[1].screen.contains(title)
  expect seen[2].screen == seen[0].screen and seen[2].screen.starts_with(" (edited) ")
}

test "Ctrl-L leaves the quit question open" {
  io.save("dusk.txt", starter_file())
  run = play([:keys("lq"), :keys("\x0c"), :keys("y")])
  expect run.after[1].screen.contains("quit without saving") and run.exit_code == 0
}
