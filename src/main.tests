// Starting and quitting the real main. It's also run by opening.tests, saving.tests, export.tests,
// leftovers.tests, signals.tests, terminals.tests and session.tests.
import ./rig { run_with, saved }
import ./samples { dusk }

with rig

test "q quits, the terminal is put back, and nothing is written" {
  expect run_with("q") == 0 and Terminal.mode is :normal
  expect Stdout.out.contains("Warnings") and not io.exists("dusk.txt")
}

test "Ctrl-C isn't a success" { expect run_with("\x03") == 130 }

test "with no argument, the file is palette.txt" {
  Env.arguments = []
  expect run_with("wq") == 0
  expect io.read_text("palette.txt").starts_with("background = #1b1e24\nblack = #2e333d\n")
}

test "quitting with edits can save them" {
  io.save("dusk.txt", dusk)
  expect run_with(each("lqw", "l\x03w")) == 0 and saved().contains("#f50000")
}
