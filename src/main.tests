// These tests run the real main on a fake terminal.
import file_details
import tasks
import unix { SignalKind }
import ./rig { close_terminal, play, run_with, saved, seen_after, stall_a_save }
import ./samples { starter_file }
import ./screens

with rig

const dusk = "# Dusk\nred = #ff0000  # errors\n"

test "q quits, the terminal is put back, and nothing is written" {
  expect run_with("q") == 0 and Terminal.mode is :normal
  expect Stdout.out.contains("Warnings") and not io.exists("dusk.txt")
}

test "Ctrl-C isn't a success" { expect run_with("\x03") == 130 }

test "with no argument, the file is palette.txt" {
  Env.arguments = []
  expect run_with("wq") == 0
  expect io.read_text("palette.txt").starts_with("background = #1b1e24\nblack = #2e333d\n")
}

test "a file is opened, edited and saved" {
  io.save("dusk.txt", dusk)
  expect run_with("lwq") == 0
  expect saved().starts_with("# Dusk\nred = #f50000  # errors\nbackground = ")
  expect not Stdout.out.contains("weren't saved")
}

test "a saved file opens again with nothing missing, and saving it again changes nothing" {
  io.save("dusk.txt", dusk)
  expect run_with("lwq") == 0 and Stdout.out.contains("lacks")
  (first_save, start) = (saved(), Stdout.out.size)
  expect run_with("wq") == 0 and saved() == first_save
  expect Stdout.out[start..].contains("#f50000") and not Stdout.out[start..].contains("lacks")
}

test "what's saved is the same under every preview" {
  io.save("dusk.txt", dusk)
  expect run_with("v".repeat(each(1..6)) + "lwq") == 0
  var expected = document.Document.parse("red = #f50000").palette()
  expect document.Document.parse(saved()).palette() == expected
}

test "what's saved is the same on a terminal with fewer colors" {
  Env.vars = Map.of_pairs([("TERM", each("xterm-256color", "xterm"))])
  io.save("dusk.txt", dusk)
  expect run_with("lwq") == 0
  expect document.Document.parse(saved()).palette()
    == document.Document.parse("red = #f50000").palette()
}

test "quitting with edits can save them" {
  io.save("dusk.txt", dusk)
  expect run_with(each("lqw", "l\x03w")) == 0 and saved().contains("#f50000")
}

test "edits that are given up are printed" {
  io.save("dusk.txt", dusk)
  (keys, code) = each(("lqy", 0), ("l\x03\x03", 130))
  expect run_with(keys) == code and saved() == dusk
  expect Stdout.out.contains("# There's no rescue copy, since you chose to quit.\n")
  expect Stdout.out.ends_with("# These edits weren't saved:\nred = #f50000\n")
}

test "after SIGTERM, the terminal is put back and the edits are printed" {
  _ = play([:keys("l"), :signal(:term)])
  expect Terminal.mode is :normal and Signals.exit_signal == :term
  expect Stdout.out.ends_with("red = #de5851\n")
}

test "closing the terminal leaves the edits in a rescue copy" {
  io.save("dusk.txt", starter_file())
  _ = play([:keys("lllv"), close_terminal])
  expect saved() == starter_file()
  expect io.read_text("dusk.txt.unsaved") == starter_file(red: 0xdb4740)
  expect Stdout.out.ends_with(
    "# There's a rescue copy in dusk.txt.unsaved\n# These edits weren't saved:\nred = #db4740\n"
  )
}

test "closing the terminal at the offers leaves no copy" {
  io.save("dusk.txt", starter_file())
  expect play([:keys("nnm"), close_terminal]).after[0].screen.contains("Mends for red/green")
  expect io.list_names(".") == ["dusk.txt"] and saved() == starter_file()
}

test "closing the terminal after M leaves a copy with the colors that w would have saved" {
  io.save("dusk.txt", starter_file())
  _ = play([:keys("M"), close_terminal])
  rescued = io.read_text("dusk.txt.unsaved")
  expect saved() == starter_file()
  expect document.Document.parse(rescued).palette() == screens.app_after("M").palette()
  expect run_with("Mwq") == 0 and saved() == rescued
}

test "opening a palette names its latest rescue copy, and neither loads nor changes any" {
  Env.arguments = ["themes/dusk.txt"]
  io.make_folders("themes")
  io.save("themes/dusk.txt", starter_file())
  io.save("themes/dusk.txt.unsaved", starter_file(red: 0xdb4740))

  screen = play([:keys("l"), :signal(:term)]).opening.screen
  expect screen.contains("\n dusk.txt.unsaved holds unsaved edits.")
  expect screen.contains("red #e0605a") and Stdout.out.ends_with("red = #de5851\n")
  expect io.read_text("themes/dusk.txt.unsaved2") == starter_file(red: 0xde5851)

  expect play([:keys("lwq")]).opening.screen.contains("\n dusk.txt.unsaved2 holds unsaved edits.")
  expect io.read_text("themes/dusk.txt.unsaved") == starter_file(red: 0xdb4740)
  expect io.read_text("themes/dusk.txt.unsaved2") == starter_file(red: 0xde5851)
}

test "a rescue copy is named ahead of whatever else there is to say about the file" {
  (text, more) = each((none, "This is a new file"), (some(dusk), "The file lacks 17 colors"))
  if text is some(contents) { io.save("dusk.txt", contents) }
  io.save("dusk.txt.unsaved", dusk)
  expect play([:keys("q")]).opening.screen
    .contains("\n dusk.txt.unsaved holds unsaved edits. {more}")
}

test "if a rescue copy can't be written, the edits are printed with the reason" {
  Fs.free_bytes = 0
  _ = play([:keys("l"), :signal(:term)])
  expect io.list_names(".").is_empty() and Stdout.out.ends_with("red = #de5851\n")
  expect Stdout.out.contains("# A rescue copy couldn't be written: the disk is full\n")
}

test "whatever the palette is called, what's printed is a palette file" {
  Env.arguments = ["dusk\nred = \x1b[2J"]
  _ = play([:keys("l"), :signal(:term)])
  (_, some(printed)) = Stdout.out.utf8_lossy().cut_text("# There's") else panic("there's no copy")
  expect not printed.contains("\x1b") and io.exists("dusk\nred = \x1b[2J.unsaved")
  expect document.Document.parse("#{printed}").palette().get(:red).hex() == "#de5851"
}

test "the edits are rescued if the terminal closes while a save waits for another editor's" {
  io.save("dusk.txt", starter_file())
  _ = tasks.all(
    () => {
      _ = play([:keys("lw"), close_terminal])
      expect io.read_text("dusk.txt.unsaved") == starter_file(red: 0xde5851)
      expect Stdout.out.ends_with("# These edits weren't saved:\nred = #de5851\n")
    },
    () => stall_a_save(1h),
  )
}

test "every signal that can be caught, and would end the editor, leaves a rescue copy" {
  set_time_limit(120s)
  io.save("dusk.txt", starter_file())
  signal = each(SignalKind.all.filter(kind => kind.can_be_received))
  _ = play([:keys("l"), :signal(signal), :keys("qy")])

  // These resize, suspend or resume a program, or do nothing to it.
  if signal is :winch | :tstp | :cont | :chld | :urg {
    expect Signals.exit_signal is none and not io.exists("dusk.txt.unsaved")
  } else {
    expect Signals.exit_signal == signal and Terminal.mode is :normal
    expect io.read_text("dusk.txt.unsaved") == starter_file(red: 0xde5851)
  }
}

test "the editor runs on a system that lacks one of the signals that it would catch" {
  Signals.open_queue.answer_next(none)
  expect run_with("lwq") == 0
}

test "there's no rescue copy of edits that were given up, saved or undone" {
  io.save("dusk.txt", starter_file())
  _ = play([:keys(each("lqy", "l\x03\x03", "lw", "lu")), close_terminal])
  expect io.list_names(".") == ["dusk.txt"]
}

// Types the keys, lets something else replace or remove the file, and closes the terminal.
fn close_after_change_elsewhere(text: Text?, keys: Str = "lw", start: Str = starter_file()) {
  io.save("dusk.txt", start)
  _ = play([:keys(keys), :change_elsewhere(text), close_terminal])
}

test "edits that were saved are rescued if the file has lost them since" {
  close_after_change_elsewhere(starter_file())
  expect io.read_text("dusk.txt.unsaved") == starter_file(red: 0xde5851)
  expect Stdout.out.ends_with("# These edits weren't saved:\nred = #de5851\n")
}

test "every color is rescued and printed if the saved file is missing or can't be opened" {
  close_after_change_elsewhere(each(some("not a palette"), none))
  expect io.read_text("dusk.txt.unsaved") == starter_file(red: 0xde5851)
  expect Stdout.out.ends_with(
    starter_file(red: 0xde5851).replace("Dusk", "These edits weren't saved:")
  )
}

test "saved colors are rescued even if they're the ones that were opened" {
  theirs: Text? = each(some("red = #123456\n"), none)
  close_after_change_elsewhere(theirs, each("lwuw", "lwLw", "Mwuw", "w"), "red = #cc3333\n")
  expect io.read_text("dusk.txt.unsaved").starts_with("red = #cc3333\n")
  expect Fs.files.get("dusk.txt")?.utf8_lossy() == theirs
}

test "a saved color that the file has lost is rescued, even if it was never nudged" {
  close_after_change_elsewhere(starter_file(red: 0xde5851).replace("#6fa04a", "#00ff00"))
  expect io.read_text("dusk.txt.unsaved").contains("\nred = #de5851\ngreen = #6fa04a\n")
  expect Stdout.out.ends_with("# These edits weren't saved:\ngreen = #6fa04a\n")
}

test "there's no rescue copy if something else has changed the file, but kept the colors" {
  close_after_change_elsewhere(
    each(starter_file(red: 0xde5851) + "# Theirs\n", "# Theirs\nred = #DE5851\n")
  )

  expect io.list_names(".") == ["dusk.txt"]
}

test "there's no rescue copy if nothing was saved and nothing is unsaved" {
  close_after_change_elsewhere(
    each(some("red = #123456\n"), none),
    each("", "lu"),
    "red = #cc3333\n",
  )
  expect not io.exists("dusk.txt.unsaved")
}

test "a save that fails says why, and doesn't quit" {
  io.save("dusk.txt", dusk)
  Fs.free_bytes = 0
  expect play([:keys("lqw"), :keys("qy")]).exit_code == 0 and saved() == dusk
  expect Stdout.out.contains("Not saved: ") and Stdout.out.ends_with("red = #f50000\n")
}

// The first sync is the new file's. The second is the folder's, once the file has been replaced.
test "a save that fails may have changed the file, so undoing its edits leaves them unsaved" {
  io.save("dusk.txt", dusk)
  good_syncs = each(0, 1)
  Fs.syncs_before_failure = good_syncs
  expect run_with("lwuqy") == 0
  expect saved().contains("#f50000") == (good_syncs == 1)
  expect Stdout.out.ends_with("# These edits weren't saved:\nred = #ff0000\n")
}

test "after a failed save, the header says (edited) even once the edits are undone" {
  io.save("dusk.txt", starter_file())
  Fs.free_bytes = 0
  screen = seen_after("lwu").screen
  expect screen.contains("red #e0605a") and screen.starts_with(" (edited) dusk.txt")
}

test "after a failed save, the header stops saying (edited) once a save succeeds" {
  io.save("dusk.txt", starter_file())
  Fs.failing_changes = [0]
  screen = seen_after("lwuw").screen
  expect screen.contains("Saved.") and screen.starts_with(" dusk.txt")
}

test "if the folder has gone, a failed save leaves even saved colors unsaved" {
  Env.arguments = ["themes/dusk.txt"]
  io.make_folders("themes")
  io.save("themes/dusk.txt", "red = #cc3333\n")
  quit = each("q", "\x03")
  run = play([:keys("lw"), :remove_folder("themes"), :keys("w"), :keys(quit), :keys("y")])
  (failed, asked) = (run.after[2], run.after[3])
  expect failed.screen.starts_with(" (edited) ") and failed.screen.contains("\n Not saved")
  expect asked.screen.contains("quit without saving")
  expect Stdout.out.contains("\nred = #c43131\n")
}

test "after going back from the overwrite question, just the colors that the file lacks are unsaved" {
  (theirs, is_lost) = each(("red = #123456\n", true), ("red = #c43131\n# Theirs\n", false))
  io.save("dusk.txt", "red = #cc3333\n")
  run = play([
    :keys("lw"),
    :change_elsewhere(theirs),
    :keys("w"),
    :keys("\x1b"),
    :keys("q"),
    :keys("y"),
  ])
  (asked, gone_back, quitting) = (run.after[2], run.after[3], run.after[4])
  expect asked.screen.contains("Something else has changed the file.")
  expect gone_back.screen.starts_with(if is_lost { " (edited) dusk.txt" } else { " dusk.txt" })
  expect if is_lost {
    quitting.screen.contains("quit without saving")
  } else {
    not quitting.is_open
  }

  expect saved() == theirs and Stdout.out.contains("weren't saved") == is_lost
  expect Stdout.out.ends_with("# These edits weren't saved:\nred = #c43131\n") == is_lost
}

test "once the disk has recovered from a failed save, the next one doesn't blame anyone else" {
  io.save("dusk.txt", dusk)
  Fs.syncs_before_failure = 1
  run = play([:keys("lw"), :repair_disk, :keys("lqw"), :signal(:term)])
  expect run.after[0].file("dusk.txt")?.contains("#f50000") == true
  expect not Stdout.out.contains("Something else")
  expect run.exit_code == 0 and saved().contains("#eb0000")
}

test "a file that something else has changed is overwritten only after y" {
  io.save("dusk.txt", dusk)
  overwrites = each(false, true)
  _ = play([:change_elsewhere("# Theirs\n"), :keys(if overwrites { "lwyq" } else { "lww\x1bqy" })])
  expect if overwrites { saved().contains("#f50000") } else { saved() == "# Theirs\n" }
}

test "overwriting quits if the save was asked for on the way out, and not after a plain w" {
  io.save("dusk.txt", starter_file())
  quits = each(true, false)
  run = play([
    :change_elsewhere(starter_file() + "# Theirs\n"),
    :keys(if quits { "lqwy" } else { "lwy" }),
    :signal(:term),
  ])

  expect if quits {
    run.exit_code == 0 and Signals.exit_signal is none
  } else {
    Signals.exit_signal == :term
  }

  expect saved() == starter_file(red: 0xde5851) and not Stdout.out.contains("weren't saved")
}

test "a save gives up if another editor is stuck in the middle of its own" {
  io.save("dusk.txt", dusk)
  (code, _) = tasks.all(
    () => {
      code = play([:keys("lw"), :wait(8s), :keys("qy")]).exit_code
      expect Stdout.out.contains("Not saved: ") and Stdout.out.ends_with("red = #f50000\n")
      code
    },
    () => stall_a_save(1h),
  )

  expect code == 0 and saved() == dusk
}

// Returns the screen 4 s after l and w, while another editor's save goes on for `busy`.
fn screen_while_waiting(busy: Duration) -> Text {
  io.save("dusk.txt", dusk)
  (run, _) =
    tasks.all(() => play([:keys("lw"), :wait(3500ms), :keys("qy")]), () => stall_a_save(1s + busy))

  run.after[1].screen
}

test "a save that's kept waiting says that it has failed within 4 seconds" {
  expect screen_while_waiting(busy: 1h).contains("Not saved")
}

test "a save waits up to 3 seconds for another editor's, and no longer" {
  (busy, is_saved) = each((2900ms, true), (3100ms, false))
  screen = screen_while_waiting(busy)
  expect screen.contains(if is_saved { "Saved." } else { "Not saved" })
  expect saved().contains("#f50000") == is_saved
}

test "a damaged file is refused and left alone" {
  io.save("dusk.txt", "# Dusk\nred = #ff00\n")
  expect main() == 1 and saved() == "# Dusk\nred = #ff00\n"
  expect Log.lines.any(line => line.contains("line 2: expected a color of six hex digits"))
}

test "a file that can't be read isn't taken for a new one" {
  io.save("dusk.txt", dusk)
  Fs.denied = ["dusk.txt"]
  expect main() == 1 and Log.lines.any(line => line.contains("dusk.txt"))
}

test "a mistyped folder is refused before the screen opens" {
  Env.arguments = ["thems/dusk.txt"]
  expect run_with("q") == 1 and Stdout.out.is_empty() and io.list_names(".").is_empty()
  expect Log.lines == [`palette: "thems": no such file or folder`]
}

test "a link into a missing folder is refused, and the error says where it leads" {
  file_details.make_symlink("thems/dusk.txt", "dusk.txt")
  expect run_with("q") == 1
  expect Log.lines.last() == `palette: "dusk.txt -> thems/dusk.txt": no such file or folder`
}

test "the editor reports an error if there's no terminal" {
  Terminal.attached = false
  expect main() == 1 and Log.lines.any(line => line.contains("can't use the terminal"))
}

// Returns what a terminal with this variable shows after a few keys.
fn screen_with(name: Str, value: Str, keys: Str = "nnvl") -> Text {
  Env.vars = Map.of_pairs([("TERM", "xterm")])
  Env.vars[name] = value
  seen_after(keys).screen
}

test "a terminal with fewer colors says so, and shows the same numbers" {
  (name, value, notice) = each(
    ("TERM", "xterm-256color", "this terminal has 256"),
    ("TERM", "xterm", "this terminal has 16"),
    ("NO_COLOR", "1", "Colors are off"),
  )

  exact = screen_with("COLORTERM", "truecolor")
  limited = screen_with(name, value)
  expect exact.contains("4.46:1") and exact.contains("ΔE 0.8") and not exact.contains("terminal")
  expect limited.lines()[1].contains(notice)
  expect limited.lines()[2..] == exact.lines()[2..]
}

test "a terminal with fewer colors gets the same offers" {
  exact = screen_with("COLORTERM", "truecolor", "nnm")
  limited = screen_with("TERM", each("xterm-256color", "xterm"), "nnm")
  expect exact.contains("green #7cbf35") and limited.lines()[1].contains("Approximate")
  expect limited.lines()[2..] == exact.lines()[2..]
}
