// These tests run the real main on a fake terminal. Time is simulated, so waiting takes no time.
import file_details
import sockets { FakeSignals }
import system { FakeDisk, FakeEnv, FakeLog, FakeStdin, FakeStdout }
import tasks
import unix { FakeTerminal, SignalKind }
import extra/tui
import ./samples { starter_file }
import ./screens

with Env = FakeEnv { vars: Map(), arguments: ["dusk.txt"] },
  Fs, Disk, FileInfo, FileControl = FakeDisk.new(),
  Log = FakeLog.new(),
  Signals = FakeSignals.new(),
  Stdin = FakeStdin { input: [], stays_open: true },
  Stdout, Console = FakeStdout.new(),
  Terminal = FakeTerminal.new()

const dusk = "# Dusk\nred = #ff0000  # errors\n"

// Returns the exit code after these keys are typed.
fn run_with(keys: Str) -> u8 {
  // If a key were lost, the program would rightly keep running.
  run_as_written()
  Stdin.after(1s, keys)
  main()
}

// Returns what's on the screen at this time. The keys are typed after 1 s.
fn screen_at(time: Duration, keys: Str) -> Text {
  start = Stdout.out.size
  (_, shown) = tasks.all(
    () => run_with(keys),
    () => {
      _ = tasks.sleep(time)
      screen_since(start)
    },
  )

  shown
}

// Returns what the output from this byte on has drawn.
fn screen_since(start: Size) -> Text {
  var pane = tui.Pane.new(80, 24, 0)
  _ = pane.push(Stdout.out[start..])
  pane.frame(0).text()
}

fn saved() -> Text { io.read_text("dusk.txt") }

test "q quits, the terminal is put back, and nothing is written" {
  expect run_with("q") == 0 and Terminal.mode is :normal
  expect Stdout.out.contains("Warnings") and not io.exists("dusk.txt")
}

test "Ctrl-C isn't a success" { expect run_with("\x03") == 130 }

test "with no argument, the file is palette.txt" {
  Env.arguments = []
  expect run_with("wq") == 0
  expect io.read_text("palette.txt").starts_with("background = #1b1e24\nblack = #2e333d\n")
}

test "a file is opened, edited and saved" {
  io.save("dusk.txt", dusk)
  expect run_with("lwq") == 0
  expect saved().starts_with("# Dusk\nred = #f50000  # errors\nbackground = ")
  expect not Stdout.out.contains("weren't saved")
}

test "a saved file opens again with nothing missing, and saving it again changes nothing" {
  io.save("dusk.txt", dusk)
  expect run_with("lwq") == 0 and Stdout.out.contains("lacks")
  (first_save, start) = (saved(), Stdout.out.size)
  expect run_with("wq") == 0 and saved() == first_save
  expect Stdout.out[start..].contains("#f50000") and not Stdout.out[start..].contains("lacks")
}

test "what's saved is the same under every preview" {
  io.save("dusk.txt", dusk)
  expect run_with("v".repeat(each(1..6)) + "lwq") == 0
  var expected = document.Document.parse("red = #f50000").palette()
  expect document.Document.parse(saved()).palette() == expected
}

test "what's saved is the same on a terminal with fewer colors" {
  Env.vars = Map.of_pairs([("TERM", each("xterm-256color", "xterm"))])
  io.save("dusk.txt", dusk)
  expect run_with("lwq") == 0
  expect document.Document.parse(saved()).palette()
    == document.Document.parse("red = #f50000").palette()
}

test "quitting with edits can save them" {
  io.save("dusk.txt", dusk)
  expect run_with(each("lqw", "l\x03w")) == 0 and saved().contains("#f50000")
}

test "edits that are given up are printed" {
  io.save("dusk.txt", dusk)
  (keys, code) = each(("lqy", 0), ("l\x03\x03", 130))
  expect run_with(keys) == code and saved() == dusk
  expect Stdout.out.contains("# There's no rescue copy, since you chose to quit.\n")
  expect Stdout.out.ends_with("# These edits weren't saved:\nred = #f50000\n")
}

test "after SIGTERM, the terminal is put back and the edits are printed" {
  Signals.after(2s, :term)
  _ = run_with("l")
  expect Terminal.mode is :normal and Signals.exit_signal == :term
  expect Stdout.out.ends_with("red = #de5851\n")
}

test "closing the terminal leaves the edits in a rescue copy" {
  io.save("dusk.txt", starter_file())
  Signals.after(2s, :hup)
  _ = run_with("lllv")
  expect saved() == starter_file()
  expect io.read_text("dusk.txt.unsaved") == starter_file(red: 0xdb4740)
  expect Stdout.out.ends_with(
    "# There's a rescue copy in dusk.txt.unsaved\n# These edits weren't saved:\nred = #db4740\n"
  )
}

test "closing the terminal at the offers leaves no copy" {
  io.save("dusk.txt", starter_file())
  Signals.after(3s, :hup)
  expect screen_at(2s, "nnm").contains("Mends for red/green")
  expect io.list_names(".") == ["dusk.txt"] and saved() == starter_file()
}

test "closing it after M leaves a copy with the colors that w would have saved" {
  io.save("dusk.txt", starter_file())
  Signals.after(2s, :hup)
  _ = run_with("M")
  rescued = io.read_text("dusk.txt.unsaved")
  expect saved() == starter_file()
  expect document.Document.parse(rescued).palette() == screens.app_after("M").palette()
  expect run_with("Mwq") == 0 and saved() == rescued
}

test "opening a palette names its latest rescue copy, and neither loads nor changes any" {
  Env.arguments = ["themes/dusk.txt"]
  io.make_folders("themes")
  io.save("themes/dusk.txt", starter_file())
  io.save("themes/dusk.txt.unsaved", starter_file(red: 0xdb4740))

  Signals.after(2s, :term)
  screen = screen_at(500ms, "l")
  expect screen.contains("\n dusk.txt.unsaved holds unsaved edits.")
  expect screen.contains("red #e0605a") and Stdout.out.ends_with("red = #de5851\n")
  expect io.read_text("themes/dusk.txt.unsaved2") == starter_file(red: 0xde5851)

  expect screen_at(500ms, "lwq").contains("\n dusk.txt.unsaved2 holds unsaved edits.")
  expect io.read_text("themes/dusk.txt.unsaved") == starter_file(red: 0xdb4740)
  expect io.read_text("themes/dusk.txt.unsaved2") == starter_file(red: 0xde5851)
}

test "a rescue copy is named ahead of whatever else there is to say about the file" {
  (text, more) = each((none, "This is a new file"), (some(dusk), "The file lacks 17 colors"))
  if text is some(contents) { io.save("dusk.txt", contents) }
  io.save("dusk.txt.unsaved", dusk)
  expect screen_at(500ms, "q").contains("\n dusk.txt.unsaved holds unsaved edits. {more}")
}

test "if the copy can't be written, the edits are printed with the reason" {
  Fs.free_bytes = 0
  Signals.after(2s, :term)
  _ = run_with("l")
  expect io.list_names(".").is_empty() and Stdout.out.ends_with("red = #de5851\n")
  expect Stdout.out.contains("# A rescue copy couldn't be written: the disk is full\n")
}

test "whatever the palette is called, what's printed is a palette file" {
  Env.arguments = ["dusk\nred = \x1b[2J"]
  Signals.after(2s, :term)
  _ = run_with("l")
  (_, some(printed)) = Stdout.out.utf8_lossy().cut_text("# There's") else panic("there's no copy")
  expect not printed.contains("\x1b") and io.exists("dusk\nred = \x1b[2J.unsaved")
  expect document.Document.parse("#{printed}").palette().get(:red).hex() == "#de5851"
}

test "the edits are rescued if the terminal closes while a save waits for another editor's" {
  io.save("dusk.txt", starter_file())
  Signals.after(2s, :hup)
  _ = tasks.all(
    () => {
      _ = run_with("lw")
      expect io.read_text("dusk.txt.unsaved") == starter_file(red: 0xde5851)
      expect Stdout.out.ends_with("# These edits weren't saved:\nred = #de5851\n")
    },
    () => stall_a_save(1h),
  )
}

test "every signal that can be caught, and would end the editor, leaves a rescue copy" {
  set_time_limit(120s)
  io.save("dusk.txt", starter_file())
  signal = each(SignalKind.all.filter(kind => kind.can_be_received))
  Signals.after(2s, signal)
  Stdin.after(3s, "qy")
  _ = run_with("l")

  // These resize, suspend or resume a program, or do nothing to it.
  if signal is :winch | :tstp | :cont | :chld | :urg {
    expect Signals.exit_signal is none and not io.exists("dusk.txt.unsaved")
  } else {
    expect Signals.exit_signal == signal and Terminal.mode is :normal
    expect io.read_text("dusk.txt.unsaved") == starter_file(red: 0xde5851)
  }
}

test "the editor runs on a system that lacks one of those signals" {
  Signals.open_queue.answer_next(none)
  expect run_with("lwq") == 0
}

test "there's no rescue copy of edits that were given up, saved or undone" {
  io.save("dusk.txt", starter_file())
  Signals.after(2s, :hup)
  _ = run_with(each("lqy", "l\x03\x03", "lw", "lu"))
  expect io.list_names(".") == ["dusk.txt"]
}

// Two seconds in, something else gives the file this text, or removes it.
fn change_elsewhere(text: Text?) {
  _ = tasks.sleep(2s)
  if text is some(theirs) { io.save("dusk.txt", theirs) } else { io.remove("dusk.txt") }
}

// Types the keys, lets something else replace or remove the file, and closes the terminal.
fn close_after_change_elsewhere(text: Text?, keys: Str = "lw", start: Str = starter_file()) {
  io.save("dusk.txt", start)
  Signals.after(3s, :hup)
  _ = tasks.all(() => run_with(keys), () => change_elsewhere(text))
}

test "edits that were saved are rescued if the file has lost them since" {
  close_after_change_elsewhere(starter_file())
  expect io.read_text("dusk.txt.unsaved") == starter_file(red: 0xde5851)
  expect Stdout.out.ends_with("# These edits weren't saved:\nred = #de5851\n")
}

test "a file that's missing or can't be opened has lost every color" {
  close_after_change_elsewhere(each(some("not a palette"), none))
  expect io.read_text("dusk.txt.unsaved") == starter_file(red: 0xde5851)
  expect Stdout.out.ends_with(
    starter_file(red: 0xde5851).replace("Dusk", "These edits weren't saved:")
  )
}

test "saved colors are rescued even if they're the ones that were opened" {
  theirs: Text? = each(some("red = #123456\n"), none)
  close_after_change_elsewhere(theirs, each("lwuw", "lwLw", "Mwuw", "w"), "red = #cc3333\n")
  expect io.read_text("dusk.txt.unsaved").starts_with("red = #cc3333\n")
  expect Fs.files.get("dusk.txt")?.utf8_lossy() == theirs
}

test "so is a color that was saved but never nudged" {
  close_after_change_elsewhere(starter_file(red: 0xde5851).replace("#6fa04a", "#00ff00"))
  expect io.read_text("dusk.txt.unsaved").contains("\nred = #de5851\ngreen = #6fa04a\n")
  expect Stdout.out.ends_with("# These edits weren't saved:\ngreen = #6fa04a\n")
}

test "there's no rescue copy if something else has changed the file, but kept the colors" {
  close_after_change_elsewhere(
    each(starter_file(red: 0xde5851) + "# Theirs\n", "# Theirs\nred = #DE5851\n")
  )

  expect io.list_names(".") == ["dusk.txt"]
}

test "nor is there one if nothing was saved and nothing is unsaved" {
  close_after_change_elsewhere(
    each(some("red = #123456\n"), none),
    each("", "lu"),
    "red = #cc3333\n",
  )
  expect not io.exists("dusk.txt.unsaved")
}

test "a save that fails says why, and doesn't quit" {
  io.save("dusk.txt", dusk)
  Fs.free_bytes = 0
  Stdin.after(2s, "qy")
  expect run_with("lqw") == 0 and saved() == dusk
  expect Stdout.out.contains("Not saved: ") and Stdout.out.ends_with("red = #f50000\n")
}

// The first sync is the new file's. The second is the folder's, once the file has been replaced.
test "a save that fails may have changed the file, so undoing its edits leaves them unsaved" {
  io.save("dusk.txt", dusk)
  good_syncs = each(0, 1)
  Fs.syncs_before_failure = good_syncs
  expect run_with("lwuqy") == 0
  expect saved().contains("#f50000") == (good_syncs == 1)
  expect Stdout.out.ends_with("# These edits weren't saved:\nred = #ff0000\n")
}

test "after a failed save, the header says (edited) even once the edits are undone" {
  io.save("dusk.txt", starter_file())
  Fs.free_bytes = 0
  Stdin.after(3s, "qy")
  screen = screen_at(2s, "lwu")
  expect screen.contains("red #e0605a") and screen.starts_with(" (edited) dusk.txt")
}

test "the header stops saying so once a save succeeds" {
  io.save("dusk.txt", starter_file())
  Fs.failing_changes = [0]
  Stdin.after(3s, "qy")
  screen = screen_at(2s, "lwuw")
  expect screen.contains("Saved.") and screen.starts_with(" dusk.txt")
}

test "if the folder has gone, a failed save leaves even saved colors unsaved" {
  Env.arguments = ["themes/dusk.txt"]
  io.make_folders("themes")
  io.save("themes/dusk.txt", "red = #cc3333\n")
  for at, keys in ["w", each("q", "\x03"), "y"] { Stdin.after(3s + 1s * at, keys) }
  _ = tasks.all(
    () => run_with("lw"),
    () => {
      _ = tasks.sleep(2s)
      io.remove_tree("themes")
      _ = tasks.sleep(1500ms)
      expect screen_since(0).starts_with(" (edited) ") and screen_since(0).contains("\n Not saved")
      _ = tasks.sleep(1s)
      expect screen_since(0).contains("quit without saving")
    },
  )

  expect Stdout.out.contains("\nred = #c43131\n")
}

test "after going back from the overwrite question, just the colors that the file lacks are unsaved" {
  (theirs, is_lost) = each(("red = #123456\n", true), ("red = #c43131\n# Theirs\n", false))
  io.save("dusk.txt", "red = #cc3333\n")
  for at, keys in ["w", "\x1b", "q"] { Stdin.after(3s + 1s * at, keys) }
  Stdin.after(6s, "y")
  _ = tasks.all(
    () => run_with("lw"),
    () => {
      change_elsewhere(theirs)
      _ = tasks.sleep(1500ms)
      expect screen_since(0).contains("Something else has changed the file.")
      _ = tasks.sleep(1s)
      expect screen_since(0).starts_with(if is_lost { " (edited) dusk.txt" } else { " dusk.txt" })
      _ = tasks.sleep(1s)
      expect if is_lost {
        screen_since(0).contains("quit without saving")
      } else {
        Terminal.mode is :normal
      }
    },
  )

  expect saved() == theirs and Stdout.out.contains("weren't saved") == is_lost
  expect Stdout.out.ends_with("# These edits weren't saved:\nred = #c43131\n") == is_lost
}

test "once the disk has recovered from a failed save, the next one doesn't blame anyone else" {
  io.save("dusk.txt", dusk)
  Fs.syncs_before_failure = 1
  Stdin.after(3s, "lqw")
  Signals.after(4s, :term)
  (code, _) = tasks.all(
    () => run_with("lw"),
    () => {
      _ = tasks.sleep(2s)
      expect saved().contains("#f50000")
      Fs.syncs_before_failure = none
    },
  )

  expect not Stdout.out.contains("Something else")
  expect code == 0 and saved().contains("#eb0000")
}

test "a file that something else has changed is overwritten only after y" {
  io.save("dusk.txt", dusk)
  overwrites = each(false, true)
  _ = tasks.map_index(2, task => {
    if task == 0 {
      return run_with(if overwrites { "lwyq" } else { "lww\x1bqy" })
    }

    _ = tasks.sleep(500ms)
    io.save("dusk.txt", "# Theirs\n")
    0
  })

  expect if overwrites { saved().contains("#f50000") } else { saved() == "# Theirs\n" }
}

test "overwriting quits if the save was asked for on the way out, and not after a plain w" {
  io.save("dusk.txt", starter_file())
  quits = each(true, false)
  Signals.after(2s, :term)
  (code, _) = tasks.all(
    () => run_with(if quits { "lqwy" } else { "lwy" }),
    () => {
      _ = tasks.sleep(500ms)
      io.append_lines("dusk.txt", "# Theirs\n")
    },
  )

  expect if quits {
    code == 0 and Signals.exit_signal is none
  } else {
    Signals.exit_signal == :term
  }

  expect saved() == starter_file(red: 0xde5851) and not Stdout.out.contains("weren't saved")
}

// Acts as another editor that takes this long over a save, which changes nothing.
fn stall_a_save(delay: Duration) {
  io.update("dusk.txt", current => {
    _ = tasks.sleep(delay)
    copy (current else [])
  })
}

test "a save gives up if another editor is stuck in the middle of its own" {
  io.save("dusk.txt", dusk)
  Stdin.after(10s, "qy")
  (code, _) = tasks.all(
    () => {
      code = run_with("lw")
      expect Stdout.out.contains("Not saved: ") and Stdout.out.ends_with("red = #f50000\n")
      code
    },
    () => stall_a_save(1h),
  )

  expect code == 0 and saved() == dusk
}

// Returns the screen this long after l and w, while another editor's save goes on for `busy`.
fn screen_while_waiting(time: Duration, busy: Duration) -> Text {
  io.save("dusk.txt", dusk)
  Stdin.after(10s, "qy")
  (screen, _) = tasks.all(() => screen_at(1s + time, "lw"), () => stall_a_save(1s + busy))
  screen
}

test "a save that's kept waiting says that it has failed within 4 seconds" {
  expect screen_while_waiting(4s, busy: 1h).contains("Not saved")
}

test "a save waits up to 3 seconds for another editor's, and no longer" {
  (busy, is_saved) = each((2900ms, true), (3100ms, false))
  screen = screen_while_waiting(4s, busy)
  expect screen.contains(if is_saved { "Saved." } else { "Not saved" })
  expect saved().contains("#f50000") == is_saved
}

test "a damaged file is refused and left alone" {
  io.save("dusk.txt", "# Dusk\nred = #ff00\n")
  expect main() == 1 and saved() == "# Dusk\nred = #ff00\n"
  expect Log.lines.any(line => line.contains("line 2: expected a color of six hex digits"))
}

test "a file that can't be read isn't taken for a new one" {
  io.save("dusk.txt", dusk)
  Fs.denied = ["dusk.txt"]
  expect main() == 1 and Log.lines.any(line => line.contains("dusk.txt"))
}

test "a mistyped folder is refused before the screen opens" {
  Env.arguments = ["thems/dusk.txt"]
  expect run_with("q") == 1 and Stdout.out.is_empty() and io.list_names(".").is_empty()
  expect Log.lines == [`palette: "thems": no such file or folder`]
}

test "so is a link into a missing folder, and the error says where it leads" {
  file_details.make_symlink("thems/dusk.txt", "dusk.txt")
  expect run_with("q") == 1
  expect Log.lines.last() == `palette: "dusk.txt -> thems/dusk.txt": no such file or folder`
}

test "it says so if there's no terminal" {
  Terminal.attached = false
  expect main() == 1 and Log.lines.any(line => line.contains("can't use the terminal"))
}

// Returns what a terminal with this variable shows after a few keys.
fn screen_with(name: Str, value: Str, keys: Str = "nnvl") -> Text {
  Env.vars = Map.of_pairs([("TERM", "xterm")])
  Env.vars[name] = value
  Stdin.after(3s, "\rqy")
  screen_at(2s, keys)
}

test "a terminal with fewer colors says so, and shows the same numbers" {
  (name, value, notice) = each(
    ("TERM", "xterm-256color", "this terminal has 256"),
    ("TERM", "xterm", "this terminal has 16"),
    ("NO_COLOR", "1", "Colors are off"),
  )

  exact = screen_with("COLORTERM", "truecolor")
  limited = screen_with(name, value)
  expect exact.contains("4.46:1") and exact.contains("ΔE 0.8") and not exact.contains("terminal")
  expect limited.lines()[1].contains(notice)
  expect limited.lines()[2..] == exact.lines()[2..]
}

test "it makes the same offers too" {
  exact = screen_with("COLORTERM", "truecolor", "nnm")
  limited = screen_with("TERM", each("xterm-256color", "xterm"), "nnm")
  expect exact.contains("green #7cbf35") and limited.lines()[1].contains("Approximate")
  expect limited.lines()[2..] == exact.lines()[2..]
}
