// Saving in the real main, and what's left unsaved if a save fails or has to ask. What the disk can
// do to a save is in palette_file.tests.
import io
import tasks
import ./document { Document }
import ./rig { play, run_with, saved, seen_after, stall_a_save }
import ./samples { dusk, starter_file }

with rig

test "a file is opened, edited and saved" {
  io.save("dusk.txt", dusk)
  expect run_with("lwq") == 0
  expect saved().starts_with("# Dusk\nred = #f50000  # errors\nbackground = ")
  expect not Stdout.out.contains("weren't saved")
}

test "what's saved is the same under every preview" {
  io.save("dusk.txt", dusk)
  expect run_with("v".repeat(each(1..6)) + "lwq") == 0
  expected = Document.parse("red = #f50000").palette()
  expect Document.parse(saved()).palette() == expected
}

test "a save that fails says why, and doesn't quit" {
  io.save("dusk.txt", dusk)
  Fs.free_bytes = 0
  expect play([:keys("lqw"), :keys("qy")]).exit_code == 0 and saved() == dusk
  expect Stdout.out.contains("Not saved: ") and Stdout.out.ends_with("red = #f50000\n")
}

// The first sync is the new file's. The second is the folder's, once the file has been replaced.
test "a save that fails may have changed the file, so undoing its edits leaves them unsaved" {
  io.save("dusk.txt", dusk)
  good_syncs = each(0, 1)
  Fs.syncs_before_failure = good_syncs
  expect run_with("lwuqy") == 0
  expect saved().contains("#f50000") == (good_syncs == 1)
  expect Stdout.out.ends_with("# These edits weren't saved:\nred = #ff0000\n")
}

test "after a failed save, the header says (edited) even once the edits are undone" {
  io.save("dusk.txt", starter_file())
  Fs.free_bytes = 0
  screen = seen_after("lwu").screen
  expect screen.contains("red #e0605a") and screen.starts_with(" (edited) dusk.txt")
}

test "after a failed save, the header stops saying (edited) once a save succeeds" {
  io.save("dusk.txt", starter_file())
  Fs.failing_changes = [0]
  screen = seen_after("lwuw").screen
  expect screen.contains("Saved.") and screen.starts_with(" dusk.txt")
}

test "if the folder has gone, a failed save leaves even saved colors unsaved" {
  Env.arguments = ["themes/dusk.txt"]
  io.make_folders("themes")
  io.save("themes/dusk.txt", "red = #cc3333\n")
  quit = each("q", "\x03")
  run = play([:keys("lw"), :remove_folder("themes"), :keys("w"), :keys(quit), :keys("y")])
  (failed, asked) = (run.after[2], run.after[3])
  expect failed.screen.starts_with(" (edited) ") and failed.screen.contains("\n Not saved")
  expect asked.screen.contains("quit without saving")
  expect Stdout.out.contains("\nred = #c43131\n")
}

test "the quit question counts every color that a failed save found missing" {
  Env.arguments = ["themes/dusk.txt"]
  io.make_folders("themes")
  io.save("themes/dusk.txt", "red = #cc3333\n")
  run = play([:keys("l"), :remove_folder("themes"), :keys("wuq"), :keys("y")])
  expect run.after[2].screen.contains("You've edited 18 colors without saving.")
  expect Stdout.out.ends_with(
    starter_file(red: 0xcc3333).replace("Dusk", "These edits weren't saved:")
  )
}

test "once the disk has recovered from a failed save, the next one doesn't blame anyone else" {
  io.save("dusk.txt", dusk)
  Fs.syncs_before_failure = 1
  run = play([:keys("lw"), :repair_disk, :keys("lqw"), :signal(:term)])
  expect run.after[0].file("dusk.txt")?.contains("#f50000") == true
  expect not Stdout.out.contains("Something else")
  expect run.exit_code == 0 and saved().contains("#eb0000")
}

test "a file that something else has changed is overwritten only after y" {
  io.save("dusk.txt", dusk)
  overwrites = each(false, true)
  _ = play([:change_elsewhere("# Theirs\n"), :keys(if overwrites { "lwyq" } else { "lww\x1bqy" })])
  expect if overwrites { saved().contains("#f50000") } else { saved() == "# Theirs\n" }
}

test "overwriting quits if the save was asked for on the way out, and not after a plain w" {
  io.save("dusk.txt", starter_file())
  quits = each(true, false)
  run = play([
    :change_elsewhere(starter_file() + "# Theirs\n"),
    :keys(if quits { "lqwy" } else { "lwy" }),
    :signal(:term),
  ])

  expect if quits {
    run.exit_code == 0 and Signals.exit_signal is none
  } else {
    Signals.exit_signal == :term
  }

  expect saved() == starter_file(red: 0xde5851) and not Stdout.out.contains("weren't saved")
}

test "after going back from the overwrite question, just the colors that the file lacks are unsaved" {
  (theirs, is_lost) = each(("red = #123456\n", true), ("red = #c43131\n# Theirs\n", false))
  io.save("dusk.txt", "red = #cc3333\n")
  run = play([
    :keys("lw"),
    :change_elsewhere(theirs),
    :keys("w"),
    :keys("\x1b"),
    :keys("q"),
    :keys("y"),
  ])
  (asked, gone_back, quitting) = (run.after[2], run.after[3], run.after[4])
  expect asked.screen.contains("Something else has changed the file.")
  expect gone_back.screen.starts_with(if is_lost { " (edited) dusk.txt" } else { " dusk.txt" })
  expect if is_lost {
    quitting.screen.contains("quit without saving")
  } else {
    not quitting.is_open
  }

  expect saved() == theirs and Stdout.out.contains("weren't saved") == is_lost
  expect Stdout.out.ends_with("# These edits weren't saved:\nred = #c43131\n") == is_lost
}

test "a save gives up if another editor is stuck in the middle of its own" {
  io.save("dusk.txt", dusk)
  (code, _) = tasks.all(
    () => {
      code = play([:keys("lw"), :wait(8s), :keys("qy")]).exit_code
      expect Stdout.out.contains("Not saved: ") and Stdout.out.ends_with("red = #f50000\n")
      code
    },
    () => stall_a_save(1h),
  )

  expect code == 0 and saved() == dusk
}

// Returns the screen 4 s after l and w, while another editor's save goes on for `busy`.
fn screen_while_waiting(busy: Duration) -> Text {
  io.save("dusk.txt", dusk)
  (run, _) =
    tasks.all(() => play([:keys("lw"), :wait(3500ms), :keys("qy")]), () => stall_a_save(1s + busy))

  run.after[1].screen
}

test "a save that's kept waiting says that it has failed within 4 seconds" {
  expect screen_while_waiting(busy: 1h).contains("Not saved")
}

test "a save waits up to 3 seconds for another editor's, and no longer" {
  (busy, is_saved) = each((2900ms, true), (3100ms, false))
  screen = screen_while_waiting(busy)
  expect screen.contains(if is_saved { "Saved." } else { "Not saved" })
  expect saved().contains("#f50000") == is_saved
}
