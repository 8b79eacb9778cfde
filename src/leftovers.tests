// What the real main leaves behind when it ends: a rescue copy, and the colors that it prints. The
// copies' names are in rescue.tests.
import file_details
import io
import tasks
import ./document { Document }
import ./rig { close_terminal, play, run_with, saved, stall_a_save }
import ./samples { dusk, starter_file }
import ./screens

with rig

test "edits that are given up are printed" {
  io.save("dusk.txt", dusk)
  (keys, code) = each(("lqy", 0), ("l\x03\x03", 130))
  expect run_with(keys) == code and saved() == dusk
  expect Stdout.out.contains("# There's no rescue copy, since you chose to quit.\n")
  expect Stdout.out.ends_with("# These edits weren't saved:\nred = #f50000\n")
}

test "closing the terminal leaves the edits in a rescue copy" {
  io.save("dusk.txt", starter_file())
  _ = play([:keys("lllv"), close_terminal])
  expect saved() == starter_file()
  expect io.read_text("dusk.txt.unsaved") == starter_file(red: 0xdb4740)
  expect Stdout.out.ends_with(
    "# There's a rescue copy in dusk.txt.unsaved\n# These edits weren't saved:\nred = #db4740\n"
  )
}

test "closing the terminal at the offers leaves no copy" {
  io.save("dusk.txt", starter_file())
  expect play([:keys("nnm"), close_terminal]).after[0].screen.contains("Mends for red/green")
  expect io.list_names(".") == ["dusk.txt"] and saved() == starter_file()
}

test "closing the terminal after M leaves a copy with the colors that w would have saved" {
  io.save("dusk.txt", starter_file())
  _ = play([:keys("M"), close_terminal])
  rescued = io.read_text("dusk.txt.unsaved")
  expect saved() == starter_file()
  expect Document.parse(rescued).palette() == screens.app_after("M").palette()
  expect run_with("Mwq") == 0 and saved() == rescued
}

test "a palette that's a link is saved through it, and has its rescue copy beside the link" {
  io.save("real.txt", "red = #cc3333\n")
  file_details.make_symlink("real.txt", "dusk.txt")
  file_details.make_hard_link("real.txt", "backup.txt")
  _ = play([:keys("lwl"), close_terminal])
  expect file_details.link_target("dusk.txt") == "real.txt".bytes
  expect io.read_text("real.txt").starts_with("red = #c43131\n")
  expect io.read_text("backup.txt") == "red = #cc3333\n"
  expect io.list_names(".") == ["backup.txt", "dusk.txt", "dusk.txt.unsaved", "real.txt"]
  expect io.read_text("dusk.txt.unsaved").starts_with("red = #bc2f2f\n")
}

test "if a rescue copy can't be written, the edits are printed with the reason" {
  Fs.free_bytes = 0
  _ = play([:keys("l"), :signal(:term)])
  expect io.list_names(".").is_empty() and Stdout.out.ends_with("red = #de5851\n")
  expect Stdout.out.contains("# A rescue copy couldn't be written: the disk is full\n")
}

test "whatever the palette is called, what's printed is a palette file" {
  Env.arguments = ["dusk\nred = \x1b[2J"]
  _ = play([:keys("l"), :signal(:term)])
  (_, some(printed)) = Stdout.out.utf8_lossy().cut_text("# There's") else panic("there's no copy")
  expect not printed.contains("\x1b") and io.exists("dusk\nred = \x1b[2J.unsaved")
  expect Document.parse("#{printed}").palette().get(:red).hex() == "#de5851"
}

test "the edits are rescued if the terminal closes while a save waits for another editor's" {
  io.save("dusk.txt", starter_file())
  _ = tasks.all(
    () => {
      _ = play([:keys("lw"), close_terminal])
      expect io.read_text("dusk.txt.unsaved") == starter_file(red: 0xde5851)
      expect Stdout.out.ends_with("# These edits weren't saved:\nred = #de5851\n")
    },
    () => stall_a_save(1h),
  )
}

test "there's no rescue copy of edits that were given up, saved or undone" {
  io.save("dusk.txt", starter_file())
  _ = play([:keys(each("lqy", "l\x03\x03", "lw", "lu")), close_terminal])
  expect io.list_names(".") == ["dusk.txt"]
}

// Types the keys, lets something else replace or remove the file, and closes the terminal.
fn close_after_change_elsewhere(text: Text?, keys: Str = "lw", start: Str = starter_file()) {
  io.save("dusk.txt", start)
  _ = play([:keys(keys), :change_elsewhere(text), close_terminal])
}

test "edits that were saved are rescued if the file has lost them since" {
  close_after_change_elsewhere(starter_file())
  expect io.read_text("dusk.txt.unsaved") == starter_file(red: 0xde5851)
  expect Stdout.out.ends_with("# These edits weren't saved:\nred = #de5851\n")
}

test "every color is rescued and printed if the saved file is missing or can't be opened" {
  close_after_change_elsewhere(each(some("not a palette"), none))
  expect io.read_text("dusk.txt.unsaved") == starter_file(red: 0xde5851)
  expect Stdout.out.ends_with(
    starter_file(red: 0xde5851).replace("Dusk", "These edits weren't saved:")
  )
}

test "saved colors are rescued even if they're the ones that were opened" {
  theirs: Text? = each(some("red = #123456\n"), none)
  close_after_change_elsewhere(theirs, each("lwuw", "lwLw", "Mwuw", "w"), "red = #cc3333\n")
  expect io.read_text("dusk.txt.unsaved").starts_with("red = #cc3333\n")
  expect Fs.files.get("dusk.txt")?.utf8_lossy() == theirs
}

test "a saved color that the file has lost is rescued, even if it was never nudged" {
  close_after_change_elsewhere(starter_file(red: 0xde5851).replace("#6fa04a", "#00ff00"))
  expect io.read_text("dusk.txt.unsaved").contains("\nred = #de5851\ngreen = #6fa04a\n")
  expect Stdout.out.ends_with("# These edits weren't saved:\ngreen = #6fa04a\n")
}

test "if some colors are unsaved, only those are printed, though the copy has them all" {
  io.save("dusk.txt", starter_file())
  theirs = starter_file(red: 0xde5851).replace("#6fa04a", "#00ff00")
  _ = play([:keys("lwl"), :change_elsewhere(theirs), :signal(:term)])
  expect io.read_text("dusk.txt.unsaved").contains("\nred = #dd4f49\ngreen = #6fa04a\n")
  expect Stdout.out.ends_with("# These edits weren't saved:\nred = #dd4f49\n")
}

test "there's no rescue copy if something else has changed the file, but kept the colors" {
  close_after_change_elsewhere(
    each(starter_file(red: 0xde5851) + "# Theirs\n", "# Theirs\nred = #DE5851\n")
  )

  expect io.list_names(".") == ["dusk.txt"]
}

test "there's no rescue copy if nothing was saved and nothing is unsaved" {
  close_after_change_elsewhere(
    each(some("red = #123456\n"), none),
    each("", "lu"),
    "red = #cc3333\n",
  )
  expect not io.exists("dusk.txt.unsaved")
}
