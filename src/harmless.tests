// What M does.
import ./app { App }
import ./palette { Palette, Slot }
import ./plain_mends
import ./rgb { Rgb }
import ./samples { clear_palette, colorful_palette }
import ./screens { app_after, down, message_after }

test "M mends nine of the starter's colors" {
  app = app_after("M")
  expect message_after("M") == "9 colors changed, and 21 warnings became 11."
  expect app.unsaved().map(slot => "{slot.name} {app.palette().get(slot).hex()}") == [
    "yellow #e0b64f",
    "blue #5a8af5",
    "white #c5ccd8",
    "bright_black #878787",
    "bright_red #fc8d83",
    "bright_green #a6dc93",
    "bright_yellow #ffe96b",
    "bright_blue #94beff",
    "bright_cyan #70eed4",
  ]

  expect app_after("vvfM").draft == app.draft
}

test "one undo takes all of M back, past a save, and one redo does it again" {
  var app = app_after("M")
  app.mark_saved(app.palette())
  _ = app.apply(:undo)
  expect app.palette() == Palette.starter() and app.unsaved().size == 9
  _ = app.apply(:redo)
  expect app.draft == app_after("M").draft and app.unsaved().is_empty()
}

test "undoing and redoing M tell their price" {
  expect message_after("Mu").starts_with("0 warnings cleared, 10 new: ")
  expect message_after("Mu").ends_with(", …")
  expect message_after("Mur") == "10 warnings cleared, 0 new."
}

test "M, its undo and its redo keep the chosen color and the pair on show" {
  set_time_limit(120s)
  typed = each("", "x", "nn", "nn{down}")
  (before, after) = (app_after(typed), app_after(typed + each("M", "Mu", "Mur")))
  expect after.chosen == before.chosen and after.compared() == before.compared()
}

test "M, its undo and its redo keep the chosen color, even if M changed just one" {
  start = clear_palette().with_color(:bright_black, Rgb(0x45797f))
  expect message_after("M", start: start) == "1 color changed, and 1 warning became 0."
  expect app_after(each("M", "Mu", "Mur"), start).chosen == :red
}

test "if M finds nothing, it says so, and redo still works" {
  // The second has a warning that isn't dimmed, and has no mend.
  start = each(clear_palette(), clear_palette().with_color(:blue, Rgb(0x000000)))
  expect message_after("luM", start: start).starts_with("Nothing changed")
  expect app_after("luMr", start) == app_after("l", start)
}

test "M harms no pair of any palette, and one undo takes it back" (seed: u32) {
  set_time_limit(120s)
  start = App.new(colorful_palette(seed), "dusk.txt")
  var app = copy start
  _ = app.apply(:take_harmless_mends)
  expect plain_mends.harmed(start.palette(), app.palette(), plain_mends.every_pair()).is_empty()
  _ = app.apply(:undo)
  expect app.palette() == start.palette()
  expect Slot.all.all(slot => app.draft.tuning(slot) == start.draft.tuning(slot))
}
