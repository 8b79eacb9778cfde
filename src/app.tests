import ./hsl { Hsl }

test "a nudge moves whichever color is chosen, and no other, by the step that's promised" {
  (channel, is_fine, hundredths) = each(
    (Channel.hue, false, 500),
    (Channel.saturation, false, 500),
    (Channel.lightness, false, 200),
    (Channel.hue, true, 100),
    (Channel.saturation, true, 100),
    (Channel.lightness, true, 50),
  )

  plum = Rgb(0x993366)
  start = Palette { colors: [plum; palette.slot_count] }
  for chosen in Slot.all {
    for sign in [1, -1] {
      var app = App { ..App.new(start, "dusk.txt"), chosen, has_fine_steps: is_fine }
      _ = app.apply(if sign > 0 { :raise(channel) } else { :lower(channel) })
      moved = app.draft.tuning(chosen).get(channel) - Hsl.from_rgb(plum).get(channel)
      expect moved == sign * hundredths
      expect app.unsaved() == [chosen]
    }
  }
}

test "undo reaches back past a save, and then there's something to save again" {
  var app = App.new(Palette.starter(), "dusk.txt")
  _ = app.apply(:lower(:lightness))
  app.mark_saved(app.palette())
  _ = app.apply(:undo)
  expect app.palette() == Palette.starter()
  expect app.apply(:quit) is none and app.dialog == :quit
}
