test "a nudge and its opposite give the color back" (palette: Palette, slot: Slot) {
  var draft = Draft.new(palette)
  draft.nudge(slot, :hue, 500)
  draft.nudge(slot, :hue, -500)
  expect draft.palette == palette
}

test "a color keeps its hue on the way through black" {
  var draft = Draft.new(Palette.starter())
  lightness = draft.tuning(:blue).lightness
  draft.nudge(:blue, :lightness, -lightness)
  expect draft.palette.get(:blue).hex() == "#000000"
  draft.nudge(:blue, :lightness, lightness)
  expect draft.palette == Palette.starter()
}
