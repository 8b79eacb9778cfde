test "a nudge and its opposite give the color back" (palette: Palette, slot: Slot) {
  var draft = Draft.new(palette)
  _ = draft.nudge(slot, :hue, 500)
  _ = draft.nudge(slot, :hue, -500)
  expect draft.palette == palette
}

test "a color keeps its hue on the way through black" {
  var draft = Draft.new(Palette.starter())
  lightness = draft.tuning(:blue).lightness
  _ = draft.nudge(:blue, :lightness, -lightness)
  expect draft.palette.get(:blue).hex() == "#000000"
  _ = draft.nudge(:blue, :lightness, lightness)
  expect draft.palette == Palette.starter()
}

type Step = nudge(Slot, Channel, i16) | adopt(Palette) | undo | redo

test "the history matches a list of whole palettes" (start: Palette, steps: List<Step>) {
  var draft = Draft.new(start), versions: List<Palette> = [start], current = 0
  for step in steps {
    match step {
      :nudge(slot, channel, amount) => if draft.nudge(slot, channel, amount) {
        versions.truncate(current + 1)
        versions.push(draft.palette)
        current += 1
      }
      :adopt(palette) => {
        draft.adopt(Draft.new(palette))
        versions.truncate(current + 1)
        versions.push(palette)
        current += 1
      }
      :undo => {
        expect (draft.undo() is none) == (current == 0)
        current = max(current - 1, 0)
      }
      :redo => {
        expect (draft.redo() is none) == (current == versions.size - 1)
        current = min(current + 1, versions.size - 1)
      }
    }

    expect draft.palette == versions[current]
  }
}

test "a nudge past the end leaves nothing to undo" {
  var draft = Draft.new(Palette.starter())
  expect not draft.nudge(:bright_white, :lightness, 200)
  expect draft.undo() is none
}
