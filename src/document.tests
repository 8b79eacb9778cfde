fn rewritten(text: Str, slot: Slot, color: u32) -> Text {
  document = Document.parse(text)
  document.text_with(document.palette().with_color(slot, Rgb(color)))
}

test "colors are read, and those that are missing are the starter's" {
  document = Document.parse("# Dusk\n\n  red=#FF0080  # errors\nbright_blue = #010203")
  expect document.palette().get(:red) == Rgb(0xff0080)
  expect document.palette().get(:bright_blue) == Rgb(0x010203)
  expect document.palette().get(:green) == Palette.starter().get(:green)
  expect document.missing().size == 16
}

test "a mistake is reported with its line" {
  expect Document.parse("red #cc3333") fails BadLine { number: 1, problem: :not_an_entry }
  expect Document.parse("red = #cc3333 x") fails BadLine { number: 1, problem: :not_an_entry }
  expect Document.parse("\n# a\nrde = #cc3333") fails BadLine { number: 3, problem: :unknown_name }
  expect Document.parse("red = #cc3333\nred = #cc3333") fails BadLine {
    number: 2,
    problem: :repeated,
  }

  for color in ["", "cc3333", "#c33", "#cc333380", "#cc333g", "#+c3333", "#éé33", "red"] {
    expect Document.parse("red = {color}\n") fails BadLine { number: 1, problem: :bad_color }
  }
}

test "saving changes only the color that was edited, and adds what was missing" {
  text =
    rewritten("\u{feff}# Dusk\r\n green=#00AA00\r\nred  =  #FF0000 # was #FF0000", :red, 0xabcdef)
  expect text.starts_with(
    "\u{feff}# Dusk\r\n green=#00AA00\r\nred  =  #abcdef # was #FF0000\r\nbackground = #1b1e24\r\n"
  )
}

table Layout | before: Str | equals: Str | after: Str {
  plain      | ""          | " = "       | "\n"
  tight      | ""          | "="         | "\r\n"
  loose      | "\n\t"      | "\t=  "     | "  \n"
  commented  | "# a = b\n" | " = "       | " # was #000000\n"
}

test "what's saved reads back the same" (
  entries: List<(Slot, Rgb, Layout)>,
  is_cut: Bool,
  edited: Palette,
) {
  var text = "", expected = Palette.starter(), given = Set<Slot>()
  for (slot, color, layout) in entries {
    if given.has(slot) { continue }
    given.add(slot)
    expected = expected.with_color(slot, color)
    text.add("{layout.before}{slot.name}{layout.equals}{color.hex().upper_ascii()}{layout.after}")
  }

  if is_cut { _ = text.pop() }
  document = Document.parse(text)
  expect document.palette() == expected
  expect document.text_with(expected).starts_with(text)

  saved = Document.parse(document.text_with(edited))
  expect saved.palette() == edited and saved.missing().is_empty()
}

test "an edit to any color leaves every other byte of the file alone" (
  layouts: [Layout; palette.slot_count],
  first: Slot,
  slot: Slot,
  color: Rgb,
) {
  var text = "", expected = ""
  for at, layout in layouts {
    // The lines may begin with any color.
    named = Slot.all[(Int(first) + at) % layouts.size]
    start = "{layout.before}{named.name}{layout.equals}"
    is_edited = named == slot and color != Rgb(0xabcdef)
    text.add("{start}#AbCdEf{layout.after}")
    expected.add("{start}{if is_edited { color.hex() } else { "#AbCdEf" }}{layout.after}")
  }

  document = Document.parse(text + "# The end")
  edited = document.palette().with_color(slot, color)
  expect document.text_with(edited) == expected + "# The end"
}

test "every level of each channel is written so that it reads back" {
  for level in 0..=255 {
    for shift in [0, 8, 16] {
      color = u32(level << shift)
      expect Document.parse(rewritten("", :red, color)).palette().get(:red) == Rgb(color)
    }
  }
}

test "damaged text is refused, or else kept as it is" (position: u8, noise: Text, edited: Palette) {
  var text = "# Dusk\nred = #cc3333 # errors\n\ngreen = #33cc33\n"
  text.insert(position % (text.size + 1), noise)
  document = Document.parse(text) catch bad {
    expect 1 <= bad.number <= text.lines().size
    return
  }

  expect document.text_with(document.palette()).starts_with(text)
  expect Document.parse(document.text_with(edited)).palette() == edited
}
