// A Session runs the view with no terminal.
import extra/tui { Frame }
import ./palette { Palette, Slot }
import ./panels/paint
import ./rgb { Rgb }
import ./screens { down, frame_after, left, message_after, render, right, screen_after }
import ./vision { Vision }

// Looks only in the grid, since the side-by-side panel shows every vision at once.
fn has_swatch(frame: Frame, color: Rgb) -> Bool {
  frame.runs()[..8].any(row => row.any(run => run.style.background == paint.terminal_color(color)))
}

test "every color has a swatch" {
  frame = frame_after("")
  for slot in Slot.all { expect has_swatch(frame, Palette.starter().get(slot)) }
}

test "the arrows choose a color" {
  expect screen_after("").contains("red #e0605a")
  expect screen_after(right + down).contains("bright_green #9bd670")
}

test "each color shows its contrast, and a low one is marked" {
  screen = screen_after("")
  expect screen.contains("contrast   4.76:1 AA")
  expect screen.contains("1.31 !") and screen.contains("16.69")

  // Red passes for typical vision, but not for the red-blind. Green passes for everyone.
  expect screen.contains("4.76 !") and not screen.contains("5.40 !")
}

// The starter's red is hsl(2.7 68.4% 61.6%).
test "each key nudges its own channel" {
  expect screen_after("H").contains("hue          8°")
  expect screen_after("h").contains("hue        358°")
  expect screen_after("S").contains("saturation  73%")
  expect screen_after("s").contains("saturation  63%")
  expect screen_after("L").contains("lightness   64%")
  expect screen_after("l").contains("lightness   60%")
  expect screen_after("fH").contains("hue          4°")
  expect screen_after("ffH").contains("hue          8°")
}

test "the tuner gives the background the foreground's contrast" {
  lines = screen_after(left + left).lines()
  expect lines[8].starts_with("╭ background #1b1e24 ─")
  expect lines[12].starts_with("│ contrast   12.02:1 AAA for text ")
}

test "the tuner's title says when the steps are fine" {
  expect screen_after("{left}{left}f").contains("╭ background #1b1e24 · fine steps ─")
  expect screen_after("{left}{left}ff") == screen_after(left + left)
}

test "the contrast follows every nudge, including the background's" {
  expect screen_after("l").contains("contrast   4.46:1 too low")
  expect not screen_after(left + left + "L").contains("4.76")
}

test "undo and redo go to the color that they change" {
  expect screen_after("l" + right + "u") == screen_after("")
  expect screen_after("lu" + right + "r") == screen_after("l")
}

test "U redoes, as r does" {
  screen = screen_after("nnnNluU")
  expect screen.contains("red #de5851") and screen.starts_with(" (edited) ")
}

test "a key that can't change the color says why" {
  white = down + left.repeat(3)
  expect screen_after("u").contains("Nothing to undo.")
  expect screen_after("lulr").contains("Nothing to redo.")
  expect screen_after(white + "L").contains("The lightness can't go any higher.")
  expect screen_after(white + "S").contains("Black and white have no saturation")
  expect screen_after(white + "lH").contains("Gray has no hue")
}

test "a nudge, an undo or a redo tells its price, if it changes which pairs are warned" {
  expect screen_after("L").contains("red #e26863")
  expect message_after("L") == "0 warnings cleared, 1 new: red/br.red"
  expect message_after("Lu") == "1 warning cleared, 0 new."
  expect message_after("Lur") == message_after("L")
  expect message_after("l") == "" and message_after("Lv") == ""
  expect frame_after("L", size: (80, 15)).text().lines()[14].contains("1 new: red/br.red")
}

test "the sample has text in every color" {
  runs = frame_after("").runs().flat_map(row => row)
  palette = Palette.starter()
  for slot in Slot.all[1..] {
    expect runs.any(run => run.style == paint.style(palette.get(slot), palette.get(:background)))
  }
}

test "v goes through the simulations, which change the swatches and not the numbers" {
  for presses, vision in Vision.all {
    frame = frame_after("v".repeat(presses))
    expect frame.text().contains("Preview: {vision.description}")
    expect has_swatch(frame, vision.sees(Rgb(0xe0605a)))
    expect has_swatch(frame, Rgb(0xe0605a)) == (vision is :typical)
    expect frame.text().lines()[1..] == screen_after("").lines()[1..]
  }

  expect screen_after("vvvvvv") == screen_after("") and screen_after("vV") == screen_after("")
}

test "a warning shows under typical vision, though only a simulation finds it" {
  screen = screen_after("")
  expect screen.contains("Warnings, worst first (21)")
  expect screen.contains("red/green             ΔE 1.2 green-blind")
}

test "selecting a warning puts its colors side by side, as each vision sees them" {
  frame = frame_after("nn")
  expect frame.text().contains("red | green") and frame.text().contains("(2 of 21)")
  expect ui.highlighted_text(frame).contains("red/green")
  for vision in Vision.all {
    left_side = paint.terminal_color(vision.sees(Rgb(0xe0605a)))
    right_side = paint.terminal_color(vision.sees(Rgb(0x6fa04a)))
    expect frame.runs().any(row => {
      row.find_where(run => run.style.background == left_side) is some(at)
        and row.get(at + 1)?.style.background == right_side
    })
  }

  expect frame.text().contains("ΔE 1.2 !")
  expect screen_after("nn\x1b").contains("background | red")
}

test "selecting a warning of low contrast says that the color is hard to read" {
  expect screen_after("n".repeat(10)).contains("background | red")
  expect message_after("n".repeat(10))
    == "Hard to read: contrast is under 4.50:1. x switches sides."
}

test "with no warning selected, x keeps a color beside the background while either is tuned" {
  for (typed, chosen, pair) in [
    ("xl", "background #17191e", "background | red"),
    ("xlx", "red #e0605a", "background | red"),
    ("xlxu", "background #1b1e24", "background | red"),
    ("xlxu{right}", "black #2e333d", "background | black"),
    ("xlxu{right}{left}", "background #1b1e24", "background | foreground"),
  ] {
    expect screen_after(typed).contains(chosen) and screen_after(typed).contains(pair)
  }

  expect screen_after("xl")
    .lines()
    .any(line => line.contains("typical") and line.contains("5.01:1"))
}

test "the pair that x keeps stays until an arrow, a warning, or an undo or redo of a third color" {
  (typed, pair) = each(
    ("xvf?z\x1b", "background | red"),
    ("xlxuxr", "background | red"),
    ("x{down}{down}", "background | foreground"),
    ("xnn", "red | green"),
    ("xnnx\x1b", "background | green"),
    ("l{right}xu", "background | red"),
    ("lu{right}xr", "background | red"),
    ("xl{right}l{right}xuu", "background | foreground"),
  )

  expect screen_after(typed).contains(pair)
}

test "without x, an undo that chooses the background shows the foreground beside it" {
  expect screen_after("{left}{left}l{right}{right}u").contains("background | foreground")
}

test "edits are marked until they're undone, and quitting with them asks first" {
  expect screen_after("l").contains("(edited) dusk.txt")
    and not screen_after("lu").contains("edited")
  expect screen_after("lq").contains("You've edited 1 color without saving.")
  expect screen_after("lql") == screen_after("l")
}

test "a key that's held with Ctrl or Shift goes back from a question" {
  expect screen_after("lq" + each("\x18", "\x1b[1;2C")) == screen_after("l")
}

test "the keys are on show, and ? explains them until the next key" {
  expect screen_after("").contains("←↑↓→ color") and screen_after("").contains("q quit")
  expect frame_after("", size: (40, 20)).text().contains("? help")
  expect screen_after("?").contains("choose a color") and screen_after("?").contains("approximate.")
  expect screen_after("").contains("m mend") and screen_after("?").contains("offer mends")
  expect screen_after("?").contains("M       take the small mends")
  expect screen_after("?z") == screen_after("")
}

test "the help has e, and all of it fits 80 by 24" {
  lines = screen_after("?").lines()
  expect lines.any(line => line.contains("e       export a theme for kitty"))
  expect lines[1].contains("╭ Help ") and lines[21].contains("approximate.")
  expect lines[22].trim().starts_with("╰─")
}

test "the line of keys has two spaces between its entries, and undo only where that fits" {
  columns = each(40, 79, 80, 87, 88, 89, 200)
  first = if columns >= 80 {
    "←↑↓→ color  h s l nudge  v vision  n p warnings  m mend  "
  } else {
    ""
  }

  undo = if columns >= 88 { "u undo  " } else { "" }
  expect frame_after("", (columns, 24)).text().lines()[23].trim_end()
    == " {first}{undo}w save  ? help  q quit"
}

test "a small screen still shows the pair, as its worst visions see it" {
  frame = frame_after("nn", size: (56, 20))
  expect frame.text().contains("ΔE 1.2 !") and not frame.text().contains("blue-blind")
  expect frame.text().contains("red/green")
  seen = paint.terminal_color(Vision.deuteranopia.sees(Rgb(0x6fa04a)))
  expect frame.runs().any(row => row.any(run => run.style.background == seen))
}

test "a narrow screen still marks a red that only the red-blind and red-weak can't read" {
  expect frame_after("", size: (56, 20)).text().lines()[4].contains("4.76!")
}

test "any keys can be pressed, with any palette, on a screen of any size" (
  palette: Palette,
  choices: [u8; 12],
  columns: u8,
  rows: u8,
) {
  set_time_limit(120s)
  strokes = [left, right, down, "\x1b"] + "hHsSlLfvVnpxmM12urweqy?z".char_list().map(key => "{key}")
  var app = App.new(palette, "dusk.txt"), session = ui.Session.new((columns, rows % 64))
  for choice in choices {
    session.send_keys(strokes[choice % strokes.size])
    _ = render(edit app, edit session)
  }

  // This closes any dialog.
  _ = app.apply(:deselect)
  for _ in choices { _ = app.apply(:undo) }
  expect app.palette() == palette
}
