// What's left on a screen that's too short for all of the panels.
import extra/term_ui as ui
import ./app { App }
import ./palette { Palette }
import ./plain_warnings { plain_ranking }
import ./samples { clear_palette, colorful_palette, with_hue_raised }
import ./screens { frame_after, message_after, render }
import ./vision { Vision }

test "a short screen counts the warnings in the header, however long the name is" {
  name: Text = each("dusk.txt", "d".repeat(100))
  expect frame_after("", (80, 14), name: name).text().lines()[0].contains(" 21 warnings ")
  top = frame_after("nnm1", (80, 14), name: name).text().lines()[0]
  expect top.starts_with(" (edited) d") and top.contains(" 20 warnings ")
}

test "a short screen's count is right for one warning, and for none" {
  clear = clear_palette()
  twins = clear.with_color(:red, clear.get(:green))
  (start, count) = each((clear, " 0 warnings "), (twins, " 1 warning "))
  expect frame_after("", (80, 14), start).text().lines()[0].contains(count)
}

test "on a short screen, the message after n or p begins with the pair, its score and who does worst" {
  message = frame_after(each("nn", "nnnp"), (80, 14)).text().lines()[13]
  expect message.starts_with(" red/green ΔE 1.2 green-blind")
}

test "the message after n or p says if the warning is dimmed, and lasts until the next key" {
  expect frame_after("p", (80, 14)).text().lines()[13].contains(". Often intended. Easy to confuse")
  expect message_after("p").ends_with("apart. Often intended. x switches sides.")
  expect frame_after("pv", (80, 14)).text().lines()[13].contains("? help")
}

test "from 18 rows, the header has no count of warnings, and only the list names the pair" {
  lines = frame_after("nn", (80, 18)).text().lines()
  expect lines[0].words().list() == ["dusk.txt", "Preview:", "typical", "vision"]
  expect lines[15].contains("red/green")
  expect lines[17] == " Easy to confuse: they're under ΔE 10.0 apart. x switches sides."
}

test "a screen of any height counts the warnings, and names the selected one" (
  seed: u32,
  choice: u8,
  preview: Vision,
  extra_columns: u8,
  name_size: u8,
) {
  set_time_limit(120s)
  start = colorful_palette(seed)
  colors = with_hue_raised(start, :red)
  expected = plain_ranking(colors)
  if expected.is_empty() { return }

  // This is room for the longest pair, score and vision.
  columns = 48 + extra_columns % 48
  row = choice % min(expected.size, 4)
  typed = "H" + "v".repeat(Int(preview)) + "n".repeat(row + 1)
  for rows in [2, 3 + choice % 14, 17, 18, 19 + choice % 30] {
    frame = frame_after(typed, (columns, rows), start, "d".repeat(1 + name_size))
    lines = frame.text().lines()
    if rows < 18 {
      expect lines[0].starts_with(" (edited)")
      expect lines[0].contains(" {expected.size.with_noun("warning", "warnings")} ")
      expect lines[rows - 1].starts_with(" {expected[row].names()} {expected[row].verdict()}. ")
    } else {
      expect not lines[0].contains("warning")

      // The narrowest of these lists has room for 11 letters of a name.
      expect ui.highlighted_text(frame).contains(expected[row].names().first_bytes(11))
    }
  }
}

test "a short screen still says that a save has failed" {
  var app = App.new(Palette.starter(), "dusk.txt"), session = ui.Session.new((80, 15))
  app.tell("Not saved: the disk is full")
  expect render(edit app, edit session).text().contains("Not saved: the disk is full")
}

test "on a screen of any height, the bottom has the message, or else the keys" {
  set_time_limit(120s)
  size = (each(40, 80), each(2..=48))
  lines = frame_after("u", size).text().lines()
  expect lines.last_items(2).any(line => line.contains("Nothing to undo."))
  expect frame_after("", size).text().lines()[size.1 - 1].contains("? help")
}
