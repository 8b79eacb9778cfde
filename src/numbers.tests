// Compares the warnings and the numbers on the screen with the plain model.
import extra/term_ui as ui
import extra/tui { Frame }
import ./palette { Slot }
import ./panels/paint
import ./plain_warnings { Scores, plain_ranking }
import ./samples { clear_palette, colorful_palette, with_hue_raised }
import ./screens { cells, down, frame_after, locate, message_after, right }
import ./vision { Vision }

// Returns the words from this cell to the panel's border, with single spaces between them.
fn words_from(frame: Frame, column: Int, row: Int) -> Text {
  var line = ""
  for char in frame.text().lines()[row].char_list()[column..] {
    if char == '│' { break }
    line.push_char(char)
  }

  line.words().list().join(" ")
}

// Returns the keys that choose this slot when the editor opens.
fn keys_to(slot: Slot) -> Text { right.repeat(slot.column() + 7) + down.repeat(slot.row()) }

test "the list has every warning of the edited colors, in order, under any preview" (
  seed: u32,
  slot: Slot,
  preview: Vision,
) {
  set_time_limit(120s)
  start = colorful_palette(seed)
  colors = with_hue_raised(start, slot)
  expected = plain_ranking(colors)

  // All 153 pairs would fit.
  frame = frame_after("v".repeat(Int(preview)) + keys_to(slot) + "H", (120, 200), start)
  (_, title_row) = locate(frame, "Warnings, worst first ({expected.size})")
  rows = cells(frame)[title_row + 1..]
  for at, scores in expected {
    expect words_from(frame, 1, title_row + 1 + at) == scores.warning_line()
    expect rows[at][1].style.background
      == paint.terminal_color(preview.sees(colors.get(scores.first)))
    expect rows[at][3].style.background
      == paint.terminal_color(preview.sees(colors.get(scores.second)))
    expect rows[at][6].style.dim == scores.is_meant(colors)
  }

  expect words_from(frame, 1, title_row + 1 + expected.size) == ""
}

test "n brings any warning into view on a small screen, with each vision's score" (
  seed: u32,
  choice: u8,
  preview: Vision,
) {
  set_time_limit(120s)
  colors = colorful_palette(seed)
  expected = plain_ranking(colors)
  if expected.is_empty() { return }

  scores = expected[choice % expected.size]
  typed = "v".repeat(Int(preview)) + "n".repeat(choice % expected.size + 1)
  frame = frame_after(typed, start: colors)

  // The name of a simulation is highlighted too, above the list.
  highlighted = ui.highlighted_text(frame)
  expect highlighted.lines()[min(Int(preview), 1)].starts_with("{scores.names()} ")
  expect frame.text().contains("{scores.first.label} | {scores.second.label}")

  (border, top) = locate(frame, "│typical")
  sample = if scores.first is :background { " Text" } else { "" }
  for at, score in scores.values {
    mark = if scores.fails_at(score) { " !" } else { "" }
    expect words_from(frame, border + 1, top + at)
      == "{Vision.all[at].label}{sample} {scores.text(score)}{mark}"
  }
}

test "the swatches and the tuner give the real colors' numbers, under any preview" (
  seed: u32,
  chosen: Slot,
  preview: Vision,
) {
  set_time_limit(120s)
  start = colorful_palette(seed)
  colors = with_hue_raised(start, chosen)

  // At this width, each swatch has 10 columns.
  frame = frame_after("v".repeat(Int(preview)) + keys_to(chosen) + "H", (92, 24), start)
  grid = cells(frame)
  for slot in Slot.all {
    (column, row) = (2 + 10 * slot.column(), 3 + 2 * slot.row())
    expect grid[row][column].style.background
      == paint.terminal_color(preview.sees(colors.get(slot)))
    if slot is :background { continue }

    scores = Scores(colors, :background, slot)
    caption = grid[row + 1][column..column + 9].map(cell => "{cell.char}").join("")
    mark = if scores.troubled() > 0 { " !" } else { "" }
    expect caption.trim() == "{scores.text(scores.values[0]).trim_suffix(":1")}{mark}"
  }

  text = Scores(colors, :background, if chosen is :background { :foreground } else { chosen })
  expect frame.text().contains("contrast   {text.text(text.values[0])} ")
  expect frame.text().contains(" {chosen.name} {colors.get(chosen).hex()} ")
}

test "at any width, just the colors and the visions that have trouble are marked" (
  seed: u32,
  extra_columns: u8,
) {
  set_time_limit(120s)
  colors = colorful_palette(seed)
  columns = 40 + extra_columns % 48
  frame = frame_after("", (columns, 24), colors)
  grid = cells(frame)
  for slot in Slot.all[1..] {
    // Between the borders, the swatches share the width evenly.
    left = 1 + (columns - 2) * slot.column() / 9
    end = 1 + (columns - 2) * (slot.column() + 1) / 9
    is_marked = grid[4 + 2 * slot.row()][left..end].any(cell => cell.char == '!')
    expect is_marked == (Scores(colors, :background, slot).troubled() > 0)
  }

  red = Scores(colors, :background, :red)
  (border, top) = locate(frame, "│typical")
  for at, score in red.values {
    expect words_from(frame, border + 1, top + at).ends_with("!") == red.fails_at(score)
  }
}

test "an edit's price counts both ways, and names the new warnings in order, as far as they fit" (
  seed: u32,
  slot: Slot,
  extra_columns: u8,
) {
  set_time_limit(120s)
  start = colorful_palette(seed)
  before = plain_ranking(start).map(scores => scores.names())
  after = plain_ranking(with_hue_raised(start, slot)).map(scores => scores.names())
  columns = 40 + extra_columns % 48
  for (keys, earlier, later) in [("H", before, after), ("Hu", after, before)] {
    cleared = earlier.count(name => not later.has(name))
    raised = later.filter(name => not earlier.has(name))
    counts = "{cleared.with_noun("warning", "warnings")} cleared, {raised.size} new"
    message = message_after(keys_to(slot) + keys, columns, start)
    if raised.is_empty() {
      expect message == if cleared == 0 { "" } else { "{counts}." }
      continue
    }

    wordings = List.filled_by(raised.size + 1, named => {
      "{counts}: " + (raised[..named] + ["…"]).first_items(raised.size).join(", ")
    })

    expect wordings.last_where(wording => wording.char_count() < columns) == message
  }
}

test "a palette that's clear to everyone gets no warning, until a nudge spoils it" {
  start = clear_palette()
  screen = frame_after("n", start: start).text()
  expect screen.contains("Every pair is clear") and screen.contains("There are no warnings.")
  expect not screen.contains("!")
  expect not frame_after("lll", start: start).text().contains("Every pair is clear")
}
