// Compares the warnings and the numbers on the screen with a plain model, which shares only the
// color formulas and `is_often_meant` with the editor.
import extra/term_ui as ui
import extra/tui { Frame }
import ./app { Action, App }
import ./contrast
import ./difference
import ./hsl { Hsl }
import ./pair { Pair }
import ./palette { Palette, Slot }
import ./panels/paint
import ./samples { clear_palette, colorful_palette }
import ./screens { cells, down, frame_after, locate, message_after, right }
import ./vision { Vision }

// Has a score for each vision, in order.
type Scores { first: Slot, second: Slot, values: List<Int> }

fn Scores.new(colors: Palette, first: Slot, second: Slot) -> Scores {
  values = Vision.all.map(vision => {
    (one, other) = (vision.sees(colors.get(first)), vision.sees(colors.get(second)))
    if first is :background {
      Int(contrast.ratio(one, other))
    } else {
      difference.between(one, other)
    }
  })

  Scores { first, second, values }
}

fn Scores.fails_at(self, score: Int) -> Bool {
  score < if @first is :background { 450 } else { 100 }
}

fn Scores.troubled(self) -> Int { @values.count(score => @fails_at(score)) }
fn Scores.worst(self) -> Int { @values.min() else panic("there are six") }

fn Scores.text(self, score: Int) -> Text {
  if @first is :background {
    "{(F64(score) / 100.0).to_fixed(2)}:1"
  } else {
    "ΔE {(F64(score) / 10.0).to_fixed(1)}"
  }
}

fn Scores.share_of_passing(self) -> F64 {
  if @first is :background { F64(@worst() - 100) / 350.0 } else { F64(@worst()) / 100.0 }
}

fn Scores.is_meant(self, colors: Palette) -> Bool { @pair().is_often_meant(colors) }

fn Scores.names(self) -> Text {
  if @first is :background { "{@second.label} on bg" } else { "{@first.label}/{@second.label}" }
}

fn Scores.warning_line(self) -> Text {
  problem = if @first is :background { "too faint" } else { "look alike" }
  "{@names()} {problem} {@verdict()}"
}

// Returns the worst score, and who has it.
fn Scores.verdict(self) -> Text {
  worst = Vision.all[@values.find(@worst()) else panic("it's one of them")].label
  readers = match @troubled() {
    1 => "{worst}"
    6 => "everyone"
    else => "{worst} +{@troubled() - 1}"
  }

  "{@text(@worst())} {readers}"
}

fn Scores.pair(self) -> Pair { Pair { first: @first, second: @second } }

fn plain_ranking(colors: Palette) -> List<Scores> {
  var found = List<Scores>()
  for at, first in Slot.all {
    for second in Slot.all[at + 1..] { found.push(Scores(colors, first, second)) }
  }

  found.retain(scores => scores.troubled() > 0)
  found.sorted_by(scores => (scores.is_meant(colors), scores.share_of_passing()))
}

// Returns the words from this cell to the panel's border, with single spaces between them.
fn words_from(frame: Frame, column: Int, row: Int) -> Text {
  var line = ""
  for char in frame.text().lines()[row].char_list()[column..] {
    if char == '│' { break }
    line.push_char(char)
  }

  line.words().list().join(" ")
}

// Returns the keys that choose this slot when the editor opens.
fn keys_to(slot: Slot) -> Text { right.repeat(slot.column() + 7) + down.repeat(slot.row()) }

fn with_hue_raised(start: Palette, slot: Slot) -> Palette {
  start.with_color(slot, Hsl.from_rgb(start.get(slot)).nudged(:hue, 500).to_rgb())
}

test "the list has every warning of the edited colors, in order, under any preview" (
  seed: u32,
  slot: Slot,
  preview: Vision,
) {
  set_time_limit(120s)
  start = colorful_palette(seed)
  colors = with_hue_raised(start, slot)
  expected = plain_ranking(colors)

  // All 153 pairs would fit.
  frame = frame_after("v".repeat(Int(preview)) + keys_to(slot) + "H", (120, 200), start)
  (_, title_row) = locate(frame, "Warnings, worst first ({expected.size})")
  rows = cells(frame)[title_row + 1..]
  for at, scores in expected {
    expect words_from(frame, 1, title_row + 1 + at) == scores.warning_line()
    expect rows[at][1].style.background
      == paint.terminal_color(preview.sees(colors.get(scores.first)))
    expect rows[at][3].style.background
      == paint.terminal_color(preview.sees(colors.get(scores.second)))
    expect rows[at][6].style.dim == scores.is_meant(colors)
  }

  expect words_from(frame, 1, title_row + 1 + expected.size) == ""
}

test "n brings any warning into view on a small screen, with each vision's score" (
  seed: u32,
  choice: u8,
  preview: Vision,
) {
  set_time_limit(120s)
  colors = colorful_palette(seed)
  expected = plain_ranking(colors)
  if expected.is_empty() { return }

  scores = expected[choice % expected.size]
  typed = "v".repeat(Int(preview)) + "n".repeat(choice % expected.size + 1)
  frame = frame_after(typed, start: colors)

  // The name of a simulation is highlighted too, above the list.
  highlighted = ui.highlighted_text(frame)
  expect highlighted.lines()[min(Int(preview), 1)].starts_with("{scores.names()} ")
  expect frame.text().contains("{scores.first.label} | {scores.second.label}")

  (border, top) = locate(frame, "│typical")
  sample = if scores.first is :background { " Text" } else { "" }
  for at, score in scores.values {
    mark = if scores.fails_at(score) { " !" } else { "" }
    expect words_from(frame, border + 1, top + at)
      == "{Vision.all[at].label}{sample} {scores.text(score)}{mark}"
  }
}

test "a screen of any height counts the warnings, and names the selected one" (
  seed: u32,
  choice: u8,
  preview: Vision,
  extra_columns: u8,
  name_size: u8,
) {
  set_time_limit(120s)
  start = colorful_palette(seed)
  colors = with_hue_raised(start, :red)
  expected = plain_ranking(colors)
  if expected.is_empty() { return }

  // This is room for the longest pair, score and vision.
  columns = 48 + extra_columns % 48
  row = choice % min(expected.size, 4)
  typed = "H" + "v".repeat(Int(preview)) + "n".repeat(row + 1)
  for rows in [2, 3 + choice % 14, 17, 18, 19 + choice % 30] {
    frame = frame_after(typed, (columns, rows), start, "d".repeat(1 + name_size))
    lines = frame.text().lines()
    if rows < 18 {
      expect lines[0].starts_with(" (edited)")
      expect lines[0].contains(" {expected.size.with_noun("warning", "warnings")} ")
      expect lines[rows - 1].starts_with(" {expected[row].names()} {expected[row].verdict()}. ")
    } else {
      expect not lines[0].contains("warning")

      // The narrowest of these lists has room for 11 letters of a name.
      expect ui.highlighted_text(frame).contains(expected[row].names().first_bytes(11))
    }
  }
}

test "a short screen's count is right for one warning, and for none" {
  clear = clear_palette()
  twins = clear.with_color(:red, clear.get(:green))
  (start, count) = each((clear, " 0 warnings "), (twins, " 1 warning "))
  expect frame_after("", (80, 14), start).text().lines()[0].contains(count)
}

// Returns the pair that's `step` places from the selected one, which was selected in `earlier`. If
// it's no longer warned, it's put back in the list as it was then.
fn plain_neighbor(colors: Palette, selected: Pair, earlier: Palette, step: Int) -> Pair {
  var rows = List<(Scores, Bool)>()
  for at, first in Slot.all {
    for second in Slot.all[at + 1..] {
      scores = Scores(colors, first, second)
      if scores.troubled() > 0 {
        rows.push((scores, scores.is_meant(colors)))
      } else if scores.pair() == selected {
        rows.push((Scores(earlier, first, second), scores.is_meant(earlier)))
      }
    }
  }

  rows.sort_by(((scores, is_meant)) => (is_meant, scores.share_of_passing()))
  row = rows.find_where(((scores, _)) => scores.pair() == selected) else panic("it's in the list")
  rows[(row + step).floor_mod(rows.size)].0.pair()
}

type Start = starter | colorful(seed: u32) | few_colors(choices: [u8; 18])

fn Start.palette(self) -> Palette {
  match self {
    :starter => Palette.starter()
    :colorful(seed) => colorful_palette(seed)
    // Many of these pairs tie.
    :few_colors(choices) => {
      var colors = Palette.starter()
      for at, choice in choices {
        colors.colors[at] = Palette.starter().colors[(at + choice) % 6]
      }

      colors
    }
  }
}

// Turning over a pair's other color can make the background light, which changes what's dimmed.
type Change = nothing | mend | lighten(steps: u8) | darken(steps: u8) | turn_over | undo

fn Change.actions(self) -> List<Action> {
  match self {
    :nothing => []
    :mend => [:offer_mends, :take_offer(1)]
    :lighten(steps) => List.filled(1 + steps % 8, Action.raise(:lightness))
    :darken(steps) => List.filled(1 + steps % 8, Action.lower(:lightness))
    :turn_over => [:switch_sides] + List.filled(25, Action.raise(:lightness))
    :undo => [:undo]
  }
}

fn check_steps(start: Palette, presses: Int, turns: [(Change, Bool)]) {
  var app = App.new(start, "dusk.txt"), earlier = start
  if app.warnings().is_empty() { return }
  for _ in 0..presses { _ = app.apply(:next_warning) }
  for (change, is_forward) in turns {
    selected = app.compared()
    for action in change.actions() { _ = app.apply(action) }
    _ = app.apply(if is_forward { :next_warning } else { :previous_warning })
    expect app.compared()
      == plain_neighbor(app.palette(), selected, earlier, if is_forward { 1 } else { -1 })
    if app.warnings().any(warning => warning.pair == app.compared()) { earlier = app.palette() }
  }
}

test "whatever is edited in between, n and p never pass over a warning" (
  start: Start,
  presses: u8,
  turns: [(Change, Bool); 3],
) {
  set_time_limit(120s)
  check_steps(start.palette(), 1 + presses % 32, turns)
}

test "n and p pass over no warning after any of the starter's warnings is cleared" {
  set_time_limit(120s)
  change = each(Change.mend, Change.turn_over)
  check_steps(Palette.starter(), each(1..=21), [(change, each(true, false))])
}

test "the swatches and the tuner give the real colors' numbers, under any preview" (
  seed: u32,
  chosen: Slot,
  preview: Vision,
) {
  set_time_limit(120s)
  start = colorful_palette(seed)
  colors = with_hue_raised(start, chosen)

  // At this width, each swatch has 10 columns.
  frame = frame_after("v".repeat(Int(preview)) + keys_to(chosen) + "H", (92, 24), start)
  grid = cells(frame)
  for slot in Slot.all {
    (column, row) = (2 + 10 * slot.column(), 3 + 2 * slot.row())
    expect grid[row][column].style.background
      == paint.terminal_color(preview.sees(colors.get(slot)))
    if slot is :background { continue }

    scores = Scores(colors, :background, slot)
    caption = grid[row + 1][column..column + 9].map(cell => "{cell.char}").join("")
    mark = if scores.troubled() > 0 { " !" } else { "" }
    expect caption.trim() == "{scores.text(scores.values[0]).trim_suffix(":1")}{mark}"
  }

  text = Scores(colors, :background, if chosen is :background { :foreground } else { chosen })
  expect frame.text().contains("contrast   {text.text(text.values[0])} ")
  expect frame.text().contains(" {chosen.name} {colors.get(chosen).hex()} ")
}

test "at any width, just the colors and the visions that have trouble are marked" (
  seed: u32,
  extra_columns: u8,
) {
  set_time_limit(120s)
  colors = colorful_palette(seed)
  columns = 40 + extra_columns % 48
  frame = frame_after("", (columns, 24), colors)
  grid = cells(frame)
  for slot in Slot.all[1..] {
    // Between the borders, the swatches share the width evenly.
    left = 1 + (columns - 2) * slot.column() / 9
    end = 1 + (columns - 2) * (slot.column() + 1) / 9
    is_marked = grid[4 + 2 * slot.row()][left..end].any(cell => cell.char == '!')
    expect is_marked == (Scores(colors, :background, slot).troubled() > 0)
  }

  red = Scores(colors, :background, :red)
  (border, top) = locate(frame, "│typical")
  for at, score in red.values {
    expect words_from(frame, border + 1, top + at).ends_with("!") == red.fails_at(score)
  }
}

test "an edit's price counts both ways, and names the new warnings in order, as far as they fit" (
  seed: u32,
  slot: Slot,
  extra_columns: u8,
) {
  set_time_limit(120s)
  start = colorful_palette(seed)
  before = plain_ranking(start).map(scores => scores.names())
  after = plain_ranking(with_hue_raised(start, slot)).map(scores => scores.names())
  columns = 40 + extra_columns % 48
  for (keys, earlier, later) in [("H", before, after), ("Hu", after, before)] {
    cleared = earlier.count(name => not later.has(name))
    raised = later.filter(name => not earlier.has(name))
    counts = "{cleared.with_noun("warning", "warnings")} cleared, {raised.size} new"
    message = message_after(keys_to(slot) + keys, columns, start)
    if raised.is_empty() {
      expect message == if cleared == 0 { "" } else { "{counts}." }
      continue
    }

    wordings = List.filled_by(raised.size + 1, named => {
      "{counts}: " + (raised[..named] + ["…"]).first_items(raised.size).join(", ")
    })

    expect wordings.last_where(wording => wording.char_count() < columns) == message
  }
}

test "a palette that's clear to everyone gets no warning, until a nudge spoils it" {
  start = clear_palette()
  screen = frame_after("n", start: start).text()
  expect screen.contains("Every pair is clear") and screen.contains("There are no warnings.")
  expect not screen.contains("!")
  expect not frame_after("lll", start: start).text().contains("Every pair is clear")
}
