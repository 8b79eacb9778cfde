// The order in which n and p select the warnings.
import extra/term_ui as ui
import ./app { Action, App }
import ./pair { Pair }
import ./palette { Palette, Slot }
import ./plain_warnings { Scores }
import ./samples { colorful_palette }
import ./screens { frame_after, screen_after }

test "the list scrolls to every warning, and wraps" {
  for presses in 1..=21 {
    frame = frame_after("n".repeat(presses))
    expect frame.text().contains("({presses} of 21)") and not ui.highlighted_text(frame).is_blank()
  }

  expect screen_after("n".repeat(22)).contains("(1 of 21)")
  expect screen_after("p").contains("(21 of 21)")
  expect screen_after("\t\t\x1b[Z").contains("(1 of 21)")
}

test "N selects the previous warning, as p does" {
  screen = screen_after("nnnN")
  expect screen.contains("red | green") and screen.contains("(2 of 21)")
}

test "a pair stays side by side while it's mended, and then n goes on from where it was" {
  mend = "nnx" + "L".repeat(10)
  screen = screen_after(mend)
  expect screen.contains("red | green") and not screen.contains("red/green")
  expect screen_after("nnx").contains("green #6fa04a")
    and screen_after("nnxx").contains("red #e0605a")
  expect screen_after(mend + "n").contains("(2 of ") and screen_after(mend + "p").contains("(1 of ")
}

test "once the selected warning is mended, n and p go on from the place that it would have" {
  set_time_limit(120s)
  (typed, next, previous): (Text, Str, Str) = each(
    ("nnnnm1", "blue/magenta", "br.blue/br.magenta"),
    ("nnnnnm1", "yellow/br.green", "white/br.cyan"),
    ("n".repeat(9) + "M", "red on bg", "blue/magenta"),
    ("n".repeat(15) + "m1", "blue/cyan", "cyan/white"),
    ("nm1", "red/green", "foreground/br.white"),
  )

  expect ui.highlighted_text(frame_after(typed + "n")).starts_with("{next} ")
  expect ui.highlighted_text(frame_after(typed + "p")).starts_with("{previous} ")
}

// Returns the pair that's `step` places from the selected one, which was selected in `earlier`. If
// it's no longer warned, it's put back in the list as it was then.
fn plain_neighbor(colors: Palette, selected: Pair, earlier: Palette, step: Int) -> Pair {
  var rows = List<(Scores, Bool)>()
  for at, first in Slot.all {
    for second in Slot.all[at + 1..] {
      scores = Scores(colors, first, second)
      if scores.troubled() > 0 {
        rows.push((scores, scores.is_meant(colors)))
      } else if scores.pair() == selected {
        rows.push((Scores(earlier, first, second), scores.is_meant(earlier)))
      }
    }
  }

  rows.sort_by(((scores, is_meant)) => (is_meant, scores.share_of_passing()))
  row = rows.find_where(((scores, _)) => scores.pair() == selected) else panic("it's in the list")
  rows[(row + step).floor_mod(rows.size)].0.pair()
}

type Start = starter | colorful(seed: u32) | few_colors(choices: [u8; 18])

fn Start.palette(self) -> Palette {
  match self {
    :starter => Palette.starter()
    :colorful(seed) => colorful_palette(seed)
    // Many of these pairs tie.
    :few_colors(choices) => {
      var colors = Palette.starter()
      for at, choice in choices {
        colors.colors[at] = Palette.starter().colors[(at + choice) % 6]
      }

      colors
    }
  }
}

// Turning over a pair's other color can make the background light, which changes what's dimmed.
type Change = nothing | mend | lighten(steps: u8) | darken(steps: u8) | turn_over | undo

fn Change.actions(self) -> List<Action> {
  match self {
    :nothing => []
    :mend => [:offer_mends, :take_offer(1)]
    :lighten(steps) => List.filled(1 + steps % 8, Action.raise(:lightness))
    :darken(steps) => List.filled(1 + steps % 8, Action.lower(:lightness))
    :turn_over => [:switch_sides] + List.filled(25, Action.raise(:lightness))
    :undo => [:undo]
  }
}

fn check_steps(start: Palette, presses: Int, turns: [(Change, Bool)]) {
  var app = App.new(start, "dusk.txt"), earlier = start
  if app.warnings().is_empty() { return }
  for _ in 0..presses { _ = app.apply(:next_warning) }
  for (change, is_forward) in turns {
    selected = app.compared()
    for action in change.actions() { _ = app.apply(action) }
    _ = app.apply(if is_forward { :next_warning } else { :previous_warning })
    expect app.compared()
      == plain_neighbor(app.palette(), selected, earlier, if is_forward { 1 } else { -1 })
    if app.warnings().any(warning => warning.pair == app.compared()) { earlier = app.palette() }
  }
}

test "whatever is edited in between, n and p never pass over a warning" (
  start: Start,
  presses: u8,
  turns: [(Change, Bool); 3],
) {
  set_time_limit(120s)
  check_steps(start.palette(), 1 + presses % 32, turns)
}

test "n and p pass over no warning after any of the starter's warnings is cleared" {
  set_time_limit(120s)
  change = each(Change.mend, Change.turn_over)
  check_steps(Palette.starter(), each(1..=21), [(change, each(true, false))])
}
