// The real main on a terminal with fewer colors, or on none.
import io
import ./document { Document }
import ./main as program
import ./rig { run_with, saved, seen_after }
import ./samples { dusk }

with rig

// Returns what a terminal with this variable shows after a few keys.
fn screen_with(name: Str, value: Str, keys: Str = "nnvl") -> Text {
  Env.vars = Map.of_pairs([("TERM", "xterm")])
  Env.vars[name] = value
  seen_after(keys).screen
}

test "a terminal with fewer colors says so, and shows the same numbers" {
  (name, value, notice) = each(
    ("TERM", "xterm-256color", "this terminal has 256"),
    ("TERM", "xterm", "this terminal has 16"),
    ("NO_COLOR", "1", "Colors are off"),
  )

  exact = screen_with("COLORTERM", "truecolor")
  limited = screen_with(name, value)
  expect exact.contains("4.46:1") and exact.contains("ΔE 0.8") and not exact.contains("terminal")
  expect limited.lines()[1].contains(notice)
  expect limited.lines()[2..] == exact.lines()[2..]
}

test "a terminal with fewer colors gets the same offers" {
  exact = screen_with("COLORTERM", "truecolor", "nnm")
  limited = screen_with("TERM", each("xterm-256color", "xterm"), "nnm")
  expect exact.contains("green #7cbf35") and limited.lines()[1].contains("Approximate")
  expect limited.lines()[2..] == exact.lines()[2..]
}

test "what's saved is the same on a terminal with fewer colors" {
  Env.vars = Map.of_pairs([("TERM", each("xterm-256color", "xterm"))])
  io.save("dusk.txt", dusk)
  expect run_with("lwq") == 0
  expect Document.parse(saved()).palette() == Document.parse("red = #f50000").palette()
}

test "the editor reports an error if there's no terminal" {
  Terminal.attached = false
  expect program.main() == 1 and Log.lines.any(line => line.contains("can't use the terminal"))
}
