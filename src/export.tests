// Presses e in the real main, on a fake terminal. Names, links and faults are in theme.tests.
import file_details
import io
import tasks
import ./main as program
import ./rig { Seen, seen_after, seen_after_each }
import ./samples { starter_file }
import ./screens

with rig

const starter_theme = """
  background #1b1e24
  foreground #d8dbe0
  color0 #2e333d
  color1 #e0605a
  color2 #6fa04a
  color3 #d9b04c
  color4 #5a8fe0
  color5 #b977c9
  color6 #3fb0ac
  color7 #c4c8cf
  color8 #69707d
  color9 #ff8a80
  color10 #9bd670
  color11 #ffe48a
  color12 #8ab8ff
  color13 #e6a3f0
  color14 #74e0dc
  color15 #ffffff

  """

// Returns the starter's theme, but with these lines.
fn theme_with(changed: [Str]) -> Text {
  starter_theme.lines()
    .map(line => "{changed.first_where(other => other.cut(' ').0 == line.cut(' ').0) else line}\n")
    .join("")
}

fn Seen.theme(self) -> Text? { @file("dusk.conf") }

test "e exports the 18 colors under kitty's names" {
  io.save("dusk.txt", starter_file())
  seen = seen_after("e")
  expect seen.message() == "Exported dusk.conf." and seen.theme() == starter_theme
  expect starter_theme.ends_with("\ncolor15 #ffffff\n")
  expect io.list_names(".") == ["dusk.conf", "dusk.txt"]
}

test "a theme has the present colors, is replaced unasked, and leaves undo and redo alone" {
  io.save("dusk.txt", starter_file())
  seen = seen_after_each(["le", "ue", "r"])
  expect seen[0].theme() == theme_with(["color1 #de5851"])
  expect seen[1].theme() == starter_theme and seen[1].message() == "Exported dusk.conf."
  expect seen[2].theme() == starter_theme and seen[2].screen.contains("red #de5851")
}

test "a theme has M's mends" {
  io.save("dusk.txt", starter_file())
  expect seen_after("Me").theme() == theme_with([
    "color3 #e0b64f",
    "color4 #5a8af5",
    "color7 #c5ccd8",
    "color8 #878787",
    "color9 #fc8d83",
    "color10 #a6dc93",
    "color11 #ffe96b",
    "color12 #94beff",
    "color14 #70eed4",
  ])
}

test "a theme takes nothing from the palette's file but colors" {
  io.save("dusk.txt", "red = #CC3333  # errors\r\n")
  expect seen_after("e").theme() == theme_with(["color1 #cc3333"])
}

test "a theme has the real colors, whatever the preview or the terminal" {
  io.save("dusk.txt", starter_file())
  Env.vars = Map.of_pairs([each(("COLORTERM", "truecolor"), ("TERM", "xterm"), ("NO_COLOR", "1"))])
  expect seen_after("v".repeat(each(0..6)) + "le").theme() == theme_with(["color1 #de5851"])
}

test "a theme doesn't have edits that were typed right behind the e" {
  io.save("dusk.txt", starter_file())
  seen = seen_after("ell")
  expect seen.theme() == starter_theme and not seen.screen.contains("red #e0605a")
}

test "a theme goes beside the name that was opened" {
  io.save("dusk.txt", starter_file())
  (arguments, path, name): (List<Text>, Path, Str) = each(
    (["dusk.v2.txt"], "dusk.v2.conf", "dusk.v2.conf"),
    ([".dusk"], ".dusk.conf", ".dusk.conf"),
    (["my.themes/dusk"], "my.themes/dusk.conf", "dusk.conf"),
    ([], "palette.conf", "palette.conf"),
  )

  Env.arguments = arguments
  io.make_folders("my.themes")
  expect seen_after("e").message() == "Exported {name}."
  expect io.read_text(path) == starter_theme and Fs.files.size == 2
}

test "a theme's name can't send codes to the terminal" {
  io.save("dusk.txt", starter_file())
  Env.arguments = ["dusk\n\x1b]0;title\x07.txt"]
  expect seen_after("e").message().starts_with("Exported dusk")
    and not Stdout.out.contains("\x1b]0;")
}

test "a theme that's a link into kitty's folder is followed and kept" {
  io.save("dusk.txt", starter_file())
  io.make_folders("kitty")
  io.save("kitty/current.conf", "color1 #ff0000\n")
  file_details.make_symlink("kitty/current.conf", "dusk.conf")
  expect seen_after("e").message() == "Exported dusk.conf."
  expect file_details.link_target("dusk.conf") == "kitty/current.conf".bytes
  expect io.read_text("kitty/current.conf") == starter_theme
}

test "a file that isn't a plain theme is left as it was, even through a link" {
  theirs: Text =
    each("font_size 12\n", "red = #cc3333\n", "cursor #ffffff\n", starter_theme + "# mine\n")
  io.save("kitty.txt", starter_file())
  Env.arguments = ["kitty.txt"]
  io.make_folders("kitty")
  if each(true, false) {
    file_details.make_symlink("kitty/current.conf", "kitty.conf")
  }

  io.save("kitty.conf", theirs)
  before = copy Fs.files
  expect seen_after("e").message() == "Not exported: kitty.conf isn't a plain theme"
  expect Fs.files == before
}

test "a plain theme is replaced unasked, and so is an empty file" {
  io.save("dusk.txt", starter_file())
  io.save("dusk.conf", each("color1   #FF0000\r\n\r\n", ""))
  seen = seen_after_each(["e", "le"])
  expect seen.all(look => look.message() == "Exported dusk.conf.")
  expect seen[0].theme() == starter_theme and seen[1].theme() == theme_with(["color1 #de5851"])
}

test "a second export has the same message, but rewrites the theme only if a color has changed" {
  io.save("dusk.dark", starter_file())
  Env.arguments = ["dusk.dark"]
  (keys, is_changed) = each(("e", false), ("le", true))
  (seen, first_written) = tasks.all(
    () => seen_after_each(["e", keys]),
    () => {
      _ = tasks.sleep(1500ms)
      io.stat("dusk.conf")
    },
  )

  expect seen.all(look => look.message() == "Exported dusk.conf.")
  expect (io.stat("dusk.conf") != first_written) == is_changed
}

test "palettes whose names differ only in their extension share a theme" {
  io.save("dusk.dark", starter_file())
  io.save("dusk.light", "red = #cc3333\n")
  Env.arguments = ["dusk.dark"]
  expect seen_after("ee").theme() == starter_theme
  Env.arguments = ["dusk.light"]
  expect seen_after("e").theme() == theme_with(["color1 #cc3333"])
}

test "if a folder has the theme's name, nothing is left behind and the editor carries on" {
  io.save("dusk.txt", starter_file())
  io.make_folders("dusk.conf")
  seen = seen_after_each(["e", "l"])
  expect seen[0].message() == "Not exported: it's a folder"
  expect seen[1].screen.contains("red #de5851") and Fs.files.keys() == ["dusk.txt"]
}

test "a palette that's called dusk.conf isn't replaced by its theme" {
  io.save("dusk.conf", starter_file())
  Env.arguments = ["dusk.conf"]
  expect seen_after("le").message() == "Not exported: it would replace the palette"
  expect io.read_text("dusk.conf") == starter_file()
}

test "an export isn't a save, whether or not it succeeds" {
  io.save("dusk.txt", starter_file())
  is_full = each(true, false)
  if is_full { Fs.free_bytes = 0 }
  seen = seen_after_each(["le", "u", "rq"])
  expect seen[0].message()
    == if is_full { "Not exported: the disk is full" } else { "Exported dusk.conf." }

  expect seen[0].screen.starts_with(" (edited) dusk.txt")
    and seen[1].screen.starts_with(" dusk.txt")
  expect seen[2].screen.contains("You've edited 1 color without saving.")
  expect io.read_text("dusk.txt") == starter_file()
}

test "at the offers, the help or a question, e only goes back" {
  io.save("dusk.txt", starter_file())
  (before, opener) = each(("nn", "m"), ("l", "?"), ("l", "q"))
  seen = seen_after("{before}{opener}e")
  expect seen.theme() is none and io.list_names(".") == ["dusk.txt"]
  expect screens.app_after("{before}{opener}e") == screens.app_after("{before}z")
  expect seen.screen.lines()[2..] == screens.frame_after("{before}z").text().lines()[2..]
  expect seen.screen.lines()[23]
    == " ←↑↓→ color  h s l nudge  v vision  n p warnings  m mend  w save  ? help  q quit"
}

test "if the terminal closes during an export, the theme is whole and the edits are rescued" {
  io.save("dusk.txt", starter_file())
  io.save("dusk.conf", starter_theme)
  Stdin.after(1s, "l")
  Stdin.after(1h, "e")
  Signals.after(1h + 1ms, :hup)

  // In a simulation the disk takes time, so the signal comes while the export waits for it.
  _ = simulate(only: [:slow], () => program.main())
  expect [starter_theme, theme_with(["color1 #de5851"])].has(io.read_text("dusk.conf"))
  expect io.read_text("dusk.txt.unsaved") == starter_file(red: 0xde5851)
  expect io.list_names(".") == ["dusk.conf", "dusk.txt", "dusk.txt.unsaved"]
}
