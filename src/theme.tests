import sim
import system { FakeDisk }
import tasks
import ./rgb { Rgb }
import ./samples { with_red }

with Fs, Disk, FileInfo, FileControl = FakeDisk.new()

const starter = Palette.starter()
const dusk = "red = #cc3333\n"
const old_theme = "color1 #ff0000\n"

fn export_from(name: Setting) -> Text { Theme.beside(name).export(starter) }

// Returns the color that kitty means by this name.
fn slot_named(name: Str) -> Slot? {
  digits = name.strip_prefix("color") else return Slot.from_name(name)
  number = try digits.parse_digits(10)
  hue = ["black", "red", "green", "yellow", "blue", "magenta", "cyan", "white"][number % 8]
  Slot.from_name(if number < 8 { "{hue}" } else { "bright_{hue}" })
}

test "a theme reads back as just the 18 colors that were last exported" (
  first: Palette,
  second: Palette,
) {
  for palette in [first, second] {
    _ = Theme.beside("dusk.txt").export(palette)
    lines = io.read_text("dusk.conf").lines()
    var given = Set<Slot>()
    for line in lines {
      (name, some(code)) = line.cut(' ') else panic("a line has no color")
      slot = slot_named(name) else panic("kitty has no such name")
      expect Rgb.from_hex(code) == palette.get(slot) and code == code.lower_ascii()
      given.add(slot)
    }

    expect lines.size == 18 and given.size == 18
  }
}

test ".conf takes the place of the last extension" {
  (opened, folder, name): (Setting, Str, Str) = each(
    ("dusk.txt", "", "dusk.conf"),
    ("dusk.v2.txt", "", "dusk.v2.conf"),
    ("dusk", "", "dusk.conf"),
    ("dusk.", "", "dusk.conf"),
    (".dusk", "", ".dusk.conf"),
    (".dusk.txt", "", ".dusk.conf"),
    ("..dusk", "", "..conf"),
    (".conf", "", ".conf.conf"),
    ("dusk.txt.unsaved", "", "dusk.txt.conf"),
    ("my.themes/dusk", "my.themes/", "dusk.conf"),
    ("my.themes/.dusk", "my.themes/", ".dusk.conf"),
    ("./my.themes/../après midi.txt", "", "après midi.conf"),
  )

  io.make_folders("my.themes")
  expect export_from(opened) == name and Fs.files.keys() == ["{folder}{name}"]
}

test "a theme that's a link is followed and kept, even if it leads to nothing yet" {
  io.make_folders("kitty")
  if each(true, false) { io.save("kitty/current.conf", old_theme) }
  file_details.make_symlink("kitty/current.conf", "dusk.conf")
  expect export_from("dusk.txt") == "dusk.conf"
  expect file_details.link_target("dusk.conf") == "kitty/current.conf".bytes
  expect io.read_text("kitty/current.conf") == text_of(starter)
}

test "a link into a missing folder is reported as missing, and no folder is made" {
  file_details.make_symlink("kitty/current.conf", "dusk.conf")
  expect export_from("dusk.txt") fails io.Error { reason: :missing, .. }
  expect io.list_names(".") == ["dusk.conf"]
}

test "a palette that's a link has its theme beside the link" {
  io.make_folders("themes")
  if each(true, false) { io.save("themes/dusk.conf", dusk) }
  before = io.stat("themes/dusk.conf")
  file_details.make_symlink("themes/dusk.conf", "dusk.txt")
  expect export_from("dusk.txt") == "dusk.conf" and io.read_text("dusk.conf") == text_of(starter)
  expect io.stat("themes/dusk.conf") == before
}

test "a theme never takes the palette's place, even if that's yet to be saved" {
  (opened, links): (Setting, List<(Path, Path)>) = each(
    ("dusk.conf", []),
    ("themes/dusk.conf", []),
    ("dusk.txt", [("dusk.conf", "dusk.txt")]),
    ("dusk.txt", [("dusk.txt", "dusk.conf")]),
    ("dusk.txt", [("dusk.conf", "themes/../dusk.txt")]),
    ("dusk.txt", [("dusk.conf", "themes/next"), ("themes/next", "../dusk.txt")]),
    ("dusk.txt", [("dusk.txt", "themes/both"), ("dusk.conf", "alias/both"), ("alias", "themes")]),
  )

  io.make_folders("themes")
  for (link, target) in links { file_details.make_symlink(target, link) }
  hard_links = each(0..=2)
  if hard_links > 0 { io.save("{opened}", dusk) }
  if hard_links > 1 {
    file_details.make_hard_link(file_details.resolve_link("{opened}"), "backup")
  }

  changes = Fs.changes_tried
  expect export_from(opened) fails WouldReplacePalette {}
  expect Fs.changes_tried == changes
}

test "a theme never takes the palette's place on a disk that ignores case" {
  Fs.ignores_case = true
  if each(true, false) { io.save("dusk.CONF", dusk) }
  expect export_from("dusk.CONF") fails WouldReplacePalette {}
}

test "on a disk that heeds case, a palette in dusk.CONF has a theme of its own" {
  io.save("dusk.CONF", dusk)
  for _ in 0..2 { expect export_from("dusk.CONF") == "dusk.conf" }
  expect io.read_text("dusk.CONF") == dusk
}

test "a hard link to the palette is replaced only if it's empty, and the palette never is" {
  text: Text = each(dusk, "")
  io.save("dusk.txt", text)
  file_details.make_hard_link("dusk.txt", "dusk.conf")
  expect exports() == text.is_empty() and io.read_text("dusk.txt") == text
  expect io.read_text("dusk.conf") == if text.is_empty() { text_of(starter) } else { text }
}

// A line of a plain theme, in pieces.
type Line = blank(has_spaces: Bool) | color(name: u8, spaces: u8, color: Rgb, is_upper: Bool)

fn Line.pieces(self) -> List<Text> {
  match self {
    :blank(has_spaces) => ["", if has_spaces { " \t" } else { "" }, ""]
    :color(name, spaces, color, is_upper) => [
      match name % 18 {
        16 => "background"
        17 => "foreground"
        else => "color{name % 18}"
      },
      " ".repeat(1 + spaces % 4),
      if is_upper { color.hex().upper_ascii() } else { color.hex() },
    ]
  }
}

fn file_of(lines: [(Line, Bool)]) -> Text {
  lines
    .map(((line, has_cr)) => line.pieces().join("") + if has_cr { "\r\n" } else { "\n" })
    .join("")
}

test "any plain theme is replaced" (lines: List<(Line, Bool)>, has_last_break: Bool) {
  text = file_of(lines)
  io.save("dusk.conf", if has_last_break { text } else { text.trim_suffix("\n").trim_suffix("\r") })
  expect exports() and found_by_kitty() == text_of(starter)
}

// Each has something in place of a line's name, its spaces or its color.
const flaws: List<(Int, Text)> = [
  (0, ""),
  (0, "cursor"),
  (0, "red"),
  (0, "color"),
  (0, "color16"),
  (0, "color01"),
  (0, "color+1"),
  (0, "Color1"),
  (0, " color1"),
  (0, "#color1"),
  (0, "# color1"),
  (0, "\u{feff}color1"),
  (0, "selection_background"),
  (1, ""),
  (1, "\t"),
  (1, " \t"),
  (1, " = "),
  (1, "\n"),
  (2, ""),
  (2, "red"),
  (2, "#c33"),
  (2, "cc3333"),
  (2, "#cc333380"),
  (2, "#cc333g"),
  (2, "#+c3333"),
  (2, "#cc3333 "),
  (2, "#cc3333 # mine"),
  (2, "#cc3333\rfont_size 12"),
  (2, "#cc3333\r\r"),
]

fn expect_untouched_by_export(contents: [u8]) {
  io.save("dusk.conf", contents)
  expect not exports() and io.read("dusk.conf") == contents and io.list_names(".") == ["dusk.conf"]
}

test "a file with a line that no plain theme has is left as it was, wherever that line is" (
  before: List<(Line, Bool)>,
  name: u8,
  color: Rgb,
  after: List<(Line, Bool)>,
) {
  for (at, flaw) in flaws {
    var pieces = Line.color(name, 0, color, false).pieces()
    pieces[at] = flaw
    expect_untouched_by_export("{file_of(before)}{pieces.join("")}\n{file_of(after)}")
  }
}

test "a theme with a stray byte anywhere is left as it was" (position: u16, byte: u8) {
  var contents = copy text_of(starter).bytes

  // A space, a line break or a digit could leave it a theme.
  if byte is ' ' | '\r' | '\n' | '0'..='9' { return }
  contents.insert(position % contents.size, byte)
  expect_untouched_by_export(contents)
}

test "a theme that can be written but not read is left as it was" {
  io.save("dusk.conf", old_theme)
  file_details.chmod("dusk.conf", 0o200)
  expect export_from("dusk.txt") fails io.Error { reason: :denied, .. }
  expect Fs.files["dusk.conf"] == old_theme.bytes and io.list_names(".") == ["dusk.conf"]
}

test "a palette that another editor saves under the theme's name during an export isn't lost" {
  if each(true, false) { io.save("dusk.conf", old_theme) }
  _ = simulate(
    only: [],
    () => tasks.all(() => exports(), () => io.update("dusk.conf", _ => copy dusk.bytes)),
  )

  expect io.read_text("dusk.conf") == dusk
}

test "an export waits up to 3 seconds for another editor's, and no longer" {
  (busy, is_exported) = each((2900ms, true), (3100ms, false))
  _ = tasks.all(
    () => io.update("dusk.conf", _ => {
      _ = tasks.sleep(1s + busy)
      copy old_theme.bytes
    }),
    () => {
      _ = tasks.sleep(1s)
      expect exports() == is_exported
    },
  )

  expect found_by_kitty() == if is_exported { text_of(starter) } else { old_theme }
}

// Sets up no theme, an old one or a link to an old one, and returns what kitty would find.
fn any_earlier_theme() -> Text? {
  io.make_folders("kitty")
  if each(true, false) { file_details.make_symlink("kitty/current.conf", "dusk.conf") }
  io.sync(".")
  if each(true, false) { io.save("dusk.conf", old_theme) }
  found_by_kitty()
}

fn found_by_kitty() -> Text? {
  io.read_text("dusk.conf") catch io.Error { reason: :missing, .. } { return none }
}

fn exports() -> Bool {
  _ = export_from("dusk.txt") catch _ { return false }
  true
}

test "whatever fails during an export, the theme is the old one or the new one" {
  before = any_earlier_theme()
  is_exported = simulate(() => exports())
  expect found_by_kitty() == text_of(starter) or (not is_exported and found_by_kitty() == before)
}

test "after a power cut during an export, the theme is the old one or the new one" {
  set_time_limit(120s)
  before = any_earlier_theme()
  Disk.power_loss_after = each(0..12)
  is_exported = exports()
  Disk.restart(each(0..10))
  expect found_by_kitty() == text_of(starter) or (not is_exported and found_by_kitty() == before)
}

test "if the editor is killed during an export, kitty never finds a part, and the next one works" {
  io.save("dusk.conf", old_theme)
  always(
    () => [old_theme, text_of(starter)].any(text => Fs.files["dusk.conf"] == text.bytes),
    () => { _ = simulate(() => sim.with_crashes(() => exports())) },
  )

  expect exports() and found_by_kitty() == text_of(starter) and io.list_names(".") == ["dusk.conf"]
}

test "a disk with room for half a theme is left as it was" {
  _ = any_earlier_theme()
  before = copy Fs.files
  Fs.free_bytes = text_of(starter).size / 2
  expect export_from("dusk.txt") fails io.Error { reason: :full, .. }
  expect Fs.files == before
}

test "while several editors export at once, the theme is always one of theirs or the old one" {
  io.save("dusk.conf", old_theme)
  palettes = List.filled_by(3, editor => with_red(u32(editor)))
  texts = palettes.map(palette => text_of(palette))
  always(
    () => (texts + [old_theme]).any(text => Fs.files["dusk.conf"] == text.bytes),
    () => {
      _ = simulate(
        only: [],
        () => tasks.map_index(3, editor => Theme.beside("dusk.txt").export(palettes[editor])),
      )
    },
  )

  expect texts.has(io.read_text("dusk.conf")) and io.list_names(".") == ["dusk.conf"]
}
