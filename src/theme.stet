// The palette's theme for the kitty terminal. It's beside the palette and is named after it, so
// dusk.txt has dusk.conf.
import file_details
import io
import system { Setting }
import ./palette { Palette, Slot }
import ./palette_file
import ./rgb { Rgb }

// `path` is none if the palette's name can't be given an extension.
pub type Theme { path: Path?, palette_path: Path }

pub data WouldReplacePalette {}
pub data NotPlain { name: Text }

// These are kitty's color0 to color15.
const numbered: [Slot; 16] = [
  :black,
  :red,
  :green,
  :yellow,
  :blue,
  :magenta,
  :cyan,
  :white,
  :bright_black,
  :bright_red,
  :bright_green,
  :bright_yellow,
  :bright_blue,
  :bright_magenta,
  :bright_cyan,
  :bright_white,
]

// A theme's 18 lines, as kitty's name for each color and its slot.
const entries: List<(Text, Slot)> = [
  ("background", Slot.background),
  ("foreground", Slot.foreground),
] + List.filled_by(numbered.size, number => ("color{number}", numbered[number]))

fn text_of(palette: Palette) -> Text {
  entries.map(((name, slot)) => "{name} {palette.get(slot).hex()}\n").join("")
}

// A plain theme has nothing but colors that an export sets, so replacing it loses nothing else.
fn is_plain(contents: [u8]) -> Bool {
  text = contents.utf8() else return false

  // `lines` would pass over a byte order mark.
  text.replace("\r\n", "\n").split('\n').all(line => is_plain_line(line))
}

fn is_plain_line(line: Str) -> Bool {
  if line.bytes.all(byte => byte is ' ' | '\t') { return true }
  (name, some(rest)) = line.cut(' ') else return false
  entries.any(((known, _)) => known == name) and Rgb.from_hex(rest[rest.skip(0, " ")..]) is not none
}

pub fn Theme.beside(palette: Setting) -> Theme {
  path: Path? = if palette.with_extension("conf") is some(name) { "{name}" } else { none }
  Theme { path, palette_path: "{palette}" }
}

// Replaces the theme in one step, and returns its name without its folder.
pub fn Theme.export(self, palette: Palette) -> Text {
  // Its only write is of the whole theme, by a call that leaves the old file or the new one even
  // after a power cut.
  claim never uses files except [files.read, io.update]
  claim before io.update(path, _, _, _) {
    @path == path and last would_replace(path, @palette_path) returned false
  }

  claim io.update.calls.size <= 1
  claim if succeeds { io.update returned _ }

  path = @path else fail io.error(@palette_path, :invalid)
  if io.stat(path) is none { palette_file.check_folder(path) }
  if would_replace(path, @palette_path) { fail WouldReplacePalette {} }

  name = palette_file.without_folder(path.display())
  io.update(path, wait: palette_file.wait_for_turn, current => {
    claim succeeds == (current is none or (current is some(contents) and is_plain(contents)))
    claim if succeeds { result == text_of(palette).bytes }

    if current is some(contents) and not is_plain(contents) { fail NotPlain { name } }
    text_of(palette).into_bytes()
  })

  name
}

// Returns whether saving to `path` would change what's at `other`. Neither has to exist yet.
fn would_replace(path: Path, other: Path) -> Bool {
  if file_details.metadata(path, follow: true) is some(file) {
    if not io.is_same_file(path, other) { return false }
    if file.links == 1 { return true }
  } else if io.stat(other) is not none {
    return false
  }

  // There's no file yet, or it has several hard links and only one is replaced, so the names
  // decide. A disk may ignore their case.
  (first, second) = (file_details.resolve_link(path), file_details.resolve_link(other))
  (first.name(), second.name()) is (some(first_name), some(second_name))
    and first_name.bytes.equals_no_case_ascii(second_name.bytes)
    and io.is_same_file(first.parent() else ".", second.parent() else ".")
}
