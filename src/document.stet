// A palette file's text. Each line is blank, a comment that starts with #, or a color such as
// `red = #cc3333`, which a comment may follow. All of it is kept, so that saving changes only the
// colors that were edited.
import ./palette { Palette, Slot }
import ./rgb { Rgb }

pub type Document { lines: List<Line> }

// A line's text includes its line break.
type Line = other(Text) | entry(Entry)
type Entry { slot: Slot, color: Rgb, before: Text, spelling: Text, after: Text }

pub table Problem | message: LogLine {
  not_an_entry    | "expected a line such as red = #cc3333"
  unknown_name    | "expected background, foreground, or a name such as red or bright_red"
  bad_color       | "expected a color of six hex digits, such as #cc3333"
  repeated        | "an earlier line already gave this color"
}

pub data BadLine { number: Int, problem: Problem }

const byte_order_mark = "\u{feff}"

pub fn Document.parse(text: Str) -> Document {
  var document = Document { lines: [] }, number = 0, rest = text
  while not rest.is_empty() {
    end = if rest.find('\n') is some(at) { at + 1 } else { rest.size }
    number += 1
    line = parse_line(rest[..end]) catch problem { fail BadLine { number, problem } }
    if line is :entry(entry) and document.color_of(entry.slot) is not none {
      fail BadLine { number, problem: :repeated }
    }

    document.lines.push(line)
    rest = rest[end..]
  }

  document
}

fn parse_line(line: Str) -> Line {
  content = line.trim_prefix(byte_order_mark).trim()
  if content.is_empty() or content.starts_with("#") { return :other(line) }

  (name, some(_)) = content.cut('=') else fail Problem.not_an_entry
  slot = Slot.from_name(name.trim()) else fail Problem.unknown_name
  (_, some(value)) = line.cut('=') else panic("the line has an =")
  from_color = value.trim_start()
  spelling = from_color.words().first() else fail Problem.bad_color
  color = Rgb.from_hex(spelling) else fail Problem.bad_color
  after = from_color[spelling.size..]
  if not (after.is_blank() or after.trim_start().starts_with("#")) { fail Problem.not_an_entry }

  :entry(Entry { slot, color, before: line[..line.size - from_color.size], spelling, after })
}

fn Document.color_of(self, slot: Slot) -> Rgb? {
  for line in @lines {
    if line is :entry(entry) and entry.slot == slot { return entry.color }
  }

  none
}

// Returns the slots that the text doesn't give.
pub fn Document.missing(self) -> List<Slot> { Slot.all.filter(slot => @color_of(slot) is none) }

// A color that's missing is the starter's.
pub fn Document.palette(self) -> Palette {
  var palette = Palette.starter()
  for line in @lines {
    if line is :entry(entry) { palette.colors[Int(entry.slot)] = entry.color }
  }

  palette
}

// Returns the text with this palette's colors in it. Those that were missing go at the end.
pub fn Document.text_with(self, palette: Palette) -> Text {
  var text = ""
  for line in @lines {
    match line {
      :other(content) => text.add(content)
      :entry(entry) => {
        color = palette.get(entry.slot)
        text.add(entry.before)
        if color == entry.color { text.add(entry.spelling) } else { text.add(color.hex()) }
        text.add(entry.after)
      }
    }
  }

  line_break = if text.contains("\r\n") { "\r\n" } else { "\n" }
  for slot in @missing() {
    if not (text.is_empty() or text.ends_with("\n")) { text.add(line_break) }
    text.add(entry_text(palette, slot) + line_break)
  }

  text
}

pub fn entry_text(palette: Palette, slot: Slot) -> Text {
  "{slot.name} = {palette.get(slot).hex()}"
}
