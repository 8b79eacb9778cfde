// The file that's being edited.
import file_details
import io
import ./document { Document }
import ./palette { Palette, Slot }

pub type PaletteFile {
  path: Path,
  // What the file held when it was last read or saved, or none if it didn't exist.
  pub readonly text: Text?,
  // The texts of the saves that have failed since then. Any of them may have reached the file.
  attempts: List<Text> = [],
  pub readonly document: Document,
  pub readonly has_saved: Bool = false,
}

pub data ChangedElsewhere {}

// How long a save or an export waits for another editor's to finish. No key works in the meantime.
pub const wait_for_turn = 3s

pub fn PaletteFile.open(path: Path) -> PaletteFile {
  claim never uses files except [files.read]
  claim if succeeds { not result.has_saved }

  text = io.read_text(path) catch io.Error { reason: :missing, .. } {
    check_folder(path)
    return PaletteFile { path, text: none, document: Document.parse("") }
  }

  PaletteFile { path, text, document: Document.parse(text) }
}

// Fails if a new file at `path` would have no folder to go in.
pub fn check_folder(path: Path) {
  // A save follows a link, so it's the folder at the other end that counts.
  target = file_details.resolve_link(path) catch io.Error { reason: :denied, .. } {
    // That's what a link into a missing folder gives, and it wouldn't tell the user what to mend.
    leads_to = file_details.link_target(path).utf8_lossy()
    fail io.Error { path: "{path} -> {leads_to}", reason: :missing }
  }

  names_a_folder = target.name() is none or target.display().ends_with("/")
  folder = if names_a_folder { target } else { target.parent() else "." }
  if io.stat(folder) is none { fail io.error(folder, :missing) }
}

pub fn without_folder(path: Str) -> Text {
  (before, after) = path.cut_last('/')
  after else before
}

// Replaces the file in one step. Unless `overwrites` is set, it fails if that would lose what
// someone else has written there.
pub fn PaletteFile.save(edit self, palette: Palette, overwrites: Bool) {
  claim never uses files except [io.update]
  claim before io.update(path, _, _, _) { path == old @path }
  claim if succeeds {
    io.update returned _
      and @text == (old @document).text_with(palette)
      and @attempts.is_empty()
      and @has_saved
  }

  // A failure never passes someone else's text off as its own.
  claim if fails {
    identical(self, PaletteFile { ..old self, attempts: @attempts })
      and every attempt in @attempts {
        (old @attempts).has(attempt) or attempt == @document.text_with(palette)
      }
  }

  text = @document.text_with(palette)
  io.update(@path, wait: wait_for_turn, current => {
    // Unasked, it replaces only what it last read or wrote there, what it has tried to write since,
    // or the very same text.
    claim succeeds
      == (overwrites
        or current is none
        or current == text.bytes
        or (@text is some(known) and current == known.bytes)
        or any attempt in @attempts { current == attempt.bytes })

    claim if succeeds { result == text.bytes }

    if not overwrites and current is some(bytes) and not @is_own(bytes) and bytes != text.bytes {
      fail ChangedElsewhere {}
    }

    copy text.bytes
  }) catch io.Error(error) {
    @attempts.push_unique(text)
    fail error
  }

  @text = text
  @attempts.clear()
  @has_saved = true
}

// Returns the colors of `palette` that the file wouldn't open with now. A file that's missing or
// can't be opened has none of them.
pub fn PaletteFile.lacks(self, palette: Palette) -> List<Slot> {
  claim never uses files except [files.read]
  claim every slot: Slot {
    result.has(slot)
      != any PaletteFile.read_colors returned some(current) {
        current.get(slot) == palette.get(slot)
      }
  }

  // A signal that has canceled a save would otherwise make a sound file look unreadable.
  current = as_cleanup(() => @read_colors())
  Slot.all.filter(slot => current?.get(slot) != palette.get(slot))
}

fn PaletteFile.read_colors(self) -> Palette? {
  // Reading a named pipe again would wait for a writer.
  is_file = (io.stat(@path)?.kind == :file) catch _ { false }
  if not is_file { return none }
  Document.parse(io.read_text(@path)).palette() catch _ { none }
}

fn PaletteFile.is_own(self, bytes: [u8]) -> Bool {
  (@text is some(text) and text.bytes == bytes) or @attempts.any(attempt => attempt.bytes == bytes)
}
