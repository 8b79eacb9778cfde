// The file that's being edited.
import io
import ./document { Document }
import ./palette { Palette }

// `text` is what the file held when it was last read or saved, or none if it didn't exist.
pub type PaletteFile { path: Path, pub readonly text: Text?, pub readonly document: Document }

pub data ChangedElsewhere {}

pub fn PaletteFile.open(path: Path) -> PaletteFile {
  text = io.read_text(path) catch io.Error { reason: :missing, .. } {
    return PaletteFile { path, text: none, document: Document.parse("") }
  }

  PaletteFile { path, text, document: Document.parse(text) }
}

// Replaces the file in one step. Unless `overwrites` is set, it fails if that would lose what
// someone else has written there.
pub fn PaletteFile.save(edit self, palette: Palette, overwrites: Bool) {
  claim never uses files except [io.update]
  claim before io.update(path, _, _, _) { path == old @path }
  claim if succeeds {
    io.update returned _ and @text == (old @document).text_with(palette)
  }

  claim if fails { identical(self, old self) }

  text = @document.text_with(palette)
  io.update(@path, current => {
    // Unasked, it replaces only what it last read or wrote there, or the very same text.
    claim succeeds
      == (overwrites
        or current is none
        or current == text.bytes
        or (@text is some(known) and current == known.bytes))

    claim if succeeds { result == text.bytes }

    if not overwrites and current is some(bytes) and not @last_held(bytes) and bytes != text.bytes {
      fail ChangedElsewhere {}
    }

    copy text.bytes
  })

  @text = text
}

fn PaletteFile.last_held(self, bytes: [u8]) -> Bool { @text is some(text) and text.bytes == bytes }
