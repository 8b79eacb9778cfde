import file_details
import system { FakeDisk }
import tasks
import ./samples { with_red }

with Fs, Disk, FileInfo, FileControl = FakeDisk.new()

const original = "# Dusk\nred = #cc3333\n"

fn on_disk() -> Palette { PaletteFile.open("dusk").document.palette() }

fn opened() -> PaletteFile {
  io.save("dusk", original)
  PaletteFile.open("dusk")
}

test "each save opens again as the same colors" (first: Palette, second: Palette) {
  var file = opened()
  for palette in [first, second, first] {
    file.save(palette, overwrites: false)
    expect on_disk() == palette
  }
}

// Makes a folder, a file, and links that lead to what's there and to what isn't.
fn make_places() {
  io.make_folders("themes/dark")
  io.save("plain", original)
  file_details.make_symlink("themes", "to_themes")
  file_details.make_symlink("thems", "to_thems")
  file_details.make_symlink("dark/dusk", "themes/good_link")
  file_details.make_symlink("drak/dusk", "themes/bad_link")
  file_details.make_symlink("themes/bad_link", "bad_link")
}

test "a new file opens just if it could be saved there, and opening it makes nothing" {
  set_time_limit(120s)
  make_places()
  folder: Path = each(
    ".",
    "themes",
    "thems",
    "themes/dark",
    "themes/drak",
    "thems/dark",
    "themes/..",
    "thems/..",
    "plain",
    "to_themes",
    "to_thems",
  )

  name: system.Setting = each("dusk", "good_link", "bad_link", "dusk/", ".", "..")
  path: Path = "{folder}/{name}"
  changes = Fs.changes_tried
  var opens = true, saves = true
  _ = PaletteFile.open(path) catch io.Error(_) { opens = false }
  expect Fs.changes_tried == changes

  io.save(path, original) catch _ { saves = false }
  expect opens == saves
}

test "a file that has appeared since it was opened isn't overwritten unasked" {
  var file = PaletteFile.open("dusk")
  io.save("dusk", original)
  expect file.save(with_red(1), overwrites: false) fails ChangedElsewhere {}
  expect io.read_text("dusk") == original
}

test "a file that has been removed is written again" {
  var file = opened()
  io.remove("dusk")
  file.save(with_red(1), overwrites: false)
  expect on_disk() == with_red(1)
}

test "the file lacks just the colors that it wouldn't open with" (first: Palette, second: Palette) {
  file = opened()
  io.save("dusk", Document.parse("").text_with(first))
  expect file.lacks(first).is_empty()
  expect file.lacks(second) == Slot.all.filter(slot => first.get(slot) != second.get(slot))
}

type Loss = removed | damaged | not_text | unreadable | folder | pipe

test "a file that's missing or can't be opened lacks every color, even the starter's" {
  file = opened()
  loss = each(Loss.all)
  if loss is :removed | :folder | :pipe { io.remove("dusk") }
  match loss {
    :removed => {}
    :damaged => io.save("dusk", original + "green\n")
    :not_text => io.save("dusk", concat([original, "# ", [0xff]]))
    :unreadable => file_details.chmod("dusk", 0o200)
    :folder => io.make_folders("dusk")
    :pipe => file_details.make_pipe("dusk", 0o600)
  }

  expect file.lacks(with_red(0xcc3333)) == Slot.all
}

test "if two editors save at once, one succeeds and the other is told" {
  file = opened()
  saved = simulate(only: [], () => tasks.map_index(2, editor => {
    var own = copy file
    own.save(with_red(u32(editor)), overwrites: false) catch ChangedElsewhere(_) { return false }
    true
  }))

  expect saved[0] != saved[1]
  expect on_disk() == with_red(if saved[0] { 0 } else { 1 })
}

test "whatever fails during a save, the file is the old one or the new one" {
  var file = opened(), is_saved = true
  simulate(() => file.save(with_red(1), overwrites: false) catch _ { is_saved = false })
  expect on_disk() == with_red(1) or (not is_saved and io.read_text("dusk") == original)
}

// The disk lets this many changes through, and then fails one. A whole save makes six.
type GoodChanges = Int where 0 <= it <= 6
type Turn = save | faulty_save(GoodChanges) | edit_elsewhere | restore_original

test "whatever has failed before, a save is refused just when the file is someone else's" (
  turns: [(Turn, u8); 8],
) {
  theirs = "# Theirs\n"
  var file = opened(), has_saved = false
  for (turn, shade) in turns {
    match turn {
      :edit_elsewhere => io.save("dusk", theirs)
      :restore_original => io.save("dusk", original)
      else => {
        before = io.read_text("dusk")
        is_theirs = before == theirs or (before == original and has_saved)
        if turn is :faulty_save(good_changes) { Fs.failing_changes = [good_changes] }
        outcome = outcome_of_save(edit file, with_red(shade % 4))
        Fs.failing_changes = []

        if turn is :save { expect outcome is not :failed }
        if outcome is not :failed { expect (outcome is :refused) == is_theirs }
        if is_theirs { expect io.read_text("dusk") == before }
        if outcome is :saved {
          expect on_disk() == with_red(shade % 4)
          has_saved = true
        }
      }
    }
  }
}

test "however several saves in a row fail, the next one succeeds" {
  var file = opened()
  for color in 1..=2 {
    Fs.failing_changes = [each(0..=6)]
    expect outcome_of_save(edit file, with_red(u32(color))) is not :refused
  }

  Fs.failing_changes = []
  expect outcome_of_save(edit file, with_red(3)) is :saved and on_disk() == with_red(3)
}

type Outcome = saved | refused | failed

fn outcome_of_save(edit file: PaletteFile, palette: Palette) -> Outcome {
  file.save(palette, overwrites: false) catch e {
    return match e {
      ChangedElsewhere(_) => :refused
      io.Error(_) => :failed
    }
  }

  :saved
}

test "a power cut during a save leaves the old file or the new one" {
  var file = opened(), is_saved = true
  Disk.power_loss_after = each(0..12)
  file.save(with_red(1), overwrites: false) catch _ { is_saved = false }
  Disk.restart(each(0..10))
  expect on_disk() == with_red(1) or (not is_saved and io.read_text("dusk") == original)
}
