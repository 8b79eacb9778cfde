import sim
import system { FakeDisk }
import tasks
import ./palette { Slot }
import ./rgb { Rgb }

with Fs, Disk, FileInfo, FileControl = FakeDisk.new()

const original = "# Dusk\nred = #cc3333\n"

fn with_red(color: u32) -> Palette {
  var palette = Palette.starter()
  palette.colors[Int(Slot.red)] = Rgb(color)
  palette
}

fn on_disk() -> Palette { PaletteFile.open("dusk").document.palette() }

fn opened() -> PaletteFile {
  io.save("dusk", original)
  PaletteFile.open("dusk")
}

test "each save opens again as the same colors" (first: Palette, second: Palette) {
  var file = opened()
  for palette in [first, second, first] {
    file.save(palette, overwrites: false)
    expect on_disk() == palette
  }
}

test "a file that has appeared since it was opened isn't overwritten unasked" {
  var file = PaletteFile.open("dusk")
  io.save("dusk", original)
  expect file.save(with_red(1), overwrites: false) fails ChangedElsewhere {}
  expect io.read_text("dusk") == original
}

test "a file that has been removed is written again" {
  var file = opened()
  io.remove("dusk")
  file.save(with_red(1), overwrites: false)
  expect on_disk() == with_red(1)
}

test "if two editors save at once, one succeeds and the other is told" {
  file = opened()
  saved = simulate(only: [], () => tasks.map_index(2, editor => {
    var own = copy file
    own.save(with_red(u32(editor)), overwrites: false) catch ChangedElsewhere(_) { return false }
    true
  }))

  expect saved[0] != saved[1]
  expect on_disk() == with_red(if saved[0] { 0 } else { 1 })
}

test "whatever fails during a save, the file is the old one or the new one" {
  var file = opened(), is_saved = true
  simulate(() => file.save(with_red(1), overwrites: false) catch _ { is_saved = false })
  expect on_disk() == with_red(1) or (not is_saved and io.read_text("dusk") == original)
}

test "a power cut during a save leaves the old file or the new one" {
  var file = opened(), is_saved = true
  Disk.power_loss_after = each(0..12)
  file.save(with_red(1), overwrites: false) catch _ { is_saved = false }
  Disk.restart(each(0..10))
  expect on_disk() == with_red(1) or (not is_saved and io.read_text("dusk") == original)
}
