import file_details
import system { FakeDisk }
import tasks

with Fs, Disk, FileInfo, FileControl = FakeDisk.new()

const ours = "red = #cc3333\n"

test "a copy takes the number after the highest" {
  (suffixes, next) = each(
    ([], ""),
    ([""], "2"),
    (["2"], "3"),
    (["", "2", "7"], "8"),
    (["9", "10"], "11"),
    (["9223372036854775807"], "9223372036854775808"),
    (["0", "1", "07", "+7", "-7", "7.bak", "7 ", "_old", ".unsaved"], ""),
  )

  for suffix in suffixes { Fs.files["themes/dusk.unsaved{suffix}"] = [] }
  for other in ["dusk.unsaved50", "themes/old_dusk.unsaved50"] { Fs.files[other] = [] }
  expect Copies.beside("themes/dusk").add(ours) == "themes/dusk.unsaved{next}"
  expect Fs.files["themes/dusk.unsaved{next}"] == ours.bytes
  expect Copies.beside("themes/dusk").latest() == "dusk.unsaved{next}"
  expect Copies.beside("themes/dus").latest() is none
}

test "a copy replaces nothing, even if the folder can't be listed" (taken: [Bool; 4]) {
  io.make_folders("themes")
  for at, suffix in ["", "2", "3", "4"] {
    if taken[at] { Fs.files["themes/dusk.unsaved{suffix}"] = [] }
  }

  before = copy Fs.files
  file_details.chmod("themes", each(0o755, 0o333))
  name = Copies.beside("themes/dusk").add(ours)
  expect not before.has(name) and Fs.files[name] == ours.bytes
  expect before.all((path, bytes) => Fs.files[path] == bytes)
}

test "a copy doesn't go through a link, or into a folder, that has its name" {
  file_details.make_symlink("elsewhere", "dusk.unsaved")
  io.make_folders("dusk.unsaved2")
  expect Copies.beside("dusk").add(ours) == "dusk.unsaved3" and not io.exists("elsewhere")
}

test "editors that are closed together each get a copy of their own" {
  names = simulate(only: [], () => {
    tasks.map_index(3, editor => Copies.beside("dusk").add("# Editor {editor}\n"))
  })

  expect io.list_names(".") == ["dusk.unsaved", "dusk.unsaved2", "dusk.unsaved3"]
  for editor, name in names { expect io.read_text("./{name}") == "# Editor {editor}\n" }
}

test "a power cut leaves a whole copy or none" {
  var is_written = true
  Disk.power_loss_after = each(0..12)
  _ = Copies.beside("dusk").add(ours) catch _ { is_written = false }
  Disk.restart(each(0..10))
  expect if io.exists("dusk.unsaved") {
    io.read_text("dusk.unsaved") == ours
  } else {
    not is_written
  }
}
