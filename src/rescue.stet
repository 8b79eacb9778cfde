// Rescue copies, which keep the colors of an editor that was cut short. They're beside the palette
// and are named after it: dusk.txt.unsaved, dusk.txt.unsaved2 and so on.
import big { Nat }
import io
import system { Setting }
import ./palette_file

// `first` is the first copy's path as the user would write it, and `first_name` is its last part.
pub type Copies { folder: Path, first: Text, first_name: Text }

// A copy's number comes from a name that anyone may have written, so it can be of any size.
const one = Nat.from_u64(1)

pub fn Copies.beside(palette: Setting) -> Copies {
  first: Setting = "{palette}.unsaved"
  Copies {
    folder: "{first.parent_folder()}",
    first: first.path_text(),
    first_name: palette_file.without_folder(first.path_text()),
  }
}

// Returns the name of the copy with the highest number, without its folder.
pub fn Copies.latest(self) -> Text? {
  claim never uses files except [files.read]

  number = @highest_number()
  if number.is_zero() { none } else { @first_name + digits_of(number) }
}

// Writes the next copy, and returns its path.
pub fn Copies.add(self, text: Str) -> Text {
  // It never replaces or removes a file.
  claim never uses files except [files.read, io.save_new]
  claim before io.save_new(_, data, _) { data == text.bytes }
  claim if succeeds { io.save_new returned _ }

  var number = @highest_number()
  loop {
    number = number.add(one)
    digits = digits_of(number)
    path: Path = "{@folder}/{@first_name}{digits}"

    // Another editor may be taking this name, as when a window closes with several open.
    io.save_new(path, text, wait: 0s) catch io.Error { reason: :exists | :busy, .. } { continue }
    return @first + digits
  }
}

// Returns zero if there are no copies.
fn Copies.highest_number(self) -> Nat {
  // A folder that can't be listed may still be written, and `add` skips the names that are taken.
  names = io.list_names(@folder) catch _ { return Nat.zero() }
  var highest = Nat.zero()
  for number in names.filter_map(name => @number_of(name)) {
    if number.compare(highest) > 0 { highest = number }
  }

  highest
}

fn digits_of(number: Nat) -> Text {
  if number == one { "" } else { number.decimal() }
}

// Only a name that `add` could have given is a copy's.
fn Copies.number_of(self, name: Str) -> Nat? {
  digits = try name.strip_prefix(@first_name)
  if digits.is_empty() { return one }
  if digits == "1" or digits.starts_with("0") { return none }
  Nat.parse_decimal(digits)
}
