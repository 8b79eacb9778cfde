// Runs the real main through generated sessions, while someone else edits the file and the disk
// fills up, and compares what's left at the end with a plain model.
import io
import tasks
import unix { SignalKind }
import ./document { Document }
import ./draft { Draft }
import ./main as program
import ./mends
import ./pair { Pair }
import ./palette { Palette, Slot }
import ./rgb { Rgb }
import ./rig
import ./screens

with rig

table Step           | keys: Str {
  darken             | "l"
  save               | "w"
  export             | "e"
  quit               | "q"
  yes                | "y"
  left               | screens.left
  undo               | "u"
  redo               | "r"
  preview            | "v"
  offer              | "m"
  first_offer        | "1"
  mend_all           | "M"
  enter              | "\r"
  ctrl_s             | "\x13"
  ctrl_c             | "\x03"
  edit_elsewhere     | ""
  revert_elsewhere   | ""
  recolor_elsewhere  | ""
  damage_elsewhere   | ""
  remove_elsewhere   | ""
  fill_or_clear_disk | ""
}

const changes_elsewhere: List<Step> = [
  :edit_elsewhere,
  :revert_elsewhere,
  :recolor_elsewhere,
  :damage_elsewhere,
  :remove_elsewhere,
]

// What ends the editor, if it's still open after the last step. Where hangups are ignored, as under
// nohup, a closed terminal only ends the input.
type Cut = hangup | terminate | interrupt | end_of_input

table signal_of(cut: Cut) -> SignalKind? {
  :hangup       => :hup
  :terminate    => :term
  :interrupt    => :int
  :end_of_input => none
}

// Every version of the file has the same size, so only its bytes can tell them apart.
fn file_text(revision: Int, colors: Palette) -> Text {
  "# Revision {revision.zero_pad(2)}\n"
    + Slot.all.map(slot => "{slot.name} = {colors.get(slot).hex()}\n").join("")
}

fn theme_text(colors: Palette) -> Text {
  hues: List<Text> = ["black", "red", "green", "yellow", "blue", "magenta", "cyan", "white"]
  names: List<Text> = ["background", "foreground"] + hues + hues.map(hue => "bright_{hue}")
  var text = ""
  for at, name in names {
    slot = Slot.from_name(name) else panic("there's no such color")
    text.add("{if at < 2 { name } else { "color{at - 2}" }} {colors.get(slot).hex()}\n")
  }

  text
}

type Question = quit | overwrite | overwrite_and_quit | offers

// The draft has its own proofs, so the model uses it for the colors.
type Model {
  draft: Draft = Draft.new(Palette.starter()),
  chosen: Slot = :red,
  saved: Palette = Palette.starter(),
  has_saved: Bool = false,
  // The colors that saves have failed to write, since the last that succeeded.
  attempts: List<Palette> = [],
  // The colors that the file lacked when a save failed or asked, since the last that succeeded.
  found_lacking: List<Slot> = [],
  file: Text? = file_text(0, Palette.starter()),
  // What the file opens as, unless it's missing or damaged.
  in_file: Palette? = Palette.starter(),
  theme: Text? = none,
  revisions: Int = 0,
  is_changed_elsewhere: Bool = false,
  is_disk_full: Bool = false,
  question: Question? = none,
  exit_code: u8? = none,
}

fn Model.follow(edit self, step: Step) {
  has_edits = not @edited().is_empty()
  match step {
    :edit_elsewhere => @write_elsewhere(@saved)
    :revert_elsewhere => @write_elsewhere(Palette.starter())
    :recolor_elsewhere => {
      // Red is the first to be changed, and then come colors that may never have been edited.
      slot = Slot.all[(Int(Slot.red) + 5 * @revisions) % Slot.all.size]
      @write_elsewhere(@saved.with_color(slot, Rgb(0x123456)))
    }
    :damage_elsewhere => (@file, @in_file, @is_changed_elsewhere) = ("red = #12\n", none, true)
    :remove_elsewhere => (@file, @in_file, @is_changed_elsewhere) = (none, none, false)
    :fill_or_clear_disk => @is_disk_full = not @is_disk_full
    :ctrl_c if not has_edits or @question == :quit => @exit_code = 130
    else => match (@question.take(), step) {
      (some(:quit), :yes) => @exit_code = 0
      (some(:quit), :save | :ctrl_s) => if @save_or_ask(:overwrite_and_quit) { @exit_code = 0 }
      (some(:overwrite_and_quit), :yes) => if @write() { @exit_code = 0 }
      (some(:overwrite), :yes) => _ = @write()
      (none, :save | :ctrl_s) => _ = @save_or_ask(:overwrite)
      (none, :export) => if not @is_disk_full { @theme = theme_text(@draft.palette) }
      (none, :quit | :ctrl_c) => if has_edits { @question = :quit } else { @exit_code = 0 }
      (none, :darken) => _ = @draft.nudge(@chosen, :lightness, -200)
      (none, :offer) => if not @offers().is_empty() { @question = :offers }
      (some(:offers), :first_offer) => {
        mend = @offers()[0]
        @draft.tune(mend.slot, mend.tuning)
        @chosen = mend.slot
      }
      (none, :mend_all) => _ = mends.take_harmless(edit @draft)
      (none, :left) => @chosen = @chosen.neighbor(:left)
      (none, :undo) => if @draft.undo() is some(:color(slot)) { @chosen = slot }
      (none, :redo) => if @draft.redo() is some(:color(slot)) { @chosen = slot }
      else => {}
    }
  }
}

fn Model.write_elsewhere(edit self, colors: Palette) {
  @revisions += 1
  (@file, @in_file, @is_changed_elsewhere) = (file_text(@revisions, colors), colors, true)
}

// Returns the present colors that the file wouldn't open with.
fn Model.lacking(self) -> List<Slot> {
  Slot.all.filter(slot => @in_file?.get(slot) != @draft.palette.get(slot))
}

fn Model.offers(self) -> List<mends.Mend> {
  second: Slot = if @chosen is :background { :foreground } else { @chosen }
  mends.offers(@draft, Pair { first: :background, second })
}

// Returns whether the colors were saved.
fn Model.save_or_ask(edit self, question: Question) -> Bool {
  if not @is_changed_elsewhere { return @write() }
  @question = question
  @found_lacking += @lacking()
  false
}

fn Model.write(edit self) -> Bool {
  text = file_text(0, @draft.palette)
  if @is_disk_full and text != @file {
    @attempts.push(@draft.palette)
    @found_lacking += @lacking()
    return false
  }

  @attempts.clear()
  @found_lacking.clear()
  (@file, @in_file, @is_changed_elsewhere) = (text, @draft.palette, false)
  (@saved, @has_saved) = (@draft.palette, true)
  true
}

fn Model.edited(self) -> List<Slot> {
  versions = @attempts + [@draft.palette]
  Slot.all.filter(slot => {
    @found_lacking.has(slot) or versions.any(version => version.get(slot) != @saved.get(slot))
  })
}

// Returns the colors that are printed at the end. If the editor is cut short after a save, with
// nothing edited since, they're those that the file no longer has.
fn Model.left_over(self) -> List<Slot> {
  if @exit_code is none and @has_saved and @edited().is_empty() { @lacking() } else { @edited() }
}

fn Model.unsaved_report(self) -> Text {
  edited = @left_over()
  if edited.is_empty() { return "" }
  "# These edits weren't saved:\n"
    + edited.map(slot => "{slot.name} = {@draft.palette.get(slot).hex()}\n").join("")
}

// Returns all that the folder should hold at the end.
fn Model.files(self) -> Map<Text, Text> {
  var files = Map<Text, Text>()
  if @file is some(file) { files["dusk.txt"] = file }
  if @theme is some(theme) { files["dusk.conf"] = theme }
  if @exit_code is none and not @left_over().is_empty() and not @is_disk_full {
    files["dusk.txt.unsaved"] = file_text(0, @draft.palette)
  }

  files
}

// Keeps pace with the keys, and does the other steps, until the model says that the editor has
// ended.
fn keep_pace(steps: [Step]) -> Model {
  var model = Model {}
  for step in steps {
    if model.exit_code is not none { return model }
    model.follow(step)
    if step is :fill_or_clear_disk {
      Fs.free_bytes = if model.is_disk_full { 0 } else { 1_000_000 }
    } else if changes_elsewhere.has(step) {
      if model.file is some(text) {
        Fs.write_file("dusk.txt", text)
      } else {
        io.remove("dusk.txt")
        if model.is_disk_full { Fs.free_bytes = 0 }
      }
    }

    _ = tasks.sleep(1s)
    expect Fs.files.get("dusk.txt")?.utf8_lossy() == model.file
    expect Fs.files.get("dusk.conf")?.utf8_lossy() == model.theme
  }

  model
}

fn opens_as(text: Str, colors: Palette) -> Bool {
  (Document.parse(text).palette() catch _ { return false }) == colors
}

fn check_session(steps: [Step], cut: Cut = :terminate) {
  run_as_written()
  io.save("dusk.txt", file_text(0, Palette.starter()))

  // The fakes only deliver what was scheduled before the editor began to wait. There's a step each
  // second, and then the cut, in case the editor is still open.
  for at, step in steps {
    if not step.keys.is_empty() { Stdin.after(1s * (at + 1), step.keys) }
  }

  end = 1s * (steps.size + 2)
  if signal_of(cut) is some(signal) {
    Signals.after(end, signal)
  } else {
    Stdin.after(end, "")
    Stdin.stays_open = false
  }

  (code, model) = tasks.all(
    () => program.main(),
    () => {
      // This puts each of its turns halfway between two keys.
      _ = tasks.sleep(500ms)
      keep_pace(steps)
    },
  )

  expect code == (model.exit_code else 130)
  expect Signals.exit_signal == if model.exit_code is none { signal_of(cut) } else { none }
  files = Map.of(io.list_names("."), name => (name, io.read_text("./{name}")))
  expect files == model.files()

  // Unless the user ended the editor, the latest colors open from one of the files. Colors that
  // were only looked at aren't the user's to keep.
  is_users = model.has_saved or model.draft.palette != Palette.starter()
  if model.exit_code is none and not model.is_disk_full and is_users {
    expect files.any((_, text) => opens_as(text, model.draft.palette))
  }

  // With no copy, what's printed after the screen has closed is all that's left of the edits.
  printed = Stdout.out.utf8_lossy()
  expect printed.ends_with(model.unsaved_report())
  expect printed.contains("weren't saved") == not model.unsaved_report().is_empty()
}

test "each edit ends up in the file, or is rescued and printed, and the file changes only when asked" (
  steps: [Step; 20],
  cut: Cut,
) {
  set_time_limit(120s)
  check_session([Step.darken] + steps, cut)
}

test "however the editor is cut short, even at a question, the edits are rescued" {
  set_time_limit(120s)
  check_session([:darken, :edit_elsewhere, each(Step.all)], each(Cut.all))
}

test "saved edits that something else has undone are rescued, unless the user quits" {
  set_time_limit(120s)
  check_session([:darken, :save, :revert_elsewhere, each(Step.all)], each(Cut.all))
}

test "after any saves and any change elsewhere, the colors are in the file or in a copy" {
  set_time_limit(120s)
  history: List<Step> = each(
    [],
    [:save],
    [:darken, :save],
    [:darken, :save, :undo, :save],
    [:edit_elsewhere, :save, :yes],
  )

  check_session(history + [each(changes_elsewhere)], :hangup)
}

test "mended colors are saved, undone and rescued like any others" {
  set_time_limit(120s)
  check_session([:offer, :first_offer, each(Step.preview, Step.mend_all), each(Step.all)], :hangup)
}

test "an export changes nothing but the theme, whether or not it succeeds" {
  set_time_limit(120s)
  obstacle = each(Step.edit_elsewhere, Step.fill_or_clear_disk)
  check_session([:export, :darken, obstacle, :export, each(Step.all), :export], :hangup)
}

test "edits to several colors are all printed, the background's too" {
  check_session([:darken, :left, :darken, :left, :darken, :quit, :yes])
}

test "saving on the way out overwrites someone else's changes, and quits, only after a yes" {
  answer = each(Step.all)
  check_session([:darken, :edit_elsewhere, :quit, :save, answer, :quit, :enter])
}

test "a save on the way out that fails or is called off doesn't make a later one quit" {
  answer = each(Step.yes, Step.enter)
  check_session([
    :darken,
    :edit_elsewhere,
    :fill_or_clear_disk,
    :quit,
    :save,
    answer,
    :fill_or_clear_disk,
    :save,
    :yes,
    :darken,
  ])
}

test "every answer to every question, whatever stands in the way of a save" {
  set_time_limit(120s)
  obstacle = each(Step.preview, Step.edit_elsewhere, Step.fill_or_clear_disk)
  request = each(Step.save, Step.ctrl_s, Step.quit, Step.ctrl_c)

  // The last nudge shows whether the editor is still open.
  check_session([:darken, obstacle, request, each(Step.all), :yes, :darken])
}

test "once a save has found that the file lacks a color, quitting asks, whatever was done to it" {
  set_time_limit(120s)
  history: List<Step> = each([], [:darken], [:darken, :save])
  setback: List<Step> = each([:save, :enter], [:fill_or_clear_disk, :save, :yes])
  ending: List<Step> = each([:quit, :yes], [:undo, :ctrl_c, :ctrl_c], [:save, :yes, :quit])
  check_session(history + [each(changes_elsewhere)] + setback + ending)
}

test "after a save fails, quitting asks until one succeeds" {
  retry = each(Step.preview, Step.save)
  check_session([:darken, :fill_or_clear_disk, :save, :undo, :fill_or_clear_disk, retry, :quit])
}
