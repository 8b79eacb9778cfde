// Runs the real main on a fake terminal of 80 by 24, where it opens dusk.txt. Time is simulated, so
// waiting takes no time.
import io
import tasks
import unix { SignalKind }
import extra/tui
import ./main as program

with rig

pub type Step =
  | keys(Text)
  | signal(SignalKind)
  // Something else gives dusk.txt this text, or removes it.
  | change_elsewhere(Text?)
  | remove_folder(Path)
  | repair_disk
  | wait(Duration)

pub const close_terminal = Step.signal(:hup)

// This closes any dialog, and quits without saving.
pub const give_up = Step.keys("\rqy")

fn Step.duration(self) -> Duration {
  if self is :wait(duration) { duration } else { 1s }
}

// What there is to see at one moment. `is_open` says whether the editor has the terminal.
pub data Seen { screen: Text, is_open: Bool, files: Map<Text, List<u8>> }

pub fn Seen.message(self) -> Str { @screen.lines()[22].trim() }
pub fn Seen.file(self, name: Str) -> Text? { @files.get(name)?.utf8_lossy() }

// `after` has what was seen after each step.
pub data Run { exit_code: u8, opening: Seen, after: List<Seen> }

// Takes the first step 1 s after the editor starts, and then one each second, unless it's a wait.
// The steps have to end the editor.
pub fn play(steps: [Step]) -> Run {
  // If a key were lost, the program would rightly keep running.
  run_as_written()

  // The fakes only deliver what was scheduled before the editor began to wait.
  var time = 1s
  for step in steps {
    if step is :keys(keys) { Stdin.after(time, keys) }
    if step is :signal(signal) { Signals.after(time, signal) }
    time += step.duration()
  }

  start = Stdout.out.size
  (exit_code, (opening, after)) = tasks.all(() => program.main(), () => watch(steps, start))
  Run { exit_code, opening, after }
}

// Takes the steps that change the disk, and looks half a second before each next one.
fn watch(steps: [Step], start: Size) -> (Seen, List<Seen>) {
  _ = tasks.sleep(500ms)
  opening = look(start)
  after = steps.map(step => {
    _ = tasks.sleep(500ms)
    match step {
      :change_elsewhere(some(text)) => io.save("dusk.txt", text)
      :change_elsewhere(none) => io.remove("dusk.txt")
      :remove_folder(folder) => io.remove_tree(folder)
      :repair_disk => Fs.syncs_before_failure = none
      :keys(_) | :signal(_) | :wait(_) => {}
    }

    _ = tasks.sleep(step.duration() - 500ms)
    look(start)
  })

  (opening, after)
}

// The screen has what was drawn from byte `start` on, so an earlier run leaves nothing on it.
fn look(start: Size) -> Seen {
  var pane = tui.Pane.new(80, 24, 0)
  _ = pane.push(Stdout.out[start..])
  Seen { screen: pane.frame(0).text(), is_open: Terminal.mode is not :normal, files: Fs.files }
}

// Returns the exit code after these keys, which have to end the editor.
pub fn run_with(keys: Str) -> u8 { play([:keys(keys)]).exit_code }

// Types each group of keys, looks after each, and then quits without saving.
pub fn seen_after_each(groups: [Str]) -> List<Seen> {
  run = play(groups.map(keys => Step.keys(keys)) + [give_up])
  expect run.exit_code == 0
  run.after[..groups.size]
}

pub fn seen_after(keys: Str) -> Seen { seen_after_each([keys])[0] }

pub fn saved() -> Text { io.read_text("dusk.txt") }

// Acts as another editor that takes this long over a save, which changes nothing.
pub fn stall_a_save(delay: Duration) {
  io.update("dusk.txt", current => {
    _ = tasks.sleep(delay)
    copy (current else [])
  })
}
