// Signals that reach the real main.
import io
import unix { SignalKind }
import ./rig { play, run_with }
import ./samples { starter_file }

with rig

test "after SIGTERM, the terminal is put back and the edits are printed" {
  _ = play([:keys("l"), :signal(:term)])
  expect Terminal.mode is :normal and Signals.exit_signal == :term
  expect Stdout.out.ends_with("red = #de5851\n")
}

test "every signal that can be caught, and would end the editor, leaves a rescue copy" {
  set_time_limit(120s)
  io.save("dusk.txt", starter_file())
  signal = each(SignalKind.all.filter(kind => kind.can_be_received))
  _ = play([:keys("l"), :signal(signal), :keys("qy")])

  // These resize, suspend or resume a program, or do nothing to it.
  if signal is :winch | :tstp | :cont | :chld | :urg {
    expect Signals.exit_signal is none and not io.exists("dusk.txt.unsaved")
  } else {
    expect Signals.exit_signal == signal and Terminal.mode is :normal
    expect io.read_text("dusk.txt.unsaved") == starter_file(red: 0xde5851)
  }
}

test "the editor runs on a system that lacks one of the signals that it would catch" {
  Signals.open_queue.answer_next(none)
  expect run_with("lwq") == 0
}
