// Which signals the editor catches, so that it can rescue its colors before they end it.
import unix { SignalKind }

// How long the program has to finish after a signal such as SIGTERM. Putting the screen back waits
// for a terminal that has stalled, so any limit could end the program before its edits are rescued.
pub const time_to_stop = forever

// The screen catches the four usual requests to stop. This returns the other signals that would
// end the program on the spot, and that can be caught here.
pub fn others() -> List<SignalKind> {
  SignalKind.all.filter(signal => {
    signal is not :term | :int | :hup | :quit
      and signal is not :winch | :tstp | :cont | :chld | :urg
      and can_catch(signal)
  })
}

// A Mac lacks some of Linux's signals, and `receive_signals` panics if it can't catch one.
fn can_catch(signal: SignalKind) -> Bool {
  if not signal.can_be_received { return false }
  level = Signals.open_queue([signal]) else return false
  _ = Signals.release(level, failed: false)
  true
}
