// Holds back Ctrl-C and requests to terminate, while there's something to finish or remove first.
// At any other time they end the program at once, whatever it's working on or waiting for.
//
// `sockets.until_signal` would start a task. With one running, a file isn't sent to the disk until
// it's synced, which makes a large save up to a quarter slower.
import sockets { Signals }
import tasks

// Holds back signals until it's dropped, and then ends the program by any that came meanwhile.
pub unique type Hold { level: Int? } cleanup release(level)

// A second Ctrl-C still ends the program at once.
pub fn hold_signals() -> Hold { Hold { level: catch_signals(forever) } }

// For work that has nothing to finish or remove.
pub fn no_hold() -> Hold { Hold { level: none } }

// Whether a signal is waiting. Long work has to ask, and give up.
pub fn Hold.has_signal(self) -> Bool {
  @level is some(level) and Signals.received(level, 0) is :ok(_)
}

// Runs `f`, which may have to wait. A signal that's held back ends it once the grace is over.
pub inline fn Hold.finish_within(take self, grace: Duration, f: fn()) {
  _limit = if @level is none { no_hold() } else { Hold { level: catch_signals(grace) } }
  f()
}

fn catch_signals(grace: Duration) -> Int? {
  :held(level, _) = Signals.catch([:int, :term, :hup], false, grace.ms()) else return none
  level
}

fn release(held: Int?) {
  level = held else return
  signal = Signals.release(level, false) else return
  Signals.exit_with_signal(signal)
  tasks.quit(signal.exit_code())
}
