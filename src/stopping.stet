// Holds back Ctrl-C and requests to terminate, while there's something to finish or remove first.
// At any other time they end the program at once, whatever it's working on or waiting for.
//
// `sockets.until_signal` would start a task. With one running, a file isn't sent to the disk until
// it's synced, which makes a large save up to a quarter slower.
import sockets { Signals }
import tasks

// Signals are being held back, unless it has no level.
pub type Hold { level: Int? }

pub const no_hold = Hold { level: none }

// Whether a signal is waiting. Long work has to ask, and give up.
pub fn Hold.has_signal(self) -> Bool {
  @level is some(level) and Signals.received(level, 0) is :ok(_)
}

// Runs `f`, and then ends the program by any signal that came meanwhile. It's ended sooner if `f`
// is still running once the grace is over, or by a second Ctrl-C.
pub inline fn hold_signals<R: Owned, E>(grace: Duration, f: fn(Hold) -> R fails E) -> R fails E {
  hold = begin(grace)
  result = f(hold) catch failure {
    end(hold)
    fail failure
  }

  end(hold)
  result
}

fn begin(grace: Duration) -> Hold {
  :held(level, _) = Signals.catch([:int, :term, :hup], false, grace.ms()) else return no_hold
  Hold { level }
}

fn end(hold: Hold) {
  level = hold.level else return
  signal = Signals.release(level, false) else return
  Signals.exit_with_signal(signal)
  tasks.quit(signal.exit_code())
}
