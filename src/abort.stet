// Lets the command ask whether the engineer has aborted it. `sockets.until_signal` cancels it too,
// but only once a task has woken to the signal, and other work can run before that.
import sockets { Signals }
import tasks
import unix { SignalKind }

pub const signals: [SignalKind] = [:int, :term, :hup]
pub const grace = 10s  // from the signal until the program is killed

pub port Abort {
  // Waits this long at most. Even with 0s, it finds a signal as soon as that's been sent.
  wait(time: Duration) within forever -> came | quiet
}

pub fn has_come() -> Bool {
  match Abort.wait(0s) {
    :came => true
    :quiet => false
    :timed_out | :canceled | :malformed => tasks.is_canceled()
  }
}

// With no level, the signals couldn't be caught, and end the program at once.
pub type Watch { level: Int? }

pub fn Watch.new() -> Watch {
  match Signals.catch(signals, false, grace.ms()) {
    :held(level, _) => Watch { level }
    :failed(_) => Watch { level: none }
  }
}

// Stops watching, and returns the signal if one came.
pub fn Watch.end(self) -> SignalKind? { Signals.release(try @level, false) }

pub Watch is Abort {
  fn wait(self, time: Duration) -> Abort.wait {
    level = @level else return if tasks.sleep(time) is :woke { :quiet } else { :canceled }
    match Signals.received(level, time.ms()) {
      :ok(_) => :came
      :quiet => :quiet
      :timed_out | :canceled | :malformed => :canceled
    }
  }
}
