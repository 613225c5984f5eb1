// Lets the command ask whether the engineer has aborted it. `sockets.until_signal` cancels it too,
// but only once a task has woken to the signal, and other work can run before that.
import sockets { Signals }
import tasks
import unix { SignalKind }

pub const signals: [SignalKind] = [:int, :term, :hup]

// What follows a signal:
// - Up to 3 s: the run may sit out a wait that the controller asked for, to get a shot's result.
// - Up to 5 s: it counts that shot and disarms the gun. NOTES.md promises these two times.
// - Up to 10 s: it can still save a reset and print why it stopped. Then it's killed.

// Stet allows this long for all `as_cleanup` calls together, so changing it here changes nothing
// but `grace`.
const cleanup_time = 5s

// The end of `cleanup_time` is kept for the disarm, which leaves the 3 s. It's enough for a turn at
// the lowest rate, and a save.
pub const time_to_disarm = 2s

// A print that nobody reads can use up all of `cleanup_time`, and a reset has to be saved after it.
pub const grace = cleanup_time + 5s

pub port Abort {
  // Waits this long at most. Even with 0s, it finds a signal as soon as that's been sent.
  wait(time: Duration) within forever -> came | quiet
}

pub fn has_come() -> Bool {
  match Abort.wait(0s) {
    :came => true
    :quiet => false
    :timed_out | :canceled | :malformed => tasks.is_canceled()
  }
}

// `handle` is what `Signals.catch` returned. With none, the signals couldn't be caught, and end the
// program at once.
pub type Watch { handle: Int? }

pub fn Watch.new() -> Watch {
  match Signals.catch(signals, false, grace.ms()) {
    :held(handle, _) => Watch { handle }
    :failed(_) => Watch { handle: none }
  }
}

// Stops watching, and returns the signal if one came.
pub fn Watch.end(self) -> SignalKind? { Signals.release(try @handle, false) }

pub Watch is Abort {
  fn wait(self, time: Duration) -> Abort.wait {
    handle = @handle else return if tasks.sleep(time) is :woke { :quiet } else { :canceled }
    match Signals.received(handle, time.ms()) {
      :ok(_) => :came
      :quiet => :quiet
      :timed_out | :canceled | :malformed => :canceled
    }
  }
}
