// The engineer's abort, which cancels the command.
//
// The cancel only comes once a task has woken to the signal, and other work can run before that. So
// unlike `sockets.until_signal`, this also lets that work ask for the signal itself.
import sockets { Signals }
import tasks

pub port Abort {
  // Waits this long at most. Even with 0s, it finds a signal as soon as that's been sent.
  wait(time: Duration) within forever -> came | quiet
}

pub fn has_come() -> Bool {
  match Abort.wait(0s) {
    :came => true
    :quiet => false
    :timed_out | :canceled | :malformed => tasks.is_canceled()
  }
}

// With no level, the signals couldn't be caught, and end the program at once.
pub type Watch { level: Int? }

const grace = 10s  // from the signal until the program is killed

pub fn Watch.new() -> Watch {
  match Signals.catch([:int, :term, :hup], false, grace.ms()) {
    :held(level, _) => Watch { level }
    :failed(_) => Watch { level: none }
  }
}

// Runs the command, and cancels it at an abort. The program then ends by that signal.
pub fn Watch.over<R: Any>(self, command: fn() -> R) -> R {
  outcome = tasks.cancel_when(command, () => while @wait(forever) is :quiet {})
  if @level is some(level) and Signals.release(level, false) is some(signal) {
    Signals.exit_with_signal(signal)
  }

  outcome
}

pub Watch is Abort {
  fn wait(self, time: Duration) -> Abort.wait {
    level = @level else return if tasks.sleep(time) is :woke { :quiet } else { :canceled }
    match Signals.received(level, time.ms()) {
      :ok(_) => :came
      :quiet => :quiet
      :timed_out | :canceled | :malformed => :canceled
    }
  }
}
