// When each try of a request may go to the controller. All of them keep to its rate and to the
// waits that it asks for, except that a disarm only obeys a wait that answered a disarm. A client's
// own `max_rate` can't make that exception.
import rate_limit { WindowLimit }
import tasks
import web
import ./abort { Abort }

pub type Lane = disarm | other

// What this command has sent, and until when it was asked to wait.
type Ledger { sent: rate_limit.Window, disarm_due: MonotonicTime?, others_due: MonotonicTime? }

fn Ledger.wait_left(self, lane: Lane, now: MonotonicTime) -> Duration uses nothing {
  due = (if lane is :disarm { @disarm_due } else { @others_due }) else now
  max(due - now, 0s)
}

fn Ledger.hold(edit self, answered: Lane, until: MonotonicTime) {
  @others_due = max(@others_due else until, until)
  if answered is :disarm { @disarm_due = max(@disarm_due else until, until) }
}

fn Ledger.try_turn(
  edit self,
  limit: WindowLimit,
  lane: Lane,
  now: MonotonicTime,
) -> rate_limit.Decision {
  left = @wait_left(lane, now)
  if left > 0s { :wait(left) } else { @sent.try_take(limit, now) }
}

shared port Traffic = Ledger { wait_left, hold, try_turn }
default Traffic = Ledger { sent: rate_limit.Window.new(), disarm_due: none, others_due: none }

// A client's tries go through this, including its retries.
pub data Paced { limit: WindowLimit, lane: Lane }

pub Paced is web.Http {
  fn send(self, url: Url, via: web.Route, request: web.Request) -> web.Http.send {
    claim web.Http.send.calls.size <= 1

    while Traffic.try_turn(@limit, @lane, Clock.monotonic()) is :wait(time) {
      if time >= tasks.deadline_left() { return :ok(:not_sent(:no_turn(:timed_out))) }
      if tasks.sleep(time) is not :woke { return :ok(:not_sent(:no_turn(:by_sibling))) }
    }

    answer = web.Http.send(url, via, request)
    match answer {
      :ok(reply) => if wait_asked(request, reply) is some(time) {
        Traffic.hold(@lane, Clock.monotonic() + time)
      }
      :timed_out | :canceled | :malformed => {}  // The client deals with these.
    }

    answer
  }

  forward send_listed,
    send_public,
    count_try,
    new_call,
    read,
    write,
    finish,
    close,
    socket_headers,
    accept_socket,
    run_socket,
    receive,
    send_message,
    unsent_bytes,
    wait_until_sent,
    close_socket,
    wait_to_retry
}

fn wait_asked(request: web.Request, reply: web.SendResult) -> Duration? {
  asked = if reply is :response(response) { response.retry_after(Clock.now()) } else { none }
  match try reply.status() {
    429 => max(asked else 0s, 1s)
    503 => asked
    500 | 502 | 504 if request.effect is not :once => asked  // Here it only applies to a retry.
    else => none
  }
}

// Makes a call during a cleanup. After an abort, it's given up rather than sit out a wait that
// would use up the time for the disarm that follows.
pub fn leaving_time_to_disarm(call: fn() -> web.SendResult) -> web.SendResult {
  tasks.cancel_when(call, () => {
    while Abort.wait(forever) is :quiet {}

    // One look isn't enough, and nothing wakes this task when the answer changes. The call may be
    // told to wait only after the abort, and the cleanup has no deadline until the signal has
    // canceled the command, which may be after it was seen here.
    loop {
      left = Traffic.wait_left(:other, Clock.monotonic())
      if left > 0s and left + abort.time_to_disarm > tasks.deadline_left() { return }
      if tasks.sleep(50ms) is not :woke { return }
    }
  })
}
