// The runner keeps to --rate, and to the waits that the controller asks for.
import server/scenarios { Peers, checkpoint, run_command, start_command, wait }
import ../bench { Bench, planned, retry_after }
import ./drawn { LowRate, Signal, Tenths }
import ./machine { on_bench, on_short_plan, run_or_resume }

with scenarios
with Peers = Bench {}

test "--rate limits the requests" {
  on_bench(() => {
    since = checkpoint()
    expect run_command("run plan.json out --rate 1").exit_code == 0
    calls = since.outgoing_calls("")
    expect calls.size == 4 * 12 + 1
    for i in 1..calls.size { expect calls[i].at - calls[i - 1].at >= 1000 }
  })
}

test "--rate is 10 by default" {
  on_bench(() => {
    expect run_command("run --help").stdout.contains("(10 by default)")
  })
}

test "--rate holds between a run and its resume" {
  on_bench(() => {
    since = checkpoint()
    Peers.verdicts[1] = "reset"
    expect run_command("run plan.json out --rate 1").exit_code == 3
    expect run_command("resume plan.json out --rate 1").exit_code == 1
    calls = since.outgoing_calls("")
    for i in 1..calls.size { expect calls[i].at - calls[i - 1].at >= 1000 }
  })
}

test "a busy controller is waited for, unless it asks for over a minute" {
  on_bench(() => {
    since = checkpoint()
    Peers.refusals[0] = retry_after(50)
    expect run_command("run plan.json out").exit_code == 0
    calls = since.outgoing_calls("")
    expect calls[1].at - calls[0].at >= 50_000

    Peers.refusals[Peers.requests] = retry_after(70)
    expect run_command("run plan.json other").exit_code == 4 and Peers.fired == planned
  })
}

data Turn { is_settle: Bool, cut: (Tenths, Signal)? }
type Turns = List<Turn> where 2 <= it.size <= 6

test "no series of commands goes over the request limit" (rate: LowRate, turns: Turns) {
  set_time_limit(300s)
  on_short_plan(() => {
    since = checkpoint()
    Peers.verdicts[1] = "reset"
    for turn in turns {
      command: Text = if turn.is_settle { "settle out passed" } else { run_or_resume() }
      process = start_command("{command} --rate {rate}")
      if turn.cut is some((after, signal)) {
        wait(100ms * after)
        process.signal(signal.kind)
      }

      expect process.wait_for_exit(1m) is not none
    }

    calls = since.outgoing_calls("")
    for i in rate..calls.size { expect calls[i].at - calls[i - rate].at >= 1000 }
  })
}
