// However a run stops, the gun ends up disarmed or the engineer is warned.
import server/scenarios {
  Behavior, PeerResponse, Peers, checkpoint, run_command, set_peer, set_peer_behavior, wait,
}
import ../bench { Bench, busy }
import ./drawn { Flakiness, LowRate }
import ./machine { on_bench, on_short_plan, on_vbus, start_driving, start_on_busy_gun }

with scenarios
with Peers = Bench {}

test "a controller that's down stops the run, with a warning" {
  on_bench(() => {
    set_peer("gun", :down)
    run = run_command("run plan.json out")
    expect run.exit_code == 4 and run.stdout.starts_with("Pin VBUS (maximum 8000 V): unfinished")
    expect run.stderr.contains("the controller didn't confirm VBUS at 4000 V positive")
    expect run.stderr.contains("the gun may still be armed")
  })
}

test "nothing is printed between a lost fire command and the disarm that follows it" {
  on_bench(() => {
    set_peer_behavior("gun", Behavior { path: "/shots", response: :drop })
    set_peer_behavior("gun", Behavior { path: "/disarm", response: :slow(2s) })
    process = start_driving("run plan.json out")
    wait(2500ms)
    expect Peers.armed is not none and process.stderr() == ""
  })
}

// A run that stops at its first discharge, so that a late request finds the same level still set.
fn expect_disarmed_or_warned(abort_after: Duration?) {
  Peers.verdicts[1] = "reset"
  process = start_driving("run plan.json out")
  if abort_after is some(time) {
    wait(time)
    process.signal(:int)
  }

  expect process.wait_for_exit(10m) is not none
  wait(1m)  // Any request that was held up arrives in this time.
  expect Peers.armed is none or process.stderr().contains("the gun may still be armed")
}

test "whichever request is held up, the gun ends up disarmed or the engineer is warned" {
  set_time_limit(300s)
  on_short_plan(() => {
    path = each("/level", "/arm", "/shots", "/disarm")
    delay = each(300ms, 3s, 25s)
    response: PeerResponse = each(:slow(delay), :late(delay))
    set_peer_behavior("gun", Behavior { path, response }, optional: true)
    expect_disarmed_or_warned(each(none, 100ms, 1100ms, 2100ms, 12s))
  })
}

test "a flaky controller's gun ends up disarmed, or the engineer is warned" (percent: Flakiness) {
  set_time_limit(300s)
  on_short_plan(() => {
    set_peer("gun", :flaky(percent), optional: true)
    expect_disarmed_or_warned(none)
  })
}

// ## A busy controller

test "a fire command that's told to wait is disarmed at once, and all else waits" {
  on_vbus(3, () => {
    since = checkpoint()
    expect start_on_busy_gun(busy(429, 20)).wait_for_exit(1m) == 0 and Peers.fired.size == 3
    [_, _, fire, disarm, next, ..] = since.outgoing_calls("") else panic("the run went on")
    expect disarm.contains("POST /disarm") and next.at - fire.at >= 20_000
  })
}

test "a wait of an hour stops the run with its reason, and with the gun disarmed" {
  on_vbus(3, () => {
    status = each(429, 503)
    process = start_on_busy_gun(busy(status, 3600))
    expect process.wait_for_exit(1s) == 4 and not process.stderr().contains("may still be armed")
    expect process.stderr().contains("refused to fire: cooling down (status {status})")
    expect run_command("resume plan.json out").exit_code == 0 and Peers.fired.size == 3
  })
}

table Delay | seconds: Int {
  brief     | 2
  middling  | 4
  long      | 20
  hour      | 3600
}

type RequestNumber = Int where 0 <= it <= 7
data Rebuff { request: RequestNumber, is_503: Bool, delay: Delay }
type Rebuffs = List<Rebuff> where 1 <= it.size <= 4
type HalfSeconds = Int where 1 <= it <= 50

test "whichever requests are told to wait, only a disarm's own wait holds a disarm back" (
  rebuffs: Rebuffs,
  rate: LowRate,
  abort_after: HalfSeconds?,
) {
  set_time_limit(300s)
  on_vbus(2, () => {
    var waits_ms = Map<Int, Int>()
    for rebuff in rebuffs {
      Peers.refusals[rebuff.request] =
        busy(if rebuff.is_503 { 503 } else { 429 }, rebuff.delay.seconds)
      waits_ms[rebuff.request] = 1000 * rebuff.delay.seconds
    }

    since = checkpoint()
    process = start_driving("run plan.json out --rate {rate}")
    if abort_after is some(halves) {
      wait(500ms * halves)
      process.signal(:int)
    }

    expect process.wait_for_exit(if abort_after is none { 10m } else { 5100ms }) is not none

    calls = since.outgoing_calls("")
    var others_due = 0, disarm_due = 0, was_disarm_refused = false
    for i, call in calls {
      is_disarm = call.contains("POST /disarm")
      expect call.at >= if is_disarm { disarm_due } else { others_due }
      if i >= rate { expect call.at - calls[i - rate].at >= 1000 }

      wait_ms = waits_ms.get(i) else continue
      others_due = max(others_due, call.at + wait_ms)
      if is_disarm {
        disarm_due = call.at + wait_ms
        was_disarm_refused = true
      }

      // The gun is still armed, and the disarm has only the rate to wait for.
      if call.contains("/fire") {
        expect calls[i + 1].contains("POST /disarm") and calls[i + 1].at - call.at <= 1200
      }
    }

    if not was_disarm_refused {
      expect calls.last()?.contains("POST /disarm") == true and Peers.armed is none
      expect not process.stderr().contains("the controller didn't disarm")
    }
  })
}
