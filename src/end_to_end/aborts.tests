// Aborts a run at every stage, and then resumes it.
import server/scenarios {
  Behavior, Checkpoint, CommandResult, HostProcess, Peers, checkpoint, read_file, run_command,
  set_disk_fault, set_peer, set_peer_behavior, start_command, wait, wait_for,
}
import ../bench { Bench, busy, planned }
import ./drawn { LowRate, Signal, Tenths }
import ./machine {
  kill_while_firing, on_bench, on_vbus, run_or_resume, start_driving, start_on_busy_gun, vbus_row,
  wait_for_arming,
}

with scenarios
with Peers = Bench {}

// ## How an abort ends the run

test "an abort before the first request only disarms the gun" {
  on_bench(() => {
    since = checkpoint()
    process = start_command("run plan.json out")
    wait(100ms)
    process.signal(:int)
    expect process.wait_for_exit(1s) == 130
    expect process.stderr() == "esd: aborted. The run can be resumed\n"
    expect since.outgoing_calls("").size == 1 and since.outgoing_calls("POST /disarm").size == 1
  })
}

test "whenever it's aborted, it fires no more, disarms, counts every shot and can be resumed" {
  on_bench(() => {
    Peers.fire_reply_ms = 400  // Some of the aborts come while the gun is firing.
    process = start_driving("run plan.json out")
    wait(200ms * each(1..16))
    fired = Peers.fired.size
    process.signal(:int)

    expect process.wait_for_exit(1s) == 130
    expect process.stderr().ends_with("esd: aborted. The run can be resumed\n")
    expect Peers.fired.size == fired and Peers.armed is none
    expect process.stdout().count("1 of 2") == fired
    expect not process.stdout().contains("may have fired")

    expect run_command("resume plan.json out").exit_code == 0 and Peers.fired == planned
  })
}

test "an abort doesn't wait long for a controller that hangs" {
  on_bench(() => {
    process = start_driving("run plan.json out")
    wait(500ms)
    set_peer("gun", :stall)
    wait(1s)
    process.signal(:term)
    expect process.wait_for_exit(6s) == 143
    expect process.stderr().contains("the gun may still be armed")
    expect process.stdout().contains("may have fired")
  })
}

test "an abort warns if its disarm may have overtaken a request to arm" {
  on_bench(() => {
    set_peer_behavior("gun", Behavior { path: "/arm", response: :slow(300ms) })
    process = start_driving("run plan.json out")
    wait(100ms)
    process.signal(:int)
    expect process.wait_for_exit(1s) == 130

    wait(1s)
    expect Peers.armed is not none
    expect process.stderr().contains("the gun may still be armed")
  })
}

test "an abort during that wait has no need to warn of the gun" {
  on_vbus(3, () => {
    process = start_on_busy_gun(busy(429, 20))
    wait(each(0s, 13s, 14s, 15s, 16s, 18s))
    process.signal(:int)
    expect process.wait_for_exit(5s) == 130 and Peers.fired.is_empty()
    expect process.stderr().ends_with("(status 429)\nesd: aborted. The run can be resumed\n")
  })
}

// ## An abort before the shot

fn expect_no_shot_until_resumed(process: HostProcess, exit_code: Int, since: Checkpoint) {
  expect process.wait_for_exit(10s) == exit_code
  expect since.outgoing_calls("POST /shots").is_empty() and Peers.armed is none

  set_disk_fault(:ok)
  expect run_command("resume plan.json out").exit_code == 0 and Peers.fired.size == 1
}

test "an abort that comes while the shot's id is saved stops the shot" {
  on_vbus(1, is_slow_to_wake: true, () => {
    since = checkpoint()
    process = start_command("run plan.json out")
    wait_for_arming(1)
    set_disk_fault(:slow(400ms))
    wait(1500ms)
    process.signal(:int)
    expect_no_shot_until_resumed(process, 130, since)
  })
}

test "an abort that comes while the run is suspended stops the shot" {
  on_vbus(1, is_slow_to_wake: true, () => {
    since = checkpoint()
    process = start_command("run plan.json out")
    wait_for_arming(1)
    wait(300ms)
    process.signal(:stop)
    wait(1200ms)
    process.signal(:term)
    wait(500ms)
    process.signal(:cont)
    expect_no_shot_until_resumed(process, 143, since)
  })
}

type Hundredths = Int where 1 <= it <= 700  // of a second
data Circumstances { rate: LowRate, is_disk_slow: Bool, suspended_for: Tenths? }

test "however an abort comes, the gun is neither armed nor fired after it" (
  after: Hundredths,
  signal: Signal,
  given: Circumstances,
) {
  set_time_limit(300s)
  on_vbus(3, is_slow_to_wake: true, () => {
    process = start_driving("run plan.json out --rate {given.rate}")
    if given.is_disk_slow { set_disk_fault(:slow(300ms), optional: true) }
    wait(10ms * after)
    if given.suspended_for is some(tenths) {
      process.signal(:stop)
      wait(100ms * tenths)
    }

    process.signal(signal.kind)
    wait(5ms)  // A request that had already left arrives in this time.
    since = checkpoint()
    process.signal(:cont)
    expect process.wait_for_exit(10s) is not none
    expect since.outgoing_calls("POST /shots").is_empty()
    expect since.outgoing_calls("POST /arm").is_empty()
    expect Peers.armed is none or signal is :kill

    set_disk_fault(:ok)
    expect run_command("resume plan.json out").exit_code == 0 and Peers.fired.size == 3
  })
}

// ## A reset after an abort

const told_of_reset = "esd: the device reset on VBUS at 4000 V positive. Resume when it's ready\n"

fn abort_before_the_result(verdict: Str) {
  Peers.verdicts[1] = verdict
  Peers.result_reply_ms = 700
  process = start_command("run plan.json out")
  wait_for(5s, () => Peers.fired.size == 1)
  wait(200ms)
  process.signal(:int)
  expect process.wait_for_exit(5s) == 130
  Peers.restart()
}

test "a reset that's counted after an abort stops the next resume, and only that one" {
  on_vbus(3, () => {
    abort_before_the_result("reset")
    shown = run_command("report out")
    expect shown.stdout.lines()[2] == "4000 V  positive  1 of 3       0         0      1"

    expect run_command("resume plan.json out")
      == CommandResult { exit_code: 3, stdout: shown.stdout, stderr: told_of_reset }
    expect Peers.fired.size == 1

    expect run_command("resume plan.json out").exit_code == 1 and Peers.fired.size == 3
    expect vbus_row("out") == "4000 V  positive  3 of 3       2         0      1"
  })
}

test "a glitch that's counted after an abort doesn't stop the resume" {
  on_vbus(3, () => {
    abort_before_the_result("glitched")
    expect run_command("resume plan.json out").exit_code == 1 and Peers.fired.size == 3
  })
}

test "a resume that can't save that it told of a reset says so, and the next tells of it again" {
  on_vbus(3, () => {
    abort_before_the_result("reset")
    set_disk_fault(:full)
    stopped = run_command("resume plan.json out")
    expect stopped.exit_code == 4
    expect stopped.stderr.starts_with("{told_of_reset}esd: the run can't be saved")

    set_disk_fault(:ok)
    expect run_command("resume plan.json out").exit_code == 3 and Peers.fired.size == 1
  })
}

type Meanwhile = restart | report | move | give_up | settle | aborted_resume
type Meanwhiles = List<Meanwhile> where it.size <= 4

fn pass_the_time(meanwhile: Meanwhile) {
  match meanwhile {
    :restart => Peers.restart()
    :report => expect vbus_row("out").contains("1 of 3       0         0      1")
    :move => expect run_command("move out").exit_code == 0
    :give_up => _ = run_command("give-up out VBUS")
    :settle => expect run_command("settle out passed").exit_code == 2
    :aborted_resume => {
      process = start_command("resume plan.json out")
      wait(500ms)
      process.signal(:hup)
      expect process.wait_for_exit(5s) == 129
    }
  }
}

// These steps take an abort from the discharge, through its result and its saves, to the run's end.
const abort_step = 35ms
type AbortSteps = Int where 1 <= it <= 40

// Nothing that a command prints after its abort is taken to have been heard.
test "whenever an abort comes, no resume fires past a reset that wasn't heard of" (
  after: AbortSteps,
  is_disk_slow: Bool,
  is_found_by_resume: Bool,
  meanwhiles: Meanwhiles,
) {
  set_time_limit(300s)
  on_vbus(3, is_slow_to_wake: true, () => {
    Peers.verdicts[1] = "reset"
    Peers.result_reply_ms = 300
    if is_found_by_resume { kill_while_firing() }
    process = start_driving(run_or_resume())
    wait_for(5s, () => Peers.fired.size == 1)
    if is_disk_slow { set_disk_fault(:slow(200ms), optional: true) }
    wait(abort_step * after)

    was_heard = process.stderr().contains("discharge 1: reset")
    was_counted = read_file("out/run.json")?.contains(`"reset":1`) == true
    had_ended = process.exit_code() is not none
    process.signal(:int)
    expect process.wait_for_exit(10s) is not none
    set_disk_fault(:ok)

    if was_counted {
      expect was_heard
      if had_ended { expect run_command("resume plan.json out").exit_code == 1 }
      return
    }

    is_pending = run_command("report out").stdout.contains("may have fired")
    if not is_pending {
      for meanwhile in meanwhiles { pass_the_time(meanwhile) }
    }

    stopped = run_command("resume plan.json out")
    expect stopped.exit_code == 3 and stopped.stderr.ends_with(told_of_reset)
    expect Peers.fired.size == 1

    expect run_command("resume plan.json out").exit_code == 1
    expect Peers.fired.size == if meanwhiles.has(:give_up) and not is_pending { 1 } else { 3 }
    expect vbus_row("out").words().get(8) == "1"
  })
}
