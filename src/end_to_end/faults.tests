// Runs a plan while the network, the disk and the power fail. The bench checks the gap, the level
// and the order at every discharge.
import tasks
import server/scenarios {
  Peers, move_clock, run_command, set_disk_fault, set_peer, start_command, wait, wait_for,
}
import ../bench { Bench, Mishap }
import ./drawn { Flakiness }
import ./machine {
  kill_while_firing, on_bench, on_short_plan, on_vbus, run_or_resume, seen_at, short_plan,
  short_planned, start_driving, vbus_row,
}

with scenarios
with Peers = Bench {}

fn expect_exact_finish() {
  run = run_command(run_or_resume())
  wait(1m)  // Any request that was held up arrives in this time.
  expect Peers.fired == short_planned
  expect run.exit_code == 1 and run.stdout == """
    Pin A (maximum 500 V): glitched
    level  polarity   fired  passed  glitched  reset
    500 V  negative  2 of 2       2         0      0
    500 V  positive  2 of 2       1         1      0
    Criterion A: failed at 500 V. Withstood no level.

    """
}

test "whatever fails in a run and its resume, each discharge is fired and counted once" {
  set_time_limit(300s)
  on_short_plan(() => {
    simulate(() => for _ in 0..2 { _ = run_command(run_or_resume()) })
    expect_exact_finish()
  })
}

test "whatever fails, nothing is fired after a reset until the engineer has been told of it" {
  set_time_limit(300s)
  on_short_plan(() => {
    Peers.verdicts[1] = "reset"
    run = simulate(() => run_command("run plan.json out"))
    if not run.stderr.contains("discharge 1: reset") {
      expect run_command(run_or_resume()).exit_code == 3
    }

    expect Peers.fired.size == 1
  })
}

test "a flaky controller that acts on requests late can't break the rules" (percent: Flakiness) {
  set_time_limit(300s)
  on_short_plan(() => {
    set_peer("gun", :flaky(percent))
    for _ in 0..6 { _ = run_command(run_or_resume()) }
    set_peer("gun", :ok)
    wait(1m)
    expect_exact_finish()
  })
}

test "a fire command that arrives during the resume doesn't fire" {
  on_short_plan(() => {
    process = start_driving("run plan.json out")
    wait(500ms)
    set_peer("gun", :slow(each(100ms, 700ms, 1500ms)))
    wait(550ms)
    process.signal(:kill)
    expect process.wait_for_exit(1s) == 137

    set_peer("gun", :ok)
    expect_exact_finish()
  })
}

test "a resume keeps the gap, whichever way the clock has been set" {
  on_short_plan(() => {
    kill_while_firing()
    move_clock(each(-1h, 1h))
    expect_exact_finish()
  })
}

// ## Two commands at once

test "two engineers who start the same run at once don't double it" {
  set_time_limit(300s)
  on_short_plan(() => {
    runs = simulate(only: [], () => tasks.map_index(2, _ => run_command("run plan.json out")))
    expect runs.map(run => run.exit_code).sorted() == [1, 2]
    expect_exact_finish()
  })
}

test "two different runs on one gun still keep the gap, and count their own shots" {
  on_bench(short_plan.replace(`,"positive"`, ""), List.filled(4, "A 500 negative"), () => {
    first = start_command("run plan.json out0")
    wait(each(100ms, 900ms, 1100ms, 1900ms))
    second = start_command("run plan.json out1")

    // The second cancels the first one's shot. The first then disarms the gun as it stops, which
    // stops the second too if that has a shot armed just then.
    expect first.wait_for_exit(1m) == 4
    exit_code = second.wait_for_exit(1m)
    expect exit_code == if second.stdout().contains("2 of 2") { 0 } else { 4 }
    for i in 0..2 { expect run_command("resume plan.json out{i}").exit_code == 0 }
    expect Peers.fired.size == 4
  })
}

// ## A save that fails

test "a reset is told of even if its save fails partway" {
  on_bench(() => {
    Peers.verdicts[1] = "reset"
    process = start_driving("run plan.json out")
    wait(500ms)

    // A shot has three saves of two syncs each. The last sync comes after the file is replaced.
    set_disk_fault(:error_after(5))
    expect process.wait_for_exit(1m) == 4
    set_disk_fault(:ok)
    expect run_command("report out").stdout.contains("V): reset")
    expect process.stderr().contains("VBUS at 4000 V positive, discharge 1: reset")
  })
}

test "a shot's result is told even if every save fails once it has fired" {
  on_vbus(3, () => {
    Peers.verdicts[1] = "reset"
    Peers.fire_reply_ms = 500
    process = start_command("run plan.json out")
    wait_for(5s, () => Peers.fired.size == 1)
    set_disk_fault(each(:full, :error))
    expect process.wait_for_exit(1m) == 4 and Peers.fired.size == 1 and Peers.armed is none
    expect process.stderr()
      .starts_with("VBUS at 4000 V positive, discharge 1: reset\nesd: the run can't be saved: ")
    expect process.stdout().ends_with("may have fired, and isn't counted yet.\n")

    set_disk_fault(:ok)
    expect run_command("resume plan.json out").exit_code == 3 and Peers.fired.size == 1
    expect vbus_row("out") == "4000 V  positive  1 of 3       0         0      1"
  })
}

test "wherever the disk fails, every discharge is told with its result, and the run stops" {
  set_time_limit(300s)
  on_vbus(2, () => {
    Peers.verdicts[1] = "glitched"
    Peers.verdicts[2] = "reset"
    is_reply_lost = each(false, true)
    if is_reply_lost { Peers.mishaps[2] = Mishap { does_fire: true } }
    process = start_driving("run plan.json out")

    // A shot has three saves of two syncs each, or two if the fire command's reply is lost.
    syncs = if is_reply_lost { 10 } else { 12 }
    set_disk_fault(:error_after(each(0..syncs)))
    expect process.wait_for_exit(1m) == 4 and Peers.armed is none

    lines = process.stderr().lines()
    expect lines.size == Peers.fired.size + 1
    expect lines[Peers.fired.size].starts_with("esd: the run can't be saved")
    for number in 1..=Peers.fired.size {
      expect lines[number - 1] == "VBUS at 4000 V positive, discharge {number}: {seen_at(number)}"
    }
  })
}
