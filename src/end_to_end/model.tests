// The report is compared with what the bench saw, through any mix of results and interruptions.
import server/scenarios { Peers, run_command, wait }
import ../bench { Bench, planned }
import ./drawn { Signal, Tenths }
import ./machine { on_bench, run_or_resume, seen_at, start_driving }

with scenarios
with Peers = Bench {}

type Fault = glitched | reset
type Discharge = Int where 1 <= it <= 12
type Faults = List<(Discharge, Fault)> where it.size <= 4

data Interruption { after: Tenths, signal: Signal, restarts_controller: Bool }
type Interruptions = List<Interruption> where it.size <= 4

// Returns the report's headings and rows, if the gun's first `counted` discharges are in it.
fn true_report(counted: Int, by_hand: List<Int>) -> List<Text> {
  var lines = List<Text>()
  for (pin, max_volts) in [("VBUS", 8000), ("D+", 2000)] {
    var rows = List<Text>(), distinct = List<Text>(), results = List<Text>()
    for setting in planned {
      if setting.starts_with(pin) { distinct.push_unique(setting) }
    }

    for setting in distinct {
      var seen = List<Text>(), marked = 0
      for at in 0..counted {
        if Peers.fired[at] != setting { continue }
        seen.push(seen_at(at + 1))
        if by_hand.has(at + 1) { marked += 1 }
      }

      words = setting.words().list()
      var row = "{words[1]} V {words[2]} {seen.size} of 2"
      for word in ["passed", "glitched", "reset"] { row.add(" {seen.count(one => one == word)}") }
      if marked > 0 { row.add(" ({marked} entered by hand)") }
      rows.push(row)
      results.append(seen)
    }

    var heading = List<Text>()
    if results.has("reset") {
      heading.push("reset")
    } else if results.has("glitched") {
      heading.push("glitched")
    }

    if results.size < 2 * distinct.size { heading.push("unfinished") }
    if heading.is_empty() { heading.push("passed") }
    lines.push("Pin {pin} (maximum {max_volts} V): {heading.join(", ")}")
    lines.append(rows)
  }

  lines
}

fn rows_in(printed: Str) -> List<Text> {
  printed.lines()
    .map(line => line.words().list().join(" "))
    .filter(line => line.starts_with("Pin ") or line.contains(" of 2"))
}

// Runs or resumes the demo plan once, and then settles a shot in doubt as it really went.
fn take_turn(interruption: Interruption?, edit by_hand: List<Int>) -> Int {
  earlier = Peers.fired.size
  process = start_driving(run_or_resume())
  if interruption is some(cut) {
    wait(100ms * cut.after)
    fired = Peers.fired.size
    process.signal(cut.signal.kind)
    _ = process.wait_for_exit(1s)
    expect Peers.fired.size == fired
    if cut.signal is not :kill { expect Peers.armed is none }
    if cut.restarts_controller { Peers.restart() }
  }

  exit_code = process.wait_for_exit(1m) else panic("the command has ended")
  for number in earlier + 1..Peers.fired.size { expect seen_at(number) != "reset" }
  if exit_code == 5 {
    word: Text = if Peers.did_last_shot_fire { seen_at(Peers.fired.size) } else { "not-fired" }
    expect run_command("settle out {word}").exit_code == 0
    if Peers.did_last_shot_fire { by_hand.push(Peers.fired.size) }
  }

  // A shot is only ever missing from the report if that says so.
  shown = run_command("report out")
  is_one_short = shown.stdout.contains("may have fired") and Peers.did_last_shot_fire
  counted = Peers.fired.size - if is_one_short { 1 } else { 0 }
  expect rows_in(shown.stdout) == true_report(counted, by_hand)
  expect shown.exit_code == if counted == 12 and Peers.verdicts.is_empty() { 0 } else { 1 }
  exit_code
}

fn follow(faults: Faults, interruptions: Interruptions) {
  on_bench(() => {
    for (number, fault) in faults { Peers.verdicts[number] = fault.name }
    Peers.fire_reply_ms = 600  // Many of the interruptions come while the gun is firing.

    var by_hand = List<Int>()
    for interruption in interruptions { _ = take_turn(interruption, edit by_hand) }

    // Each reset takes one more turn, and so may a shot in doubt.
    var exit_code = take_turn(none, edit by_hand)
    for _ in 0..=faults.size {
      if exit_code is 3 | 5 { exit_code = take_turn(none, edit by_hand) }
    }

    expect Peers.fired == planned
    expect exit_code == if faults.is_empty() { 0 } else { 1 }
  })
}

test "the report always shows what the bench saw" (faults: Faults, interruptions: Interruptions) {
  set_time_limit(300s)
  follow(faults, interruptions)
}

test "the report shows what the bench saw, after any signal while the gun fires" {
  set_time_limit(300s)
  cut = Interruption { after: 13, signal: each(Signal.all), restarts_controller: each(false, true) }
  follow([(1, each(Fault.all)), (12, :reset)], [cut, cut, cut])
}
