// Runs the real main on a simulated machine, for the tests in this folder. Each of their files
// provides a Bench, which plays the gun's controller.
import sockets { Signals }
import tasks
import server/scenarios {
  CommandResult, FakeResponse, HostProcess, Peers, checkpoint, peer_address, read_file, run_command,
  start_command, wait, wait_for,
}
import ../bench { Bench, Mishap, planned }
import ../main

with scenarios
with Peers = Bench {}

const demo_file: [u8] = embed "../../demo/plan.json"
pub const demo_plan: Text = demo_file.utf8_lossy()

// On a real machine, a task that's waiting for a signal may wake after others that were ready
// later. This makes it late every time. A signal that's asked for without waiting is still found at
// once.
type SlowToWake {}

SlowToWake is Signals {
  fn received(self, level: Int, ms: Int) -> Signals.received {
    asked_at = Clock.monotonic()
    answer = Signals.received(level, ms)

    // A simulated answer takes 2 ms to come back, and a suspension in that time makes it stale. No
    // program can tell that from a suspension just before its write, the limit that README.md
    // gives.
    if ms == 0 and Clock.monotonic() - asked_at >= 100ms { return Signals.received(level, 0) }

    if ms > 0 and answer is :ok(_) { _ = tasks.sleep(500ms) }
    answer
  }

  forward catch, open_queue, release, exit_with_signal
}

// The plan is in plan.json. GUN_URL is unset unless it's given.
pub fn on_machine(
  plan: Str = demo_plan,
  gun_url: Str? = none,
  is_slow_to_wake: Bool = false,
  story: fn(),
) {
  variable = "GUN_URL={gun_url else ""}"
  settings: List<Str> = if gun_url is none { [] } else { [variable] }
  files: [(Str, [u8])] = [("plan.json", plan.bytes)]

  // Only `main` itself, passed by name, gets new default providers for each command.
  if is_slow_to_wake {
    scenarios.run(() => with Signals = SlowToWake {} { main.main() }, false, settings, files, story)
  } else {
    scenarios.run(main.main, false, settings, files, story)
  }
}

// GUN_URL names the bench, which expects these discharges.
pub fn on_bench(
  plan: Str = demo_plan,
  expected: List<Text> = planned,
  is_slow_to_wake: Bool = false,
  story: fn(),
) {
  on_machine(plan, peer_address("gun"), is_slow_to_wake, () => {
    Peers.expected = expected
    story()
  })
}

pub fn vbus_plan(count: Int) -> Text {
  pin = `"name":"VBUS","max_volts":4000,"levels":[4000],"polarities":["positive"]`
  "\{\"pins\":[\{{pin},\"count\":{count}\}]\}"
}

pub fn on_vbus(count: Int, is_slow_to_wake: Bool = false, story: fn()) {
  on_bench(vbus_plan(count), List.filled(count, "VBUS 4000 positive"), is_slow_to_wake, story)
}

pub const short_plan = `{"pins":[{"name":"A","max_volts":500,"levels":[500],"polarities":["negative","positive"],"count":2}]}`

pub const short_planned: List<Text> = [
  "A 500 negative", "A 500 positive", "A 500 negative", "A 500 positive",
]

// The second discharge glitches.
pub fn on_short_plan(story: fn()) {
  on_bench(short_plan, short_planned, () => {
    Peers.verdicts[2] = "glitched"
    story()
  })
}

// The command that drives the run in `out`, whether or not that has begun.
pub fn run_or_resume() -> Text {
  if read_file("out/run.json") is none { "run plan.json out" } else { "resume plan.json out" }
}

// Starts a command, and returns as its first request is due.
pub fn start_driving(command: Str) -> HostProcess {
  process = start_command(command)
  wait(1s)
  process
}

// Kills a run once the gun has fired, before the controller's reply to that arrives.
pub fn kill_while_firing() {
  Peers.fire_reply_ms = 500
  process = start_command("run plan.json out")
  wait_for(5s, () => Peers.fired.size == 1)
  process.signal(:kill)
  expect process.wait_for_exit(1s) == 137
}

pub fn wait_for_arming(number: Int) { wait_for(10s, () => Peers.armings == number) }

pub fn vbus_row(folder: Str) -> Text { run_command("report {folder}").stdout.lines()[2] }

// Returns once the gun has been disarmed, which has to be within a second of the fire command.
pub fn start_on_busy_gun(reply: FakeResponse) -> HostProcess {
  Peers.mishaps[1] = Mishap { reply }
  since = checkpoint()
  process = start_command("run plan.json out")
  wait_for(5s, () => since.outgoing_calls("POST /shots").size == 1)
  wait(600ms)  // The wait above looks every 400 ms.
  expect Peers.armed is none
  process
}

pub fn seen_at(number: Int) -> Text { Peers.verdicts.get(number) else "passed" }

pub fn run_at(address: Str, command: Str) -> CommandResult {
  run_command("GUN_URL='{address}' {command}")
}

// Adds fields to the plan's first pin.
pub fn with_fields(source: Str, fields: Str) -> Text {
  (before, some(after)) = source.cut_text(`"max_volts"`) else panic("the plan has a pin")
  "{before}{fields},\"max_volts\"{after}"
}
