// A pin's discharges are skipped after a failure that it stops on, or once it's given up.
import tasks
import server/scenarios {
  CommandResult, Peers, checkpoint, peer_address, power_loss, read_file, run_command, start_command,
  wait, wait_for, write_file,
}
import ../bench { Bench, Mishap }
import ./machine {
  on_bench, on_machine, on_short_plan, on_vbus, run_at, run_or_resume, short_plan, start_driving,
  vbus_plan, with_fields,
}
import ./saved_form { Saved, SavedPin, third_pending }

with scenarios
with Peers = Bench {}

const stopping_plan = `
  {"pins": [
    {"name": "VBUS", "max_volts": 8000, "levels": [2000, 4000, 8000], "count": 2,
     "polarities": ["positive", "negative"], "criterion": "B", "stop_on_failure": true},
    {"name": "D+", "max_volts": 2000, "levels": [2000], "polarities": ["positive"], "count": 1}
  ]}
  `

const vbus_planned: List<Text> = [
  "VBUS 2000 positive", "VBUS 2000 negative", "VBUS 2000 positive", "VBUS 2000 negative",
  "VBUS 4000 positive", "VBUS 4000 negative", "VBUS 4000 positive", "VBUS 4000 negative",
  "VBUS 8000 positive", "VBUS 8000 negative", "VBUS 8000 positive", "VBUS 8000 negative",
]

// The bench expects this many of VBUS's discharges, and then D+'s.
fn on_stopping_plan(vbus_gets: Size, story: fn()) {
  var expected = copy vbus_planned[..vbus_gets]
  expected.push("D+ 2000 positive")
  on_bench(stopping_plan, expected, story)
}

fn expect_not_given_up(pin: Str, why: Str) {
  saved = read_file("out/run.json")
  refused = run_command("give-up out {pin}")
  expect refused.exit_code == 2 and refused.stdout == "" and refused.stderr.contains(why)
  expect read_file("out/run.json") == saved
}

// ## Stopping on failure

test "a glitch under criterion B skips nothing" {
  on_stopping_plan(12, () => {
    Peers.verdicts[1] = "glitched"
    run = run_command("run plan.json out")
    expect run.exit_code == 0 and Peers.fired.size == 13
    expect run.stdout.lines()[0] == "Pin VBUS (maximum 8000 V): glitched"
    expect run.stdout.lines()[8] == "Criterion B: met. Withstood 8000 V."
  })
}

const stopped_report = """
  Pin VBUS (maximum 8000 V): reset, unfinished
   level  polarity   fired  passed  glitched  reset
  2000 V  positive  2 of 2       1         1      0
  2000 V  negative  2 of 2       2         0      0
  4000 V  positive  1 of 2       1         0      0  (skipped)
  4000 V  negative  1 of 2       0         0      1  (skipped)
  8000 V  positive  0 of 2       0         0      0  (skipped)
  8000 V  negative  0 of 2       0         0      0  (skipped)
  Criterion B: failed at 4000 V. Withstood 2000 V.

  Pin D+ (maximum 2000 V): passed
   level  polarity   fired  passed  glitched  reset
  2000 V  positive  1 of 1       1         0      0
  Criterion A: met. Withstood 2000 V.

  """

fn on_reset_at_sixth(story: fn()) {
  on_stopping_plan(6, () => {
    Peers.verdicts[1] = "glitched"
    Peers.verdicts[6] = "reset"
    story()
  })
}

test "a reset skips the rest of its level and those above, and still stops the run" {
  on_reset_at_sixth(() => {
    expect run_command("run plan.json out").exit_code == 3 and Peers.fired.size == 6

    write_file("other.json", stopping_plan.replace(`, "stop_on_failure": true`, ""))
    expect run_command("resume other.json out").exit_code == 2

    resumed = run_command("resume plan.json out")
    expect resumed.exit_code == 1 and Peers.fired.size == 7 and resumed.stdout == stopped_report
  })
}

test "a failure that's entered by hand skips as much" {
  on_reset_at_sixth(() => {
    Peers.mishaps[6] = Mishap { does_fire: true, restarts: true }
    expect run_command("run plan.json out").exit_code == 5
    for pin in ["VBUS", "D+"] { expect_not_given_up(pin, "a shot isn't counted yet") }
    expect run_command("settle out reset").exit_code == 0
    expect_not_given_up("VBUS", "nothing left to fire")

    resumed = run_command("resume plan.json out")
    expect resumed.exit_code == 1 and Peers.fired.size == 7
    expect resumed.stdout
      == stopped_report.replace("1  (skipped)", "1  (1 entered by hand, skipped)")
  })
}

test "lower levels that come after a failure are still fired" {
  on_bench(() => {
    write_file(
      "plan.json",
      `
        {"pins": [{"name": "A", "max_volts": 8000, "levels": [6000, 8000, 2000, 4000],
          "polarities": ["positive"], "count": 2, "stop_on_failure": true}]}
        `,
    )
    Peers.expected = ["A 6000 positive", "A 2000 positive", "A 2000 positive", "A 4000 positive"]
    for number in [1, 4] { Peers.verdicts[number] = "glitched" }
    run = run_command("run plan.json out")
    expect run.exit_code == 1 and Peers.fired == Peers.expected
    expect run.stdout.ends_with("\nCriterion A: failed at 4000 V. Withstood 2000 V.\n")
  })
}

test "a reset that leaves nothing to fire still stops the run" {
  on_vbus(3, () => {
    write_file("plan.json", with_fields(vbus_plan(3), `"stop_on_failure":true`))
    Peers.verdicts[1] = "reset"
    run = run_command("run plan.json out")
    expect run.exit_code == 3
    expect run_command("resume plan.json out") == CommandResult { exit_code: 1, stdout: run.stdout }
    expect Peers.fired.size == 1
  })
}

test "whatever fails in a run and its resume, a failure skips just what it should" {
  set_time_limit(300s)
  on_bench(() => {
    stopping = with_fields(short_plan, `"stop_on_failure":true`)
    write_file("plan.json", stopping.replace("[500]", "[400,500,300]").replace(":2", ":1"))
    Peers.expected = ["A 400 negative", "A 300 negative", "A 300 positive"]
    Peers.verdicts[1] = "glitched"
    simulate(() => for _ in 0..2 { _ = run_command(run_or_resume()) })

    run = run_command(run_or_resume())
    wait(1m)  // Any request that was held up arrives in this time.
    expect run.exit_code == 1 and Peers.fired == Peers.expected
    expect run.stdout.count("(skipped)") == 3
    expect run.stdout.ends_with("\nCriterion A: failed at 400 V. Withstood 300 V.\n")
  })
}

// ## Giving up

test "a pin of an old run is given up with no GUN_URL, and only once" {
  on_machine(() => {
    Saved {
      form: :before_criteria,
      pins: [
        SavedPin {
          name: "VBUS",
          max_volts: 8000,
          levels: [2000, 4000, 6000, 8000],
          polarities: ["positive", "negative"],
          count: 2,
        },
        SavedPin { name: "D+", max_volts: 2000, levels: [2000], count: 1 },
      ],
      rows: [
        "VBUS 2000 positive 2 0 0 0",
        "VBUS 2000 negative 2 0 0 0",
        "VBUS 4000 positive 2 0 0 0",
        "VBUS 4000 negative 2 0 0 0",
        "VBUS 6000 positive 1 0 1 1",
        "VBUS 6000 negative 1 0 0 0",
      ],
    }.write()

    expect run_command("give-up out VBUS") == CommandResult {}
    expect_not_given_up("VBUS", "nothing left to fire")
    expect_not_given_up("d+", "no such pin")
    expect run_command("report out") == CommandResult {
      exit_code: 1,
      stdout: """
        Pin VBUS (maximum 8000 V): reset, unfinished
         level  polarity   fired  passed  glitched  reset
        2000 V  positive  2 of 2       2         0      0
        2000 V  negative  2 of 2       2         0      0
        4000 V  positive  2 of 2       2         0      0
        4000 V  negative  2 of 2       2         0      0
        6000 V  positive  2 of 2       1         0      1  (1 entered by hand)
        6000 V  negative  1 of 2       1         0      0  (skipped)
        8000 V  positive  0 of 2       0         0      0  (skipped)
        8000 V  negative  0 of 2       0         0      0  (skipped)
        Criterion A: failed at 6000 V. Withstood 4000 V. Given up.

        Pin D+ (maximum 2000 V): unfinished
         level  polarity   fired  passed  glitched  reset
        2000 V  positive  0 of 1       0         0      0
        Criterion A: undecided. Withstood no level.

        """,
    }

    third_pending.write()
    expect_not_given_up("VBUS", "a shot isn't counted yet")
  })
}

test "a pin that's given up before it's started gets no discharge" {
  on_stopping_plan(12, () => {
    process = start_command("run plan.json out")
    wait_for(10s, () => Peers.fired.size == 3)
    process.signal(:int)
    expect process.wait_for_exit(1s) == 130

    since = checkpoint()
    expect run_command("give-up out D+") == CommandResult {}
    expect since.outgoing_calls("").is_empty()

    resumed = run_command("resume plan.json out")
    expect resumed.exit_code == 1 and Peers.fired == vbus_planned
    expect resumed.stdout.ends_with("\nCriterion A: undecided. Withstood no level. Given up.\n")
    expect_not_given_up("VBUS", "nothing left to fire")
  })
}

test "giving up keeps the run's marks, and its address or its lack of one" {
  on_vbus(3, () => {
    (other, is_tied) = (peer_address("other"), each(false, true))
    Saved { form: :before_criteria, rows: ["VBUS 4000 positive 1 - - 1 2"] }.write()
    if is_tied { expect run_command("move out").exit_code == 0 }
    expect run_at(other, "give-up out VBUS") == CommandResult {}
    expect run_at(other, "resume plan.json out").exit_code == if is_tied { 2 } else { 1 }

    resumed = run_command("resume plan.json out")
    expect resumed.exit_code == 1 and Peers.fired.is_empty()
    expect resumed.stdout.contains("0  (1 entered by hand, 2 settled as not fired, skipped)\n")
  })
}

test "any pin can be given up, even one whose name looks like an option" {
  on_machine(() => {
    name = each("-5V", "-VIN", "--", "-h", "CC 1", "../x", "Ω")
    pin = SavedPin { name, max_volts: 500, levels: [500], count: 1 }
    Saved { form: :before_criteria, pins: [pin] }.write()
    operand: Text = if name is "--" | "-h" { "-- {name}" } else { "'{name}'" }
    expect run_command("give-up out {operand}") == CommandResult {}
    expect run_command("report out").stdout.ends_with(" Given up.\n")
  })
}

test "giving up needs a run that isn't in use" {
  on_vbus(2, () => {
    expect_not_given_up("VBUS", "no such file or folder")
    write_file("out/a.txt", "")
    expect_not_given_up("VBUS", "no such file or folder")

    process = start_driving("run plan.json out")
    wait(1500ms)
    expect_not_given_up("VBUS", "another command is using that folder")
    expect process.wait_for_exit(1m) == 0
  })
}

// A run that has stopped after VBUS's first discharge, with D+ still to come.
fn on_stopped_run(story: fn()) {
  on_bench(() => {
    write_file("plan.json", stopping_plan.replace(`, "stop_on_failure": true`, ""))
    Peers.expected = ["VBUS 2000 positive", "D+ 2000 positive"]
    Peers.verdicts[1] = "reset"
    expect run_command("run plan.json out").exit_code == 3
    story()
  })
}

test "whatever fails while a pin is given up, or afterward, it stays given up" {
  set_time_limit(300s)
  on_stopped_run(() => {
    // One that didn't succeed may have been saved, and then a second finds nothing left to fire.
    if simulate(() => run_command("give-up out VBUS")).exit_code != 0 {
      again = run_command("give-up out VBUS")
      expect again.exit_code == 0 or again.stderr.contains("nothing left to fire")
    }

    power_loss()
    expect run_command("report out").stdout.count("Given up.") == 1
    simulate(() => _ = run_command("resume plan.json out"))
    expect run_command("resume plan.json out").exit_code == 1 and Peers.fired == Peers.expected
  })
}

test "two engineers who give up pins at once lose neither one's change" {
  set_time_limit(300s)
  on_stopped_run(() => {
    pins = ["VBUS", "D+"]
    tries = simulate(only: [], () => tasks.map_index(2, i => run_command("give-up out {pins[i]}")))
    expect tries.any(tried => tried.exit_code == 0)
    parts = run_command("report out").stdout.split_text("\n\n").list()
    for i in 0..2 {
      expect parts[i].contains("Given up.") == (tries[i].exit_code == 0)
    }
  })
}

test "a pin that's given up as a resume starts gets no discharge, unless that's refused" {
  set_time_limit(300s)
  on_short_plan(() => {
    Peers.verdicts[1] = "reset"
    expect run_command("run plan.json out").exit_code == 3
    commands = ["give-up out A", "resume plan.json out"]
    tries = simulate(only: [], () => tasks.map_index(2, i => run_command(commands[i])))
    expect run_command("resume plan.json out").exit_code == 1
    expect Peers.fired.size == if tries[0].exit_code == 0 { 1 } else { 4 }
  })
}
