// These tests run the real main on a simulated machine, against the fake in bench.tests.
// They cover a plain check, run, resume and report. Other subjects have files in end_to_end/.
import server/scenarios { CommandResult, Peers, checkpoint, read_file, run_command, write_file }
import ./bench { Bench, planned }
import ./end_to_end/machine { demo_plan, on_bench, on_machine }
import ./end_to_end/saved_form { Saved, SavedPin }

with scenarios
with Peers = Bench {}

test "check describes a plan" {
  on_bench(() => {
    expect run_command("check plan.json") == CommandResult {
      stdout: """
        VBUS: 2 positive and 2 negative, alternating, at 4000, 8000 V
        D+: 2 negative and 2 positive, grouped, at 2000 V

        """,
    }
  })
}

test "pins whose names differ only in case are two pins" {
  cased = `
    {"pins": [
      {"name": "A", "max_volts": 2000, "levels": [2000], "polarities": ["positive", "negative"],
       "count": 10},
      {"name": "a", "max_volts": 8000, "levels": [4000, 8000], "polarities": ["negative"],
       "count": 5}
    ]}
    `
  on_bench(() => {
    write_file("cased.json", cased)
    expect run_command("check cased.json") == CommandResult {
      stdout: """
        A: 10 positive and 10 negative, alternating, at 2000 V
        a: 5 negative, alternating, at 4000, 8000 V

        """,
    }
  })
}

test "check says what's wrong with a plan" {
  on_bench(() => {
    write_file("high.json", demo_plan.replace("[2000]", "[2001]"))
    expect run_command("check high.json") == CommandResult {
      exit_code: 2,
      stderr: "esd: the plan isn't valid: \"pins[1]\": has a level above its max_volts\n",
    }

    expect run_command("check x")
      == CommandResult { exit_code: 2, stderr: "esd: \"x\": no such file or folder\n" }
  })
}

test "check needs no GUN_URL, though a run does" {
  source = `
    {"pins": [{"name": "D+", "max_volts": 4000, "levels": [2000, 4000], "count": 2,
      "polarities": ["negative", "positive"], "criterion": "B", "sequence": "grouped"}]}
    `
  on_machine(source, () => {
    expect run_command("check plan.json") == CommandResult {
      stdout: "D+: 2 negative and 2 positive, grouped, at 2000, 4000 V, criterion B\n",
    }

    refused = run_command("run plan.json unit1")
    expect refused.exit_code == 2 and refused.stdout == "" and refused.stderr.contains("GUN_URL")
  })
}

test "check refuses a level that's listed twice" {
  source = `
    {"pins": [{"name": "VBUS", "max_volts": 8000, "levels": [4000, 8000, 4000],
      "polarities": ["positive"], "count": 10}]}
    `
  on_machine(source, () => {
    refused = run_command("check plan.json")
    expect refused.exit_code == 2 and refused.stdout == "" and refused.stderr.contains("twice")
  })
}

test "a run fires the whole plan, and reports on each pin" {
  on_bench(() => {
    Peers.verdicts[6] = "glitched"
    run = run_command("run plan.json out")
    expect Peers.fired == planned and Peers.armed is none
    expect run.exit_code == 1
    expect run.stderr.lines()[5] == "VBUS at 8000 V negative, discharge 1: glitched"
    expect run.stdout == """
      Pin VBUS (maximum 8000 V): glitched
       level  polarity   fired  passed  glitched  reset
      4000 V  positive  2 of 2       2         0      0
      4000 V  negative  2 of 2       2         0      0
      8000 V  positive  2 of 2       2         0      0
      8000 V  negative  2 of 2       1         1      0
      Criterion A: failed at 8000 V. Withstood 4000 V.

      Pin D+ (maximum 2000 V): passed
       level  polarity   fired  passed  glitched  reset
      2000 V  negative  2 of 2       2         0      0
      2000 V  positive  2 of 2       2         0      0
      Criterion A: met. Withstood 2000 V.

      """
  })
}

test "a plan with a level above its maximum never reaches the controller" {
  on_bench(() => {
    since = checkpoint()
    write_file("high.json", demo_plan.replace("[2000]", "[2001]"))
    expect run_command("run high.json out").exit_code == 2
    expect since.outgoing_calls("").is_empty()
  })
}

test "a run needs the controller's address" {
  on_machine(() => {
    expect run_command("run plan.json out")
      == CommandResult { exit_code: 2, stderr: "esd: GUN_URL isn't set\n" }
  })
}

test "a command that can't be understood or can't reach a gun never exits with 0" {
  on_machine(gun_url: "gun", () => {
    for command in ["run plan.json out", "run plan.json", "settle out pased", "report out", ""] {
      expect run_command(command).exit_code == 2
    }

    expect read_file("out/run.json") is none
  })
}

test "after a reset, a resume goes on with the next discharge" {
  on_bench(() => {
    Peers.verdicts[3] = "reset"
    run = run_command("run plan.json out")
    expect run.exit_code == 3 and Peers.fired.size == 3
    expect run.stderr.ends_with(
      "the device reset on VBUS at 4000 V positive. Resume when it's ready\n"
    )
    expect run_command("report out") == CommandResult { exit_code: 1, stdout: run.stdout }

    resumed = run_command("resume plan.json out")
    expect resumed.exit_code == 1 and Peers.fired == planned
    expect resumed.stdout.starts_with("Pin VBUS (maximum 8000 V): reset\n")
  })
}

test "resuming a finished run fires nothing" {
  on_bench(() => {
    run = run_command("run plan.json out")
    expect run_command("resume plan.json out") == CommandResult { stdout: run.stdout }
    expect run_command("report out") == CommandResult { stdout: run.stdout }
  })
}

test "a reset that wasn't read back stops the resume that finds it" {
  on_bench(() => {
    Peers.verdicts[1] = "reset"
    Peers.gives_results = false
    run = run_command("run plan.json out")
    expect run.exit_code == 4
    expect run.stdout.ends_with(
      "A shot on VBUS at 4000 V positive may have fired, and isn't counted yet.\n"
    )

    Peers.gives_results = true
    expect run_command("resume plan.json out").exit_code == 3 and Peers.fired.size == 1
    expect run_command("resume plan.json out").exit_code == 1 and Peers.fired == planned
  })
}

test "a resume refuses a changed plan, a missing run and a damaged one" {
  on_bench(() => {
    Peers.verdicts[1] = "reset"
    expect run_command("run plan.json out").exit_code == 3

    write_file("lower.json", demo_plan.replace("8000", "6000"))
    expect run_command("resume lower.json out") == CommandResult {
      exit_code: 2,
      stderr: "esd: the plan has changed since this run began, so it needs a new run\n",
    }

    expect run_command("resume plan.json elsewhere").exit_code == 2

    write_file("out/run.json", "\{")
    damaged = run_command("resume plan.json out")
    expect damaged.exit_code == 2 and damaged.stderr.contains("the saved run is damaged")
    expect Peers.fired.size == 1
  })
}

// ## Saved runs

const bench_address = "http://bench.example:8077"

const marked_report = """
  Levels include a margin of 10%.

  Pin VBUS (maximum 8800 V): reset, unfinished
   level  polarity   fired  passed  glitched  reset
  4400 V  positive  1 of 2       1         0      0  (1 entered by hand, 2 settled as not fired, skipped)
  4400 V  negative  1 of 2       0         0      1  (skipped)
  8800 V  positive  0 of 2       0         0      0  (skipped)
  8800 V  negative  0 of 2       0         0      0  (skipped)
  Criterion A: failed at 4400 V. Withstood no level.

  Pin -help (maximum 2200 V): unfinished
   level  polarity   fired  passed  glitched  reset
  2200 V  negative  0 of 1       0         0      0
  Criterion A: undecided. Withstood no level.

  """

test "a run with every kind of mark is reported, before and after a pin is given up" {
  on_machine(() => {
    Saved {
      form: :with_margins,
      pins: [
        SavedPin {
          name: "VBUS",
          max_volts: 8800,
          levels: [4400, 8800],
          polarities: ["positive", "negative"],
          count: 2,
          stop_on_failure: true,
        },
        SavedPin {
          name: "-help",
          max_volts: 2200,
          levels: [2200],
          polarities: ["negative"],
          count: 1,
        },
      ],
      margin_percent: 10,
      rows: ["VBUS 4400 positive 1 0 0 1 2", "VBUS 4400 negative 0 0 1 0 0"],
      address: bench_address,
      unheard_reset: "VBUS 4400 negative",
    }.write()

    expect run_command("report out") == CommandResult { exit_code: 1, stdout: marked_report }

    expect run_command("give-up out -- -help") == CommandResult {}
    given_up = marked_report.replace(
      "\nCriterion A: undecided. Withstood no level.",
      "  (skipped)\nCriterion A: undecided. Withstood no level. Given up.",
    )
    expect run_command("report out") == CommandResult { exit_code: 1, stdout: given_up }
  })
}

test "a saved run that only glitched has met criterion B" {
  on_machine(() => {
    pin = SavedPin {
      name: "D+",
      max_volts: 4000,
      levels: [2000, 4000],
      polarities: ["negative", "positive"],
      count: 2,
      sequence: "grouped",
      criterion: "B",
    }

    rows: List<Text> = [
      "D+ 2000 negative 2 0 0 0 0",
      "D+ 2000 positive 2 0 0 0 0",
      "D+ 4000 negative 1 1 0 0 0",
      "D+ 4000 positive 1 1 0 0 0",
    ]
    Saved { form: :with_margins, pins: [pin], rows, address: bench_address }.write()
    expect run_command("report out") == CommandResult {
      stdout: """
        Pin D+ (maximum 4000 V): glitched
         level  polarity   fired  passed  glitched  reset
        2000 V  negative  2 of 2       2         0      0
        2000 V  positive  2 of 2       2         0      0
        4000 V  negative  2 of 2       1         1      0
        4000 V  positive  2 of 2       1         1      0
        Criterion B: met. Withstood 4000 V.

        """,
    }
  })
}

test "a saved run whose polarities went out of turn is damaged" {
  on_machine(() => {
    pin = SavedPin {
      name: "VBUS",
      max_volts: 4000,
      levels: [4000],
      polarities: ["positive", "negative"],
      count: 3,
    }

    rows: List<Text> = ["VBUS 4000 positive 2 0 0 0 0"]
    Saved { form: :with_margins, pins: [pin], rows, address: bench_address }.write()
    refused = run_command("report out")
    expect refused.exit_code == 2 and refused.stdout == "" and refused.stderr.contains("damaged")
  })
}
