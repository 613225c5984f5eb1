// A plan's margin raises each of its levels once.
import server/scenarios {
  CommandResult, Peers, checkpoint, read_file, run_command, wait, write_file,
}
import ../bench { Bench, Mishap }
import ./machine {
  demo_plan, on_bench, on_machine, on_short_plan, on_vbus, run_or_resume, short_plan, vbus_plan,
}
import ./saved_form { Saved, SavedPin, two_counted }

with scenarios
with Peers = Bench {}

fn with_margin(source: Str, percent: Str) -> Text {
  source.replace(`"pins"`, "\"margin_percent\": {percent}, \"pins\"")
}

// ## Checking a plan

fn check_without_gun(source: Str) -> CommandResult {
  var checked = CommandResult {}
  on_machine(source, () => { checked = run_command("check plan.json") })

  checked
}

test "check gives the margin and the raised levels, unless the margin is 0" {
  source = `
    {"pins": [
      {"name": "VBUS", "max_volts": 10000, "levels": [4000, 8000], "count": 10,
       "polarities": ["positive", "negative"]},
      {"name": "D+", "max_volts": 4000, "levels": [2000, 251], "polarities": ["negative"],
       "count": 5, "criterion": "B", "stop_on_failure": true}
    ]}
    `
  expect check_without_gun(with_margin(source, "10")) == CommandResult {
    stdout: """
      Levels include a margin of 10%.
      VBUS: 10 positive and 10 negative, alternating, at 4400, 8800 V
      D+: 5 negative, alternating, at 2200, 277 V, criterion B, stops on failure

      """,
  }

  unclosed = source.trim().trim_suffix("\}")
  expect check_without_gun(unclosed + `, "margin_percent": 0}`) == CommandResult {
    stdout: """
      VBUS: 10 positive and 10 negative, alternating, at 4000, 8000 V
      D+: 5 negative, alternating, at 2000, 251 V, criterion B, stops on failure

      """,
  }
}

const shell_plan = `
  {"pins": [{"name": "shell", "max_volts": 15000, "levels": [1, 2, 6000],
    "polarities": ["positive"], "count": 1}]}
  `

test "check takes the smallest margin and the largest" {
  (percent, levels) = each(("1", "2, 3, 6060"), ("100", "2, 4, 12000"))
  expect check_without_gun(with_margin(shell_plan, percent)) == CommandResult {
    stdout: "Levels include a margin of {percent}%.\n"
      + "shell: 1 positive, alternating, at {levels} V\n",
  }
}

test "check refuses any other margin" {
  checked = check_without_gun(with_margin(shell_plan, each("101", "-10", "2.5")))
  expect checked.exit_code == 2 and checked.stdout == ""
  expect checked.stderr.contains("margin_percent")
}

test "a margin that takes any pin above its maximum never reaches the controller" {
  on_bench(() => {
    since = checkpoint()
    roomy = demo_plan.replace(`"max_volts": 8000`, `"max_volts": 8800`)
    write_file("plan.json", with_margin(roomy, "10"))
    expect run_command(each("check plan.json", "run plan.json out")) == CommandResult {
      exit_code: 2,
      stderr: "esd: the plan isn't valid: "
        + "margin_percent raises D+ from 2000 V to 2200 V, above its max_volts of 2000\n",
    }

    expect since.outgoing_calls("").is_empty() and read_file("out/run.json") is none
  })
}

test "a margin may take a level up to its pin's maximum, and not a volt more" {
  source = `
    {"margin_percent": 10, "pins": [{"name": "VBUS", "max_volts": 8800, "levels": [4000, 8000],
      "polarities": ["positive"], "count": 3}]}
    `
  expect check_without_gun(source) == CommandResult {
    stdout: "Levels include a margin of 10%.\nVBUS: 3 positive, alternating, at 4400, 8800 V\n",
  }

  refused = check_without_gun(source.replace("8800", "8799"))
  expect refused.exit_code == 2 and refused.stdout == "" and refused.stderr.contains("8800")
}

// ## Running it

const two_levels = `
  {"pins": [{"name": "VBUS", "max_volts": 8000, "levels": [2000, 4000],
    "polarities": ["positive", "negative"], "count": 1}]}
  `

fn on_margin_of_20(story: fn()) {
  expected: List<Text> = [
    "VBUS 2400 positive", "VBUS 2400 negative", "VBUS 4800 positive", "VBUS 4800 negative",
  ]
  on_bench(with_margin(two_levels, "20"), expected, story)
}

fn expect_resume_refused(source: Str) {
  (since, saved) = (checkpoint(), read_file("out/run.json"))
  write_file("other.json", source)
  expect run_command("resume other.json out") == CommandResult {
    exit_code: 2,
    stderr: "esd: the plan has changed since this run began, so it needs a new run\n",
  }

  expect since.outgoing_calls("").is_empty() and read_file("out/run.json") == saved
}

test "a run fires the raised levels, and its report gives them and the margin" {
  on_margin_of_20(() => {
    run = run_command("run plan.json out")
    expect run.exit_code == 0 and Peers.fired == Peers.expected
    expect run.stderr.lines()[0] == "VBUS at 2400 V positive, discharge 1: passed"
    expect run.stdout == """
      Levels include a margin of 20%.

      Pin VBUS (maximum 8000 V): passed
       level  polarity   fired  passed  glitched  reset
      2400 V  positive  1 of 1       1         0      0
      2400 V  negative  1 of 1       1         0      0
      4800 V  positive  1 of 1       1         0      0
      4800 V  negative  1 of 1       1         0      0
      Criterion A: met. Withstood 4800 V.

      """
    expect run_command("report out") == CommandResult { stdout: run.stdout }
  })
}

test "a resume keeps the run's margin, and doesn't add it again" {
  on_margin_of_20(() => {
    Peers.verdicts[3] = "reset"
    run = run_command("run plan.json out")
    expect run.exit_code == 3 and run.stderr.contains("the device reset on VBUS at 4800 V positive")
    expect run.stdout.starts_with("Levels include a margin of 20%.\n\nPin VBUS")

    by_hand = two_levels.replace("2000, 4000", "2400, 4800")
    for other in [with_margin(two_levels, "10"), by_hand, with_margin(by_hand, "20"), two_levels] {
      expect_resume_refused(other)
    }

    resumed = run_command("resume plan.json out")
    expect resumed.exit_code == 1 and Peers.fired == Peers.expected
    expect resumed.stdout.ends_with("\nCriterion A: failed at 4800 V. Withstood 2400 V.\n")
  })
}

test "a margin of 0 that's written out is no change" {
  on_bench(() => {
    write_file("plan.json", two_levels)
    Peers.expected = [
      "VBUS 2000 positive", "VBUS 2000 negative", "VBUS 4000 positive", "VBUS 4000 negative",
    ]
    Peers.verdicts[3] = "reset"
    expect run_command("run plan.json out").exit_code == 3

    write_file("plan.json", with_margin(two_levels, "0"))
    resumed = run_command("resume plan.json out")
    expect resumed.exit_code == 1 and Peers.fired == Peers.expected
    expect resumed.stdout.starts_with("Pin VBUS")
  })
}

test "another margin is a change, even if it rounds to the same levels" {
  on_bench(() => {
    low = two_levels.replace("2000, 4000", "1, 2")
    write_file("plan.json", with_margin(low, "10"))
    Peers.expected = ["VBUS 2 positive"]
    Peers.verdicts[1] = "reset"
    expect run_command("run plan.json out").exit_code == 3
    expect_resume_refused(with_margin(low, "20"))
  })
}

test "whatever fails in a run and its resume, the margin is added once, and reported as fired" {
  set_time_limit(300s)
  on_short_plan(() => {
    // The first level is raised to what the file gives as the second, and that to the maximum.
    doubled = with_margin(short_plan, "100").replace("[500]", "[125,250]").replace(":2", ":1")
    write_file("plan.json", doubled)
    Peers.expected = ["A 250 negative", "A 250 positive", "A 500 negative", "A 500 positive"]
    simulate(() => for _ in 0..2 { _ = run_command(run_or_resume()) })

    run = run_command(run_or_resume())
    wait(1m)  // Any request that was held up arrives in this time.
    expect Peers.fired == Peers.expected
    expect run.exit_code == 1 and run.stdout == """
      Levels include a margin of 100%.

      Pin A (maximum 500 V): glitched
      level  polarity   fired  passed  glitched  reset
      250 V  negative  1 of 1       1         0      0
      250 V  positive  1 of 1       0         1      0
      500 V  negative  1 of 1       1         0      0
      500 V  positive  1 of 1       1         0      0
      Criterion A: failed at 250 V. Withstood no level.

      """
  })
}

test "a margin lasts through a move, a settled shot, a skip and a give-up" {
  on_bench(() => {
    write_file(
      "plan.json",
      `
        {"margin_percent": 10, "pins": [
          {"name": "A", "max_volts": 9000, "levels": [4000, 8000, 251], "polarities": ["positive"],
           "count": 1, "stop_on_failure": true},
          {"name": "B", "max_volts": 9000, "levels": [2000], "polarities": ["negative"], "count": 1}
        ]}
        `,
    )
    Peers.expected = ["A 4400 positive", "A 277 positive"]
    Peers.mishaps[1] = Mishap { does_fire: true, restarts: true }
    run = run_command("run plan.json out")
    expect run.exit_code == 5 and run.stderr.contains("the shot on A at 4400 V positive")
    expect run.stdout.contains("A shot on A at 4400 V positive may have fired")

    expect run_command("move out") == CommandResult {}
    expect run_command("settle out glitched")
      == CommandResult { stderr: "A at 4400 V positive, discharge 1: glitched\n" }
    expect run_command("give-up out B") == CommandResult {}

    resumed = run_command("resume plan.json out")
    expect resumed.exit_code == 1 and Peers.fired == Peers.expected
    expect resumed.stdout == """
      Levels include a margin of 10%.

      Pin A (maximum 9000 V): glitched, unfinished
       level  polarity   fired  passed  glitched  reset
      4400 V  positive  1 of 1       0         1      0  (1 entered by hand)
      8800 V  positive  0 of 1       0         0      0  (skipped)
       277 V  positive  1 of 1       1         0      0
      Criterion A: failed at 4400 V. Withstood 277 V.

      Pin B (maximum 9000 V): unfinished
       level  polarity   fired  passed  glitched  reset
      2200 V  negative  0 of 1       0         0      0  (skipped)
      Criterion A: undecided. Withstood no level. Given up.

      """
  })
}

// ## Runs from before margins

test "a run from before margins resumes with none, and can't be given one" {
  on_vbus(3, () => {
    two_counted.write()
    expect_resume_refused(with_margin(vbus_plan(3).replace("[4000]", "[2000]"), "100"))

    write_file("plan.json", with_margin(vbus_plan(3), "0"))
    resumed = run_command("resume plan.json out")
    expect resumed.exit_code == 1 and resumed.stdout.starts_with("Pin VBUS")
    expect Peers.fired == ["VBUS 4000 positive"]
  })
}

test "a run from before margins opens with none" {
  on_machine(() => {
    Saved {
      form: :before_margins,
      pins: [
        SavedPin {
          name: "VBUS",
          max_volts: 8000,
          levels: [2000, 4000],
          polarities: ["positive", "negative"],
          count: 1,
          criterion: "B",
          stop_on_failure: true,
        },
        SavedPin { name: "D+", max_volts: 4000, levels: [2000], count: 1 },
      ],
      rows: [
        "VBUS 2000 positive 0 1 0 0 0",
        "VBUS 2000 negative 1 0 0 0 0",
        "VBUS 4000 positive 0 0 1 0 0",
      ],
      given_up: ["D+"],
    }.write("unit1")

    expect run_command("report unit1") == CommandResult {
      exit_code: 1,
      stdout: """
        Pin VBUS (maximum 8000 V): reset, unfinished
         level  polarity   fired  passed  glitched  reset
        2000 V  positive  1 of 1       0         1      0
        2000 V  negative  1 of 1       1         0      0
        4000 V  positive  1 of 1       0         0      1
        4000 V  negative  0 of 1       0         0      0  (skipped)
        Criterion B: failed at 4000 V. Withstood 2000 V.

        Pin D+ (maximum 4000 V): unfinished
         level  polarity   fired  passed  glitched  reset
        2000 V  positive  0 of 1       0         0      0  (skipped)
        Criterion A: undecided. Withstood no level. Given up.

        """,
    }
  })
}
