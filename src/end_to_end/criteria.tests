// A pin's criterion decides which results are failures.
import server/scenarios { CommandResult, Peers, run_command, write_file }
import ../bench { Bench }
import ./machine {
  on_bench, on_machine, on_short_plan, on_vbus, short_plan, vbus_plan, with_fields,
}
import ./saved_form { Saved, SavedPin, two_counted }

with scenarios
with Peers = Bench {}

test "check refuses an unknown criterion" {
  on_bench(() => {
    write_file(
      "plan.json",
      `
        {"pins": [{"name": "VBUS", "max_volts": 8000, "levels": [8000], "polarities": ["positive"],
          "count": 10, "criterion": "C"}]}
        `,
    )
    checked = run_command("check plan.json")
    expect checked.exit_code == 2 and checked.stdout == "" and checked.stderr.contains("criterion")
  })
}

test "check gives a pin's criterion and whether it stops, where they aren't the defaults" {
  on_bench(() => {
    write_file(
      "plan.json",
      `
        {"pins": [
          {"name": "VBUS", "max_volts": 8000, "levels": [4000, 8000], "count": 10,
           "polarities": ["positive", "negative"], "criterion": "B", "stop_on_failure": true},
          {"name": "D+", "max_volts": 2000, "levels": [2000], "polarities": ["negative"], "count": 5,
           "criterion": "A", "stop_on_failure": true},
          {"name": "D-", "max_volts": 2000, "levels": [2000], "polarities": ["negative"], "count": 5,
           "criterion": "B", "stop_on_failure": false}
        ]}
        `,
    )
    expect run_command("check plan.json") == CommandResult {
      stdout: """
        VBUS: 10 positive and 10 negative, alternating, at 4000, 8000 V, criterion B, stops on failure
        D+: 5 negative, alternating, at 2000 V, stops on failure
        D-: 5 negative, alternating, at 2000 V, criterion B

        """,
    }
  })
}

test "a pin that glitches passes under criterion B" {
  on_short_plan(() => {
    write_file("plan.json", with_fields(short_plan, `"criterion":"B"`))
    expect run_command("check plan.json").stdout
      == "A: 2 negative and 2 positive, alternating, at 500 V, criterion B\n"

    run = run_command("run plan.json out")
    expect run.exit_code == 0 and run.stdout.starts_with("Pin A (maximum 500 V): glitched\n")
    expect run_command("report out") == CommandResult { stdout: run.stdout }
  })
}

test "a resume refuses a changed field, but not a default that's written out" {
  (usual, other) = each(
    (`"criterion":"A"`, `"criterion":"B"`),
    (`"stop_on_failure":false`, `"stop_on_failure":true`),
  )
  on_vbus(3, () => {
    if each(false, true) {
      two_counted.write()
    } else {
      Peers.verdicts[1] = "reset"
      expect run_command("run plan.json out").exit_code == 3
    }

    write_file("plan.json", with_fields(vbus_plan(3), other))
    refused = run_command("resume plan.json out")
    expect refused.exit_code == 2 and refused.stderr.contains("the plan has changed")

    write_file("plan.json", with_fields(vbus_plan(3), usual))
    resumed = run_command("resume plan.json out")
    expect resumed.exit_code == 1 and resumed.stdout.contains("3 of 3")
  })
}

test "levels are judged in order of volts, whatever the plan's order" {
  on_machine(() => {
    Saved {
      form: :before_criteria,
      pins: [
        SavedPin { name: "shell", max_volts: 8000, levels: [8000, 2000, 6000, 4000], count: 1 },
        SavedPin { name: "CC1", max_volts: 8000, levels: [8000, 2000], count: 1 },
        SavedPin { name: "CC2", max_volts: 8000, levels: [8000, 4000], count: 2 },
      ],
      rows: [
        "shell 8000 positive 1 0 0 0",
        "shell 2000 positive 1 0 0 0",
        "shell 6000 positive 0 0 1 0",
        "shell 4000 positive 0 1 0 0",
        "CC1 8000 positive 1 0 0 0",
        "CC1 2000 positive 1 0 0 0",
        "CC2 8000 positive 2 0 0 0",
        "CC2 4000 positive 1 0 0 0",
      ],
    }.write()

    expect run_command("report out") == CommandResult {
      exit_code: 1,
      stdout: """
        Pin shell (maximum 8000 V): reset
         level  polarity   fired  passed  glitched  reset
        8000 V  positive  1 of 1       1         0      0
        2000 V  positive  1 of 1       1         0      0
        6000 V  positive  1 of 1       0         0      1
        4000 V  positive  1 of 1       0         1      0
        Criterion A: failed at 4000 V. Withstood 2000 V.

        Pin CC1 (maximum 8000 V): passed
         level  polarity   fired  passed  glitched  reset
        8000 V  positive  1 of 1       1         0      0
        2000 V  positive  1 of 1       1         0      0
        Criterion A: met. Withstood 8000 V.

        Pin CC2 (maximum 8000 V): unfinished
         level  polarity   fired  passed  glitched  reset
        8000 V  positive  2 of 2       2         0      0
        4000 V  positive  1 of 2       1         0      0
        Criterion A: undecided. Withstood no level.

        """,
    }
  })
}
