// These tests run the real main on a simulated machine, against the fake in bench.tests.
// They cover a plain check, run and resume. Every other subject has a file in end_to_end/.
import server/scenarios { CommandResult, Peers, checkpoint, read_file, run_command, write_file }
import ./bench { Bench, planned }
import ./end_to_end/machine { demo_plan, on_bench, on_machine }

with scenarios
with Peers = Bench {}

test "check describes a plan" {
  on_bench(() => {
    expect run_command("check plan.json") == CommandResult {
      stdout: """
        VBUS: 2 positive and 2 negative, alternating, at 4000, 8000 V
        D+: 2 negative and 2 positive, grouped, at 2000 V

        """,
    }
  })
}

test "pins whose names differ only in case are two pins" {
  cased = `
    {"pins": [
      {"name": "A", "max_volts": 2000, "levels": [2000], "polarities": ["positive", "negative"],
       "count": 10},
      {"name": "a", "max_volts": 8000, "levels": [4000, 8000], "polarities": ["negative"],
       "count": 5}
    ]}
    `
  on_bench(() => {
    write_file("cased.json", cased)
    expect run_command("check cased.json") == CommandResult {
      stdout: """
        A: 10 positive and 10 negative, alternating, at 2000 V
        a: 5 negative, alternating, at 4000, 8000 V

        """,
    }
  })
}

test "check says what's wrong with a plan" {
  on_bench(() => {
    write_file("high.json", demo_plan.replace("[2000]", "[2001]"))
    expect run_command("check high.json") == CommandResult {
      exit_code: 2,
      stderr: "esd: the plan isn't valid: \"pins[1]\": has a level above its max_volts\n",
    }

    expect run_command("check x")
      == CommandResult { exit_code: 2, stderr: "esd: \"x\": no such file or folder\n" }
  })
}

test "a run fires the whole plan, and reports on each pin" {
  on_bench(() => {
    Peers.verdicts[6] = "glitched"
    run = run_command("run plan.json out")
    expect Peers.fired == planned and Peers.armed is none
    expect run.exit_code == 1
    expect run.stderr.lines()[5] == "VBUS at 8000 V negative, discharge 1: glitched"
    expect run.stdout == """
      Pin VBUS (maximum 8000 V): glitched
       level  polarity   fired  passed  glitched  reset
      4000 V  positive  2 of 2       2         0      0
      4000 V  negative  2 of 2       2         0      0
      8000 V  positive  2 of 2       2         0      0
      8000 V  negative  2 of 2       1         1      0
      Criterion A: failed at 8000 V. Withstood 4000 V.

      Pin D+ (maximum 2000 V): passed
       level  polarity   fired  passed  glitched  reset
      2000 V  negative  2 of 2       2         0      0
      2000 V  positive  2 of 2       2         0      0
      Criterion A: met. Withstood 2000 V.

      """
  })
}

test "a plan with a level above its maximum never reaches the controller" {
  on_bench(() => {
    since = checkpoint()
    write_file("high.json", demo_plan.replace("[2000]", "[2001]"))
    expect run_command("run high.json out").exit_code == 2
    expect since.outgoing_calls("").is_empty()
  })
}

test "a run needs the controller's address" {
  on_machine(() => {
    expect run_command("run plan.json out")
      == CommandResult { exit_code: 2, stderr: "esd: GUN_URL isn't set\n" }
  })
}

test "a command that can't be understood or can't reach a gun never exits with 0" {
  on_machine(gun_url: "gun", () => {
    for command in ["run plan.json out", "run plan.json", "settle out pased", "report out", ""] {
      expect run_command(command).exit_code == 2
    }

    expect read_file("out/run.json") is none
  })
}

test "after a reset, a resume goes on with the next discharge" {
  on_bench(() => {
    Peers.verdicts[3] = "reset"
    run = run_command("run plan.json out")
    expect run.exit_code == 3 and Peers.fired.size == 3
    expect run.stderr.ends_with(
      "the device reset on VBUS at 4000 V positive. Resume when it's ready\n"
    )
    expect run_command("report out") == CommandResult { exit_code: 1, stdout: run.stdout }

    resumed = run_command("resume plan.json out")
    expect resumed.exit_code == 1 and Peers.fired == planned
    expect resumed.stdout.starts_with("Pin VBUS (maximum 8000 V): reset\n")
  })
}

test "resuming a finished run fires nothing" {
  on_bench(() => {
    run = run_command("run plan.json out")
    expect run_command("resume plan.json out") == CommandResult { stdout: run.stdout }
    expect run_command("report out") == CommandResult { stdout: run.stdout }
  })
}

test "a reset that wasn't read back stops the resume that finds it" {
  on_bench(() => {
    Peers.verdicts[1] = "reset"
    Peers.gives_results = false
    run = run_command("run plan.json out")
    expect run.exit_code == 4
    expect run.stdout.ends_with(
      "A shot on VBUS at 4000 V positive may have fired, and isn't counted yet.\n"
    )

    Peers.gives_results = true
    expect run_command("resume plan.json out").exit_code == 3 and Peers.fired.size == 1
    expect run_command("resume plan.json out").exit_code == 1 and Peers.fired == planned
  })
}

test "a resume refuses a changed plan, a missing run and a damaged one" {
  on_bench(() => {
    Peers.verdicts[1] = "reset"
    expect run_command("run plan.json out").exit_code == 3

    write_file("lower.json", demo_plan.replace("8000", "6000"))
    expect run_command("resume lower.json out") == CommandResult {
      exit_code: 2,
      stderr: "esd: the plan has changed since this run began, so it needs a new run\n",
    }

    expect run_command("resume plan.json elsewhere").exit_code == 2

    write_file("out/run.json", "\{")
    damaged = run_command("resume plan.json out")
    expect damaged.exit_code == 2 and damaged.stderr.contains("the saved run is damaged")
    expect Peers.fired.size == 1
  })
}
