// These tests run the real main on a simulated machine.
import server/scenarios { CommandResult, run_command, write_file }

with scenarios

const demo_plan: [u8] = embed "../demo/plan.json"

fn on_bench(story: fn()) {
  scenarios.run(main, autostart: false, files: [("plan.json", demo_plan)], story)
}

test "check describes a plan" {
  on_bench(() => {
    expect run_command("check plan.json") == CommandResult {
      stdout: """
        VBUS: 2 positive and 2 negative, alternating, at 4000, 8000 V
        D+: 2 negative and 2 positive, grouped, at 2000 V

        """,
    }
  })
}

test "check says what's wrong with a plan" {
  on_bench(() => {
    write_file("high.json", demo_plan.replace("[2000]", "[2001]"))
    expect run_command("check high.json") == CommandResult {
      exit_code: 2,
      stderr: "esd: the plan isn't valid: \"pins[1]\": has a level above its max_volts\n",
    }

    expect run_command("check x")
      == CommandResult { exit_code: 2, stderr: "esd: \"x\": no such file or folder\n" }
  })
}
