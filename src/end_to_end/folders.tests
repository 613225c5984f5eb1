// A command keeps to the folder that it opened, and changes no other run.
import file_details
import io
import server/scenarios {
  CommandResult, Peers, main_host, peer_address, read_file, run_command, start_command, wait,
  write_file,
}
import ../bench { Bench, Mishap, planned }
import ./machine { on_bench, on_machine, on_vbus, start_driving, vbus_row, wait_for_arming }
import ./saved_form { Saved }

with scenarios
with Peers = Bench {}

test "a second device can't be given the first one's results" {
  on_bench(() => {
    expect run_command("run plan.json out").exit_code == 0
    expect run_command("run plan.json out") == CommandResult {
      exit_code: 2,
      stderr: "esd: that folder already has a run. Resume it, or choose another folder\n",
    }
  })
}

test "only one command at a time drives a run, though its report can be read" {
  on_bench(() => {
    first = start_driving("run plan.json out")
    wait(3s)
    expect run_command("resume plan.json out")
      == CommandResult { exit_code: 2, stderr: "esd: another command is using that folder\n" }
    expect run_command("report out").stdout.contains("1 of 2")
    expect first.wait_for_exit(1m) == 0 and Peers.fired == planned
  })
}

// Other devices' runs of vbus_plan(3).
const glitched_run = Saved {
  form: :with_margins,
  rows: ["VBUS 4000 positive 2 1 0 0 0"],
  address: "http://bench.example:8077",
}

const reset_run = Saved { ..glitched_run, rows: ["VBUS 4000 positive 0 0 1 0 0"] }

// What an engineer does to folders, from another shell.
fn at_shell(action: fn() fails io.Error) {
  main_host().run_function(() => action() catch e { panic("{e}") })
}

fn point_current_at(folder: Path) {
  at_shell(() => {
    io.make_folders(folder)
    io.remove("current")
    file_details.make_symlink(folder, "current")
  })
}

test "a run keeps to its folder when its link is pointed at another" {
  on_vbus(3, () => {
    glitched_run.write("unit1")
    point_current_at("unit2")
    process = start_command("run plan.json current")
    wait_for_arming(2)
    point_current_at("unit1")
    expect process.wait_for_exit(1m) == 0 and Peers.fired.size == 3

    expect read_file("unit1/run.json") == glitched_run.json()
    expect run_command("report unit1").stdout
      .ends_with("Criterion A: failed at 4000 V. Withstood no level.\n")
    expect vbus_row("unit2") == "4000 V  positive  3 of 3       3         0      0"
    expect run_command("resume plan.json unit2").exit_code == 0 and Peers.fired.size == 3
  })
}

test "a busy folder that's renamed stays in use, and its old name is free for another run" {
  on_vbus(3, () => {
    first = start_command("run plan.json unit")
    wait_for_arming(2)
    at_shell(() => io.rename("unit", "old"))
    second = start_command("GUN_URL={peer_address("spare")} run plan.json unit")
    expect run_command("give-up old VBUS")
      == CommandResult { exit_code: 2, stderr: "esd: another command is using that folder\n" }

    expect first.wait_for_exit(1m) == 0 and second.wait_for_exit(1m) == 3
    expect vbus_row("old") == "4000 V  positive  3 of 3       3         0      0"
    expect vbus_row("unit") == "4000 V  positive  1 of 3       0         0      1"
  })
}

test "a run whose folder is deleted can't be saved, even if another takes its name" {
  on_vbus(3, () => {
    process = start_command("run plan.json unit")
    wait_for_arming(2)
    at_shell(() => io.remove_tree("unit"))
    glitched_run.write("unit")
    expect process.wait_for_exit(1m) == 4 and process.stderr().contains("the run can't be saved")
    expect Peers.fired.size == 1 and Peers.armed is none
    expect read_file("unit/run.json") == glitched_run.json()
  })
}

type Shuffle = relink | swap | unlink
type Fortieths = Int where 1 <= it <= 40  // of a second
type Shuffles = List<(Fortieths, Shuffle)> where 1 <= it.size <= 3

// A command that takes a while to change a run, and what it leaves on the report's row.
table Job | command: Str               | leaves: Str {
  run     | "run plan.json current"    | "3 of 3"
  resume  | "resume plan.json current" | "3 of 3"
  settle  | "settle current glitched"  | "(1 entered by hand)"
}

test "wherever folders are moved, a command changes the one that it opened and no other" (
  job: Job,
  shuffles: Shuffles,
) {
  set_time_limit(300s)
  on_vbus(3, () => {
    glitched_run.write("b")
    point_current_at("a")
    if job is not :run {
      Peers.mishaps[1] = Mishap { does_fire: true, restarts: job is :settle }
      Peers.verdicts[1] = "reset"
      expect run_command("run plan.json a").exit_code == if job is :settle { 5 } else { 3 }
    }

    process = start_command(job.command)
    var own = "a", other = "b"
    for (fortieths, shuffle) in shuffles {
      wait(25ms * fortieths)
      match shuffle {
        :relink => if other == "a" { point_current_at("a") } else { point_current_at("b") }
        :swap => {
          at_shell(
            () => for (from, to) in [("a", "c"), ("b", "a"), ("c", "b")] {
              io.rename("./{from}", "./{to}")
            }
          )

          swap(edit own, edit other)
        }
        :unlink => at_shell(() => io.remove("current"))
      }
    }

    expect process.wait_for_exit(1m) == if job is :resume { 1 } else { 0 }
    expect read_file("{other}/run.json") == glitched_run.json()
    expect vbus_row(own).contains(job.leaves)
  })
}

test "a folder may be named by any path to it" {
  on_machine(() => {
    glitched_run.write("unit1")
    reset_run.write("unit2")
    expect run_command("give-up unit1/../unit2/ VBUS") == CommandResult {}
    expect run_command("report unit2") == CommandResult {
      exit_code: 1,
      stdout: """
        Pin VBUS (maximum 4000 V): reset, unfinished
         level  polarity   fired  passed  glitched  reset
        4000 V  positive  1 of 3       0         0      1  (skipped)
        Criterion A: failed at 4000 V. Withstood no level. Given up.

        """,
    }

    expect run_command("report ./unit1/") == CommandResult {
      exit_code: 1,
      stdout: """
        Pin VBUS (maximum 4000 V): glitched
         level  polarity   fired  passed  glitched  reset
        4000 V  positive  3 of 3       2         1      0
        Criterion A: failed at 4000 V. Withstood no level.

        """,
    }

    missing = run_command("give-up unit3 VBUS")
    expect missing.exit_code == 2 and missing.stdout == "" and missing.stderr.contains("unit3")
  })
}

test "run.json may be a link to another file in its folder" {
  on_machine(() => {
    write_file("unit/kept.json", reset_run.json())
    at_shell(() => file_details.make_symlink("kept.json", "unit/run.json"))
    expect run_command("give-up unit VBUS") == CommandResult {}
    expect read_file("unit/kept.json")?.contains(`"given_up":["VBUS"]`) == true
  })
}
