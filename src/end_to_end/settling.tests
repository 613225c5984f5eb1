// The engineer settles a shot that the controller can't account for.
import tasks
import server/scenarios { CommandResult, Peers, run_command, set_peer, wait }
import ../bench { Bench, Mishap, planned }
import ./machine {
  kill_while_firing, on_bench, on_short_plan, on_vbus, run_or_resume, short_plan, short_planned,
  start_driving,
}

with scenarios
with Peers = Bench {}

test "a shot that the controller forgot stops the run until the engineer settles it" {
  on_bench(() => {
    kill_while_firing()
    Peers.restart()
    expect run_command("resume plan.json out").exit_code == 5 and Peers.fired.size == 1

    expect run_command("settle out glitched")
      == CommandResult { stderr: "VBUS at 4000 V positive, discharge 1: glitched\n" }
    resumed = run_command("resume plan.json out")
    expect resumed.exit_code == 1 and Peers.fired == planned
    expect resumed.stdout.lines()[2]
      == "4000 V  positive  2 of 2       1         1      0  (1 entered by hand)"
  })
}

test "a shot is settled once, with the result that was given" {
  (word, counts) = each(
    ("passed", "1         0      0"),
    ("glitched", "0         1      0"),
    ("reset", "0         0      1"),
  )
  on_bench(() => {
    kill_while_firing()
    Peers.restart()
    expect run_command("settle out {word}").exit_code == 0
    expect run_command("settle out {word}").exit_code == 2

    printed = run_command("report out").stdout
    expect printed.lines()[2] == "4000 V  positive  1 of 2       {counts}  (1 entered by hand)"
    expect printed.count("0 of 2") == 5 and Peers.fired.size == 1
  })
}

test "two engineers who settle a shot at once count it once" {
  set_time_limit(300s)
  on_bench(() => {
    kill_while_firing()
    Peers.restart()
    words = ["passed", "glitched"]
    tries = simulate(only: [], () => tasks.map_index(2, i => run_command("settle out {words[i]}")))
    expect tries.map(settled => settled.exit_code).sorted() == [0, 2]

    printed = run_command("report out").stdout
    expect printed.count("1 of 2") == 1 and printed.count("0 of 2") == 5
    expect printed.contains("V): glitched") == (tries[1].exit_code == 0)
  })
}

test "a shot that's settled as not fired is tried again" {
  on_bench(() => {
    process = start_driving("run plan.json out")
    wait(500ms)
    set_peer("gun", :down)
    expect process.wait_for_exit(1m) == 4 and Peers.fired.is_empty()

    Peers.restart()
    set_peer("gun", :ok)
    expect run_command("settle out not-fired").exit_code == 0
    expect run_command("resume plan.json out").exit_code == 0 and Peers.fired == planned
  })
}

test "the engineer can't overrule the controller" {
  on_bench(() => {
    Peers.verdicts[1] = "glitched"
    kill_while_firing()
    expect run_command("settle out passed") == CommandResult {
      exit_code: 2,
      stderr: "esd: the controller knows what became of that shot, so just resume\n",
    }

    expect run_command("resume plan.json out").exit_code == 1 and Peers.fired == planned
    expect run_command("settle out passed")
      == CommandResult { exit_code: 2, stderr: "esd: no shot is in doubt\n" }
  })
}

test "a shot that stays armed after a disarm can't be resumed past or settled" {
  on_bench(() => {
    kill_while_firing()
    Peers.shots["s1"] = "armed"
    for command in ["resume plan.json out", "settle out not-fired", "settle out passed"] {
      stopped = run_command(command)
      expect stopped.exit_code == 4 and stopped.stderr.contains("the shot is still armed")
    }

    expect Peers.fired.size == 1 and run_command("report out").stdout.contains("may have fired")
  })
}

test "a shot that the controller said it fired can't be settled as not fired" {
  on_bench(() => {
    Peers.gives_results = false
    expect run_command("run plan.json out").exit_code == 4
    expect run_command("settle out passed").exit_code == 4

    Peers.restart()
    Peers.gives_results = true
    expect run_command("settle out not-fired") == CommandResult {
      exit_code: 2,
      stderr: "esd: the controller said that the shot fired, so give what the device did\n",
    }
  })
}

test "whatever fails while a shot is settled, it's counted once and marked" {
  set_time_limit(300s)
  on_short_plan(() => {
    kill_while_firing()
    Peers.restart()
    settled = simulate(() => run_command("settle out reset"))

    // A settle that didn't succeed may or may not have been saved. If not, the run asks again.
    var resumed = run_command("resume plan.json out")
    if settled.exit_code != 0 and resumed.exit_code == 5 {
      expect Peers.fired.size == 1 and run_command("settle out reset").exit_code == 0
      resumed = run_command("resume plan.json out")
    }

    expect resumed.exit_code == 1 and Peers.fired == short_planned
    expect resumed.stdout.lines()[2]
      == "500 V  negative  2 of 2       1         0      1  (1 entered by hand)"
  })
}

// ## The report's marks

test "a shot that's settled as not fired leaves a mark on its row" {
  on_vbus(1, () => {
    Peers.expected = List.filled(2, "VBUS 4000 positive")  // The engineer's mistake adds one.
    Peers.verdicts[1] = "reset"
    Peers.mishaps[1] = Mishap { does_fire: true, restarts: true }
    expect run_command("run plan.json out").exit_code == 5
    expect run_command("settle out not-fired").exit_code == 0
    expect run_command("report out") == CommandResult {
      exit_code: 1,
      stdout: """
        Pin VBUS (maximum 4000 V): unfinished
         level  polarity   fired  passed  glitched  reset
        4000 V  positive  0 of 1       0         0      0  (1 settled as not fired)
        Criterion A: undecided. Withstood no level.

        """,
    }

    resumed = run_command("resume plan.json out")
    expect resumed.exit_code == 0 and resumed.stdout == """
      Pin VBUS (maximum 4000 V): passed
       level  polarity   fired  passed  glitched  reset
      4000 V  positive  1 of 1       1         0      0  (1 settled as not fired)
      Criterion A: met. Withstood 4000 V.

      """
  })
}

type Word = passed | glitched | reset | not_fired

// A lost fire command is either canceled, or forgotten and then settled with this word.
type Loss = canceled | forgotten(Word)
type Losses = List<Loss> where it.size <= 6

test "each shot that's settled by hand shows on its row, and no other does" (losses: Losses) {
  set_time_limit(300s)
  on_bench(short_plan, short_planned, () => {
    for at, loss in losses {
      does_fire = loss is :forgotten(:passed | :glitched | :reset)
      Peers.mishaps[at + 1] = Mishap { does_fire, restarts: loss is :forgotten(_) }
    }

    var entered = [0, 0], written_off = [0, 0]
    for _ in 0..=losses.size {
      if run_command(run_or_resume()).exit_code == 5 {
        :forgotten(word) = losses[Peers.armings - 1] else panic("only a forgotten shot is in doubt")
        expect run_command("settle out {word.name.replace("_", "-")}").exit_code == 0
        if word is :not_fired {
          written_off[Peers.fired.size % 2] += 1
        } else {
          entered[(Peers.fired.size - 1) % 2] += 1
        }
      }

      rows = run_command("report out").stdout.lines()
      for row in 0..2 {
        expect rows[2 + row].cut('(').1 == match (entered[row], written_off[row]) {
          (0, 0) => none
          (n, 0) => "{n} entered by hand)"
          (0, m) => "{m} settled as not fired)"
          (n, m) => "{n} entered by hand, {m} settled as not fired)"
        }
      }
    }

    expect Peers.fired == short_planned
  })
}

test "whatever fails while a shot is settled as not fired, or afterward, it's marked once" {
  set_time_limit(300s)
  on_vbus(1, () => {
    Peers.mishaps[1] = Mishap { restarts: true }
    expect run_command("run plan.json out").exit_code == 5
    simulate(
      () => for command in ["settle out not-fired", "resume plan.json out"] {
        _ = run_command(command)
      }
    )

    // A settle that didn't succeed may or may not have been saved. If not, the run asks again.
    var resumed = run_command("resume plan.json out")
    if resumed.exit_code == 5 {
      expect run_command("settle out not-fired").exit_code == 0
      resumed = run_command("resume plan.json out")
    }

    expect resumed.exit_code == 0 and Peers.fired.size == 1
    expect resumed.stdout.lines()[2]
      == "4000 V  positive  1 of 1       1         0      0  (1 settled as not fired)"
  })
}
