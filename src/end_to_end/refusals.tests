// The engineer is told of each refusal to fire.
import server/scenarios {
  Behavior, FakeResponse, PeerResponse, Peers, run_command, set_disk_fault, set_peer_behavior, wait,
}
import ../bench { Bench, Mishap, refusal }
import ./machine { on_vbus, start_driving }

with scenarios
with Peers = Bench {}

test "a refusal to fire is told of, though the shot is in doubt" {
  on_vbus(1, () => {
    Peers.mishaps[1] = Mishap { reply: refusal("interlock open"), restarts: true }
    run = run_command("run plan.json out")
    expect run.exit_code == 5
      and run.stderr.lines() == [
        "esd: the controller refused to fire: interlock open (status 409)",
        "esd: the controller can't say what became of the shot on VBUS at 4000 V positive. "
          + "Settle it, and then resume",
      ]

    expect run_command("settle out passed").exit_code == 0
  })
}

// What follows a refusal to fire, and the exit code after a 409, and after one that's retried.
table Sequel   | after_409: Int | after_busy: Int {
  canceled     | 4              | 0
  fired_anyway | 0              | 0
  reset_anyway | 3              | 3
  restart      | 5              | 5
  no_disarm    | 4              | 4
  no_result    | 4              | 4
  disk_fails   | 4              | 4
  abort        | 130            | 130
}

test "whatever follows a refusal to fire, it's told of once, and not before the disarm" {
  set_time_limit(300s)
  (status, sequel) = (each(409, 429, 503), each(Sequel.all))
  on_vbus(1, () => {
    Peers.mishaps[1] = Mishap {
      does_fire: sequel is :fired_anyway | :reset_anyway,
      reply: FakeResponse { ..refusal("interlock open"), status },
    }

    response: PeerResponse = if sequel is :no_disarm { :status(503) } else { :slow(1s) }
    set_peer_behavior("gun", Behavior { path: "/disarm", response })
    if sequel is :reset_anyway { Peers.verdicts[1] = "reset" }
    process = start_driving("run plan.json out")
    wait(1500ms)
    expect process.stderr() == ""

    match sequel {
      :restart => Peers.restart()
      :no_result => Peers.gives_results = false
      :disk_fails => set_disk_fault(:error)
      :abort => process.signal(:int)
      :canceled | :fired_anyway | :reset_anyway | :no_disarm => {}
    }

    exit_code = process.wait_for_exit(1m)
    expect process.stderr().count("refused to fire: interlock open (status {status})") == 1
    expect exit_code == if status == 409 { sequel.after_409 } else { sequel.after_busy }
  })
}

test "a shot in doubt isn't given an earlier shot's refusal" {
  on_vbus(2, () => {
    Peers.mishaps[1] = Mishap { does_fire: true, reply: refusal("not armed") }
    Peers.mishaps[2] = Mishap { does_fire: true, restarts: true }
    run = run_command("run plan.json out")
    expect run.exit_code == 5
    expect run.stderr.lines() == [
      "VBUS at 4000 V positive, discharge 1: passed",
      "VBUS at 4000 V positive: the controller refused to fire: not armed (status 409)",
      "esd: the controller can't say what became of the shot on VBUS at 4000 V positive. "
        + "Settle it, and then resume",
    ]
  })
}
