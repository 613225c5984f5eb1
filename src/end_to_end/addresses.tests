// A run keeps to its own bench. The peers here are all the same Bench, so a request's peer is all
// that tells one address from another.
import tasks
import server/scenarios {
  Behavior, CommandResult, PeerResponse, Peers, checkpoint, peer_address, read_file, run_command,
  set_peer, set_peer_behavior, start_command, wait, write_file,
}
import ../bench { Bench }
import ./drawn { Tenths }
import ./machine {
  kill_while_firing, on_machine, on_short_plan, on_vbus, run_at, run_or_resume, start_driving,
  vbus_plan,
}
import ./saved_form { Saved, third_pending, two_counted }

with scenarios
with Peers = Bench {}

fn stop_before_reading_a_glitch() {
  Peers.verdicts[1] = "glitched"
  Peers.gives_results = false
  expect run_command("run plan.json out").exit_code == 4
  Peers.gives_results = true
}

test "a resume on another bench can't pass a pin that glitched" {
  on_vbus(2, () => {
    (own, other) = (peer_address("gun"), peer_address("other"))
    stop_before_reading_a_glitch()

    Peers.shots["s1"] = "passed"  // The other bench has a shot with the same id.
    (since, saved) = (checkpoint(), read_file("out/run.json"))
    for command in ["resume plan.json out", "settle out passed"] {
      expect run_at(other, command) == CommandResult {
        exit_code: 2,
        stderr: "esd: this run belongs to the bench at {own}, but GUN_URL names {other}. "
          + "If that's the same bench, say so with esd move\n",
      }
    }

    expect since.outgoing_calls("").is_empty() and read_file("out/run.json") == saved

    Peers.shots["s1"] = "glitched"
    resumed = run_at("{own}/", "resume plan.json out")
    expect resumed.exit_code == 1 and Peers.fired.size == 2
    expect resumed.stdout.lines()[2] == "4000 V  positive  2 of 2       1         1      0"
  })
}

type Site = gun | other | below_gun

fn Site.peer(self) -> Str {
  if self is :other { "other" } else { "gun" }
}

fn Site.address(self) -> Text {
  peer_address(@peer()) + if self is :below_gun { "/left" } else { "" }
}

// What may follow an address without making it another.
table Ending | written: Str {
  bare       | ""
  slash      | "/"
  key        | "?key=hunter2"
  both       | "/?next=/&key=hunter2?"
}

type Errand = drive | settle | move
data Visit { errand: Errand, site: Site, ending: Ending, kill_after: Tenths?, restarts: Bool }
type Visits = List<Visit> where 2 <= it.size <= 6

// Runs one command, and returns the site that the run belongs to afterward.
fn pay(visit: Visit, owner: Site?) -> Site? {
  (since, saved) = (checkpoint(), read_file("out/run.json"))
  command: Text = match visit.errand {
    :drive => run_or_resume()
    :settle => "settle out passed"
    :move => "move out"
  }

  address = visit.site.address()
  process = start_command("GUN_URL='{address}{visit.ending.written}' {command}")
  if visit.kill_after is some(tenths) {
    wait(100ms * tenths + 70ms)  // This is never between a shot's save and its fire command.
    process.signal(:kill)
  }

  exit_code = process.wait_for_exit(1m)
  if visit.restarts { Peers.restart() }
  calls = since.outgoing_calls("")
  expect not "{process.stdout()}{process.stderr()}{read_file("out/run.json") else ""}".contains(
    "hunter2"
  )

  if visit.errand is :move {
    expect calls.is_empty() and exit_code == if saved is none { 2 } else { 0 }
    return if saved is none { none } else { visit.site }
  }

  if owner is some(own) and own != visit.site {
    expect exit_code == 2 and calls.is_empty() and read_file("out/run.json") == saved
    expect process.stderr().contains("at {own.address()}, but GUN_URL names {address}. ")
    return own
  }

  expect not process.stderr().contains("belongs to")
  expect calls.all(call => call.peer == visit.site.peer())
  if calls.any(call => call.contains("/fire")) { visit.site } else { owner }
}

test "a run takes any address until it tries to fire or is moved, and then only that one" (
  visits: Visits,
) {
  set_time_limit(300s)
  on_short_plan(() => {
    Peers.fire_reply_ms = 600
    var owner: Site? = none
    for visit in visits { owner = pay(visit, owner) }
  })
}

test "whatever fails, a run that has fired sends nothing to another address" {
  set_time_limit(300s)
  on_vbus(1, () => {
    _ = simulate(() => run_command("run plan.json out"))
    if not Peers.fired.is_empty() {
      since = checkpoint()
      expect run_at(peer_address("other"), "resume plan.json out").exit_code == 2
      expect since.outgoing_calls("").is_empty()
    }
  })
}

test "a slip in the address can be corrected before the run tries to fire" {
  on_vbus(2, () => {
    nobody = peer_address("nobody")
    set_peer("nobody", :down)
    expect run_at(nobody, "run plan.json out").exit_code == 4
    expect run_command("resume plan.json out").exit_code == 0 and Peers.fired.size == 2
  })
}

test "addresses are compared as they're written" {
  on_vbus(1, () => {
    expect run_command("run plan.json out").exit_code == 0
    (from, to) = each(("127.0.0.1", "localhost"), ("http:", "HTTP:"), ("http:", "https:"))
    refused = run_at(peer_address("gun").replace(from, to), "resume plan.json out")
    expect refused.exit_code == 2 and refused.stderr.contains("belongs to")
  })
}

// ## Queries and redirects

test "a query is sent to the controller, and nowhere else" {
  on_vbus(1, () => {
    since = checkpoint()
    response: PeerResponse = each(:ok, :drop, :stall, :status(403))
    set_peer_behavior("gun", Behavior { path: "/shots", response })
    _ = run_at("{peer_address("gun")}?key=hunter2", "run plan.json out")
    expect since.places_reached("hunter2") == [:peer("gun")]
    expect read_file("out/run.json")?.contains("hunter2") == false
  })
}

test "a query isn't printed even if the controller quotes it" {
  on_vbus(1, () => {
    (path, body) = (each("/level", "/arm", "/shots"), `{"error":"denied: /?key=hunter2"}`)
    set_peer_behavior("gun", Behavior { path, response: :status(403), body })
    run = run_at("{peer_address("gun")}?key=hunter2", "run plan.json out")
    expect run.stderr.contains("denied: /?... (status 403)") and not run.stderr.contains("hunter2")
  })
}

test "a redirect to another address isn't followed" {
  on_vbus(1, () => {
    since = checkpoint()
    headers: List<(Text, Text)> = [("location", "{peer_address("other")}/shots/s1")]
    set_peer_behavior("gun", Behavior { path: "/shots", response: :status(307), headers })
    expect run_command("run plan.json out").exit_code == 4
    expect since.outgoing_calls("").all(call => call.peer == "gun")
  })
}

// ## Runs from before addresses

const old_report = """
  Pin VBUS (maximum 4000 V): glitched, unfinished
   level  polarity   fired  passed  glitched  reset
  4000 V  positive  2 of 3       1         1      0  (1 entered by hand)
  Criterion A: failed at 4000 V. Withstood no level.

  A shot on VBUS at 4000 V positive may have fired, and isn't counted yet.

  """

test "a run that was saved with no address still opens" {
  on_machine(() => {
    third_pending.write()
    expect run_command("report out") == CommandResult { exit_code: 1, stdout: old_report }

    Saved { form: :before_criteria, rows: ["VBUS 4000 positive 3 0 0 0"] }.write()
    expect run_command("report out") == CommandResult {
      stdout: """
        Pin VBUS (maximum 4000 V): passed
         level  polarity   fired  passed  glitched  reset
        4000 V  positive  3 of 3       3         0      0
        Criterion A: met. Withstood 4000 V.

        """,
    }
  })
}

test "a run that was saved with no address takes that of its next shot, fired or settled" {
  (saved, is_known, command, exit_code) = each(
    (two_counted, false, "resume plan.json out", 1),
    (third_pending, true, "resume plan.json out", 1),
    (third_pending, false, "settle out passed", 0),
  )
  on_vbus(3, () => {
    saved.write()

    // A command that neither fires nor settles a shot leaves it free.
    (other, is_pending) = (peer_address("other"), saved.fired_shot is not none)
    if not is_pending { set_peer("other", :down) }
    expect run_at(other, "resume plan.json out").exit_code == if is_pending { 5 } else { 4 }
    expect run_at(other, "settle out not-fired").exit_code == 2

    if is_known { Peers.shots["s3"] = "passed" }
    expect run_command(command).exit_code == exit_code
    refused = run_at(other, "resume plan.json out")
    expect refused.exit_code == 2 and refused.stderr.contains("belongs to")
  })
}

// ## Moving

test "a run follows its controller to a new address only once it's moved" {
  on_vbus(2, () => {
    (former, current) = (peer_address("gun"), peer_address("other"))
    stop_before_reading_a_glitch()
    expect run_at(current, "resume plan.json out").exit_code == 2

    (since, shown) = (checkpoint(), run_command("report out"))
    expect run_at(current, "move out") == CommandResult {}
    expect run_command("report out") == shown
    expect run_at(former, "resume plan.json out").exit_code == 2
    expect since.outgoing_calls("").is_empty()

    resumed = run_at(current, "resume plan.json out")
    expect resumed.exit_code == 1 and Peers.fired.size == 2
    expect resumed.stdout.lines()[2] == "4000 V  positive  2 of 2       1         1      0"
  })
}

test "a move needs a valid address, and gives it to a run that had none" {
  on_machine(vbus_plan(3), () => {
    third_pending.write()
    saved = read_file("out/run.json")
    expect run_command("move out")
      == CommandResult { exit_code: 2, stderr: "esd: GUN_URL isn't set\n" }
    for address in ["gun", "ftp://gun", "http://me@gun", "http://gun/a/../b"] {
      refused = run_at("{address}?key=hunter2", "move out")
      expect refused.exit_code == 2 and refused.stdout == ""
      expect refused.stderr.contains("GUN_URL") and not refused.stderr.contains("hunter2")
    }

    expect read_file("out/run.json") == saved
    expect run_command("report out") == CommandResult { exit_code: 1, stdout: old_report }

    expect run_at("http://gun", "move out") == CommandResult {}
    expect run_command("report out") == CommandResult { exit_code: 1, stdout: old_report }
    expect run_at("http://other", "resume plan.json out").stderr.contains("at http://gun, but")
  })
}

test "a move needs a run that isn't in use" {
  on_vbus(2, () => {
    other = peer_address("other")
    write_file("notes/a.txt", "")
    for folder in ["notes", "out"] {
      expect run_at(other, "move {folder}").exit_code == 2
      expect read_file("{folder}/run.json") is none
    }

    process = start_driving("run plan.json out")
    wait(1500ms)
    expect run_at(other, "move out")
      == CommandResult { exit_code: 2, stderr: "esd: another command is using that folder\n" }
    expect process.wait_for_exit(1m) == 0
    expect run_at(other, "resume plan.json out").exit_code == 2
  })
}

test "whatever fails in a move, the run has one address and loses nothing" {
  set_time_limit(300s)
  on_vbus(2, () => {
    (former, current) = (peer_address("gun"), peer_address("other"))
    stop_before_reading_a_glitch()
    (shown, saved) = (run_command("report out"), read_file("out/run.json"))
    moved = simulate(() => run_at(current, "move out"))
    expect run_command("report out") == shown

    // A move that didn't succeed may not have been saved, or a later power cut may undo it.
    left = read_file("out/run.json")
    expect left == saved?.replace(former, current) or (left == saved and moved.exit_code != 0)
    if moved.exit_code != 0 { expect run_at(current, "move out").exit_code == 0 }
    expect run_at(former, "resume plan.json out").exit_code == 2
    expect run_at(current, "resume plan.json out").exit_code == 1
  })
}

test "a move during a settle loses neither one's change" {
  set_time_limit(300s)
  on_vbus(2, () => {
    kill_while_firing()
    Peers.restart()
    other = peer_address("other")
    commands: List<Text> = ["settle out glitched", "GUN_URL={other} move out"]
    tries = simulate(only: [], () => tasks.map_index(2, i => run_command(commands[i])))
    expect tries.any(tried => tried.exit_code == 0)
    expect run_command("report out").stdout.contains("by hand") == (tries[0].exit_code == 0)
    expect (run_command("resume plan.json out").exit_code == 2) == (tries[1].exit_code == 0)
  })
}
