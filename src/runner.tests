// These tests run a plan of two discharges against a scripted controller.
import client
import fake_net
import system { FakeDisk }
import web
import ./abort { Abort }
import ./plan { Pin, Plan }
import ./progress { Tally }
import ./scripted { Exchange, Heard, NoAbort, against }

fn controller() -> gun.Controller {
  gun.controller_at("http://gun:80", 10) catch e { panic("{e}") }
}

with fake_net, web.Http = client.new_pool(quiet: true)
with Fs, Disk, FileInfo, FileControl = FakeDisk.new()
with Abort = NoAbort {}, Gun = controller()

const two_discharges = Plan {
  pins: [
    Pin {
      name: "A",
      max_volts: 2000,
      levels: [2000],
      polarities: [:positive, :negative],
      count: 1,
    },
  ],
}

const positive = Setting { pin: "A", volts: 2000, polarity: :positive }
const negative = Setting { ..positive, polarity: :negative }

fn level(polarity: Str) -> Exchange {
  Exchange {
    request: "PUT /level",
    body: "\{\"pin\":\"A\",\"volts\":2000,\"polarity\":\"{polarity}\"\}",
  }
}

fn armed(polarity: Str, shot: Str) -> List<Exchange> {
  [level(polarity), Exchange { request: "POST /arm", body: "\{\"shot\":\"{shot}\"\}" }]
}

fn fire(shot: Str, status: Int = 200) -> Exchange {
  Exchange { request: "POST /shots/{shot}/fire", status }
}

fn state(shot: Str, word: Str) -> Exchange {
  Exchange { request: "GET /shots/{shot}", body: "\{\"state\":\"{word}\"\}" }
}

fn disarmed() -> Exchange { Exchange { request: "POST /disarm" } }

fn discharge(polarity: Str, shot: Str, verdict: Str = "passed") -> List<Exchange> {
  armed(polarity, shot) + [fire(shot), state(shot, verdict)]
}

// A fire command that's lost on its way.
fn misfire(polarity: Str, shot: Str) -> List<Exchange> {
  armed(polarity, shot) + [fire(shot, 0), disarmed(), state(shot, "canceled")]
}

fn run_plan() -> Stop? {
  var run = saved_run.create("run", two_discharges, "http://gun:80") catch e { panic("{e}") }
  var refusal: Text? = none
  carry_on(edit run, edit refusal) catch e {
    match e {
      Stop(stop) => return stop
      io.Error(reason) => panic("{reason}")
    }
  }

  none
}

// Plays the script, and checks how the run ends and the rules that hold for every run.
fn play(script: List<Exchange>, stop: Stop?) -> List<Heard> {
  heard = against(script, () => { expect run_plan() == stop })
  expect before Gun.fire(shot) {
    last Gun.arm(setting) returned :armed(shot)
      and last Gun.set_level(setting) returned :now_at(setting)
  }

  fired = heard.filter(request => request.message.contains("/fire "))
  for i in 1..fired.size { expect fired[i].at_ms - fired[i - 1].at_ms >= 1000 }
  heard
}

fn tally(setting: Setting) -> Tally { saved_run.load("run").progress.tally(setting) }

test "a glitch is counted, and the run goes on" {
  _ = play(discharge("positive", "s1", "glitched") + discharge("negative", "s2"), none)
  expect tally(positive) == Tally { glitched: 1 } and tally(negative) == Tally { passed: 1 }
}

test "a reset is counted, and stops the run" {
  _ = play(discharge("positive", "s1", "reset"), :device_reset(positive))
  expect tally(positive) == Tally { reset: 1 } and tally(negative) == Tally {}
}

test "the gun isn't armed at a level that's refused" {
  refusal = Exchange { request: "PUT /level", status: 422, body: `{"error":"no such pin"}` }
  stop =
    Stop.controller("the controller didn't confirm A at 2000 V positive: no such pin (status 422)")
  _ = play([refusal], stop)
}

test "the gun isn't armed if the controller confirms another setting" {
  (right, wrong, said) = each(
    ("2000", "8000", "A at 8000 V negative"),
    ("A", "B", "B at 2000 V negative"),
    ("negative", "positive", "A at 2000 V positive"),
  )
  other = Exchange { ..level("negative"), body: level("negative").body.replace(right, wrong) }
  stop = Stop.controller("asked for A at 2000 V negative, but the controller set {said}")
  _ = play(discharge("positive", "s1") + [other], stop)
}

test "a refusal to arm stops the run" {
  refusal = Exchange { request: "POST /arm", status: 409 }
  _ = play(
    [level("positive"), refusal],
    :controller("the controller didn't arm the gun: status 409"),
  )
}

test "a refusal to fire stops the run, and isn't counted" {
  script = armed("positive", "s1") + [fire("s1", 409), disarmed(), state("s1", "canceled")]
  _ = play(script, :refused_to_fire("status 409"))
  expect tally(positive) == Tally {} and saved_run.load("run").pending is none
}

test "a discharge whose reply is lost is counted, and isn't repeated" {
  lost = armed("positive", "s1") + [fire("s1", each(0, 500)), disarmed(), state("s1", "passed")]
  _ = play(lost + discharge("negative", "s2"), none)
  expect tally(positive) == Tally { passed: 1 }
}

test "a misfire is tried again at the same polarity, from the level on" {
  first = misfire("positive", "s1") + misfire("positive", "s2") + discharge("positive", "s3")
  second = misfire("negative", "s4") + misfire("negative", "s5") + discharge("negative", "s6")
  _ = play(first + second, none)
  expect tally(positive) == Tally { passed: 1 } and tally(negative) == Tally { passed: 1 }
}

test "three misfires in a row stop the run" {
  busy = armed("positive", "s3") + [fire("s3", 503), disarmed(), state("s3", "canceled")]
  script = misfire("positive", "s1") + misfire("positive", "s2") + busy
  _ = play(script, :controller("the gun didn't fire in 3 tries: status 503"))
}

test "the gap still holds if the gun fires at the very end of a slow command" {
  slow = Exchange { ..fire("s1"), delay_ms: 3000 }
  script = armed("positive", "s1") + [slow, state("s1", "passed")] + discharge("negative", "s2")
  heard = play(script, none)
  expect heard[6].at_ms - (heard[2].at_ms + 3000) >= 1000
}

test "a shot that the controller can't account for is neither counted nor repeated" {
  ending: List<Exchange> = each(
    [fire("s1"), Exchange { request: "GET /shots/s1", status: 404 }],
    [fire("s1"), state("s1", "canceled")],
    [fire("s1", 0), disarmed(), Exchange { request: "GET /shots/s1", status: 404 }],
  )
  _ = play(armed("positive", "s1") + ending, :in_doubt(positive))
  expect tally(positive) == Tally {} and saved_run.load("run").pending?.shot == "s1"
}

test "the engineer decides if the controller says that it both fired and canceled a shot" {
  canceled = state("s1", "canceled")
  _ = against(armed("positive", "s1") + [fire("s1"), canceled, canceled, canceled], () => {
    expect run_plan() == :in_doubt(positive)
    var run = saved_run.open("run", "http://gun:80") catch e { panic("{e}") }
    expect settle_by_hand(edit run, :not_fired) fails NotTaken.did_fire
    expect settle_by_hand(edit run, :fired(:glitched)) succeeds
  })

  expect tally(positive) == Tally { glitched: 1, by_hand: 1 }
}

test "a shot that's still armed after a disarm is neither counted nor repeated" {
  script = armed("positive", "s1") + [fire("s1", 0), disarmed(), state("s1", "armed")]
  _ = play(script, :controller("the controller says that the shot is still armed"))
  expect tally(positive) == Tally {} and saved_run.load("run").pending?.shot == "s1"
}
