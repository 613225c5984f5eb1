// A fake controller, with a device wired to it. It checks the rules at every discharge.
import server/scenarios { FakeResponse, PeerRequest, Peers }

// The discharges of demo/plan.json, written out by hand.
pub const planned: List<Text> = [
  "VBUS 4000 positive", "VBUS 4000 negative", "VBUS 4000 positive", "VBUS 4000 negative",
  "VBUS 8000 positive", "VBUS 8000 negative", "VBUS 8000 positive", "VBUS 8000 negative",
  "D+ 2000 negative", "D+ 2000 negative", "D+ 2000 positive", "D+ 2000 positive",
]

// What goes wrong with a fire command. By default it's lost on its way.
pub data Mishap {
  does_fire: Bool = false,
  reply: FakeResponse = FakeResponse { status: 0 },
  restarts: Bool = false,  // The controller restarts just afterward.
}

pub shared type Bench {
  pub expected: List<Text> = planned,
  pub verdicts: Map<Int, Text> = Map(),   // by the discharge's number, from 1. The others pass.
  pub mishaps: Map<Int, Mishap> = Map(),  // by the arming's number, from 1
  pub fire_reply_ms: Int = 0,
  pub result_reply_ms: Int = 0,
  pub gives_results: Bool = true,
  pub refusals: Map<Int, FakeResponse> = Map(),  // by the request's number, from 0
  pub requests: Int = 0,
  pub fired: List<Text> = [],
  pub last_fired_at: MonotonicTime? = none,
  pub level: Text = "",
  pub armed: Text? = none,
  pub shots: Map<Text, Text> = Map(),
  pub armings: Int = 0,
  pub did_last_shot_fire: Bool = false,  // An engineer sees this, even if the controller forgets.
}

pub fn refusal(reason: Str) -> FakeResponse {
  FakeResponse { status: 409, body: "\{\"error\":\"{reason}\"\}" }
}

// A refusal that asks for a wait, and gives no reason.
pub fn retry_after(seconds: Int, status: Int = 429) -> FakeResponse {
  FakeResponse { status, headers: [("retry-after", "{seconds}")] }
}

pub fn busy(status: Int, seconds: Int) -> FakeResponse {
  FakeResponse { ..retry_after(seconds, status), body: refusal("cooling down").body }
}

fn setting_in(request: PeerRequest) -> Text {
  "{request.text_at("pin")} {request.int_at("volts")} {request.text_at("polarity")}"
}

fn Bench.disarm(edit self) {
  if @armed.take() is some(shot) { @shots[shot] = "canceled" }
}

// The controller forgets its shots, but doesn't use their ids again.
pub fn Bench.restart(edit self) {
  @shots = Map()
  @armed = none
  @level = ""
}

fn Bench.fire(edit self, shot: Str) {
  now = Clock.monotonic()
  expect @fired.size < @expected.size
  expect @level == @expected[@fired.size]
  if @last_fired_at is some(earlier) { expect now - earlier >= 1s }

  @fired.push(@level)
  @did_last_shot_fire = true
  @last_fired_at = now
  @armed = none
  @shots[shot] = @verdicts.get(@fired.size) else "passed"
}

// The peer "spare" is a bench of its own, whose device resets at every discharge.
fn respond_as_spare(request: PeerRequest) -> FakeResponse {
  match request.route {
    ["PUT", "level"] => FakeResponse { body: request.body }
    ["POST", "arm"] => FakeResponse { body: `{"shot":"s1"}` }
    else => FakeResponse { body: `{"state":"reset"}` }
  }
}

pub Bench is Peers {
  fn respond(edit self, request: PeerRequest) -> FakeResponse {
    if request.peer == "spare" { return respond_as_spare(request) }

    @requests += 1
    if @refusals.get(@requests - 1) is some(reply) { return reply }

    // The controller answers below /left too, which makes a second address on the same port.
    match request.route.filter(part => part != "left") {
      ["PUT", "level"] => {
        @disarm()
        @level = setting_in(request)
        FakeResponse { body: request.body }
      }
      ["POST", "arm"] => {
        @disarm()
        if setting_in(request) != @level { return refusal("not at that level") }
        @armings += 1
        @did_last_shot_fire = false
        shot = "s{@armings}"
        @shots[shot] = "armed"
        @armed = shot
        FakeResponse { body: "\{\"shot\":\"{shot}\"\}" }
      }
      ["POST", "shots", shot, "fire"] => {
        if @armed != shot { return refusal("not armed") }
        mishap = copy @mishaps.get(@armings) else {
          @fire(shot)
          return FakeResponse { delay_ms: @fire_reply_ms }
        }

        if mishap.does_fire { @fire(shot) }
        if mishap.restarts { @restart() }
        mishap.reply
      }
      ["POST", "disarm"] => {
        @disarm()
        FakeResponse {}
      }
      ["GET", ..] if not @gives_results => FakeResponse { status: 503 }
      ["GET", "shots", shot] if @shots.get(shot) is some(state) => FakeResponse {
        body: "\{\"state\":\"{state}\"\}",
        delay_ms: @result_reply_ms,
      }
      else => FakeResponse { status: 404 }
    }
  }
}
