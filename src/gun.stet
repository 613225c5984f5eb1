// The discharge gun, and the HTTP API of its controller, which README.md describes.
import json { Json }
import rate_limit
import tasks
import web
import ./pacing { Lane, Paced }
import ./progress { Setting }

// The controller's name for one arming of the gun. It goes into a URL's path.
pub type ShotId = Text where not it.is_empty() and it.bytes.all(is_id_byte)

fn is_id_byte(byte: u8) -> Bool { byte.is_letter() or byte.is_digit() or byte is '-' | '_' }

// All that tells one bench from another. It's saved and printed, so it never has a URL's query,
// which may hold a key.
pub type Address = Text where not it.has('?')

pub fn address_in(url: Str) -> Address { url.cut('?').0.trim_suffix("/") }

// A canceled shot didn't fire and never will. The last three did fire.
pub type ShotState = armed | canceled | passed | glitched | reset

// The controller only fires the shot that it armed last, and at most once. Setting a level, arming
// again and disarming each cancel that shot.
//
// `failed` means that it refused, or gave no usable answer to any try.
pub port Gun {
  // Gives the setting that the gun now has, which may not be the one that was asked for.
  set_level(setting: Setting) within forever -> now_at(Setting) | failed(Text)
  arm(setting: Setting) within forever -> armed(ShotId) | failed(Text)

  // Only `fired` is certain. After the others, the controller has to be asked what happened.
  // `busy` is a refusal that's worth another try.
  fire(shot: ShotId) within forever -> fired | refused(Text) | busy(Text) | unclear(Text)
  disarm() within forever -> disarmed | failed(Text)

  // Whether a request to arm went unanswered. It could still be carried out, even after a disarm.
  may_arm_late() readonly -> Bool

  // A controller that has restarted may not know the shot.
  read_back(shot: ShotId) within forever -> state(ShotState) | unknown | failed(Text)
}

pub type Controller { api: web.Client, limit: rate_limit.WindowLimit }

// Remembers an unanswered request to arm, until the command ends. The Controller can't hold this
// itself, since tests share it between tasks, and a shared type's methods can't wait.
type ArmLog { is_any_unanswered: Bool = false }

fn ArmLog.note_unanswered(edit self) { @is_any_unanswered = true }
fn ArmLog.has_unanswered(self) -> Bool uses nothing { @is_any_unanswered }

shared port Arms = ArmLog { note_unanswered, has_unanswered }
default Arms = ArmLog {}

pub type Rate = Int where 1 <= it <= 0x7fff_ffff  // This is the most that a WindowLimit takes.

const rate_period = 1s

// `rate` is the most requests that the controller takes in a second.
pub fn controller_at(url: Url, rate: Rate) -> Controller {
  retry = web.Retry {
    statuses: [429, 500, 502, 503, 504],
    first_delay: 500ms,
    time_limit: 1m,
    keep_last_response: true,  // It has the reason. An earlier try may still have been carried out.
  }

  // Some requests take longer to arrive than others, so each counts for a tenth longer.
  limit = rate_limit.WindowLimit { n: rate, per: rate_period + rate_period / 10 }
  Controller { api: web.Client { site: web.site(url), timeout: 10s, retry }, limit }
}

// Pacing only counts its own process's requests, and the last command may just have used up the
// limit. An abort waits for this too, since it goes on to disarm the gun.
pub fn wait_out_last_command() { _ = as_cleanup(() => tasks.sleep(rate_period)) }

data Armed is Json { shot: ShotId }
data Shot is Json { state: ShotState }
data Refusal is Json { error: Text }

// Whether a POST to this path, which begins with any in GUN_URL, arms or fires the gun. The
// interlock only sees a request's bytes, so this has to match the paths in `arm` and `fire` below.
pub fn arms_or_fires(path: [u8]) -> Bool { path.ends_with("/arm") or path.ends_with("/fire") }

pub Controller is Gun {
  fn set_level(self, setting: Setting) -> Gun.set_level {
    // A confirmation is the controller's own, and never an echo of the request.
    claim if result is :now_at(actual) {
      last web.Client.send returned :response(response)
        and response.status == 200
        and json.decode<Setting>(response.body) == actual
    }

    call = web.Request { method: "PUT", body: :json(json.encode(setting)) }
    :now_at(@parse<Setting>(@send("/level", call)) catch e { return :failed(e.reason) })
  }

  // A repeat can't add a discharge, since a shot whose id was lost is never fired.
  fn arm(self, setting: Setting) -> Gun.arm {
    claim if result is :armed(shot) {
      last web.Client.send returned :response(response)
        and response.status == 200
        and json.decode<Armed>(response.body).shot == shot
    }

    call = web.Request { method: "POST", body: :json(json.encode(setting)), effect: :repeatable }
    answer = @send("/arm", call)
    if not is_over(answer) { Arms.note_unanswered() }
    armed = @parse<Armed>(answer) catch e { return :failed(e.reason) }
    :armed(armed.shot)
  }

  fn fire(self, shot: ShotId) -> Gun.fire {
    // The client's retries never apply to it, and only a 200 shows that the gun fired.
    claim Paced.send.calls.size <= 1
    claim last web.Client.send returned reply and (result is :fired) == (reply.status() == 200)

    answer = @send("/shots/{shot}/fire", web.Request { method: "POST", effect: :once })
    match answer.status() {
      some(200) => :fired
      some(429 | 503) => :busy(@describe(answer))
      some(status) if 400 <= status < 500 => :refused(@describe(answer))
      else => :unclear(@describe(answer))
    }
  }

  fn disarm(self) -> Gun.disarm {
    claim last web.Client.send returned reply and (result is :disarmed) == (reply.status() == 200)

    answer = @send("/disarm", web.Request { method: "POST", effect: :repeatable }, :disarm)
    if answer.status() == 200 { :disarmed } else { :failed(@describe(answer)) }
  }

  fn may_arm_late(self) -> Bool { Arms.has_unanswered() }

  fn read_back(self, shot: ShotId) -> Gun.read_back {
    claim if result is :state(state) {
      last web.Client.send returned :response(response)
        and response.status == 200
        and json.decode<Shot>(response.body).state == state
    }

    // An outage doesn't pass for a forgotten shot, which the engineer could then overrule.
    claim last web.Client.send returned reply and (result is :unknown) == (reply.status() == 404)

    answer = pacing.leaving_time_to_disarm(() => @send("/shots/{shot}", web.Request {}))
    if answer.status() == 404 { return :unknown }
    found = @parse<Shot>(answer) catch e { return :failed(e.reason) }
    :state(found.state)
  }
}

fn Controller.send(self, path: Url, call: web.Request, lane: Lane = :other) -> web.SendResult {
  with web.Http = Paced { limit: @limit, lane } { @api.send(path, call) }
}

// Every try of the call has been carried out or refused, so none can take effect later.
fn is_over(answer: web.SendResult) -> Bool {
  :response(response) = answer else return answer.shows_not_done()
  not response.maybe_duplicate and (response.status == 200 or 400 <= response.status < 500)
}

data Unusable { reason: Text }

fn Controller.parse<T: Json + Owned>(self, answer: web.SendResult) -> T {
  :response(response) = answer else fail Unusable { reason: @describe(answer) }
  if response.status != 200 { fail Unusable { reason: @describe(answer) } }
  json.decode<T>(response.body) catch e { fail Unusable { reason: "its answer isn't valid: {e}" } }
}

fn Controller.describe(self, answer: web.SendResult) -> Text {
  :response(response) = answer else return answer.describe()
  refusal = json.decode<Refusal>(response.body) catch _ { return "status {response.status}" }

  // The controller may quote the request, whose query may hold a key.
  reason = refusal.error.replace(@api.site.own_query(), "...")
  "{reason} (status {response.status})"
}
