// The esd command. README.md describes its subcommands and exit codes.
import cli
import client
import error
import io
import net { Net }
import settings
import sockets
import system
import tasks
import unix { Stderr }
import web
import ./abort { Abort }
import ./gun { Gun }
import ./interlock { Interlock }
import ./plan { Plan }
import ./progress { Fate, Setting, has_glitched }
import ./report { meets_criteria }
import ./runner { Stop }
import ./saved_run { Run }

// The runner's claims cover every discharge, since nothing else can cause one.
claim never uses network except [Gun]
claim never uses Gun.fire except [runner.attempt]
claim never uses Gun.set_level except [runner.carry_on]
claim never uses Gun.arm except [runner.carry_on]
claim never uses runner.attempt except [runner.carry_on]

// A command carries on only once, so only a new command goes on after a reset.
claim never uses runner.carry_on except [drive]
claim before runner.carry_on(_, _) { runner.carry_on never called }

// The runner's claims cover every change to the counts too.
claim never uses progress.Progress.count except [Run.record, Run.record_unheard_reset, Run.settle]
claim never uses progress.Progress.mark_not_fired except [Run.settle]
claim never uses Run.record except [runner.resolve_pending]
claim never uses Run.record_unheard_reset except [runner.resolve_pending]
claim never uses Run.settle except [runner.settle_by_hand]
claim never uses runner.settle_by_hand except [settle_shot]
claim never uses Run.set_pending except [runner.attempt]
claim never uses Run.set_unheard_reset except [runner.count_reset, tell_of_unheard_reset]

// Only the engineer gives a pin up.
claim never uses progress.Progress.give_up except [saved_run.give_up]
claim never uses saved_run.give_up except [give_up_pin]

// Only these change what's saved, and their own claims say how.
claim never uses files except [
  files.read,
  saved_run.create,
  saved_run.open,
  saved_run.move,
  saved_run.give_up,
  Run.set_pending,
  Run.record,
  Run.record_unheard_reset,
  Run.settle,
  Run.set_unheard_reset,
]

// A path may come to lead to another run. So a command opens one folder, once, and changes files
// only through that.
claim before io.Folder.open_to_edit(_) { io.Folder.open_to_edit never called }

claim never uses files except [
  files.read,
  io.Folder.open_to_edit,
  io.make_folders,
  io.Folder.lock,
  io.Folder.save,
  io.Folder.save_new,
  io.Folder.sync,
]

// The maximums and counts that the runner keeps to are those in the plan's file, even on a resume.
claim before runner.carry_on(run, _) {
  last plan.parse(_) returned given and run.state.progress.plan == given
}

// A request is only sent for a run that belongs to GUN_URL's address, or doesn't have one yet.
claim never uses gun.controller_at except [find_controller]
claim never uses web.Client.send except [gun.Controller.send]

claim before gun.Controller.send(_, _, _, _) {
  (saved_run.create returned _ or saved_run.Held.load returned _)
    and every saved_run.Held.load(_) returned state {
      if state.address is some(own) { is_at_gun_url(own) }
    }
}

// That's the address that's saved with a shot, or by a move.
claim before runner.carry_on(run, _) { is_at_gun_url(run.address) }
claim before runner.settle_by_hand(run, _) { is_at_gun_url(run.address) }
claim before saved_run.move(_, address) { is_at_gun_url(address) }
claim never uses saved_run.move except [move_run]

spec fn is_at_gun_url(address: gun.Address) -> Bool {
  last find_controller(_) returned (_, here) and address == here
}

// Runs a contact discharge test plan on the gun whose controller is at GUN_URL.
data Options { command: Command }

type Command =
  | check(plan: cli.File)  // check a plan, without firing
  | run(plan: cli.File, folder: cli.File, Limits)  // start a run, and keep its progress in FOLDER
  | resume(plan: cli.File, folder: cli.File, Limits)  // carry on from where that run stopped
  | report(folder: cli.File)  // print a run's report so far
  // a shot in doubt: passed, glitched, reset, not-fired
  | settle(folder: cli.File, result: Observed, Limits)
  | move(folder: cli.File)                       // say that the run's bench is now at GUN_URL
  | give_up(folder: cli.File, pin: cli.AnyText)  // skip all of a pin's remaining discharges

table Observed | fate: Fate {
  passed       | :fired(:passed)
  glitched     | :fired(:glitched)
  reset        | :fired(:reset)
  not_fired    | :not_fired
}

data Limits is cli.Cli {
  rate: gun.Rate = 10,  // the most requests that the controller takes in a second
}

Options is cli.Cli { command as "COMMAND" }

table Exit     | code: u8 {
  ok           | 0
  not_passed   | 1
  cannot_start | 2
  device_reset | 3
  stopped      | 4
  in_doubt     | 5
}

// A command that couldn't start, so nothing was fired.
data CannotStart { message: Text }

fn message_line(message: Str) -> LogLine { "esd: {system.unquoted_line(message)}" }

fn say(message: Str) { Log.line(message_line(message)) }

fn read_plan(file: cli.File) -> Plan {
  source = io.read(file.path())
  plan.parse(source) catch e { fail CannotStart { message: "the plan isn't valid: {e}" } }
}

fn find_controller(limits: Limits) -> (gun.Controller, gun.Address) {
  // The address comes from the text, since a Url's scheme may no longer be as it was written.
  (some(url), some(written)) = (settings.url("GUN_URL"), settings.text("GUN_URL"))
    else fail CannotStart { message: "GUN_URL isn't set" }

  (gun.controller_at(url, limits.rate), gun.address_in(written))
}

fn check_plan(file: cli.File) -> Exit {
  Stdout.write(read_plan(file).summary())
  :ok
}

fn start_run(file: cli.File, folder: cli.File, limits: Limits) -> Exit {
  (controller, address) = find_controller(limits)
  var run = saved_run.create(folder.path(), read_plan(file), address)
  with Gun = controller { drive(edit run) }
}

fn resume_run(file: cli.File, folder: cli.File, limits: Limits) -> Exit {
  (controller, address) = find_controller(limits)
  var run = saved_run.open(folder.path(), address)

  // Otherwise an engineer could lower a pin's maximum, and the run would keep to the old one.
  if read_plan(file) != run.state.progress.plan {
    fail CannotStart { message: "the plan has changed since this run began, so it needs a new run" }
  }

  with Gun = controller { drive(edit run) }
}

fn settle_shot(folder: cli.File, observed: Observed, limits: Limits) -> Exit {
  // It settles one shot at most, with the result that the engineer typed.
  claim runner.settle_by_hand.calls.size <= 1
  claim before runner.settle_by_hand(_, fate) {
    match observed {
      :passed => fate is :fired(:passed)
      :glitched => fate is :fired(:glitched)
      :reset => fate is :fired(:reset)
      :not_fired => fate is :not_fired
    }
  }

  claim (succeeds and result is :ok) == runner.settle_by_hand returned _

  (controller, address) = find_controller(limits)
  var run = saved_run.open(folder.path(), address)
  gun.wait_out_last_command()
  with Gun = controller {
    runner.settle_by_hand(edit run, observed.fate) catch Stop(stop) { return tell(stop) }
  }

  :ok
}

fn move_run(folder: cli.File) -> Exit {
  claim never uses network
  claim (succeeds and result is :ok) == saved_run.move returned _

  (_, address) = find_controller(Limits {})
  saved_run.move(folder.path(), address)
  :ok
}

fn give_up_pin(folder: cli.File, pin: cli.AnyText) -> Exit {
  claim never uses network
  claim before saved_run.give_up(_, name) { name == pin.text() }
  claim (succeeds and result is :ok) == saved_run.give_up returned _

  saved_run.give_up(folder.path(), pin.text())
  :ok
}

fn print_report(state: saved_run.State) {
  Stdout.write(report.for_every_pin(state.progress))
  if state.pending is not none and state.progress.next() is some(setting) {
    Stdout.write("\nA shot on {setting} may have fired, and isn't counted yet.\n")
  }
}

fn show_report(folder: cli.File) -> Exit {
  claim if succeeds {
    last saved_run.load(_) returned state
      and result == if meets_criteria(state.progress) { Exit.ok } else { Exit.not_passed }
  }

  state = saved_run.load(folder.path())
  print_report(state)
  exit_for_verdict(state)
}

fn exit_for_verdict(state: saved_run.State) -> Exit {
  claim result == if meets_criteria(state.progress) { Exit.ok } else { Exit.not_passed }

  if report.all_met(state.progress) { :ok } else { :not_passed }
}

// However the run ends, the gun is disarmed and the report is printed.
fn drive(edit run: Run) -> Exit {
  // A run that reaches its end passes just when every pin met its criterion. One that stops has no
  // verdict.
  claim if runner.carry_on returned _ {
    result == if meets_criteria(run.state.progress) { Exit.ok } else { Exit.not_passed }
  } else {
    result is :device_reset | :stopped | :in_doubt
  }

  // A device that the controller saw reset is never passed. Nor is one that it saw glitch, unless
  // the counts show a glitch on a pin that's allowed to.
  claim if result is :ok {
    Gun.read_back never returned :state(:reset)
      and (Gun.read_back never returned :state(:glitched)
        or any pin in run.state.progress.plan.pins {
          pin.criterion is :b and has_glitched(run.state.progress, pin)
        })
  }

  claim after Gun.arm(_) returned _ { Gun.disarm called }

  // A print can wait forever for its reader, so none comes while a shot is left armed.
  claim before Log.line(_) { leaves_no_shot_armed() }
  claim before Stderr.write(_) { leaves_no_shot_armed() }
  claim before Stdout.write(_) { leaves_no_shot_armed() }

  claim last print_report(printed) returned _ and identical(printed, run.state)

  gun.wait_out_last_command()
  var refusal: Text? = none
  stop = fire_the_rest(edit run, edit refusal)
  doubt = try_to_disarm()

  // The refusal may itself be why the run stopped, and is only told once.
  if refusal is some(reason) and stop is not some(:refused_to_fire(_)) {
    say(runner.describe_refusal(reason))
  }

  exit = match stop {
    none => exit_for_verdict(run.state)
    some(:unheard_reset(setting)) if not abort.has_come() =>
      tell_of_unheard_reset(edit run, setting)
    some(reason) => tell(reason)
  }

  if doubt is some(reason) { say("the gun may still be armed, since {reason}") }
  print_report(run.state)
  exit
}

// Once the engineer has heard this, the next resume may go on.
fn tell_of_unheard_reset(edit run: Run, setting: Setting) -> Exit {
  claim before Run.set_unheard_reset(_, _) { last abort.has_come() returned false }
  claim result is :device_reset | :stopped | :in_doubt

  // Unlike `say`, this shows whether the message was written.
  (exit, message) = explain(:unheard_reset(setting))
  if Stderr.write("{message_line(message)}\n") is not :done or abort.has_come() { return exit }

  as_cleanup(() => run.set_unheard_reset(none)) catch e { return tell(:unsaved("{e}")) }

  exit
}

// Since each arming, the gun has fired or been asked to disarm.
spec fn leaves_no_shot_armed() -> Bool {
  after Gun.arm(_) returned _ { Gun.fire returned :fired or Gun.disarm called }
}

// Disarms the gun. If it could still end up armed, returns why.
fn try_to_disarm() -> Str? {
  as_cleanup(() => runner.disarm()) catch _ { return "the controller didn't disarm it" }
  if Gun.may_arm_late() { "a request to arm it went unanswered and may arrive late" } else { none }
}

// If the run stops before its end, returns why.
fn fire_the_rest(edit run: Run, edit refusal: Text?) -> Stop? {
  claim (result is none) == runner.carry_on returned _

  runner.carry_on(edit run, edit refusal) catch failure {
    return match failure {
      Stop(stop) if stop is :device_reset(_) | :unheard_reset(_) => stop
      _ if tasks.is_canceled() => Stop.interrupted  // An abort makes calls and saves fail.
      Stop(stop) => stop
      io.Error(e) => Stop.unsaved("{e}")
    }
  }

  none
}

fn tell(stop: Stop) -> Exit {
  claim result is :device_reset | :stopped | :in_doubt

  (exit, message) = explain(stop)
  say(message)
  exit
}

fn explain(stop: Stop) -> (Exit, Text) {
  match stop {
    :device_reset(setting) | :unheard_reset(setting) =>
      (:device_reset, "the device reset on {setting}. Resume when it's ready")
    :refused_to_fire(reason) =>
      (:stopped, "{runner.describe_refusal(reason)}. Resume when that's fixed")
    :controller(problem) => (:stopped, "{problem}. Resume when that's fixed")
    :unsaved(problem) =>
      (:stopped, "the run can't be saved: {problem}. Resume it when that's fixed")
    :interrupted => (:stopped, "aborted. The run can be resumed")
    :in_doubt(setting) => (
      :in_doubt,
      "the controller can't say what became of the shot on {setting}. Settle it, and then resume",
    )
  }
}

fn perform(command: Command) -> Exit {
  claim if command is not :move(_) { move_run never called }
  claim if command is not :give_up(_, _) { give_up_pin never called }
  claim (result is :ok) == match command {
    :check(_) => check_plan returned :ok
    :run(_, _, _) | :resume(_, _, _) => drive returned :ok
    :report(_) => show_report returned :ok
    :settle(_, _, _) => settle_shot returned :ok
    :move(_) => move_run returned :ok
    :give_up(_, _) => give_up_pin returned :ok
  }

  match command {
    :check(file) => check_plan(file)
    :run(file, folder, limits) => start_run(file, folder, limits)
    :resume(file, folder, limits) => resume_run(file, folder, limits)
    :report(folder) => show_report(folder)
    :settle(folder, observed, limits) => settle_shot(folder, observed, limits)
    :move(folder) => move_run(folder)
    :give_up(folder, pin) => give_up_pin(folder, pin)
  } catch failure {
    say(match failure {
      CannotStart(e) => e.message
      saved_run.CannotOpen(e) => e.reason
      saved_run.NotGivenUp(reason) => "{reason.message}"
      runner.NotTaken(reason) => "{reason.message}"
      io.Error(e) => "{e}"
      settings.Invalid(e) => "{e}"
      error.Error(e) => "GUN_URL isn't valid: {e}"
    })

    :cannot_start
  }
}

fn main() -> u8 {
  // Apart from --help, the exit code is 0 just when the command's own answer is ok.
  claim cli.read<Options> called
  claim every cli.read<Options>(_, _, _, _, _) returned options {
    (result == 0) == perform(options.command) returned :ok
  }

  options = cli.read<Options>("esd") catch e { return cli.report(e) }

  watch = abort.Watch()
  (exit, received) = sockets.until_signal(abort.signals, abort.grace, () => {
    with Abort = watch, Net = Interlock {} {
      // The client would log a failed request at once, and might wait for that with the gun armed.
      with web.Http = client.new_pool(quiet: true) { perform(options.command) }
    }
  })

  watched = watch.end()
  if (received else watched) is some(signal) { Signals.exit_with_signal(signal) }
  exit.code
}
