// Steps the gun through a run's plan.
import io
import rate_limit
import system
import tasks
import ./abort
import ./gun { Gun, ShotId }
import ./progress {
  Fate, Progress, Setting, is_allowed, is_counted, is_in_order, is_safe, keeps_results,
  shows_glitch,
}
import ./saved_run { Pending, Run }

const min_gap = 1s
const max_misfires = 3  // in a row, before the run stops

// Why a run stopped before its end.
pub type Stop =
  | device_reset(Setting)
  | unheard_reset(Setting)  // An earlier command counted it after an abort.
  | refused_to_fire(reason: Text)
  | controller(problem: Text)
  | in_doubt(Setting)  // The controller can't say what became of the pending shot.
  | unsaved(problem: Text)
  | interrupted

shared port Pace = rate_limit.Limiter

// Resolves any shot that an earlier process left pending, and fires the discharges that are left.
// If it stops on a shot that the controller refused to fire, `refusal` has the controller's reason,
// whether or not that's why it stopped. The caller prints that once it has disarmed the gun.
pub fn carry_on(edit run: Run, edit refusal: Text?) fails Stop | io.Error {
  // The gun is never set or armed above a pin's maximum.
  claim before Gun.set_level(setting) { is_safe((old run).state.progress.plan, setting) }
  claim before Gun.arm(setting) { is_safe((old run).state.progress.plan, setting) }

  // Nor is it set or armed for a discharge that was already skipped when this command began.
  claim before Gun.set_level(setting) { is_allowed((old run).state.progress, setting) }
  claim before Gun.arm(setting) { is_allowed((old run).state.progress, setting) }

  // Nothing is fired once the device is known to have reset.
  claim before Gun.fire(_) { Gun.read_back never returned :state(:reset) }

  // A reset that's waiting to be told of stops it, with nothing fired and nothing changed.
  claim if (old run).state.unheard_reset is some(setting) {
    fails Stop(:unheard_reset(named))
      and named == setting
      and Gun.arm never called
      and Gun.fire never called
      and identical(run.state, (old run).state)
  }

  // It only succeeds once the whole plan has been counted or skipped.
  claim run.state.progress.plan == (old run).state.progress.plan
  claim if succeeds { run.state.progress.next() is none }

  // It loses no result from before a resume, and no glitch or reset that it reads back itself.
  claim keeps_results((old run).state.progress, run.state.progress)
  claim if succeeds { hides_no_fault(run.state.progress) }

  if run.state.unheard_reset is some(setting) { fail Stop.unheard_reset(setting) }
  if run.state.pending is not none { _ = resolve_pending(edit run) }

  with Pace = rate_limit.Limiter.new(rate_limit.WindowLimit { n: 1, per: min_gap }) {
    var misfires = 0
    while run.state.progress.next() is some(setting) {
      invariant run.state.progress.plan == (old run).state.progress.plan
      invariant keeps_results((old run).state.progress, run.state.progress)
      invariant hides_no_fault(run.state.progress)

      prove is_allowed((old run).state.progress, setting)
      spec earlier = run.state.progress
      outcome = attempt(edit run, setting, edit refusal)
      proof progress.keeps_showing_glitch(earlier, run.state.progress)

      // That shot is over, and its refusal mustn't be taken for a later one's.
      if refusal.take() is some(reason) {
        Log.line(system.unquoted_line("{setting}: {describe_refusal(reason)}"))
      }

      match outcome {
        :counted => misfires = 0
        :misfired(reason) => {
          misfires += 1
          if misfires == max_misfires {
            fail Stop.controller("the gun didn't fire in {max_misfires} tries: {reason}")
          }
        }
      }
    }
  }
}

// No reset has been read back, and if a glitch has, the counts show one.
spec fn hides_no_fault(progress: Progress) -> Bool {
  Gun.read_back never returned :state(:reset)
    and (Gun.read_back never returned :state(:glitched) or shows_glitch(progress))
}

// How an attempt ends if the run can go on. A misfire certainly didn't fire, so it's tried again.
type Attempt = counted | misfired(reason: Text)

// Tries the discharge that's due.
fn attempt(edit run: Run, setting: Setting, edit refusal: Text?) -> Attempt {
  proved require run.state.progress.next() == setting and run.state.pending is none

  // No pin or level is fired at before those that come earlier in the plan are finished.
  claim before Gun.set_level(asked) { asked == setting }
  claim before Gun.arm(asked) { asked == setting }
  claim before Gun.fire(_) { is_in_order((old run).state.progress, setting) }

  // No pin is fired at once it's given up, or at or above a failure that it stops on.
  claim before Gun.fire(_) { is_allowed((old run).state.progress, setting) }

  // The controller confirms the level, and then arms the shot at that level, before it's fired.
  claim before Gun.arm(_) { last Gun.set_level(setting) returned :now_at(setting) }
  claim before Gun.fire(shot) {
    last Gun.set_level(setting) returned :now_at(setting)
      and last Gun.arm(setting) returned :armed(shot)
  }

  // The shot is fired once, after the gap and after its id has been saved.
  claim Gun.fire.calls.size <= 1
  claim before Gun.fire(_) { Gun.read_back never called }
  claim before Gun.fire(_) {
    after Gun.arm(_) returned _ { wait_out_gap returned _ }
  }

  claim before Gun.fire(shot) {
    any Run.set_pending(_, pending) returned _ { pending.shot == shot }
  }

  // The shot is counted once, unless the controller says that it was canceled.
  claim if succeeds and result is :misfired(_) {
    last Gun.fire(shot) returned _ and last Gun.read_back(shot) returned :state(:canceled)
  }

  claim if succeeds {
    run.state.progress.tally(setting).fired()
      == (old run).state.progress.tally(setting).fired() + if result is :counted { 1 } else { 0 }
  }

  // Whatever becomes of the disk, the controller is asked about a shot that it said it fired.
  claim after Gun.fire(shot) returned :fired { Gun.read_back(shot) called }

  // However this ends, even by a reset, a shot that was sent is either counted as the controller
  // read it back, or stays pending. Nothing else changes a count.
  claim after Gun.fire(shot) returned _ {
    match run.state.pending {
      some(pending) => pending.shot == shot
      none => is_counted_as_read((old run).state.progress, run.state.progress, shot)
    }
  }

  claim if Gun.fire never called or run.state.pending is not none {
    identical(run.state.progress, (old run).state.progress)
  }

  // The controller's word that it fired is kept with the pending shot, for whoever settles it.
  claim if run.state.pending is some(pending) and not (fails io.Error) {
    pending.is_acknowledged == Gun.fire returned :fired
  }

  claim run.state.progress.plan == (old run).state.progress.plan
  claim keeps_results((old run).state.progress, run.state.progress)
  claim if succeeds { run.state.pending is none }

  claim if succeeds { hides_no_fault(run.state.progress) }

  confirm_level(setting)
  shot = arm(setting)
  wait_out_gap()

  // With the shot's id on disk, a later run can always ask whether it fired.
  run.set_pending(Pending { shot, is_acknowledged: false })
  answer = Gun.fire(shot)
  if answer is :refused(reason) | :busy(reason) { refusal = reason }

  // An abort waits for this, since the controller may be switched off before the resume.
  fate = as_cleanup(() => {
    if answer is :fired { acknowledge(edit run, shot, setting) }
    resolve_pending(edit run)
  })

  if fate is :fired(_) { return :counted }

  match answer {
    :refused(reason) => fail Stop.refused_to_fire(reason)
    :busy(reason) | :unclear(reason) => :misfired(reason)
    :fired | :timed_out | :canceled | :malformed => fail Stop.interrupted
  }
}

// Saves the controller's word that the shot fired. If that fails, the engineer is still told its
// result, which the controller may have forgotten by the resume.
fn acknowledge(edit run: Run, shot: ShotId, setting: Setting) {
  pending = Pending { shot, is_acknowledged: true }
  run.set_pending(pending) catch unsaved {
    known = find_out(pending) catch _ { none }  // The run stops for the failed save either way.
    if known is some(fate) { Log.line(shot_line(run, setting, fate)) }
    fail unsaved
  }
}

pub fn describe_refusal(reason: Str) -> Text { "the controller refused to fire: {reason}" }

fn confirm_level(setting: Setting) {
  match Gun.set_level(setting) {
    :now_at(actual) => if actual != setting {
      fail Stop.controller("asked for {setting}, but the controller set {actual}")
    }
    :failed(reason) => fail Stop.controller("the controller didn't confirm {setting}: {reason}")
    :timed_out | :canceled | :malformed => fail Stop.interrupted
  }
}

fn arm(setting: Setting) -> ShotId {
  match Gun.arm(setting) {
    :armed(shot) => shot
    :failed(reason) => fail Stop.controller("the controller didn't arm the gun: {reason}")
    :timed_out | :canceled | :malformed => fail Stop.interrupted
  }
}

// The gap is counted from the arming, and not from the last fire command, which may have been held
// up or sent by an earlier process. Arming cancels every earlier shot, so none can fire after it.
fn wait_out_gap() {
  claim before rate_limit.wait_for_turn(_, _) { Pace.pause(1s) called }
  claim if succeeds { rate_limit.wait_for_turn returned _ }

  Pace.pause(min_gap)
  rate_limit.wait_for_turn(Pace) catch _ { fail Stop.interrupted }
}

// Asks the controller what became of the shot. Returns none if it can't say.
fn find_out(pending: Pending) -> Fate? {
  // No reset or glitch is lost or made up.
  claim if succeeds {
    (result == :fired(:reset)) == Gun.read_back returned :state(:reset)
      and (result == :fired(:glitched)) == Gun.read_back returned :state(:glitched)
  }

  // A fire command that wasn't answered may still be on its way.
  if not pending.is_acknowledged { disarm() }

  match Gun.read_back(pending.shot) {
    :state(:passed) => :fired(:passed)
    :state(:glitched) => :fired(:glitched)
    :state(:reset) => :fired(:reset)
    :state(:canceled) => if pending.is_acknowledged { none } else { :not_fired }
    :unknown => none
    :state(:armed) => fail Stop.controller("the controller says that the shot is still armed")
    :failed(reason) => fail Stop.controller("the controller didn't give the result: {reason}")
    :timed_out | :canceled | :malformed => fail Stop.interrupted
  }
}

// The counts have changed by just what the controller last said of the shot.
spec fn is_counted_as_read(before: Progress, after: Progress, shot: ShotId) -> Bool {
  last Gun.read_back(shot) returned :state(said) and match said {
    :passed => is_counted(before, after, :fired(:passed), by_hand: false)
    :glitched => is_counted(before, after, :fired(:glitched), by_hand: false)
    :reset => is_counted(before, after, :fired(:reset), by_hand: false)
    :canceled => is_counted(before, after, :not_fired, by_hand: false)
    :armed => false
  }
}

// Finds out what became of the pending shot, and saves that.
fn resolve_pending(edit run: Run) -> Fate {
  // The pending shot is counted once, unless the controller says that it was canceled.
  claim if succeeds and result is :not_fired and (old run).state.pending is some(asked) {
    last Gun.read_back(asked.shot) returned :state(:canceled)
  }

  claim if succeeds and (old run).state.progress.next() is some(due) {
    run.state.progress.tally(due).fired()
      == (old run).state.progress.tally(due).fired() + if result is :fired(_) { 1 } else { 0 }
  }

  // However this ends, the shot is either counted as the controller read it back, or stays pending.
  claim if run.state.pending is none and (old run).state.pending is some(asked) {
    is_counted_as_read((old run).state.progress, run.state.progress, asked.shot)
  } else {
    identical(run.state, (old run).state)
  }

  claim run.state.progress.plan == (old run).state.progress.plan
  claim keeps_results((old run).state.progress, run.state.progress)
  claim if succeeds { run.state.pending is none }

  claim if succeeds { hides_no_fault(run.state.progress) }

  (pending, setting) = pending_shot(run)
  fate = find_out(pending) else fail Stop.in_doubt(setting)

  // This comes before the save, since a resume goes straight on from a reset that's been saved.
  Log.line(shot_line(run, setting, fate))
  if fate is :fired(:reset) {
    // If nobody's reading, that line may have used up all of an abort's time for cleaning up.
    tasks.uncanceled(forever, () => count_reset(edit run, setting))
    fail Stop.device_reset(setting)
  }

  run.record(fate)
  fate
}

// An abort may end whatever the run prints to, so a reset that's counted after one is left for the
// next resume to tell of.
fn count_reset(edit run: Run, setting: Setting) {
  claim if succeeds {
    if abort.has_come returned true {
      run.state.unheard_reset == setting
    } else {
      run.state.unheard_reset == (old run).state.unheard_reset
    }
  }

  if abort.has_come() { return run.record_unheard_reset(setting) }

  run.record(:fired(:reset))
  if abort.has_come() { run.set_unheard_reset(setting) }  // It came during that save.
}

// Why the engineer's word about a shot wasn't taken.
pub table NotTaken | message: Str {
  nothing_pending  | "no shot is in doubt"
  controller_knows | "the controller knows what became of that shot, so just resume"
  did_fire         | "the controller said that the shot fired, so give what the device did"
}

// Takes the engineer's word for a shot that the controller can't account for.
pub fn settle_by_hand(edit run: Run, fate: Fate) {
  // Only the pending shot is counted, as given and with a mark, and it can't be settled again.
  claim run.state.progress.plan == (old run).state.progress.plan
  claim if succeeds {
    (old run).state.pending is not none
      and run.state.pending is none
      and is_counted((old run).state.progress, run.state.progress, fate, by_hand: true)
  } else {
    identical(run.state, (old run).state)
  }

  // The controller is never overruled, and the word is taken wherever that leaves room for it.
  claim if (old run).state.pending is some(asked) {
    (succeeds or fails io.Error) == leaves_room(asked, fate)
  }

  // A shot is never written off while a late fire command could still set it off.
  claim if succeeds and fate is :not_fired { Gun.disarm returned :disarmed }

  if run.state.pending is none { fail NotTaken.nothing_pending }

  (pending, setting) = pending_shot(run)
  if find_out(pending) is not none { fail NotTaken.controller_knows }
  if pending.is_acknowledged and fate is :not_fired { fail NotTaken.did_fire }
  line = shot_line(run, setting, fate)
  run.settle(fate)
  Log.line(line)
}

// The controller has just said that it doesn't know the shot, or that it canceled one which it had
// said it fired. If it ever said that the shot fired, so does the engineer.
spec fn leaves_room(asked: Pending, fate: Fate) -> Bool {
  last Gun.read_back(asked.shot) returned said
    and if asked.is_acknowledged {
      said is :unknown | :state(:canceled) and fate is :fired(_)
    } else {
      said is :unknown
    }
}

fn pending_shot(run: Run) -> (Pending, Setting) {
  pending = run.state.pending else panic("a shot is pending")
  setting = run.state.progress.next() else panic("a pending shot is for the discharge that's due")
  (pending, setting)
}

// Describes the pending shot, before it's counted.
fn shot_line(run: Run, setting: Setting, fate: Fate) -> LogLine {
  line = match fate {
    :fired(verdict) =>
      "{setting}, discharge {run.state.progress.tally(setting).fired() + 1}: {verdict.name}"
    :not_fired => "{setting}: didn't fire"
  }

  system.unquoted_line(line)
}

// Once this has succeeded, no shot that was armed so far can fire.
pub fn disarm() {
  match Gun.disarm() {
    :disarmed => {}
    :failed(reason) => fail Stop.controller("the controller didn't disarm the gun: {reason}")
    :timed_out | :canceled | :malformed => fail Stop.interrupted
  }
}
