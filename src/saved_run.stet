// A run's folder, which holds all that's needed to resume it.
//
// Here a `folder` is always an open one, and a `path` is only a name for it. A path may come to
// lead to another run, so it's used to open the folder or to read a report, and never to save.
import file_details
import io
import json { Json }
import ./gun { Address, ShotId }
import ./plan { Plan }
import ./progress { Fate, Progress, Setting, Tally, is_counted, is_done_with, is_given_up }

// A shot for the discharge that's due, which may have fired but hasn't been counted.
pub data Pending {
  shot: ShotId,
  is_acknowledged: Bool,  // The controller answered the fire command, and said that it fired.
}

pub data State {
  progress: Progress,
  pending: Pending?,
  address: Address? = none,  // The run belongs to it. Until there's one, any address will do.

  // A reset that was counted after an abort, when there may have been nobody to tell.
  unheard_reset: Setting? = none,
} where pending is none or progress.next() is not none, "has a shot pending after the last one"

State is Json { is_saved = true }

pub data CannotOpen { reason: Text }

// A folder that this command has opened, and that no other may change. It stays the same folder
// wherever it's moved, and whatever its path comes to lead to.
type Held { folder: io.Folder, lock: io.Lock, state_file: Text }

// A run's state changes only once that change has been saved. `address` is where this command sends
// its requests.
pub type Run { held: Held, pub readonly address: Address, pub readonly state: State }
  claim @state.address is none or @state.address == @address

const state_name = "run.json"

fn hold(path: Path) -> Held {
  // The folder that's locked is the one that's used.
  claim if succeeds {
    last io.Folder.lock(locked) returned _ and identical(locked, result.folder)
  }

  folder = io.Folder.open_to_edit(path)
  lock = folder.lock(0s) catch io.Error { reason: :busy, .. } {
    fail CannotOpen { reason: "another command is using that folder" }
  }

  state_file = find_state_file(folder)
  Held { folder, lock, state_file }
}

// An open folder follows no link, so this follows one to a file beside it. Any other is left to be
// refused, since it could lead to another run.
fn find_state_file(folder: io.Folder) -> Text {
  if folder.stat(state_name)?.kind != :link { return state_name }

  target = file_details.link_target_in(folder, state_name)
  name = target.utf8()?.trim_prefix("./") else return state_name
  if name.has('/') { state_name } else { name }
}

pub fn create(path: Path, plan: Plan, address: Address) -> Run {
  // A new run has this plan and no results, and no pin is given up.
  claim if succeeds {
    result.state.progress.plan == plan
      and result.state.pending is none
      and result.state.progress.given_up.is_empty()
      and every setting: Setting { result.state.progress.tally(setting) == Tally {} }
  }

  io.make_folders(path)
  held = hold(path)
  state = State { progress: Progress.new(plan), pending: none }
  held.folder.save_new(state_name, json.encode(state)) catch io.Error { reason: :exists, .. } {
    fail CannotOpen { reason: "that folder already has a run. Resume it, or choose another folder" }
  }

  Run { held, address, state }
}

pub fn open(path: Path, address: Address) -> Run {
  // The state is read under the lock, so no other command has changed it since.
  claim before Held.load(held) { is_held(path, held) }
  claim if succeeds {
    last Held.load(_) returned state and identical(result.state, state)
  }

  claim if succeeds {
    result.address == address
      and every Held.load(_) returned state { state.address is none or state.address == address }
  }

  held = hold(path)
  state = held.load()
  if state.address is some(own) and own != address {
    fail CannotOpen {
      reason: "this run belongs to the bench at {own}, but GUN_URL names {address}. "
        + "If that's the same bench, say so with esd move",
    }
  }

  Run { held, address, state }
}

// Takes the engineer's word that the run's bench is now at this address.
pub fn move(path: Path, address: Address) {
  // Only the address changes.
  claim before Held.load(held) { is_held(path, held) }
  claim before Held.save(held, changed) {
    last Held.load(_) returned state
      and is_held(path, held)
      and identical(changed, State { ..state, address })
  }

  claim if succeeds { Held.save returned _ }

  held = hold(path)
  held.save(State { ..held.load(), address })
}

// Why a pin wasn't given up.
pub table NotGivenUp | message: Str {
  no_such_pin        | "the run's plan has no such pin"
  shot_pending       | "a shot isn't counted yet. Resume the run or settle that shot first"
  nothing_left       | "that pin has nothing left to fire"
}

// Skips all that's left of a pin. This needs no bench, so the run keeps its address, or stays free.
pub fn give_up(path: Path, name: Str) {
  // That pin is given up, durably, and nothing else changes.
  claim before Held.load(held) { is_held(path, held) }
  claim before Held.save(held, changed) {
    last Held.load(_) returned state
      and is_held(path, held)
      and is_given_up(state.progress, changed.progress, name)
      and identical(changed, State { ..state, progress: changed.progress })
  }

  claim if succeeds { Held.save returned _ }

  // It's refused, with nothing saved, just when a shot is pending or no such pin has anything left.
  claim every Held.load(_) returned state {
    Held.save called
      == (state.pending is none and any pin in state.progress.plan.pins {
        pin.name == name and not is_done_with(state.progress, pin, pin.levels)
      })
  }

  held = hold(path)
  state = held.load()
  pin = state.progress.plan.pins.first_where(pin => pin.name == name)
    else fail NotGivenUp.no_such_pin

  // A pending shot is for the discharge that's due, and giving up could change which that is.
  if state.pending is not none { fail NotGivenUp.shot_pending }
  if not state.progress.has_more(pin) {
    // An earlier give-up may have been cut off just after it replaced the file. A power cut mustn't
    // undo that, once the engineer has been told that nothing is left.
    held.folder.sync()
    fail NotGivenUp.nothing_left
  }

  var progress = copy state.progress
  progress.give_up(pin.name)
  held.save(State { ..state, progress })
}

spec fn is_held(path: Path, held: Held) -> Bool {
  any hold(named) returned opened { identical(named, path) and identical(opened, held) }
}

fn Held.save(self, state: State) {
  claim if succeeds { @has_saved(state) }

  @folder.save(@state_file, json.encode(state))
}

// The last file to be saved was this folder's state, durably.
spec fn Held.has_saved(self, state: State) -> Bool {
  last io.Folder.save(folder, name, contents, _, durable) returned _
    and identical(folder, @folder)
    and name == @state_file
    and json.spells(contents, state)
    and durable
}

fn Held.load(self) -> State { decode(@folder.read(@state_file)) }

// Reads the state as it was last saved, even while the run goes on.
pub fn load(path: Path) -> State { decode(io.read("{path}/{state_name}")) }

fn decode(saved: [u8]) -> State {
  json.decode_saved<State>(saved) catch json.Error(e) {
    fail CannotOpen { reason: "the saved run is damaged: {e}" }
  }
}

// The last file to be saved was the run's, with this state and this command's address in it.
spec fn Run.is_saved(self) -> Bool { @held.has_saved(@state) and @state.address == @address }

// The address goes in the same save as the shot, so no crash can leave a shot without its bench.
fn Run.save(edit self, take changed: State) {
  state = State { ..changed, address: @address }
  @held.save(state)
  @state = state
}

pub fn Run.set_pending(edit self, pending: Pending) {
  claim identical(@state.progress, old @state.progress) and @address == old @address
  claim if succeeds { @state.pending == pending and @is_saved() }
  claim if fails { identical(@state, old @state) }

  // allow(slow-guard): saving the state visits the whole plan anyway.
  @save(State { ..@state, pending })
}

// The pending shot's fate has been counted and saved, and no shot is pending now.
spec fn is_closed(before: Run, after: Run, fate: Fate, by_hand: Bool) -> Bool {
  after.state.pending is none
    and after.is_saved()
    and is_counted(before.state.progress, after.state.progress, fate, by_hand)
}

// Takes the controller's word for the pending shot. One that didn't fire leaves no mark.
pub fn Run.record(edit self, fate: Fate) {
  require @state.pending is not none
  claim @state.progress.plan == old @state.progress.plan and @address == old @address
  claim @state.unheard_reset == old @state.unheard_reset
  claim if succeeds { is_closed(old self, self, fate, by_hand: false) }
  claim if fails { identical(@state, old @state) }

  var progress = copy @state.progress
  if fate is :fired(verdict) { progress.count(verdict) }
  @save(State { ..@state, progress, pending: none })
}

// Counts the pending shot as a reset, and marks that as unheard. Both go in one save, so no crash
// can leave it counted and unmarked.
pub fn Run.record_unheard_reset(edit self, setting: Setting) {
  require @state.pending is not none
  claim @state.progress.plan == old @state.progress.plan and @address == old @address
  claim if succeeds { @state.unheard_reset == setting }
  claim if succeeds { is_closed(old self, self, :fired(:reset), by_hand: false) }
  claim if fails { identical(@state, old @state) }

  var progress = copy @state.progress
  progress.count(:reset)
  @save(State { ..@state, progress, pending: none, unheard_reset: setting })
}

// Takes the engineer's word for the pending shot, which always leaves a mark.
pub fn Run.settle(edit self, fate: Fate) {
  require @state.pending is not none
  claim @state.progress.plan == old @state.progress.plan and @address == old @address
  claim @state.unheard_reset == old @state.unheard_reset
  claim if succeeds { is_closed(old self, self, fate, by_hand: true) }
  claim if fails { identical(@state, old @state) }

  var progress = copy @state.progress
  match fate {
    :fired(verdict) => progress.count(verdict, by_hand: true)
    :not_fired => progress.mark_not_fired()
  }

  @save(State { ..@state, progress, pending: none })
}

pub fn Run.set_unheard_reset(edit self, unheard_reset: Setting?) {
  claim identical(@state.progress, old @state.progress) and @address == old @address
  claim @state.pending == old @state.pending
  claim if succeeds { @state.unheard_reset == unheard_reset and @is_saved() }

  // allow(slow-guard): saving the state visits the whole plan anyway.
  @save(State { ..@state, unheard_reset })
}
