// A run's folder, which holds all that's needed to resume it.
import io
import json { Json }
import ./gun { Address, ShotId }
import ./plan { Plan }
import ./progress { Progress, Setting, Tally, Verdict, is_counted, is_done_with, is_given_up }

// A shot for the discharge that's due, which may have fired but hasn't been counted.
pub data Pending {
  shot: ShotId,
  is_acknowledged: Bool,  // The controller answered the fire command, and said that it fired.
}

pub data State {
  progress: Progress,
  pending: Pending?,
  address: Address? = none,  // The run belongs to it. Until there's one, any address will do.
} where pending is none or progress.next() is not none, "has a shot pending after the last one"

State is Json { is_saved = true }

pub data CannotOpen { reason: Text }

// An open run keeps other processes from changing its folder. Its state changes only once that
// change has been saved. `address` is where this command sends its requests.
pub type Run {
  folder: Path,
  lock: io.Lock,
  pub readonly address: Address,
  pub readonly state: State,
}
  claim @state.address is none or @state.address == @address

fn state_file(folder: Path) -> Path { "{folder}/run.json" }

fn lock_folder(folder: Path) -> io.Lock {
  io.lock("{folder}/", 0s) catch io.Error { reason: :busy, .. } {
    fail CannotOpen { reason: "another command is using that folder" }
  }
}

pub fn create(folder: Path, plan: Plan, address: Address) -> Run {
  // A new run has this plan and no results, and no pin is given up.
  claim if succeeds {
    result.state.progress.plan == plan
      and result.state.pending is none
      and result.state.progress.given_up.is_empty()
      and every setting: Setting { result.state.progress.tally(setting) == Tally {} }
  }

  io.make_folders(folder)
  lock = lock_folder(folder)
  state = State { progress: Progress.new(plan), pending: none }
  io.save_new(state_file(folder), json.encode(state)) catch io.Error { reason: :exists, .. } {
    fail CannotOpen { reason: "that folder already has a run. Resume it, or choose another folder" }
  }

  Run { folder, lock, address, state }
}

pub fn open(folder: Path, address: Address) -> Run {
  // The state is read under the lock, so no other command has changed it since.
  claim before load(_) { lock_folder(folder) returned _ }
  claim if succeeds {
    last load(folder) returned state and identical(result.state, state)
  }

  lock = lock_folder(folder)
  state = load(folder)
  if state.address is some(own) and own != address {
    fail CannotOpen {
      reason: "this run belongs to the bench at {own}, but GUN_URL names {address}. "
        + "If that's the same bench, say so with esd move",
    }
  }

  Run { folder, lock, address, state }
}

// Takes the engineer's word that the run's bench is now at this address.
pub fn move(folder: Path, address: Address) {
  // Only the address changes.
  claim before load(_) { lock_folder(folder) returned _ }
  claim before io.save(path, contents, _) {
    last load(folder) returned state
      and path == state_file(folder)
      and json.spells(contents, State { ..state, address })
  }

  claim if succeeds { io.save returned _ }

  lock = lock_folder(folder)
  var run = Run { folder, lock, address, state: State { ..load(folder), address } }
  run.save(run.state)
}

// Why a pin wasn't given up.
pub table NotGivenUp | message: Str {
  no_such_pin        | "the run's plan has no such pin"
  shot_pending       | "a shot isn't counted yet. Resume the run or settle that shot first"
  nothing_left       | "that pin has nothing left to fire"
}

// Skips all that's left of a pin. This needs no bench, so the run keeps its address, or stays free.
pub fn give_up(folder: Path, name: Str) {
  // That pin is given up, durably, and nothing else changes.
  claim before load(_) { lock_folder(folder) returned _ }
  claim before save_state(path, changed) {
    last load(folder) returned state
      and identical(path, folder)
      and is_given_up(state.progress, changed.progress, name)
      and identical(changed, State { ..state, progress: changed.progress })
  }

  claim if succeeds { save_state returned _ }

  // It's refused, with nothing saved, just when a shot is pending or no such pin has anything left.
  claim every load(_) returned state {
    save_state called
      == (state.pending is none and any pin in state.progress.plan.pins {
        pin.name == name and not is_done_with(state.progress, pin, pin.levels)
      })
  }

  _lock = lock_folder(folder)
  state = load(folder)
  pin = state.progress.plan.pins.first_where(pin => pin.name == name)
    else fail NotGivenUp.no_such_pin

  // A pending shot is for the discharge that's due, and giving up could change which that is.
  if state.pending is not none { fail NotGivenUp.shot_pending }
  if not state.progress.has_more(pin) {
    // An earlier give-up may have been cut off just after it replaced the file. A power cut mustn't
    // undo that, once the engineer has been told that nothing is left.
    io.sync(folder)
    fail NotGivenUp.nothing_left
  }

  var progress = copy state.progress
  progress.give_up(pin.name)
  save_state(folder, State { ..state, progress })
}

fn save_state(folder: Path, state: State) {
  claim if succeeds {
    last io.save(path, contents, durable) returned _
      and path == state_file(folder)
      and json.spells(contents, state)
      and durable
  }

  io.save(state_file(folder), json.encode(state))
}

// Reads the state as it was last saved, even while the run goes on.
pub fn load(folder: Path) -> State {
  json.decode_saved<State>(io.read(state_file(folder))) catch json.Error(e) {
    fail CannotOpen { reason: "the saved run is damaged: {e}" }
  }
}

// The last file to be saved was the run's, with this state and this command's address in it.
spec fn Run.is_saved(self) -> Bool {
  last io.save(path, contents, durable) returned _
    and path == state_file(@folder)
    and json.spells(contents, @state)
    and @state.address == @address
    and durable
}

// The address goes in the same save as the shot, so no crash can leave a shot without its bench.
fn Run.save(edit self, take changed: State) {
  state = State { ..changed, address: @address }
  save_state(@folder, state)
  @state = state
}

pub fn Run.set_pending(edit self, pending: Pending) {
  claim identical(@state.progress, old @state.progress) and @address == old @address
  claim if succeeds { @state.pending == pending and @is_saved() }
  claim if fails { identical(@state, old @state) }

  // allow(slow-guard): saving the state visits the whole plan anyway.
  @save(State { ..@state, pending })
}

// Counts the pending shot. With no verdict it never fired, which leaves a mark only if it's by
// hand.
pub fn Run.settle(edit self, verdict: Verdict?, by_hand: Bool = false) {
  require @state.pending is not none
  claim @state.progress.plan == old @state.progress.plan and @address == old @address
  claim if succeeds { @state.pending is none and @is_saved() }
  claim if succeeds and (old @state.progress).next() is some(due) {
    @state.progress.tally(due).fired()
      == (old @state.progress).tally(due).fired() + if verdict is none { 0 } else { 1 }
  }

  claim if succeeds {
    is_counted(old @state.progress, @state.progress, verdict, by_hand)
  }

  claim if fails { identical(@state, old @state) }

  var progress = copy @state.progress
  if verdict is some(seen) {
    progress.count(seen, by_hand)
  } else if by_hand {
    progress.mark_not_fired()
  }

  @save(State { ..@state, progress, pending: none })
}
