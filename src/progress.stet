// How far a run has come, and which discharge is due next.
import json { Json }
import ./plan { Pin, PinName, Plan, Polarity, Volts }

// Where and how the gun discharges.
pub data Setting { pin: PinName, volts: Volts, polarity: Polarity }

pub Setting is Json

pub Setting is Shown {
  fn text(self) -> Text { "{@pin} at {@volts} V {@polarity.name}" }
}

// What the device did after a discharge.
pub type Verdict = passed | glitched | reset

// What became of a shot.
pub type Fate = fired(Verdict) | not_fired

// The verdicts of the discharges at one setting. `by_hand` says how many of them came from the
// engineer, and not from the controller.
pub data Tally {
  passed: Size = 0,
  glitched: Size = 0,
  reset: Size = 0,
  by_hand: Size = 0,
  not_fired: Size = 0,  // shots that the engineer settled as not fired, which aren't discharges
}

pub fn Tally.fired(self) -> Int { @passed + @glitched + @reset }

pub type Progress {
  pub readonly plan: Plan,
  tallies: Map<Setting, Tally>,
  pub readonly given_up: Set<PinName> = Set(),
}
  claim every pin in @plan.pins {
    every volts in pin.levels { follows_plan(@tallies, pin, volts) }
  }

pub Progress is Json

fn fired(tallies: Map<Setting, Tally>, pin: Pin, volts: Volts, polarity: Polarity) -> Int {
  claim result == match tallies.get(Setting { pin: pin.name, volts, polarity }) {
    some(tally) => tally.passed + tally.glitched + tally.reset
    none => 0
  }

  (tallies.get(Setting { pin: pin.name, volts, polarity }) else Tally {}).fired()
}

// No polarity is over its count, and none has gone out of turn. Since discharges are counted one at
// a time, only the plan's order keeps this true throughout.
fn follows_plan(tallies: Map<Setting, Tally>, pin: Pin, volts: Volts) -> Bool {
  first = fired(tallies, pin, volts, pin.polarities[0])
  if pin.polarities.size == 1 { return first <= pin.count }

  second = fired(tallies, pin, volts, pin.polarities[1])
  is_in_turn = match pin.sequence {
    :alternating => first <= second + 1
    :grouped => second == 0 or first == pin.count
  }

  second <= first <= pin.count and is_in_turn
}

pub fn Progress.new(take plan: Plan) -> Progress { Progress { plan, tallies: Map() } }

pub fn Progress.tally(self, setting: Setting) -> Tally { @tallies.get(setting) else Tally {} }

// Returns the lowest level at which the pin has failed its criterion.
pub fn Progress.lowest_failure(self, pin: Pin) -> Volts? {
  claim if result is some(lowest) { pin.levels.has(lowest) and has_failed(self, pin, lowest) }
  claim every volts in pin.levels {
    if has_failed(self, pin, volts) { result is some(lowest) and lowest <= volts }
  }

  pin.levels
    .filter(volts => {
      pin.polarities.any(polarity => {
        tally = @tally(Setting { pin: pin.name, volts, polarity })
        tally.reset > 0 or (tally.glitched > 0 and pin.criterion is :a)
      })
    })
    .min()
}

// A failure has been counted at this level, in either polarity.
pub spec fn has_failed(progress: Progress, pin: Pin, volts: Volts) -> Bool {
  any polarity in pin.polarities {
    tally = progress.tally(Setting { pin: pin.name, volts, polarity })
    match pin.criterion {
      :a => tally.glitched + tally.reset > 0
      :b => tally.reset > 0
    }
  }
}

// The levels at which a pin's remaining discharges are skipped. This is worked out from the counts,
// so no crash can save a failure without its skips.
pub type Skips = nothing | from_level(Volts) | everything

pub fn Skips.cover(self, volts: Volts) -> Bool {
  match self {
    :nothing => false
    :from_level(lowest) => volts >= lowest
    :everything => true
  }
}

pub fn Progress.skips(self, pin: Pin) -> Skips {
  claim every volts in pin.levels { result.cover(volts) == is_spared(self, pin, volts) }

  if @given_up.has(pin.name) { return :everything }
  if pin.stop_on_failure and @lowest_failure(pin) is some(volts) { return :from_level(volts) }
  :nothing
}

// The pin is to get no more discharges at this level.
pub spec fn is_spared(progress: Progress, pin: Pin, volts: Volts) -> Bool {
  progress.given_up.has(pin.name)
    or (pin.stop_on_failure
      and any level in pin.levels { level <= volts and has_failed(progress, pin, level) })
}

// Returns the setting of the next discharge, or none if nothing is left.
pub fn Progress.next(self) -> Setting? {
  // Nothing is left just when every polarity has had exactly its count, or is to be skipped.
  claim (result is none) == every pin in @plan.pins { is_done_with(self, pin, pin.levels) }

  claim if result is some(setting) { is_allowed(self, setting) }
  claim if result is some(setting) { is_safe(@plan, setting) }
  claim if result is some(setting) { is_in_order(self, setting) }
  claim if result is some(setting) {
    every pin in @plan.pins {
      if pin.name == setting.pin {
        next_polarity(@tallies, pin, setting.volts) == setting.polarity
      }
    }
  }

  for pin in @plan.pins {
    if @next_for(pin) is some(setting) { return setting }
  }

  none
}

// Returns the setting of the pin's first discharge that's neither counted nor skipped.
fn Progress.next_for(self, pin: Pin) -> Setting? {
  claim if @plan.pins.has(pin) { (result is none) == is_done_with(self, pin, pin.levels) }
  claim if @plan.pins.has(pin) and result is some(setting) {
    setting.pin == pin.name
      and next_polarity(@tallies, pin, setting.volts) == setting.polarity
      and not is_spared(self, pin, setting.volts)
      and any at, volts in pin.levels {
        volts == setting.volts and is_done_with(self, pin, pin.levels[..at])
      }
  }

  skips = @skips(pin)
  for volts in pin.levels {
    if skips.cover(volts) { continue }
    if next_polarity(@tallies, pin, volts) is some(polarity) {
      return Setting { pin: pin.name, volts, polarity }
    }
  }

  none
}

pub fn Progress.has_more(self, pin: Pin) -> Bool {
  claim if @plan.pins.has(pin) { result == not is_done_with(self, pin, pin.levels) }

  @next_for(pin) is not none
}

// The setting is for one of the plan's pins, and isn't above that pin's maximum.
pub spec fn is_safe(plan: Plan, setting: Setting) -> Bool {
  (any pin in plan.pins { pin.name == setting.pin }) and every pin in plan.pins {
    if pin.name == setting.pin { 0 < setting.volts <= pin.max_volts }
  }
}

// The setting isn't one that its pin is to be spared.
pub spec fn is_allowed(progress: Progress, setting: Setting) -> Bool {
  every pin in progress.plan.pins {
    if pin.name == setting.pin { not is_spared(progress, pin, setting.volts) }
  }
}

// The plan lists the setting, which is short of its count. Nothing is left of any earlier pin, or
// of any earlier level of this pin.
pub spec fn is_in_order(progress: Progress, setting: Setting) -> Bool {
  pins = progress.plan.pins
  any pin_at, pin in pins {
    pin.name == setting.pin
      and pin.polarities.has(setting.polarity)
      and progress.tally(setting).fired() < pin.count
      and (every earlier in pins[..pin_at] { is_done_with(progress, earlier, earlier.levels) })
      and any level_at, volts in pin.levels {
        volts == setting.volts and is_done_with(progress, pin, pin.levels[..level_at])
      }
  }
}

// Each of these levels has had all its discharges, unless the pin is to be spared it.
pub spec fn is_done_with(progress: Progress, pin: Pin, levels: [Volts]) -> Bool {
  every volts in levels {
    has_had(progress, pin, volts) or is_spared(progress, pin, volts)
  }
}

// At this level, each of the pin's polarities has had exactly its count.
pub spec fn has_had(progress: Progress, pin: Pin, volts: Volts) -> Bool {
  every polarity in pin.polarities {
    tally = progress.tally(Setting { pin: pin.name, volts, polarity })
    tally.passed + tally.glitched + tally.reset == pin.count
  }
}

fn next_polarity(tallies: Map<Setting, Tally>, pin: Pin, volts: Volts) -> Polarity? {
  // These are the same if the pin has only one polarity.
  first = pin.polarities[0]
  last = pin.polarities[pin.polarities.size - 1]

  is_first_due = match pin.sequence {
    :alternating => fired(tallies, pin, volts, first) == fired(tallies, pin, volts, last)
    :grouped => fired(tallies, pin, volts, first) < pin.count
  }

  polarity = if is_first_due { first } else { last }
  if fired(tallies, pin, volts, polarity) < pin.count { polarity } else { none }
}

// The shot's verdict has been added to the setting that was due, and no other count has changed. If
// it didn't fire, nothing has, except that the engineer's word is marked there.
pub spec fn is_counted(before: Progress, after: Progress, fate: Fate, by_hand: Bool) -> Bool {
  identical(after.given_up, before.given_up) and every setting: Setting {
    was = before.tally(setting)
    now = after.tally(setting)
    added = if fate is :fired(_) and before.next() == setting { 1 } else { 0 }
    marked = if fate is :not_fired and by_hand and before.next() == setting { 1 } else { 0 }
    now.passed == was.passed + (if fate is :fired(:passed) { added } else { 0 })
      and now.glitched == was.glitched + (if fate is :fired(:glitched) { added } else { 0 })
      and now.reset == was.reset + (if fate is :fired(:reset) { added } else { 0 })
      and now.by_hand == was.by_hand + (if by_hand { added } else { 0 })
      and now.not_fired == was.not_fired + marked
  }
}

// No result or mark that had been counted has been lost or changed, and the same pins are given up.
pub spec fn keeps_results(before: Progress, after: Progress) -> Bool {
  identical(after.given_up, before.given_up) and every setting: Setting {
    was = before.tally(setting)
    now = after.tally(setting)
    now.passed >= was.passed
      and now.glitched >= was.glitched
      and now.reset >= was.reset
      and now.by_hand >= was.by_hand
      and now.not_fired >= was.not_fired
  }
}

// A glitch has been counted at one of the plan's settings, where the report will show it.
pub spec fn shows_glitch(progress: Progress) -> Bool {
  opaque
  any pin in progress.plan.pins { has_glitched(progress, pin) }
}

pub spec fn has_glitched(progress: Progress, pin: Pin) -> Bool {
  any volts in pin.levels {
    any polarity in pin.polarities {
      progress.tally(Setting { pin: pin.name, volts, polarity }).glitched > 0
    }
  }
}

pub proof fn keeps_showing_glitch(before: Progress, after: Progress) {
  require after.plan == before.plan and keeps_results(before, after)
  claim if shows_glitch(before) { shows_glitch(after) }
}

// Counts the discharge that was due.
pub fn Progress.count(edit self, verdict: Verdict, by_hand: Bool = false) {
  require @next() is not none
  claim @plan == old @plan

  claim is_counted(old self, self, :fired(verdict), by_hand)

  due = @next() else panic("a discharge is due")
  edit tally = @tallies.get_or_insert(due, Tally {})
  if by_hand { tally.by_hand += 1 }
  match verdict {
    :passed => tally.passed += 1
    :glitched => tally.glitched += 1
    :reset => tally.reset += 1
  }

  prove every pin in @plan.pins {
    every volts in pin.levels { follows_plan(@tallies, pin, volts) }
  } by {
    stays_in_order(old @tallies, @tallies, due, pin, volts)
  }
}

// Records the engineer's word that a shot for the discharge that's due didn't fire.
pub fn Progress.mark_not_fired(edit self) {
  require @next() is not none
  claim @plan == old @plan
  claim is_counted(old self, self, :not_fired, by_hand: true)

  due = @next() else panic("a discharge is due")
  @tallies.get_or_insert(due, Tally {}).not_fired += 1
}

// Skips all the pin's remaining discharges, for good.
pub fn Progress.give_up(edit self, name: PinName) {
  claim is_given_up(old self, self, name)

  @given_up.add(name)
}

// This pin has been added to those that are given up, and nothing else has changed.
pub spec fn is_given_up(before: Progress, after: Progress, name: Str) -> Bool {
  identical(after.plan, before.plan)
    and identical(after.tallies, before.tallies)
    and every other: PinName {
      after.given_up.has(other) == (other == name or before.given_up.has(other))
    }
}

// Counting the discharge that was due keeps each level to its plan.
proof fn stays_in_order(
  was: Map<Setting, Tally>,
  now: Map<Setting, Tally>,
  due: Setting,
  pin: Pin,
  volts: Volts,
) {
  require follows_plan(was, pin, volts)
  require if pin.name == due.pin and volts == due.volts {
    next_polarity(was, pin, volts) == due.polarity
  }

  require every polarity in pin.polarities {
    fired(now, pin, volts, polarity)
      == fired(was, pin, volts, polarity)
        + if due == (Setting { pin: pin.name, volts, polarity }) { 1 } else { 0 }
  }

  claim follows_plan(now, pin, volts)
}
