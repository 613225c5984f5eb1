// The report for each pin.
import unicode
import ./plan { Pin, Volts }
import ./progress { Progress, Setting, Tally, has_failed, has_had }

pub type Outcome = passed | glitched | reset | unfinished

// Returns the worst that has happened to the pin.
pub fn outcome(progress: Progress, pin: Pin) -> Outcome {
  // A pin has passed just when it has had all of its discharges, and every one of them passed.
  claim (result is :passed) == every volts in pin.levels {
    every polarity in pin.polarities {
      tally = progress.tally(Setting { pin: pin.name, volts, polarity })
      tally.passed == pin.count and tally.glitched == 0 and tally.reset == 0
    }
  }

  // Any reset shows, and so does any glitch unless there was a reset too.
  claim (result is :reset) == any volts in pin.levels {
    any polarity in pin.polarities {
      progress.tally(Setting { pin: pin.name, volts, polarity }).reset > 0
    }
  }

  claim (result is :reset | :glitched) == any volts in pin.levels {
    any polarity in pin.polarities {
      tally = progress.tally(Setting { pin: pin.name, volts, polarity })
      tally.reset > 0 or tally.glitched > 0
    }
  }

  if any_tally(progress, pin, tally => tally.reset > 0) { return :reset }
  if any_tally(progress, pin, tally => tally.glitched > 0) { return :glitched }
  if is_finished(progress, pin) { :passed } else { :unfinished }
}

fn is_finished(progress: Progress, pin: Pin) -> Bool {
  claim result == every volts in pin.levels { has_had(progress, pin, volts) }

  pin.levels.all(volts => is_level_finished(progress, pin, volts))
}

fn is_level_finished(progress: Progress, pin: Pin, volts: Volts) -> Bool {
  pin.polarities.all(polarity => {
    progress.tally(Setting { pin: pin.name, volts, polarity }).fired() == pin.count
  })
}

fn any_tally(progress: Progress, pin: Pin, test: fn(Tally) -> Bool) -> Bool {
  pin.levels.any(volts => {
    pin.polarities.any(polarity => test(progress.tally(Setting { pin: pin.name, volts, polarity })))
  })
}

// How a pin stands against its criterion.
type Judgment = met | failed_at(Volts) | undecided

fn judge(progress: Progress, pin: Pin) -> Judgment {
  claim (result is :met) == every volts in pin.levels { has_withstood(progress, pin, volts) }

  // Any failure shows, at the lowest level that had one.
  claim if result is :failed_at(lowest) {
    pin.levels.has(lowest) and has_failed(progress, pin, lowest)
  }

  claim every volts in pin.levels {
    if has_failed(progress, pin, volts) { result is :failed_at(lowest) and lowest <= volts }
  }

  if progress.lowest_failure(pin) is some(volts) { return :failed_at(volts) }
  if is_finished(progress, pin) { :met } else { :undecided }
}

// Returns the highest level that the pin withstood, along with every lower one.
fn level_withstood(progress: Progress, pin: Pin) -> Volts? {
  claim if result is some(highest) {
    pin.levels.has(highest) and has_withstood_up_to(progress, pin, highest)
  }

  claim every volts in pin.levels {
    if has_withstood_up_to(progress, pin, volts) { result is some(highest) and volts <= highest }
  }

  failure = progress.lowest_failure(pin)
  lowest_lacking = pin.levels
    .filter(volts => failure == volts or not is_level_finished(progress, pin, volts))
    .min()

  pin.levels.filter(volts => lowest_lacking is not some(lacking) or volts < lacking).max()
}

spec fn has_withstood_up_to(progress: Progress, pin: Pin, highest: Volts) -> Bool {
  every volts in pin.levels {
    if volts <= highest { has_withstood(progress, pin, volts) }
  }
}

// At this level, every planned discharge is counted with a result that the pin's criterion allows,
// and none is counted with any other.
spec fn has_withstood(progress: Progress, pin: Pin, volts: Volts) -> Bool {
  every polarity in pin.polarities {
    tally = progress.tally(Setting { pin: pin.name, volts, polarity })
    tally.reset == 0 and match pin.criterion {
      :a => tally.passed == pin.count and tally.glitched == 0
      :b => tally.passed + tally.glitched == pin.count
    }
  }
}

pub spec fn meets_criteria(progress: Progress) -> Bool {
  every pin in progress.plan.pins {
    every volts in pin.levels { has_withstood(progress, pin, volts) }
  }
}

pub fn all_met(progress: Progress) -> Bool {
  claim result == meets_criteria(progress)

  progress.plan.pins.all(pin => judge(progress, pin) is :met)
}

pub fn for_every_pin(progress: Progress) -> Text {
  pins = progress.plan.pins.map(pin => for_pin(progress, pin)).join("\n")
  if progress.plan.margin_line() is some(line) { "{line}\n{pins}" } else { pins }
}

fn for_pin(progress: Progress, pin: Pin) -> Text {
  worst = outcome(progress, pin)
  var heading = "Pin {pin.name} (maximum {pin.max_volts} V): {worst.name}"
  if worst is not :unfinished and not is_finished(progress, pin) { heading.add(", unfinished") }

  skips = progress.skips(pin)
  var rows: List<List<Text>> = [["level", "polarity", "fired", "passed", "glitched", "reset"]]
  for volts in pin.levels {
    for polarity in pin.polarities {
      tally = progress.tally(Setting { pin: pin.name, volts, polarity })
      var row: List<Text> = [
        "{volts} V",
        polarity.name,
        "{tally.fired()} of {pin.count}",
        "{tally.passed}",
        "{tally.glitched}",
        "{tally.reset}",
      ]

      var marks = List<Text>()
      if tally.by_hand > 0 { marks.push("{tally.by_hand} entered by hand") }
      if tally.not_fired > 0 { marks.push("{tally.not_fired} settled as not fired") }
      if tally.fired() < pin.count and skips.cover(volts) { marks.push("skipped") }
      if not marks.is_empty() { row.push("({marks.join(", ")})") }
      rows.push(row)
    }
  }

  counts = unicode.format_table(rows, [:right, :left, :right, :right, :right, :right])
  "{heading}\n{counts}{criterion_line(progress, pin)}\n"
}

fn criterion_line(progress: Progress, pin: Pin) -> Text {
  judgment: Text = match judge(progress, pin) {
    :met => "met"
    :failed_at(volts) => "failed at {volts} V"
    :undecided => "undecided"
  }

  withstood = level_withstood(progress, pin).map(volts => "{volts} V") else "no level"
  ending = if progress.given_up.has(pin.name) { " Given up." } else { "" }
  "Criterion {pin.criterion.letter}: {judgment}. Withstood {withstood}.{ending}"
}
