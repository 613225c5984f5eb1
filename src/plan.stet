// The test plan that an engineer writes. A value of these types has passed every check.
import json { Json }

pub type Volts = Int where it >= 1
pub type Count = Int where it >= 1
pub type Percent = Int where 0 <= it <= 100

pub type PinName = Text
  where not it.is_blank(), "can't be blank",
    not it.chars.any(c => c.is_unsafe_to_print()), "can't have control characters"

pub type Polarity = positive | negative

// How a level's polarities follow each other: + - + - if alternating, and + + - - if grouped.
pub type Sequence = alternating | grouped

// Under A, a glitch or a reset is a failure. Under B, only a reset is.
pub table Criterion | letter: Str {
  a                 | "A"
  b                 | "B"
}

pub Criterion is Json { a as "A", b as "B" }

pub data Pin {
  name: PinName,
  max_volts: Volts,
  levels: List<Volts>,
  polarities: List<Polarity>,
  count: Count,  // discharges for each polarity at each level
  sequence: Sequence = :alternating,
  criterion: Criterion = :a,
  stop_on_failure: Bool = false,  // A failure skips the rest of that level and of every higher one.
}
  where not levels.is_empty(), "has no levels",
    levels.all(volts => volts <= max_volts), "has a level above its max_volts",
    are_distinct(levels), "lists a level twice",
    not polarities.is_empty(), "has no polarities",
    polarities.size <= 2 and are_distinct(polarities), "lists a polarity twice"

// `parse` adds the margin to the file's levels, so from then on, even in a saved run, they're the
// levels to fire.
pub data Plan { pins: List<Pin>, margin_percent: Percent = 0 }
  where not pins.is_empty(), "has no pins",
    are_distinct(pins.map(pin => pin.name)), "lists a pin twice"

pub Plan is Json

fn are_distinct<T: Equal>(items: [T]) -> Bool {
  every i in 0..items.size {
    every j in 0..i { items[i] != items[j] }
  }
}

// Unknown fields are refused, so that a misspelled one can't silently change the test.
pub fn parse(source: [u8]) -> Plan {
  // The plan is the file's, with the file's margin added once to every level.
  claim if succeeds {
    last json.decode_strict<Plan>(source) returned given
      and result.margin_percent == given.margin_percent
      and result.pins.size == given.pins.size
      and every at, pin in given.pins { is_raised(pin, result.pins[at], given.margin_percent) }
  }

  // No pin is tested more gently than the file asks, or above the maximum that the file gives it.
  claim if succeeds {
    last json.decode_strict<Plan>(source) returned given and every at, pin in given.pins {
      every i, volts in result.pins[at].levels { pin.levels[i] <= volts <= pin.max_volts }
    }
  }

  // A plan that's otherwise valid is refused just when its margin doesn't fit.
  claim every json.decode_strict<Plan>(_) returned given {
    succeeds == every pin in given.pins { has_room(pin, given.margin_percent) }
  }

  written = json.decode_strict<Plan>(source)
  if written.margin_percent == 0 { return written }

  Plan { ..written, pins: written.pins.map(pin => pin.with_margin(written.margin_percent)) }
}

// Each level is the first whole volt at or above the exact figure, and nothing else has changed.
spec fn is_raised(before: Pin, after: Pin, percent: Percent) -> Bool {
  identical(after, Pin { ..before, levels: after.levels })
    and after.levels.size == before.levels.size
    and every i, volts in before.levels {
      100 * (after.levels[i] - 1) < volts * (100 + percent) <= 100 * after.levels[i]
    }
}

spec fn has_room(pin: Pin, percent: Percent) -> Bool {
  every volts in pin.levels { volts * (100 + percent) <= 100 * pin.max_volts }
}

// The margin would take a level above its pin's maximum.
pub data AboveMaximum { pin: PinName, volts: Volts, raised: i128, max_volts: Volts }

pub AboveMaximum is Shown {
  fn text(self) -> Text {
    "margin_percent raises {@pin} from {@volts} V to {@raised} V, "
      + "above its max_volts of {@max_volts}"
  }
}

fn Pin.with_margin(self, percent: Percent) -> Pin {
  claim succeeds == has_room(self, percent)
  claim if succeeds { is_raised(self, result, percent) }

  // No level is too large to raise, and no two become one.
  claim never panics

  var levels = List<Volts>()
  for volts in @levels {
    raised = (i128(volts) * (100 + percent) + 99) / 100
    if raised > @max_volts {
      fail AboveMaximum { pin: @name, volts, raised, max_volts: @max_volts }
    }

    levels.push(Int(raised))
  }

  Pin { ..self, levels }
}

// The line that heads a summary or a report, if there's a margin.
pub fn Plan.margin_line(self) -> Text? {
  if @margin_percent == 0 { none } else { "Levels include a margin of {@margin_percent}%.\n" }
}

// Describes the plan, with a line for each pin.
pub fn Plan.summary(self) -> Text {
  var summary = @margin_line() else ""
  for pin in @pins {
    levels = pin.levels.map(volts => "{volts}").join(", ")
    polarities = pin.polarities.map(polarity => "{pin.count} {polarity.name}").join(" and ")
    summary.add("{pin.name}: {polarities}, {pin.sequence.name}, at {levels} V")
    if pin.criterion is not :a { summary.add(", criterion {pin.criterion.letter}") }
    if pin.stop_on_failure { summary.add(", stops on failure") }
    summary.add("\n")
  }

  summary
}
