import json
import ./plan { Criterion, Plan, Polarity, Sequence }
import ./progress { Verdict }

fn pin(name: Str) -> Pin {
  Pin { name, max_volts: 8000, levels: [500], polarities: [:negative, :positive], count: 2 }
}

fn after(verdicts: List<Verdict>) -> Progress {
  var progress = Progress.new(Plan { pins: [pin("A"), pin("B")] })
  for verdict in verdicts { progress.count(verdict) }
  progress
}

fn first_line(verdicts: List<Verdict>) -> Text { for_every_pin(after(verdicts)).lines()[0] }

test first_line {
  []                                      => "Pin A (maximum 8000 V): unfinished"
  [:passed, :passed, :passed]             => "Pin A (maximum 8000 V): unfinished"
  [:passed, :passed, :passed, :passed]    => "Pin A (maximum 8000 V): passed"
  [:passed, :passed, :passed, :passed, :reset] => "Pin A (maximum 8000 V): passed"
  [:passed, :passed, :passed, :glitched]  => "Pin A (maximum 8000 V): glitched"
  [:glitched, :reset, :passed, :glitched] => "Pin A (maximum 8000 V): reset"
}

test "each pin has a row for each level and polarity" {
  expect for_every_pin(after([:passed, :glitched, :passed, :passed, :reset])) == """
    Pin A (maximum 8000 V): glitched
    level  polarity   fired  passed  glitched  reset
    500 V  negative  2 of 2       2         0      0
    500 V  positive  2 of 2       1         1      0
    Criterion A: failed at 500 V. Withstood no level.

    Pin B (maximum 8000 V): reset, unfinished
    level  polarity   fired  passed  glitched  reset
    500 V  negative  1 of 2       0         0      1
    500 V  positive  0 of 2       0         0      0
    Criterion A: failed at 500 V. Withstood no level.

    """
}

test "a row says how many of its results were entered by hand" {
  var progress = after([])
  for by_hand in [true, false, true] { progress.count(:passed, by_hand) }
  rows = for_every_pin(progress).lines()
  expect rows[2] == "500 V  negative  2 of 2       2         0      0  (2 entered by hand)"
  expect rows[3] == "500 V  positive  1 of 2       1         0      0"
}

test "a row says how many of its shots were settled as not fired" {
  var progress = after([])
  for _ in 0..2 { progress.mark_not_fired() }
  progress.count(:passed, by_hand: true)
  progress.mark_not_fired()
  expect for_every_pin(progress).starts_with("""
    Pin A (maximum 8000 V): unfinished
    level  polarity   fired  passed  glitched  reset
    500 V  negative  1 of 2       1         0      0  (1 entered by hand, 2 settled as not fired)
    500 V  positive  0 of 2       0         0      0  (1 settled as not fired)

    """)
}

test "the device passes only if every pin does" {
  seven = List.filled(7, Verdict.passed)
  expect all_met(after(seven + [:passed]))
  expect not all_met(after(seven)) and not all_met(after(seven + [:glitched]))
}

test "a glitch only fails a pin under criterion A, and a reset fails any" {
  var progress = Progress.new(Plan { pins: [Pin { ..pin("A"), criterion: :b }, pin("B")] })
  (faulty, fault, by_hand) = (each(0..8), each(Verdict.glitched, :reset), each(false, true))
  for at in 0..8 {
    expect not all_met(progress)
    progress.count(if at == faulty { fault } else { :passed }, by_hand)
  }

  expect all_met(progress) == (faulty < 4 and fault is :glitched)
}

// The levels are out of order, and each has a discharge of each polarity. A letter is a result.
fn last_line(criterion: Criterion, results: Str) -> Text {
  mixed = Pin { ..pin("A"), levels: [4000, 8000, 2000], count: 1, criterion }
  var progress = Progress.new(Plan { pins: [mixed] })
  for letter in results.bytes {
    progress.count(Verdict.all.first_where(one => one.name[0] == letter) else panic("a result"))
  }

  for_every_pin(progress).lines().last() else ""
}

test last_line {
  :a, ""       => "Criterion A: undecided. Withstood no level."
  :a, "ppppp"  => "Criterion A: undecided. Withstood no level."
  :a, "pppppp" => "Criterion A: met. Withstood 8000 V."
  :a, "ppgp"   => "Criterion A: failed at 8000 V. Withstood no level."
  :a, "ppgppp" => "Criterion A: failed at 8000 V. Withstood 4000 V."
  :a, "prpppp" => "Criterion A: failed at 4000 V. Withstood 2000 V."
  :a, "rppppg" => "Criterion A: failed at 2000 V. Withstood no level."
  :b, "ggggg"  => "Criterion B: undecided. Withstood no level."
  :b, "gggggg" => "Criterion B: met. Withstood 8000 V."
  :b, "gpprpg" => "Criterion B: failed at 8000 V. Withstood 4000 V."
}

// ## A model
// The plan is written out in full. A failure or a give-up crosses discharges off, as it happens.

type Standing = waiting | counted(Verdict) | skipped
data Discharge { setting: Setting, standing: Standing = :waiting }

type Small = Int where 0 <= it <= 2
type Kilovolts = Int where 1 <= it <= 4
type Levels = List<Kilovolts> where 1 <= it.size <= 4

data Shape {
  levels: Levels,
  has_both: Bool,
  is_double: Bool,
  sequence: Sequence,
  criterion: Criterion,
  stops: Bool,
}

type Shapes = List<Shape> where 1 <= it.size <= 3

// After so many discharges have passed, this happens.
type Event = glitch | reset | give_up(Small)
type Passes = Int where 0 <= it <= 5
type Events = List<(Passes, Event)> where it.size <= 6

fn Shape.pin(self, name: Str) -> Pin {
  var levels = List<Volts>(), polarities: List<Polarity> = [:negative]
  for kilovolts in @levels { levels.push_unique(1000 * kilovolts) }
  if @has_both { polarities.push(:positive) }
  Pin {
    ..pin(name),
    levels,
    polarities,
    count: if @is_double { 2 } else { 1 },
    sequence: @sequence,
    criterion: @criterion,
    stop_on_failure: @stops,
  }
}

data Model { pins: List<Pin>, discharges: List<Discharge> = [], given_up: List<Text> = [] }

fn Model.new(pins: List<Pin>) -> Model {
  var model = Model { pins }
  for one in pins {
    for volts in one.levels {
      for n in 0..one.count * one.polarities.size {
        turn = if one.sequence is :grouped { n / one.count } else { n % one.polarities.size }
        setting = Setting { pin: one.name, volts, polarity: one.polarities[turn] }
        model.discharges.push(Discharge { setting })
      }
    }
  }

  model
}

fn is_failure(one: Pin, standing: Standing) -> Bool {
  standing is :counted(:reset) or (standing is :counted(:glitched) and one.criterion is :a)
}

// Returns whether there was anything to cross off.
fn Model.cross_off(edit self, name: Str, lowest: Int) -> Bool {
  var is_any = false
  for edit discharge in @discharges {
    setting = discharge.setting
    if discharge.standing is :waiting and setting.pin == name and setting.volts >= lowest {
      discharge.standing = :skipped
      is_any = true
    }
  }

  is_any
}

fn Model.fire(edit self, edit progress: Progress, verdict: Verdict) {
  due = @discharges.find_where(one => one.standing is :waiting)
  expect progress.next() == due.map(at => @discharges[at].setting)
  at = due else return
  progress.count(verdict)
  @discharges[at].standing = :counted(verdict)

  setting = @discharges[at].setting
  for one in copy @pins {
    if one.name == setting.pin and one.stop_on_failure and is_failure(one, :counted(verdict)) {
      _ = @cross_off(one.name, setting.volts)
    }
  }
}

fn Model.line(self, one: Pin) -> Text {
  own = @discharges.filter(it => it.setting.pin == one.name)
  var verdict: Text = if own.all(it => it.standing is :counted(_)) { "met" } else { "undecided" }
  var withstood = "no level", is_unbroken = true
  for volts in one.levels.sorted() {
    here = own.filter(it => it.setting.volts == volts).map(it => it.standing)
    has_failure = here.any(standing => is_failure(one, standing))
    if has_failure and not verdict.starts_with("failed") { verdict = "failed at {volts} V" }
    if has_failure or here.has(:waiting) or here.has(:skipped) { is_unbroken = false }
    if is_unbroken { withstood = "{volts} V" }
  }

  "Criterion {one.criterion.name.upper_ascii()}: {verdict}. Withstood {withstood}."
    + if @given_up.has(one.name) { " Given up." } else { "" }
}

fn Model.check(self, progress: Progress) {
  for one in @pins {
    lines = for_pin(progress, one).lines()
    expect lines.last() == @line(one)
    var row = 2
    for volts in one.levels {
      for polarity in one.polarities {
        here = @discharges.filter(it => it.setting == Setting { pin: one.name, volts, polarity })
        expect lines[row].contains(" {here.count(it => it.standing is :counted(_))} of ")
        expect lines[row].ends_with("(skipped)") == here.any(it => it.standing is :skipped)
        row += 1
      }
    }
  }

  expect all_met(progress) == @pins.all(one => @line(one).contains(": met."))
}

test "what's fired, skipped and reported matches the model" (shapes: Shapes, events: Events) {
  var pins = List<Pin>()
  for at, shape in shapes { pins.push(shape.pin("P{at}")) }
  var model = Model(pins), progress = Progress.new(Plan { pins })
  for (passes, event) in events {
    for _ in 0..passes { model.fire(edit progress, :passed) }
    match event {
      :glitch => model.fire(edit progress, :glitched)
      :reset => model.fire(edit progress, :reset)
      :give_up(at) => {
        one = pins[at % pins.size]
        expect progress.has_more(one) == model.cross_off(one.name, 0)
        if progress.has_more(one) {
          progress.give_up(one.name)
          model.given_up.push(one.name)
        }
      }
    }

    progress = json.decode<Progress>(json.encode(progress))  // as in a resume
    model.check(progress)
  }

  for _ in 0..=model.discharges.size { model.fire(edit progress, :passed) }
  model.check(progress)
}
