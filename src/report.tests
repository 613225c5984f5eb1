import ./plan { Criterion, Plan }
import ./progress { Verdict }

fn pin(name: Str) -> Pin {
  Pin { name, max_volts: 8000, levels: [500], polarities: [:negative, :positive], count: 2 }
}

fn after(verdicts: List<Verdict>) -> Progress {
  var progress = Progress.new(Plan { pins: [pin("A"), pin("B")] })
  for verdict in verdicts { progress.count(verdict) }
  progress
}

fn first_line(verdicts: List<Verdict>) -> Text { for_every_pin(after(verdicts)).lines()[0] }

test first_line {
  []                                      => "Pin A (maximum 8000 V): unfinished"
  [:passed, :passed, :passed]             => "Pin A (maximum 8000 V): unfinished"
  [:passed, :passed, :passed, :passed]    => "Pin A (maximum 8000 V): passed"
  [:passed, :passed, :passed, :passed, :reset] => "Pin A (maximum 8000 V): passed"
  [:passed, :passed, :passed, :glitched]  => "Pin A (maximum 8000 V): glitched"
  [:glitched, :reset, :passed, :glitched] => "Pin A (maximum 8000 V): reset"
}

test "each pin has a row for each level and polarity" {
  expect for_every_pin(after([:passed, :glitched, :passed, :passed, :reset])) == """
    Pin A (maximum 8000 V): glitched
    level  polarity   fired  passed  glitched  reset
    500 V  negative  2 of 2       2         0      0
    500 V  positive  2 of 2       1         1      0
    Criterion A: failed at 500 V. Withstood no level.

    Pin B (maximum 8000 V): reset, unfinished
    level  polarity   fired  passed  glitched  reset
    500 V  negative  1 of 2       0         0      1
    500 V  positive  0 of 2       0         0      0
    Criterion A: failed at 500 V. Withstood no level.

    """
}

test "a row says how many of its results were entered by hand" {
  var progress = after([])
  for by_hand in [true, false, true] { progress.count(:passed, by_hand) }
  rows = for_every_pin(progress).lines()
  expect rows[2] == "500 V  negative  2 of 2       2         0      0  (2 entered by hand)"
  expect rows[3] == "500 V  positive  1 of 2       1         0      0"
}

test "a row says how many of its shots were settled as not fired" {
  var progress = after([])
  for _ in 0..2 { progress.mark_not_fired() }
  progress.count(:passed, by_hand: true)
  progress.mark_not_fired()
  expect for_every_pin(progress).starts_with("""
    Pin A (maximum 8000 V): unfinished
    level  polarity   fired  passed  glitched  reset
    500 V  negative  1 of 2       1         0      0  (1 entered by hand, 2 settled as not fired)
    500 V  positive  0 of 2       0         0      0  (1 settled as not fired)

    """)
}

test "the device passes only if every pin does" {
  seven = List.filled(7, Verdict.passed)
  expect all_met(after(seven + [:passed]))
  expect not all_met(after(seven)) and not all_met(after(seven + [:glitched]))
}

test "a glitch only fails a pin under criterion A, and a reset fails any" {
  var progress = Progress.new(Plan { pins: [Pin { ..pin("A"), criterion: :b }, pin("B")] })
  (faulty, fault, by_hand) = (each(0..8), each(Verdict.glitched, :reset), each(false, true))
  for at in 0..8 {
    expect not all_met(progress)
    progress.count(if at == faulty { fault } else { :passed }, by_hand)
  }

  expect all_met(progress) == (faulty < 4 and fault is :glitched)
}

// The levels are out of order, and each has a discharge of each polarity. A letter is a result.
fn last_line(criterion: Criterion, results: Str) -> Text {
  mixed = Pin { ..pin("A"), levels: [4000, 8000, 2000], count: 1, criterion }
  var progress = Progress.new(Plan { pins: [mixed] })
  for letter in results.bytes {
    progress.count(Verdict.all.first_where(one => one.name[0] == letter) else panic("a result"))
  }

  for_every_pin(progress).lines().last() else ""
}

test last_line {
  :a, ""       => "Criterion A: undecided. Withstood no level."
  :a, "ppppp"  => "Criterion A: undecided. Withstood no level."
  :a, "pppppp" => "Criterion A: met. Withstood 8000 V."
  :a, "ppgp"   => "Criterion A: failed at 8000 V. Withstood no level."
  :a, "ppgppp" => "Criterion A: failed at 8000 V. Withstood 4000 V."
  :a, "prpppp" => "Criterion A: failed at 4000 V. Withstood 2000 V."
  :a, "rppppg" => "Criterion A: failed at 2000 V. Withstood no level."
  :b, "ggggg"  => "Criterion B: undecided. Withstood no level."
  :b, "gggggg" => "Criterion B: met. Withstood 8000 V."
  :b, "gpprpg" => "Criterion B: failed at 8000 V. Withstood 4000 V."
}
