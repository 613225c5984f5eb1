import ./plan { Sequence }

// Returns the settings of a whole run, in order.
fn steps(plan: Plan) -> List<Setting> {
  var progress = Progress.new(plan), settings = List<Setting>()
  while progress.next() is some(setting) {
    settings.push(setting)
    progress.count(Verdict.all[settings.size % 3])
  }

  settings
}

fn signs(polarities: List<Polarity>, sequence: Sequence) -> Text {
  pin = Pin { name: "A", max_volts: 2000, levels: [2000], polarities, count: 3, sequence }
  steps(Plan { pins: [pin] })
    .map(step => if step.polarity is :positive { "+" } else { "-" })
    .join("")
}

test signs {
  [:positive, :negative], :alternating => "+-+-+-"
  [:negative, :positive], :alternating => "-+-+-+"
  [:positive, :negative], :grouped     => "+++---"
  [:negative, :positive], :grouped     => "---+++"
  [:negative], :alternating            => "---"
}

type Small = Int where 1 <= it <= 3
data Shape { levels: Small, first: Polarity, has_both: Bool, count: Small, sequence: Sequence }
type Shapes = List<Shape> where 1 <= it.size <= 4

fn Shape.pin(self, name: PinName) -> Pin {
  all_levels: List<Volts> = [4000, 2000, 8000]  // The plan's order holds, even if it isn't rising.
  var polarities: List<Polarity> = [@first]
  if @has_both {
    polarities.push(if @first is :positive { :negative } else { :positive })
  }

  levels = copy all_levels[..@levels]
  Pin { name, max_volts: 8000, levels, polarities, count: @count, sequence: @sequence }
}

test "a run matches the plan, written out in full" (shapes: Shapes) {
  var pins = List<Pin>(), expected = List<Setting>()
  for at, shape in shapes { pins.push(shape.pin("P{at}")) }
  for pin in pins {
    for volts in pin.levels {
      for n in 0..pin.count * pin.polarities.size {
        turn = if pin.sequence is :grouped { n / pin.count } else { n % pin.polarities.size }
        expected.push(Setting { pin: pin.name, volts, polarity: pin.polarities[turn] })
      }
    }
  }

  expect steps(Plan { pins }) == expected
}
