// Writes run.json as each version of the program saved it, without the program's own encoder.
import server/scenarios { write_file }

with scenarios

// The oldest runs have no address either.
pub type Form = before_criteria | before_margins | with_margins

pub data SavedPin {
  name: Text,
  max_volts: Int,
  levels: List<Int>,
  polarities: List<Text> = ["positive"],
  count: Int,
  sequence: Text = "alternating",
  criterion: Text = "A",
  stop_on_failure: Bool = false,
}

// By default, this is a run of vbus_plan(3).
pub data Saved {
  form: Form,
  pins: List<SavedPin> = [SavedPin { name: "VBUS", max_volts: 4000, levels: [4000], count: 3 }],
  margin_percent: Int = 0,

  // Each is a setting and then its counts, as in "VBUS 4000 positive 2 1 0 0".
  rows: List<Text> = [],
  given_up: List<Text> = [],
  fired_shot: Text? = none,  // It's pending, and the controller has said that it fired.
  address: Text? = none,
  unheard_reset: Text? = none,  // a setting, as in a row
}

// A row's counts come in this order. One that's a dash or is left off the end isn't saved, as
// not_fired wasn't at first.
const count_names = ["passed", "glitched", "reset", "by_hand", "not_fired"]

fn quoted(text: Str) -> Text { "\"{text}\"" }
fn field(name: Str, value: Str) -> Text { "{quoted(name)}:{value}" }
fn array(items: List<Text>) -> Text { "[{items.join(",")}]" }
fn object(fields: List<Text>) -> Text { "\{{fields.join(",")}\}" }

fn pin_json(pin: SavedPin, form: Form) -> Text {
  var fields: List<Text> = [
    field("name", quoted(pin.name)),
    field("max_volts", "{pin.max_volts}"),
    field("levels", array(pin.levels.map(volts => "{volts}"))),
    field("polarities", array(pin.polarities.map(polarity => quoted(polarity)))),
    field("count", "{pin.count}"),
    field("sequence", quoted(pin.sequence)),
  ]
  if form is not :before_criteria {
    fields.push(field("criterion", quoted(pin.criterion)))
    fields.push(field("stop_on_failure", "{pin.stop_on_failure}"))
  }

  object(fields)
}

fn setting_json(row: Str) -> Text {
  [pin, volts, polarity, ..] = row.words().list() else panic("a row begins with a setting")
  object([field("pin", quoted(pin)), field("volts", volts), field("polarity", quoted(polarity))])
}

fn tally_json(row: Str) -> Text {
  words = row.words().list()
  var counts = List<Text>()
  for at, count in words[3..] {
    if count != "-" { counts.push(field(count_names[at], count)) }
  }

  array([setting_json(row), object(counts)])
}

fn Saved.progress_json(self) -> Text {
  var plan: List<Text> = [field("pins", array(@pins.map(pin => pin_json(pin, @form))))]
  if @form is :with_margins { plan.push(field("margin_percent", "{@margin_percent}")) }

  var fields: List<Text> = [
    field("plan", object(plan)),
    field("tallies", array(@rows.map(row => tally_json(row)))),
  ]
  if @form is not :before_criteria {
    fields.push(field("given_up", array(@given_up.map(name => quoted(name)))))
  }

  object(fields)
}

pub fn Saved.json(self) -> Text {
  var fields: List<Text> = [field("progress", @progress_json())]
  if @fired_shot is some(shot) {
    pending = object([field("shot", quoted(shot)), field("is_acknowledged", "true")])
    fields.push(field("pending", pending))
  } else if @form is :before_criteria {
    fields.push(field("pending", "null"))
  }

  if @form is not :before_criteria {
    fields.push(field("address", @address.map(address => quoted(address)) else "null"))
  }

  if @unheard_reset is some(setting) { fields.push(field("unheard_reset", setting_json(setting))) }
  object(fields)
}

pub fn Saved.write(self, folder: Str = "out") { write_file("{folder}/run.json", @json()) }

// A run in the oldest form, with one discharge left to fire.
pub const two_counted = Saved { form: :before_criteria, rows: ["VBUS 4000 positive 1 1 0 1"] }
pub const third_pending = Saved { ..two_counted, fired_shot: "s3" }
