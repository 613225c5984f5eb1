const usual = `{"name":"VBUS","max_volts":4000,"levels":[2000,4000],"polarities":["negative","positive"],"count":3}`

// Returns what's wrong with a plan that has these pins.
fn problem(pins: Str) -> Text {
  _ = parse("\{\"pins\":[{pins}]\}") catch e { return "{e}" }
  "nothing"
}

test "a level may equal the maximum, but not exceed it" {
  expect problem(usual) == "nothing"
  expect problem(usual.replace("4000]", "4001]")).contains("has a level above its max_volts")
  expect problem(usual.replace("[2000", "[9000")).contains("has a level above its max_volts")
}

test "a negative level can't slip under the maximum" {
  expect problem(usual.replace("2000", "-9000")).contains("pins[0].levels[0]")
}

test "a repeat is refused, since its count or its maximum would be unclear" {
  expect problem("{usual},{usual.replace("4000", "3000")}").contains("lists a pin twice")
  expect problem(usual.replace("2000", "4000")).contains("lists a level twice")
  expect problem(usual.replace("negative", "positive")).contains("lists a polarity twice")
}

test "a plan can't pass by testing nothing" {
  expect problem("").contains("has no pins")
  expect problem(usual.replace("2000,4000", "")).contains("has no levels")
  expect problem(usual.replace(`"negative","positive"`, "")).contains("has no polarities")
  expect problem(usual.replace(":3", ":0")).contains("pins[0].count")
}

test "a missing maximum, a misspelled field and an unprintable name are refused" {
  expect problem(usual.replace(`"max_volts":4000,`, "")).contains("max_volts")
  expect problem(usual.replace(":3", `:3,"sequense":"grouped"`)).contains("sequense")
  expect problem(usual.replace("VBUS", " ")).contains("can't be blank")
  expect problem(usual.replace("VBUS", `A\nB`)).contains("can't have control characters")
}

test "a second maximum can't replace a pin's first" {
  expect problem(usual.replace(":3", `:3,"max_volts":9000`)).contains("max_volts")
}

test "a criterion is A or B, and nothing else" {
  for good in [`"A"`, `"B"`] {
    expect problem(usual.replace(":3", ":3,\"criterion\":{good}")) == "nothing"
  }

  for bad in [`"C"`, `"a"`, `"b"`, `""`, `"B "`, `["B"]`, `{"B":null}`, `{"B":[]}`, "1", "null"] {
    expect problem(usual.replace(":3", ":3,\"criterion\":{bad}")).contains("pins[0].criterion")
  }
}

test "stop_on_failure is true or false, and nothing else" {
  for good in ["true", "false"] {
    expect problem(usual.replace(":3", ":3,\"stop_on_failure\":{good}")) == "nothing"
  }

  for bad in [`"true"`, `"no"`, "1", "0", "null"] {
    refused = problem(usual.replace(":3", ":3,\"stop_on_failure\":{bad}"))
    expect refused.contains("pins[0].stop_on_failure")
  }
}

// ## A margin

fn one_pin(margin: Str, max_volts: Int, levels: [Volts]) -> Text {
  listed = levels.map(volts => "{volts}").join(",")
  pin = usual.replace(":4000,", ":{max_volts},").replace("[2000,4000]", "[{listed}]")
  "\{\"margin_percent\":{margin},\"pins\":[{pin}]\}"
}

fn raised_level(percent: Percent, volts: Volts) -> Int {
  parse(one_pin("{percent}", Int.max_value(), [volts])).pins[0].levels[0]
}

test raised_level {
  0, 251                       => 251
  10, 4000                     => 4400
  10, 251                      => 277
  10, 100                      => 110
  1, 1                         => 2
  1, 101                       => 103
  100, 1                       => 2
  1, 9_000_000_000_000_000_001 => 9_090_000_000_000_000_002
}

test "a margin is a whole number from 0 to 100, and nothing else" {
  for bad in ["101", "-1", "2.5", `"10"`, `"10%"`, "true", "null", "[10]", "18446744073709551626"] {
    expect parse(one_pin(bad, 8000, [2000])) fails json.Error { path: "margin_percent", .. }
  }

  expect parse(one_pin(`10,"margin_percent":20`, 8000, [2000])) fails json.Error { .. }
  expect problem(usual.replace(":3", `:3,"margin_percent":10`)).contains("isn't allowed here")
}

test "a margin may raise a level to its maximum, but not above it" {
  expect parse(one_pin("10", 277, [251, 100])).pins[0].levels == [277, 110]
  expect parse(one_pin("10", 276, [100, 251])) fails AboveMaximum { volts: 251, raised: 277, .. }

  most = Int.max_value()
  expect parse(one_pin("100", most, [most / 2])).pins[0].levels == [most - 1]
  expect parse(one_pin("100", most, [each(most / 2 + 1, most)])) fails AboveMaximum { .. }
}

test "a margin never makes two levels into one" {
  levels = List<Volts>.filled_by(200, at => at + 1)
  raised = parse(one_pin("{each(0..=100)}", 400, levels)).pins[0].levels
  expect raised.size == 200 and raised.is_sorted() and are_distinct(raised)
}
