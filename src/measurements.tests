import json
import ./site { Measurement, parse, refusal, sample }

// The sample, with a third antenna and this list of measurements.
fn measuring(list: Str) -> Text {
  third = `{"name": "Z\u00fc 1", "height_m": 9, "pattern": "yagi", "null_depth_db": 9}`
  sample.replace(`"antennas": [`, "\"measured\": {list}, \"antennas\": [{third},")
}

// A list with an entry of 30 dB for each of these values of `between`.
fn entries(pairs: [Str]) -> Text {
  "[{pairs.map(pair => "\{\"between\": {pair}, \"isolation_db\": 30}").join(", ")}]"
}

// Why a site is refused if this is the `between` of its second measurement.
fn refusal_of_pair(pair: Str) -> Text { refusal(measuring(entries([`["top", "low"]`, pair]))) }

test "measurements are put in order, and spelled as their antennas are" {
  source = measuring(entries([`["top", "low\u200b"]`, `["top", "Zu\u0308\u00a01"]`]))
  expect parse(source).measured == [
    Measurement { between: ["Z\u{fc} 1", "top"], isolation_db: 30.0 },
    Measurement { between: ["low", "top"], isolation_db: 30.0 },
  ]
}

test "an empty list of measurements is the same as none, but null isn't a list" {
  expect parse(sample.replace(`"antennas"`, `"measured": [], "antennas"`)) == parse(sample)
  expect refusal(measuring("null")) == "measured: is null"
}

test "a measurement needs both its fields, and a figure from 0 to 1,000" {
  place = "measured[0].isolation_db"
  (value, message) = each(
    ("0", "accepted"),
    ("47.5", "accepted"),
    ("1000", "accepted"),
    ("-0.01", "{place}: must be 0.0 to 1000.0"),
    ("1000.01", "{place}: must be 0.0 to 1000.0"),
    (`"30"`, "{place}: must be a number"),
    (`"NaN"`, "{place}: must be a finite number"),
    ("null", "{place}: is null"),
  )

  expect refusal(measuring(entries([`["top", "low"]`]).replace("30", value))) == message
  expect refusal(measuring(`[{"between": ["top", "low"]}]`)) == "{place}: is needed"
  expect refusal(measuring(`[{"isolation_db": 30}]`)) == "measured[0].between: is needed"
}

test "a measurement is between two different antennas" {
  expect refusal_of_pair(each("[]", `["top"]`, `["top", "low", "Z\u00fc 1"]`))
    == "measured[1].between: must name two antennas"
  expect refusal_of_pair(each(`["top", "top"]`, `["top\u200b", "top"]`))
    == `measured[1].between: names "top" twice`
}

test "a pair can't be listed twice, in either order or by typing it another way" {
  expect refusal_of_pair(each(`["top", "low"]`, `["t\u00adop", "low"]`))
    == `measured[1].between: "top" and "low" are already listed`
  expect refusal_of_pair(`["low", "top"]`)
    == `measured[1].between: "low" and "top" are already listed`
}

test "a name that's no antenna's is refused, and given" {
  name = each("T", "R", "Top", "top ", "", "Z\u{fc}\n1")
  expect refusal_of_pair(json.encode(each([name, "low"], ["low", name])))
    == "measured[1].between: no antenna is named \"{name}\""
}
