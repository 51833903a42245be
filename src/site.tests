pub const sample = """
  \{"max_order": 3, "antennas": [
    \{"name": "top", "height_m": 30, "pattern": "dipole", "null_depth_db": 35,
      "receivers": [\{"name": "R", "low_hz": 100, "high_hz": 200000}]},
    \{"name": "low", "height_m": 20, "east_m": 0.5, "pattern": "panel", "null_depth_db": 25,
      "transmitters": [\{"name": "T", "frequency_hz": 150000, "power_dbm": 40}]}
  ]}
  """

pub const use_digits = "must be a whole number in digits alone, with no point or exponent"

pub fn refusal(source: Str) -> Text {
  _ = parse(source) catch e { return e.message }
  "accepted"
}

pub fn refusal_with(before: Str, after: Str) -> Text { refusal(sample.replace(before, after)) }

pub fn refusal_with_duplexer(value: Str) -> Text {
  refusal_with("200000", "200000, \"duplexer_db\": {value}")
}

test "a site is read with its defaults, and its antennas are sorted" {
  site = parse(sample)
  expect site.max_order == 3
  expect site.antennas == [
    Antenna {
      name: "low",
      height_m: 20.0,
      east_m: 0.5,
      pattern: :panel,
      null_depth_db: 25.0,
      transmitters: [Transmitter { name: "T", frequency_hz: 150_000, power_dbm: 40.0 }],
    },
    Antenna {
      name: "top",
      height_m: 30.0,
      pattern: :dipole,
      null_depth_db: 35.0,
      receivers: [
        Receiver {
          name: "R",
          low_hz: 100,
          high_hz: 200_000,
          intercept_dbm: none,
          rejection_db: 0.0,
        },
      ],
    },
  ]
}

test "a bad value is refused, with its place" {
  transmitter = "antennas[1].transmitters[0]"
  expect refusal_with("150000", "150.5") == "{transmitter}.frequency_hz: {use_digits}"
  expect refusal_with("150000", "0")
    == "{transmitter}.frequency_hz: is in hertz, and must be at least 100000"
  expect refusal_with("100", "0") == "antennas[0].receivers[0].low_hz: must be 1 to 3000000000000"
  expect refusal_with("40", `"NaN"`) == "{transmitter}.power_dbm: must be a finite number"
  expect refusal_with(`"T"`, each(`"T\n"`, `""`, `"T "`, `"T\u00a0"`, `"\u3000"`))
    == "{transmitter}.name: must be printable text, with no space at either end"
  expect refusal_with(`"max_order": 3`, `"max_order": 0`) == "max_order: must be 1 to 1000"
  expect refusal_with("35", "-35") == "antennas[0].null_depth_db: must be 0.0 to 1000.0"
  expect refusal_with("100", "200001") == "antennas[0].receivers[0]: low_hz is above high_hz"
  expect refusal_with("panel", "dish")
    == "antennas[1].pattern: must be dipole, collinear, yagi or panel"
}

test "a duplexer's figure is a number from 0 to 1,000" {
  place = "antennas[0].receivers[0].duplexer_db"
  expect refusal_with_duplexer(each("0", "62.5", "1000")) == "accepted"
  expect refusal_with_duplexer(each("-80", "-0.01", "1000.01")) == "{place}: must be 0.0 to 1000.0"
  expect refusal_with_duplexer(each(`"80"`, "true", "[80]")) == "{place}: must be a number"
  expect refusal_with_duplexer(`"NaN"`) == "{place}: must be a finite number"
  expect refusal_with_duplexer("null") == "{place}: is null"
}

test "an intercept may be left out, but not null or out of range" {
  place = "antennas[0].receivers[0].intercept_dbm"
  (value, message) = each(
    ("20", "accepted"),
    ("-1000.01", "{place}: must be -1000.0 to 1000.0"),
    (`"20"`, "{place}: must be a number"),
    ("null", "{place}: is null"),
  )

  expect refusal_with("200000", "200000, \"intercept_dbm\": {value}") == message
}

// The text in the sample that a limit can follow, and that limit's place.
const limit_places: List<(Text, Text)> = [
  ("200000", "antennas[0].receivers[0].limit_dbm"),
  (`"max_order": 3`, "limit_dbm"),
]

test "a limit has to be a number, on a receiver or at the top" {
  (before, place) = each(limit_places)
  (value, problem) =
    each((`"-119"`, "must be a number"), (`"NaN"`, "must be a finite number"), ("null", "is null"))
  expect refusal_with(before, "{before}, \"limit_dbm\": {value}") == "{place}: {problem}"
}

type Figure = F64 where -5000.0 <= it <= 5000.0

test "a limit is accepted just from -1,000 to 0, and a higher one is asked for its sign" (
  drawn: Figure,
) {
  (before, place) = each(limit_places)
  fixed: List<Text> = ["-1000.01", "-1000", "-119.5", "-0.0", "0", "0.01", "1000.01"]
  for value in fixed + ["{drawn}", "{-drawn}"] {
    dbm = value.to_float() else panic("it's a number")
    expect refusal_with(before, "{before}, \"limit_dbm\": {value}")
      == if dbm > 0.0 {
        "{place}: must be at most 0. Is its minus sign missing?"
      } else if dbm < -1000.0 {
        "{place}: must be at least -1000"
      } else {
        "accepted"
      }
  }
}

test "a frequency is accepted just from 100 kHz to 3 THz, and a smaller one is told its unit" (
  drawn: Int,
  near_edge: i8,
) {
  (before, place) = each(
    ("150000", "antennas[1].transmitters[0].frequency_hz"),
    ("200000", "antennas[0].receivers[0].high_hz"),
  )

  hertz = each(drawn, drawn % 100_000, 100_000 + Int(near_edge), 3_000_000_000_000 + Int(near_edge))
  expect refusal_with(before, "{hertz}")
    == if hertz < 100_000 {
      "{place}: is in hertz, and must be at least 100000"
    } else if hertz > 3_000_000_000_000 {
      "{place}: must be at most 3000000000000"
    } else {
      "accepted"
    }
}

test "a misspelled or missing field is refused, and so is broken JSON" {
  expect refusal_with("east_m", "west_m").starts_with("antennas[1].west_m: line 4")
  expect refusal_with(`, "null_depth_db": 35`, "") == "antennas[0].null_depth_db: is needed"
  expect refusal_with("0.5,", "0.5").contains("line 4")
  expect refusal("") == "must be JSON, but is empty"
}

test "a name can't be used twice" {
  expect refusal_with(`"low"`, `"top"`) == `two antennas are named "top"`
  expect refusal_with(
    `35,`,
    `35, "transmitters": [{"name": "T", "frequency_hz": 900000, "power_dbm": 1}],`,
  ) == `two transmitters are named "T"`
  expect refusal_with(`25,`, `25, "receivers": [{"name": "R", "low_hz": 9, "high_hz": 900000}],`)
    == `two receivers are named "R"`
}

test "two antennas can't be in the same place" {
  expect refusal_with(`20, "east_m": 0.5`, `30, "east_m": -0.0`)
    == `antennas "low" and "top" are in the same place`
}

test "a damaged file is read or refused, without a panic" (position: u16, new_byte: u8?) {
  var source = copy sample.bytes
  at = Int(position) % source.size
  if new_byte is some(byte) { source[at] = byte } else { source.truncate(at) }
  _ = parse(source) catch e { expect not e.message.is_empty() }
}

test "a field can't be given twice, since its order would then matter" {
  expect refusal_with(`"max_order": 3`, `"max_order": 3, "max_order": 5`)
    == "max_order: appears twice"
}
