import ./site { refusal, refusal_with, refusal_with_duplexer, sample, use_digits }

// A JSON number in any form. It may be too long for an Int, or too large for a float.
data Numeral { is_negative: Bool, whole: u64, fraction: u16?, exponent: Exponent? }
data Exponent { is_capital: Bool, has_plus: Bool, power: i16 }

fn Numeral.written(self) -> Text {
  var text = if @is_negative { "-{@whole}" } else { "{@whole}" }
  if @fraction is some(digits) { text.add(".{digits}") }
  if @exponent is some(exponent) {
    text.add(if exponent.is_capital { "E" } else { "e" })
    if exponent.has_plus and exponent.power >= 0 { text.add("+") }
    text.add("{exponent.power}")
  }

  text
}

test "a whole number's field asks for digits just when it has a point or an exponent" (
  numeral: Numeral,
  is_spaced: Bool,
) {
  (parent, field, value) = each(
    ("", "max_order", 3),
    ("antennas[1].transmitters[0].", "frequency_hz", 150_000),
    ("antennas[0].receivers[0].", "low_hz", 100),
    ("antennas[0].receivers[0].", "high_hz", 200_000),
  )

  gap = if is_spaced { " \n\t" } else { "" }
  message = refusal_with("{field}\": {value}", "{field}\":{gap}{numeral.written()}{gap}")
  if numeral.fraction is none and numeral.exponent is none {
    expect not message.contains("digits") and not message.contains("JSON")
  } else {
    expect message == "{parent}{field}: {use_digits}"
  }
}

test "no other field asks for digits" (numeral: Numeral) {
  before = each("30", "0.5", "35", "40", `"T"`, `"panel"`)
  expect not refusal_with(before, numeral.written()).contains("digits")
  expect not refusal_with_duplexer(numeral.written()).contains("digits")
}

test "a mistake that digits wouldn't mend keeps its own message" {
  expect refusal_with("150000", each(`"1.5e2"`, "true", "[1.5]"))
    == "antennas[1].transmitters[0].frequency_hz: must be a whole number"
  expect refusal_with(`"max_order": 3`, `"max_order": 3, "max_order": 3.0`)
    == "max_order: appears twice"
  expect refusal_with("200000", "200000, \"{each("frequency_hz", "max_order", "low_hz2")}\": 1.5")
    .contains("isn't allowed here")
  expect refusal_with("150000", each("150.", ".5", "15e")).starts_with("must be JSON")
}

test "digits are asked for after a byte-order mark, or a name with an escape" {
  expect refusal("\u{feff}{sample.replace(": 3,", ": 3.0,")}") == "max_order: {use_digits}"
  expect refusal_with(`"max_order": 3`, `"max\u005forder": 3.0`).ends_with(use_digits)
}
