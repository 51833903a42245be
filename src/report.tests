import json
import ./helpers { dipole_at }
import ./site { Measurement, Receiver, Transmitter }

test "frequencies keep every hertz" {
  expect megahertz(1) == "0.000001"
  expect megahertz(2_999_999_999_999) == "2999999.999999"
}

test "rounding noise doesn't show as a sign" {
  expect figure(-1e-15) == "0.00" and figure(-0.01) == "-0.01"
  expect azimuth_figure(-179.999_999) == "180.00" and azimuth_figure(-179.99) == "-179.99"
}

fn carriers_named(names: [Text]) -> List<Carrier> {
  names.map(name => Carrier {
    transmitter: Transmitter { name, frequency_hz: 100_000, power_dbm: 0.0 },
    antenna: 0,
  })
}

test "a formula starts with the terms that it adds" {
  carriers = carriers_named(["A", "B", "C"])
  terms: List<Term> = [
    Term { signal: 0, coefficient: -2 },
    Term { signal: 1, coefficient: 1 },
    Term { signal: 2, coefficient: 3 },
  ]
  expect formula(Product { terms, order: 6, frequency_hz: 2 }, carriers) == "B + 3*C - 2*A"
}

// The formula that has one of these coefficients for each name.
fn formula_of(parts: [(Int, Text)]) -> Text {
  var terms = List<Term>()
  for signal, (coefficient, _) in parts { terms.push(Term { signal, coefficient }) }
  order = terms.sum(term => term.coefficient.abs())
  formula(Product { terms, order, frequency_hz: 1 }, carriers_named(parts.map(part => part.1)))
}

test "a name that reads like a formula is quoted" {
  expect formula_of([(1, "Fire"), (-1, "Ops")]) == "Fire - Ops"
  expect formula_of([(1, "Fire - Ops")]) == `"Fire - Ops"`
  expect formula_of([(2, "VHF + UHF"), (-1, "2*X")]) == `2*"VHF + UHF" - "2*X"`
}

test "a dash of any kind is quoted if it stands alone, and an ordinary name isn't quoted" {
  odd = each("Fire – Ops", "Fire − Ops", "Fire\u{a0}-\u{a0}Ops")
  expect formula_of([(1, odd)]) == "\"{odd}\""
  ordinary = each("VHF-1", "Fire Dispatch 2", "154.430", "Zürich", "DAB+")
  expect formula_of([(2, ordinary)]) == "2*{ordinary}"
}

// Returns how many bytes the name at the start of `text` takes up, with any quotes.
fn name_size(text: Str) -> Int {
  for at in 1..text.size {
    rest = text.bytes[at..]
    if not text.starts_with(`"`) {
      if rest.starts_with(" + ") or rest.starts_with(" - ") { return at }
    } else if text.bytes[at - 1] == '"' and json.try_decode<Text>(text[..at]) is not none {
      return at
    }
  }

  text.size
}

// Reads a formula as its reader would, without knowing the site's names.
fn read_formula(text: Str) -> List<(Int, Text)> {
  var parts = List<(Int, Text)>(), rest = " + {text}"
  while not rest.is_empty() {
    var coefficient = if rest.starts_with(" - ") { -1 } else { 1 }
    rest = rest[3..]
    if rest.cut('*') is (digits, some(after)) and digits.to_int() is some(times) {
      coefficient *= times
      rest = after
    }

    size = name_size(rest)
    name = rest[..size]
    parts.push((coefficient, json.try_decode<Text>(name) else name))
    rest = rest[size..]
  }

  parts
}

// Names are built from what a formula is made of.
const pieces: List<Text> = ["a", "é", "2", " ", "+", "-", "*", " + ", " - ", "2*", `"`, `\`]

type Piece = Int where 0 <= it < 12
type Spelling = List<Piece> where it.size <= 5
type Coefficient = Int where -12 <= it <= 12 and it != 0
type Parts = List<(Coefficient, Spelling)> where 1 <= it.size <= 4

test "whatever the names, a formula reads back as its own product" (drawn: Parts) {
  var parts = List<(Int, Text)>()
  for (coefficient, spelling) in drawn {
    name = spelling.map(piece => pieces[piece]).join("")
    parts.push((coefficient, if name.is_blank() { "a" } else { name.trim() }))
  }

  parts[0].0 = parts[0].0.abs()  // A product above 0 Hz has a term to add.
  expect read_formula(formula_of(parts)).sorted() == parts.sorted()
}

test "an empty section says so" {
  receiver = Receiver { name: "R", low_hz: 1, high_hz: 100_000 }
  mast = Site {
    max_order: 3,
    antennas: [Antenna { ..dipole_at(0.0, 0.0, 9.0), receivers: [receiver] }],
  }

  expect of(mast).lines() == [
    "Directions, in the frame of the first antenna",
    "None.",
    "",
    "Coupling",
    "None.",
    "",
    "Receiver R on dipole, 0.000001 to 0.100000 MHz, up to order 3",
    "None.",
  ]
}

test "a close pair is marked as near field, and its products as saturated" {
  sender = Antenna {
    ..dipole_at(0.0, 0.0, 9.0),
    name: "tx",
    transmitters: [Transmitter { name: "A", frequency_hz: 100_000_000, power_dbm: 70.0 }],
  }

  listener = Antenna {
    ..dipole_at(0.0, 0.0, 8.0),
    name: "rx",
    receivers: [Receiver { name: "R", low_hz: 100_000_000, high_hz: 200_000_000 }],
  }

  expect of(Site { max_order: 2, antennas: [listener, sender] }) == """
    Directions, in the frame of the first antenna
    From  To  Distance m  Azimuth  Elevation  Gain dBi  Note
    rx    tx        1.00        -      90.00    -27.85  in null
    tx    rx        1.00        -     -90.00    -27.85  in null

    Coupling
    Transmitter  From  To         MHz  Free space dB  Loss dB  Note
    A            tx    rx  100.000000          12.45    30.00  null cap, from 68.15; near field

    Receiver R on rx, 100.000000 to 200.000000 MHz, up to order 2
           MHz  Order  Level dBm  Product  Note
    100.000000      1      40.00  A        carrier
    200.000000      2      40.00  2*A      saturated

    """
}

test "a measured path is never marked as near field, but says if it's capped" {
  (a, b) = (dipole_at(0.0, 0.0, 9.0), Antenna { ..dipole_at(0.0, 0.0, 8.0), name: "low" })
  (isolation_db, note) = each((30.0, "measured"), (55.0, "null cap, from 55.00; measured"))
  measured = Measurement { between: ["dipole", "low"], isolation_db }
  mast = Site { max_order: 1, antennas: [a, b], measured: [measured] }
  expect path_note(coupling.on(mast, a, b, 100_000_000)) == note
}

test "any pair of antennas gets a report of finite numbers" (a: Antenna, b: Antenna) {
  if (a.height_m, a.east_m, a.north_m) == (b.height_m, b.east_m, b.north_m) { return }  // Refused.

  // A generated name may itself be "NaN".
  var antennas: List<Antenna> = [a, b]
  for edit antenna in antennas {
    antenna.name = "antenna"
    for edit transmitter in antenna.transmitters { transmitter.name = "T" }
    for edit receiver in antenna.receivers { receiver.name = "R" }
  }

  report = of(Site { max_order: 2, antennas })
  expect not report.contains("NaN") and not report.contains("Infinity")
}

test "the smallest gap between antennas still gives finite numbers" {
  sender = Antenna {
    ..dipole_at(5e-324, 0.0, 0.0),
    transmitters: [Transmitter { name: "A", frequency_hz: 100_000, power_dbm: 0.0 }],
  }

  report = of(Site { max_order: 1, antennas: [sender, dipole_at(0.0, 0.0, 0.0)] })
  expect not report.contains("NaN") and not report.contains("Infinity")
}
