// Lays out an estimate as plain text.
import json
import unicode
import ./coupling { Coupling }
import ./estimate { Carrier, Reception }
import ./products { Product, Term }
import ./site { Antenna, Site }

pub fn of(mast: Site) -> Text {
  found = estimate.of(mast)
  var report = directions(mast.antennas)
  report.add("\n{couplings(mast, found.carriers)}")
  for reception in found.receptions {
    report.add("\n{receiver_section(mast, found.carriers, reception)}")
  }

  report
}

fn directions(antennas: [Antenna]) -> Text {
  var rows = List<List<Text>>()
  for from_at, from in antennas {
    for to_at, to in antennas {
      if from_at == to_at { continue }
      view = coupling.view(from, to)
      elevation = figure(view.bearing.elevation_deg)

      // Along the axis, the azimuth is only rounding noise.
      azimuth = if elevation.trim_prefix("-") == "90.00" {
        "-"
      } else {
        azimuth_figure(view.bearing.azimuth_deg)
      }

      rows.push([
        from.name,
        to.name,
        figure(view.bearing.distance_m),
        azimuth,
        elevation,
        figure(view.gain_dbi),
        if view.is_in_null { "in null" } else { "" },
      ])
    }
  }

  section(
    "Directions, in the frame of the first antenna",
    ["From", "To", "Distance m", "Azimuth", "Elevation", "Gain dBi", "Note"],
    [:left, :left, :right, :right, :right, :right],
    rows,
  )
}

fn couplings(mast: Site, carriers: [Carrier]) -> Text {
  var rows = List<List<Text>>()
  for carrier in carriers {
    from = mast.antennas[carrier.antenna]
    frequency = carrier.transmitter.frequency_hz
    for to_at, to in mast.antennas {
      if carrier.antenna == to_at { continue }
      path = coupling.on(mast, from, to, frequency)
      rows.push([
        carrier.transmitter.name,
        from.name,
        to.name,
        megahertz(frequency),
        figure(path.free_space_db),
        figure(path.loss_db),
        path_note(path),
      ])
    }
  }

  section(
    "Coupling",
    ["Transmitter", "From", "To", "MHz", "Free space dB", "Loss dB", "Note"],
    [:left, :left, :left, :right, :right, :right],
    rows,
  )
}

fn path_note(path: Coupling) -> Text {
  var notes = List<Text>()
  if path.loss_db < path.uncapped_db { notes.push("null cap, from {figure(path.uncapped_db)}") }
  if path.is_measured { notes.push("measured") }
  if path.is_near_field { notes.push("near field") }
  notes.join("; ")
}

fn receiver_section(mast: Site, carriers: [Carrier], reception: Reception) -> Text {
  var rows = List<List<Text>>()
  for listed in reception.predictions {
    product = listed.product
    note = if product.order == 1 {
      "carrier"
    } else if listed.level.is_saturated {
      "saturated"
    } else {
      ""
    }

    rows.push([
      megahertz(product.frequency_hz),
      "{product.order}",
      figure(listed.level.dbm),
      formula(product, carriers),
      note,
    ])
  }

  receiver = reception.listener.receiver
  band = "{megahertz(receiver.low_hz)} to {megahertz(receiver.high_hz)} MHz"
  section(
    "Receiver {receiver.name} on {mast.antennas[reception.listener.antenna].name}, {band}, up to order {mast.max_order}",
    ["MHz", "Order", "Level dBm", "Product", "Note"],
    [:right, :right, :right],
    rows,
  )
}

// Writes a product as in "2*B - A". One above 0 Hz always has a term to add, and those come first.
fn formula(product: Product, carriers: [Carrier]) -> Text {
  var text = ""
  for term in product.terms.sorted_by(term => term.coefficient < 0) {
    if not text.is_empty() {
      text.add(if term.coefficient < 0 { " - " } else { " + " })
    }

    if term.coefficient.abs() > 1 { text.add("{term.coefficient.abs()}*") }
    text.add(formula_name(carriers[term.signal].transmitter.name))
  }

  text
}

// Quotes a name that could be taken for part of a formula, such as "Fire - Ops" or "2*X".
fn formula_name(name: Str) -> Text {
  words = unicode.split_where(name, c => c.is_space())
  if words.all(is_plain_word) { name } else { json.quote(name) }
}

fn is_plain_word(word: Str) -> Bool {
  first = word.chars.first() else return false
  (unicode.is_letter(first) or unicode.is_digit(first)) and not word.has('*')
}

pub fn section(
  title: Str,
  take headings: List<Text>,
  alignments: [unicode.Align],
  take rows: List<List<Text>>,
) -> Text {
  if rows.is_empty() { return "{title}\nNone.\n" }
  rows.insert(0, headings)
  "{title}\n{unicode.format_table(rows, alignments)}"
}

// Shows every hertz, with no float in between.
fn megahertz(hertz: Int) -> Text { "{hertz / 1_000_000}.{(hertz % 1_000_000).zero_pad(6)}" }

pub fn figure(value: F64) -> Text {
  text = value.to_fixed(2)
  if text == "-0.00" { "0.00" } else { text }
}

// Straight behind is always 180, whichever way the rotation rounded.
fn azimuth_figure(azimuth_deg: F64) -> Text {
  text = figure(azimuth_deg)
  if text == "-180.00" { "180.00" } else { text }
}
