// Lays out the verdicts as plain text.
import ./report { figure, section }
import ./verdict { Verdict }

const max_outage_rows = 5

pub fn of(verdicts: [Verdict], max_order: Int) -> Text {
  worst_first = verdicts.sorted_by(each => (as_printed(margin_db(each)), each.receiver.name[..]))
  var text = section(
    "Verdicts, up to order {max_order}",
    [
      "Receiver", "Products", "Total dBm", "Limit dBm", "Margin dB", "More filter dB", "Verdict",
      "Note",
    ],
    [:left, :right, :right, :right, :right, :right],
    worst_first.map(verdict_row),
  )

  for judged in worst_first {
    if not judged.passes() { text.add("\n{outage_section(judged)}") }
  }

  text
}

fn verdict_row(judged: Verdict) -> List<Text> {
  [
    judged.receiver.name,
    "{judged.total.count}",
    figure_or_dash(judged.total.dbm),
    figure(judged.limit_dbm),
    figure_or_dash(margin_db(judged)),
    if judged.more_filter_db is some(db) { "{db}" } else { "no help" },
    pass_or_fail(judged.passes()),
    verdict_note(judged),
  ]
}

fn verdict_note(judged: Verdict) -> Text {
  var notes = List<Text>()
  if judged.rests_on_near_field { notes.push("near field") }
  if judged.rests_on_default_intercept { notes.push("default intercept") }
  notes.join("; ")
}

fn outage_section(judged: Verdict) -> Text {
  best_first = judged.outages.sorted_by(each => (as_printed(each.total.dbm), each.transmitter[..]))
  section(
    "Receiver {judged.receiver.name}, with one transmitter off",
    ["Transmitter", "Products", "Total dBm", "Verdict"],
    [:left, :right, :right],
    best_first.first_items(max_outage_rows).map(outage => [
      outage.transmitter,
      "{outage.total.count}",
      figure_or_dash(outage.total.dbm),
      pass_or_fail(outage.total.is_within(judged.limit_dbm)),
    ]),
  )
}

fn margin_db(judged: Verdict) -> F64 { judged.limit_dbm - judged.total.dbm }

// With no products, a total is minus infinity and its margin is infinity. So they sort at an end.
fn figure_or_dash(value: F64) -> Text {
  if value.is_finite() { figure(value) } else { "-" }
}

// Figures that look the same are a tie.
fn as_printed(value: F64) -> F64 {
  if not value.is_finite() { return value }
  figure(value).to_float() else panic("a figure is a number")
}

fn pass_or_fail(passes: Bool) -> Text {
  if passes { "pass" } else { "fail" }
}
