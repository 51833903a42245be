import ./site { Receiver }
import ./total
import ./verdict { Outage }

fn hearing(name: Str, levels_dbm: [F64]) -> Verdict {
  heard = total.of(levels_dbm)
  Verdict {
    receiver: Receiver { name, low_hz: 1, high_hz: 100_000 },
    limit_dbm: -100.0,
    total: heard,
    rests_on_near_field: false,
    rests_on_default_intercept: false,
    more_filter_db: if heard.is_within(-100.0) { 0 } else { 1 },
  }
}

test "rows go by the margin as printed, and then by name, but a verdict isn't rounded" {
  verdicts = [
    hearing("A", []),
    hearing("a", [-99.996]),
    hearing("B", [-100.004]),
    hearing("c", [-109.0]),
    hearing("d", [-110.0]),
    hearing("e", [-99.994]),
  ]

  expect of(verdicts, 3).cut_text("\n\n").0 == """
    Verdicts, up to order 3
    Receiver  Products  Total dBm  Limit dBm  Margin dB  More filter dB  Verdict  Note
    e                1     -99.99    -100.00      -0.01               1  fail
    B                1    -100.00    -100.00       0.00               0  pass
    a                1    -100.00    -100.00       0.00               1  fail
    c                1    -109.00    -100.00       9.00               0  pass
    d                1    -110.00    -100.00      10.00               0  pass
    A                0          -    -100.00          -               0  pass
    """
}

test "five transmitters are shown, by the total as printed and then by name" {
  left: List<(Text, List<F64>)> = [
    ("A", [-9.0]),
    ("b", [-100.004]),
    ("C", [-99.996]),
    ("d", [-10.0]),
    ("f", []),
    ("e", []),
  ]

  outages = left.map(((transmitter, levels)) => Outage { transmitter, total: total.of(levels) })
  expect outage_section(Verdict { ..hearing("R", [0.0]), outages }) == """
    Receiver R, with one transmitter off
    Transmitter  Products  Total dBm  Verdict
    e                   0          -  pass
    f                   0          -  pass
    C                   1    -100.00  fail
    b                   1    -100.00  pass
    d                   1     -10.00  fail

    """
}
