import ./site { Receiver }
import ./total

fn hearing(name: Str, levels_dbm: [F64]) -> Verdict {
  Verdict {
    receiver: Receiver { name, low_hz: 1, high_hz: 1 },
    limit_dbm: -100.0,
    total: total.of(levels_dbm),
  }
}

test "rows go by the margin as printed, and then by name, but a verdict isn't rounded" {
  verdicts = [
    hearing("A", []),
    hearing("a", [-99.996]),
    hearing("B", [-100.004]),
    hearing("c", [-109.0]),
    hearing("d", [-110.0]),
    hearing("e", [-99.994]),
  ]

  expect of(verdicts, 3) == """
    Verdicts, up to order 3
    Receiver  Products  Total dBm  Limit dBm  Margin dB  Verdict
    e                1     -99.99    -100.00      -0.01  fail
    B                1    -100.00    -100.00       0.00  pass
    a                1    -100.00    -100.00       0.00  fail
    c                1    -109.00    -100.00       9.00  pass
    d                1    -110.00    -100.00      10.00  pass
    A                0          -    -100.00          -  pass

    """
}
