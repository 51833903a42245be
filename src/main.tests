// These tests run the real main on a simulated machine.
import server/scenarios { CommandResult, run_command, start_command }

const example: Str = embed "../examples/hilltop.json"
const example_report: Str = embed "../examples/hilltop.txt"
const repeater: Str = embed "../examples/repeater.json"
const repeater_report: Str = embed "../examples/repeater.txt"
const repeater_verdict: Str = embed "../examples/repeater-verdict.txt"
const measured: Str = embed "../examples/measured.json"
const measured_report: Str = embed "../examples/measured.txt"

fn with_tool(scene: fn()) {
  scenarios.run(main, autostart: false, files: [("site.json", example)], scene)
}

// Each of these four gives main a site on standard input, and expects just this output.
fn expect_report(source: Str, stdout: Str) { expect_result("-", source, CommandResult { stdout }) }

fn expect_passing(source: Str, stdout: Str) {
  expect_result("--verdict -", source, CommandResult { stdout })
}

fn expect_failing(source: Str, stdout: Str) {
  expect_result("--verdict -", source, CommandResult { exit_code: 4, stdout })
}

fn expect_refusal(source: Str, message: Str, arguments: Str = "-") {
  expect_result(arguments, source, CommandResult { exit_code: 1, stderr: "mastmix: {message}\n" })
}

fn expect_result(arguments: Str, source: Str, expected: CommandResult) {
  with_tool(() => { expect run_command(arguments, input: source) == expected })
}

test "the example, from a file or from standard input" with scenarios {
  with_tool(() => {
    expect run_command("site.json") == CommandResult { stdout: example_report }
    expect run_command("-", input: example) == CommandResult { stdout: example_report }
  })
}

test "limits don't change the report or its exit code" with scenarios {
  source = example
    .replace(`"max_order": 5`, `"max_order": 5, "limit_dbm": -107`)
    .replace(`"rejection_db": 25`, `"rejection_db": 25, "limit_dbm": -119`)

  expect_report(source, example_report)
}

test "each failure has its exit code, and prints no report" with scenarios {
  with_tool(() => {
    expect run_command("-", input: example.replace("roads", "pager"))
      == CommandResult { exit_code: 1, stderr: "mastmix: two transmitters are named \"pager\"\n" }
    expect run_command("x")
      == CommandResult { exit_code: 2, stderr: "mastmix: \"x\": no such file or folder\n" }
    expect run_command("").exit_code == 2
    expect run_command("--help").stdout.contains("usage")
  })
}

test "a reader that goes away ends the tool with 141" with scenarios {
  with_tool(() => {
    process = start_command("site.json")
    process.close_output()
    expect process.wait_for_exit(1m) == 141
  })
}

test "a duplexer takes down its own transmitter, and no other antenna's" with scenarios {
  expect_report(repeater, repeater_report)
}

test "a duplexer is in addition to the receiver's filter" with scenarios {
  source = repeater.replace(`"duplexer_db": 80`, `"duplexer_db": 62.5, "rejection_db": 20`)
  stdout = repeater_report
    .replace(" -0.97", "-60.97")
    .replace(" -1.05", "-61.05")
    .replace("-40.97", "-83.47")

  expect_report(source, stdout)
}

test "a frequency with a point or an exponent is refused, with how to write it" with scenarios {
  (before, after, place) = each(
    ("460100000", "460.1e6", "transmitters[0].frequency_hz"),
    ("465093750", "465.09375", "receivers[0].low_hz"),
  )

  advice = "must be a whole number in digits alone, with no point or exponent"
  expect_refusal(repeater.replace(before, after), "antennas[0].{place}: {advice}")
}

test "--verdict exits with 4 just when a receiver fails" with scenarios {
  (limit, exit_code) = each((-97, 4), (-96, 0))
  source = example.replace(`"max_order": 5`, "\"max_order\": 5, \"limit_dbm\": {limit}")
  with_tool(() => {
    expect run_command("--verdict -", input: source).exit_code == exit_code
  })
}

test "--verdict needs a limit for each receiver, even one with no products" with scenarios {
  source = example.replace(
    `"rejection_db": 25}`,
    `"rejection_db": 25, "limit_dbm": -119}, {"name": "idle", "low_hz": 900000, "high_hz": 900000}`,
  )

  advice = "needs a limit_dbm, of its own or at the top of the site"
  with_tool(() => {
    expect run_command("--verdict site.json")
      == CommandResult { exit_code: 1, stderr: "mastmix: receiver \"fire\" {advice}\n" }
    expect run_command("--verdict -", input: source)
      == CommandResult { exit_code: 1, stderr: "mastmix: receiver \"idle\" {advice}\n" }
  })
}

test "a site with no receivers has no verdicts" with scenarios {
  expect_passing(`{"max_order": 3, "antennas": []}`, "Verdicts, up to order 3\nNone.\n")
}

test "the repeater's verdict" with scenarios { expect_failing(repeater, repeater_verdict) }

test "a receiver's own limit outranks the site's, and only those that fail get a table"
    with scenarios {
  source = """
    \{"max_order": 3, "limit_dbm": -119, "antennas": [
      \{"name": "low", "height_m": 30, "pattern": "dipole", "null_depth_db": 40,
        "transmitters": [
          \{"name": "pager", "frequency_hz": 153000000, "power_dbm": 40},
          \{"name": "police", "frequency_hz": 155000000, "power_dbm": 40},
          \{"name": "roads", "frequency_hz": 156000000, "power_dbm": 40},
          \{"name": "water", "frequency_hz": 152000000, "power_dbm": 40}]},
      \{"name": "top", "height_m": 40, "pattern": "dipole", "null_depth_db": 40,
        "receivers": [
          \{"name": "ambulance", "low_hz": 169993750, "high_hz": 170006250},
          \{"name": "fire", "low_hz": 153993750, "high_hz": 154006250, "rejection_db": 29},
          \{"name": "dispatch", "low_hz": 153993750, "high_hz": 154006250,
            "rejection_db": 29, "limit_dbm": -107},
          \{"name": "coast", "low_hz": 153993750, "high_hz": 154006250, "rejection_db": 40}]}
    ]}
    """

  stdout = """
    Verdicts, up to order 3
    Receiver   Products  Total dBm  Limit dBm  Margin dB  More filter dB  Verdict  Note
    fire              4    -117.00    -119.00      -2.00               1  fail     default intercept
    dispatch          4    -117.00    -107.00      10.00               0  pass     default intercept
    coast             4    -150.00    -119.00      31.00               0  pass     default intercept
    ambulance         0          -    -119.00          -               0  pass

    Receiver fire, with one transmitter off
    Transmitter  Products  Total dBm  Verdict
    pager               1    -127.00  pass
    police              1    -127.00  pass
    roads               2    -120.01  pass
    water               2    -120.01  pass

    """

  expect_failing(source, stdout)
}

test "a filter is no help with a carrier in the passband" with scenarios {
  source = """
    \{"max_order": 2, "antennas": [
      \{"name": "low", "height_m": 30, "pattern": "dipole", "null_depth_db": 40,
        "transmitters": [
          \{"name": "beacon", "frequency_hz": 154000000, "power_dbm": 10}]},
      \{"name": "top", "height_m": 40, "pattern": "dipole", "null_depth_db": 40,
        "receivers": [
          \{"name": "fire", "low_hz": 153993750, "high_hz": 154006250, "limit_dbm": -119,
            "rejection_db": 60},
          \{"name": "monitor", "low_hz": 153993750, "high_hz": 154006250, "limit_dbm": -30}]}
    ]}
    """

  stdout = """
    Verdicts, up to order 2
    Receiver  Products  Total dBm  Limit dBm  Margin dB  More filter dB  Verdict  Note
    fire             1     -30.00    -119.00     -89.00         no help  fail
    monitor          1     -30.00     -30.00       0.00               0  pass

    Receiver fire, with one transmitter off
    Transmitter  Products  Total dBm  Verdict
    beacon              0          -  pass

    """

  expect_failing(source, stdout)
}

test "more filter allows for saturation, and for the filter that's already there" with scenarios {
  source = """
    \{"max_order": 3, "antennas": [
      \{"name": "only", "height_m": 30, "pattern": "dipole", "null_depth_db": 40,
        "transmitters": [
          \{"name": "police", "frequency_hz": 155000000, "power_dbm": 47},
          \{"name": "roads", "frequency_hz": 156000000, "power_dbm": 44},
          \{"name": "beacon", "frequency_hz": 100000, "power_dbm": 0}],
        "receivers": [
          \{"name": "near", "low_hz": 153993750, "high_hz": 154006250, "limit_dbm": 0},
          \{"name": "far", "low_hz": 153993750, "high_hz": 154006250, "limit_dbm": -119.5},
          \{"name": "capped", "low_hz": 153993750, "high_hz": 154006250, "limit_dbm": -900,
            "intercept_dbm": -1000, "rejection_db": 900.5},
          \{"name": "beyond", "low_hz": 153993750, "high_hz": 154006250, "limit_dbm": -960,
            "intercept_dbm": -1000, "rejection_db": 900.5},
          \{"name": "low", "low_hz": 1, "high_hz": 100000, "limit_dbm": 0}]}
    ]}
    """

  stdout = """
    Verdicts, up to order 3
    Receiver  Products  Total dBm  Limit dBm  Margin dB  More filter dB  Verdict  Note
    far              1      44.00    -119.50    -163.50              73  fail     default intercept
    beyond           1    -856.50    -960.00    -103.50         no help  fail
    near             1      44.00       0.00     -44.00              33  fail     default intercept
    capped           1    -856.50    -900.00     -43.50              44  fail
    low              1       0.00       0.00       0.00               0  pass

    Receiver far, with one transmitter off
    Transmitter  Products  Total dBm  Verdict
    police              0          -  pass
    roads               0          -  pass

    Receiver beyond, with one transmitter off
    Transmitter  Products  Total dBm  Verdict
    police              0          -  pass
    roads               0          -  pass

    Receiver near, with one transmitter off
    Transmitter  Products  Total dBm  Verdict
    police              0          -  pass
    roads               0          -  pass

    Receiver capped, with one transmitter off
    Transmitter  Products  Total dBm  Verdict
    police              0          -  pass
    roads               0          -  pass

    """

  expect_failing(source, stdout)
}

test "the five transmitters that would help most are shown" with scenarios {
  source = """
    \{"max_order": 3, "limit_dbm": -110, "antennas": [
      \{"name": "low", "height_m": 30, "pattern": "dipole", "null_depth_db": 40,
        "transmitters": [
          \{"name": "zulu", "frequency_hz": 155000000, "power_dbm": 40},
          \{"name": "yankee", "frequency_hz": 156000000, "power_dbm": 40},
          \{"name": "mike", "frequency_hz": 154300000, "power_dbm": 38},
          \{"name": "lima", "frequency_hz": 154600000, "power_dbm": 38},
          \{"name": "bravo", "frequency_hz": 154070000, "power_dbm": 36},
          \{"name": "alpha", "frequency_hz": 154140000, "power_dbm": 36},
          \{"name": "able", "frequency_hz": 460000000, "power_dbm": 50}]},
      \{"name": "top", "height_m": 40, "pattern": "dipole", "null_depth_db": 40,
        "receivers": [
          \{"name": "fire", "low_hz": 153993750, "high_hz": 154006250, "rejection_db": 22}]}
    ]}
    """

  stdout = """
    Verdicts, up to order 3
    Receiver  Products  Total dBm  Limit dBm  Margin dB  More filter dB  Verdict  Note
    fire             3    -104.81    -110.00      -5.19               2  fail     default intercept

    Receiver fire, with one transmitter off
    Transmitter  Products  Total dBm  Verdict
    yankee              2    -111.03  pass
    zulu                2    -111.03  pass
    lima                2    -105.73  fail
    mike                2    -105.73  fail
    alpha               2    -105.03  fail

    """

  expect_failing(source, stdout)
}

test "the weakest products still have a total" with scenarios {
  source = repeater
    .replace(`"duplexer_db": 80`, `"duplexer_db": 1000, "rejection_db": 1000`)
    .replace(`"limit_dbm": -119`, `"limit_dbm": -1000`)
    .replace(`"power_dbm": 44`, `"power_dbm": -200`)

  stdout = """
    Verdicts, up to order 3
    Receiver  Products  Total dBm  Limit dBm  Margin dB  More filter dB  Verdict  Note
    fire-rx          3   -3730.00   -1000.00    2730.00               0  pass     default intercept

    """

  expect_passing(source, stdout)
}

test "a measurement carries through to the levels, the verdicts and their advice" with scenarios {
  expect_report(measured, measured_report)

  stdout = """
    Verdicts, up to order 3
    Receiver  Products  Total dBm  Limit dBm  Margin dB  More filter dB  Verdict  Note
    fire-rx          3     -48.73    -119.00     -70.27              24  fail     default intercept

    Receiver fire-rx, with one transmitter off
    Transmitter  Products  Total dBm  Verdict
    bus                 1     -76.98  fail
    taxi                1     -53.50  fail
    roads               1     -50.50  fail
    fire-tx             2     -48.74  fail

    """

  expect_failing(measured, stdout)
}

test "a measurement can make a receiver pass, where a filter is no help" with scenarios {
  source = """
    \{"max_order": 1, "limit_dbm": -119, "antennas": [
      \{"name": "link", "height_m": 30, "east_m": -2, "pattern": "dipole", "null_depth_db": 40,
        "transmitters": [\{"name": "telemetry", "frequency_hz": 458500000, "power_dbm": 10}]},
      \{"name": "scan", "height_m": 30, "east_m": 2, "pattern": "dipole", "null_depth_db": 40,
        "receivers": [
          \{"name": "monitor", "low_hz": 458493750, "high_hz": 458506250, "rejection_db": 60}]}],
      "measured": [\{"between": ["scan", "link"], "isolation_db": 130}]}
    """

  stdout = """
    Verdicts, up to order 1
    Receiver  Products  Total dBm  Limit dBm  Margin dB  More filter dB  Verdict  Note
    monitor          1    -120.00    -119.00       1.00               0  pass

    """

  expect_passing(source, stdout)
}

// Three dipoles in a row, with these measurements.
fn row_of_three(entries: Str) -> Text {
  """
    \{"max_order": 3, "antennas": [
      \{"name": "a", "height_m": 30, "east_m": 0, "pattern": "dipole", "null_depth_db": 40,
        "transmitters": [\{"name": "police", "frequency_hz": 155000000, "power_dbm": 44}]},
      \{"name": "b", "height_m": 30, "east_m": 1, "pattern": "dipole", "null_depth_db": 40,
        "receivers": [
          \{"name": "fire", "low_hz": 153993750, "high_hz": 154006250, "rejection_db": 30}]},
      \{"name": "c", "height_m": 30, "east_m": 2.5, "pattern": "dipole", "null_depth_db": 40,
        "transmitters": [\{"name": "roads", "frequency_hz": 156000000, "power_dbm": 44}]}],
      "measured": [{entries}]}
    """
}

test "a measurement changes just its own pair's rows, and an empty list changes none"
    with scenarios {
  estimated = """
    Directions, in the frame of the first antenna
    From  To  Distance m  Azimuth  Elevation  Gain dBi  Note
    a     b         1.00    90.00       0.00      2.15
    a     c         2.50    90.00       0.00      2.15
    b     a         1.00   -90.00       0.00      2.15
    b     c         1.50    90.00       0.00      2.15
    c     a         2.50   -90.00       0.00      2.15
    c     b         1.50   -90.00       0.00      2.15

    Coupling
    Transmitter  From  To         MHz  Free space dB  Loss dB  Note
    police       a     b   155.000000          16.25    11.95  near field
    police       a     c   155.000000          24.21    19.91
    roads        c     a   156.000000          24.27    19.97
    roads        c     b   156.000000          19.83    15.53  near field

    Receiver fire on b, 153.993750 to 154.006250 MHz, up to order 3
           MHz  Order  Level dBm  Product           Note
    154.000000      3     -37.44  2*police - roads

    """

  stdout = estimated.replace("11.95  near field", " 9.00  measured").replace("-37.44", "-31.53")
  expect_report(row_of_three(""), estimated)
  expect_report(row_of_three(`{"between": ["b", "a"], "isolation_db": 9}`), stdout)
}

test "a bad measurement is a mistake in the site" with scenarios {
  (entries, message) = each(
    (
      `{"between": ["a", "police"], "isolation_db": 30}`,
      `measured[0].between: no antenna is named "police"`,
    ),
    (
      `{"between": ["a", "b"], "isolation_db": 30}, {"between": ["b", "a"], "isolation_db": 30}`,
      `measured[1].between: "b" and "a" are already listed`,
    ),
    (
      `{"between": ["a", "b"], "isolation_db": -30}`,
      "measured[0].isolation_db: must be 0.0 to 1000.0",
    ),
  )

  expect_refusal(row_of_three(entries), message)
}

// Level and 3 m apart, so 2*A - B fails the receiver by 144 dB.
const two_dipoles = """
  \{"max_order": 3, "limit_dbm": -119, "antennas": [
    \{"name": "tx", "height_m": 30, "pattern": "dipole", "null_depth_db": 30, "transmitters": [
      \{"name": "A", "frequency_hz": 155000000, "power_dbm": 47},
      \{"name": "B", "frequency_hz": 156000000, "power_dbm": 47}]},
    \{"name": "rx", "east_m": 3, "height_m": 30, "pattern": "dipole", "null_depth_db": 30,
      "receivers": [\{"name": "R", "low_hz": 153993750, "high_hz": 154006250}]}]}
  """

test "a slip in units is a mistake in the site, with or without --verdict" with scenarios {
  in_hertz = "is in hertz, and must be at least 100000"
  no_minus = "must be at most 0. Is its minus sign missing?"
  (source, message) = each(
    (two_dipoles.replace("000000,", ","), "antennas[0].transmitters[0].frequency_hz: {in_hertz}"),
    (
      two_dipoles.replace("153993750", "99000").replace("154006250", "99999"),
      "antennas[1].receivers[0].high_hz: {in_hertz}",
    ),
    (two_dipoles.replace("-119", "119"), "limit_dbm: {no_minus}"),
    (
      two_dipoles.replace(`"R"`, `"R", "limit_dbm": 30.5`),
      "antennas[1].receivers[0].limit_dbm: {no_minus}",
    ),
  )

  expect_refusal(source, message, each("-", "--verdict -"))
}

// The same at UHF, with collinears and a 30 dB filter. The receiver's antenna is 1 m higher.
fn two_collinears() -> Text {
  two_dipoles
    .replace("dipole", "collinear")
    .replace("155000000", "461000000")
    .replace("156000000", "462000000")
    .replace(
      `153993750, "high_hz": 154006250`,
      `459993750, "high_hz": 460006250, "rejection_db": 30`,
    )
    .replace(`3, "height_m": 30`, `3, "height_m": 31`)
}

test "collinears 3 m apart are in each other's near field" with scenarios {
  with_tool(() => {
    expect run_command("-", input: two_collinears()).stdout.count("  near field\n") == 2
  })
}

test "each pattern's near field is in wavelengths of the transmitter" with scenarios {
  source = """
    \{"max_order": 1, "antennas": [
      \{"name": "a", "height_m": 30, "pattern": "dipole", "null_depth_db": 30, "transmitters": [
        \{"name": "long", "frequency_hz": 299792458, "power_dbm": 47},
        \{"name": "short", "frequency_hz": 333102731, "power_dbm": 47}]},
      \{"name": "dipole", "height_m": 30, "pattern": "dipole", "null_depth_db": 30,
        "north_m": 0.95},
      \{"name": "yagi", "height_m": 30, "pattern": "yagi", "null_depth_db": 30,
        "north_m": 4.75, "azimuth_deg": 180},
      \{"name": "collinear", "height_m": 30, "pattern": "collinear", "null_depth_db": 30,
        "east_m": 19},
      \{"name": "panel", "height_m": 30, "pattern": "panel", "null_depth_db": 30,
        "east_m": -47.5, "azimuth_deg": 90,
        "transmitters": [\{"name": "sector", "frequency_hz": 299792458, "power_dbm": 40}]}]}
    """

  paths = """
    Coupling
    Transmitter  From   To                MHz  Free space dB  Loss dB  Note
    long         a      collinear  299.792458          47.56    37.26  near field
    long         a      dipole     299.792458          21.54    17.24  near field
    long         a      panel      299.792458          55.52    37.37  near field
    long         a      yagi       299.792458          35.52    21.37  near field
    sector       panel  a          299.792458          55.52    37.37  near field
    sector       panel  collinear  299.792458          58.44    34.29
    sector       panel  dipole     299.792458          55.52    37.37  near field
    sector       panel  yagi       299.792458          55.56    47.65  near field
    short        a      collinear  333.102731          48.47    38.17
    short        a      dipole     333.102731          22.45    18.15
    short        a      panel      333.102731          56.43    38.28
    short        a      yagi       333.102731          36.43    22.28

    """

  with_tool(() => {
    expect run_command("-", input: source).stdout.cut_text("\n\n").1 == paths
  })
}

test "a pass between panels that are back to back says that it's near field" with scenarios {
  source = two_dipoles
    .replace("dipole", "panel")
    .replace(`"tx"`, `"tx", "azimuth_deg": 270`)
    .replace(`"east_m": 3`, `"east_m": 0.3, "azimuth_deg": 90`)
    .replace(`"R"`, `"R", "rejection_db": 50, "intercept_dbm": 20`)

  stdout = """
    Verdicts, up to order 3
    Receiver  Products  Total dBm  Limit dBm  Margin dB  More filter dB  Verdict  Note
    R                1    -120.45    -119.00       1.45               0  pass     near field

    """

  expect_passing(source, stdout)
}

test "a pass that rests on the default intercept says so" with scenarios {
  stdout = """
    Verdicts, up to order 3
    Receiver  Products  Total dBm  Limit dBm  Margin dB  More filter dB  Verdict  Note
    R                1    -128.55    -119.00       9.55               0  pass     default intercept

    """

  expect_passing(two_dipoles.replace(`"R"`, `"R", "rejection_db": 55`), stdout)
}

test "a pass with both notes has the near field first" with scenarios {
  stdout = """
    Verdicts, up to order 3
    Receiver  Products  Total dBm  Limit dBm  Margin dB  More filter dB  Verdict  Note
    R                1    -137.28    -119.00      18.28               0  pass     near field; default intercept

    """

  expect_passing(two_collinears(), stdout)
}

test "a note is only for what the receiver's own products rest on" with scenarios {
  source = """
    \{"max_order": 3, "limit_dbm": -119, "antennas": [
      \{"name": "west", "height_m": 30, "pattern": "dipole", "null_depth_db": 30,
        "transmitters": [
          \{"name": "A", "frequency_hz": 155000000, "power_dbm": 47},
          \{"name": "B", "frequency_hz": 156000000, "power_dbm": 47}]},
      \{"name": "east", "height_m": 30, "pattern": "dipole", "null_depth_db": 30, "east_m": 3,
        "receivers": [
          \{"name": "assumed", "low_hz": 153993750, "high_hz": 154006250, "rejection_db": 55},
          \{"name": "entered", "low_hz": 153993750, "high_hz": 154006250, "rejection_db": 55,
            "intercept_dbm": 20},
          \{"name": "quiet", "low_hz": 149993750, "high_hz": 150006250, "rejection_db": 55}]},
      \{"name": "beside", "height_m": 30, "pattern": "dipole", "null_depth_db": 30, "east_m": 4,
        "transmitters": [\{"name": "C", "frequency_hz": 170000000, "power_dbm": 47}]},
      \{"name": "close", "height_m": 30, "pattern": "dipole", "null_depth_db": 30, "east_m": -1,
        "receivers": [
          \{"name": "rough", "low_hz": 156993750, "high_hz": 157006250, "rejection_db": 55,
            "intercept_dbm": 10}]},
      \{"name": "surveyed", "height_m": 30, "pattern": "dipole", "null_depth_db": 30, "north_m": 1,
        "receivers": [
          \{"name": "known", "low_hz": 153993750, "high_hz": 154006250, "rejection_db": 55,
            "intercept_dbm": 10}]}],
      "measured": [\{"between": ["west", "surveyed"], "isolation_db": 27}]}
    """

  stdout = """
    Verdicts, up to order 3
    Receiver  Products  Total dBm  Limit dBm  Margin dB  More filter dB  Verdict  Note
    rough            1     -79.97    -119.00     -39.03              14  fail     near field
    known            1    -125.00    -119.00       6.00               0  pass
    assumed          1    -128.55    -119.00       9.55               0  pass     default intercept
    entered          1    -128.55    -119.00       9.55               0  pass
    quiet            0          -    -119.00          -               0  pass

    Receiver rough, with one transmitter off
    Transmitter  Products  Total dBm  Verdict
    A                   0          -  pass
    B                   0          -  pass

    """

  expect_failing(source, stdout)
}
