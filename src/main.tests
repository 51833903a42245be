// These tests run the real main on a simulated machine.
import json
import server/scenarios { CommandResult, run_command, start_command }
import ./site { Receiver, Site }

const example: Str = embed "../examples/hilltop.json"
const example_report: Str = embed "../examples/hilltop.txt"
const repeater: Str = embed "../examples/repeater.json"
const repeater_report: Str = embed "../examples/repeater.txt"
const repeater_verdict: Str = embed "../examples/repeater-verdict.txt"
const measured: Str = embed "../examples/measured.json"
const measured_report: Str = embed "../examples/measured.txt"

fn with_tool(scene: fn()) {
  scenarios.run(main, autostart: false, files: [("site.json", example)], scene)
}

// Each of these four gives main a site on standard input, and expects just this output.
fn expect_report(source: Str, stdout: Str) { expect_result("-", source, CommandResult { stdout }) }

fn expect_passing(source: Str, stdout: Str) {
  expect_result("--verdict -", source, CommandResult { stdout })
}

fn expect_failing(source: Str, stdout: Str) {
  expect_result("--verdict -", source, CommandResult { exit_code: 4, stdout })
}

fn expect_refusal(source: Str, message: Str, arguments: Str = "-") {
  expect_result(arguments, source, CommandResult { exit_code: 1, stderr: "mastmix: {message}\n" })
}

fn expect_result(arguments: Str, source: Str, expected: CommandResult) {
  with_tool(() => { expect run_command(arguments, input: source) == expected })
}

test "the example, from a file or from standard input" with scenarios {
  with_tool(() => {
    expect run_command("site.json") == CommandResult { stdout: example_report }
    expect run_command("-", input: example) == CommandResult { stdout: example_report }
  })
}

test "limits don't change the report or its exit code" with scenarios {
  var mast = json.decode<Site>(example)
  mast.limit_dbm = -107.0
  mast.antennas[0].receivers[0].limit_dbm = -119.0
  expect_report(json.encode(mast), example_report)
}

test "a mistake in the site exits with 1, and prints no report" with scenarios {
  var mast = json.decode<Site>(example)
  mast.antennas[1].transmitters[1].name = "pager"
  expect_refusal(json.encode(mast), `two transmitters are named "pager"`)
}

test "a missing file or a wrong command line exits with 2" with scenarios {
  with_tool(() => {
    expect run_command("x")
      == CommandResult { exit_code: 2, stderr: "mastmix: \"x\": no such file or folder\n" }
    expect run_command("").exit_code == 2
    expect run_command("--help").stdout.contains("usage")
  })
}

test "a reader that goes away ends the tool with 141" with scenarios {
  with_tool(() => {
    process = start_command("site.json")
    process.close_output()
    expect process.wait_for_exit(1m) == 141
  })
}

test "a duplexer takes down its own transmitter, and no other antenna's" with scenarios {
  expect_report(repeater, repeater_report)
}

test "a duplexer is in addition to the receiver's filter" with scenarios {
  var mast = json.decode<Site>(repeater)
  edit receiver = mast.antennas[0].receivers[0]
  receiver.duplexer_db = 62.5
  receiver.rejection_db = 20.0

  stdout = """
    Directions, in the frame of the first antenna
    From      To        Distance m  Azimuth  Elevation  Gain dBi  Note
    repeater  west            3.00   -90.00       0.00      2.15
    west      repeater        3.00    90.00       0.00      2.15

    Coupling
    Transmitter  From      To               MHz  Free space dB  Loss dB  Note
    fire-tx      repeater  west      460.100000          35.25    30.95
    roads        west      repeater  461.100000          35.27    30.97
    bus          west      repeater  463.100000          35.30    31.00
    taxi         west      repeater  464.100000          35.32    31.02

    Receiver fire-rx on repeater, 465.093750 to 465.106250 MHz, up to order 3
           MHz  Order  Level dBm  Product                 Note
    465.100000      3     -60.97  2*bus - roads
    465.100000      3     -61.05  2*taxi - bus
    465.100000      3     -83.47  roads + taxi - fire-tx

    """

  expect_report(json.encode(mast), stdout)
}

// A site with these figures typed into it. Each default is one that's accepted.
fn typed_site(
  frequency_hz: Str = "155000000",
  low_hz: Str = "153993750",
  high_hz: Str = "154006250",
  own_limit_dbm: Str = "-119",
  site_limit_dbm: Str = "-119",
) -> Text {
  """
    \{"max_order": 3, "limit_dbm": {site_limit_dbm}, "antennas": [
      \{"name": "tx", "height_m": 30, "pattern": "dipole", "null_depth_db": 30,
        "transmitters": [
          \{"name": "A", "frequency_hz": {frequency_hz}, "power_dbm": 47},
          \{"name": "B", "frequency_hz": {frequency_hz}, "power_dbm": 47}]},
      \{"name": "rx", "height_m": 30, "east_m": 3, "pattern": "dipole", "null_depth_db": 30,
        "receivers": [
          \{"name": "R", "low_hz": {low_hz}, "high_hz": {high_hz}, "limit_dbm": {own_limit_dbm}}]}]}
    """
}

test "a frequency with a point or an exponent is refused, with how to write it" with scenarios {
  (source, place) = each(
    (typed_site(frequency_hz: "460.1e6"), "antennas[0].transmitters[0].frequency_hz"),
    (typed_site(low_hz: "465.09375"), "antennas[1].receivers[0].low_hz"),
  )

  advice = "must be a whole number in digits alone, with no point or exponent"
  expect_refusal(source, "{place}: {advice}")
}

test "--verdict exits with 4 just when a receiver fails" with scenarios {
  (limit_dbm, exit_code) = each((-97.0, 4), (-96.0, 0))
  mast = Site { ..json.decode<Site>(example), limit_dbm }
  with_tool(() => {
    expect run_command("--verdict -", input: json.encode(mast)).exit_code == exit_code
  })
}

test "--verdict needs a limit for each receiver, even one with no products" with scenarios {
  advice = "needs a limit_dbm, of its own or at the top of the site"
  expect_refusal(example, "receiver \"fire\" {advice}", "--verdict site.json")

  var mast = json.decode<Site>(example)
  edit receivers = mast.antennas[0].receivers
  receivers[0].limit_dbm = -119.0
  receivers.push(Receiver { name: "idle", low_hz: 900_000, high_hz: 900_000 })
  expect_refusal(json.encode(mast), "receiver \"idle\" {advice}", "--verdict -")
}

test "a site with no receivers has no verdicts" with scenarios {
  expect_passing(`{"max_order": 3, "antennas": []}`, "Verdicts, up to order 3\nNone.\n")
}

test "the repeater's verdict" with scenarios { expect_failing(repeater, repeater_verdict) }

test "a receiver's own limit outranks the site's, and only those that fail get a table"
    with scenarios {
  source = """
    \{"max_order": 3, "limit_dbm": -119, "antennas": [
      \{"name": "low", "height_m": 30, "pattern": "dipole", "null_depth_db": 40,
        "transmitters": [
          \{"name": "pager", "frequency_hz": 153000000, "power_dbm": 40},
          \{"name": "police", "frequency_hz": 155000000, "power_dbm": 40},
          \{"name": "roads", "frequency_hz": 156000000, "power_dbm": 40},
          \{"name": "water", "frequency_hz": 152000000, "power_dbm": 40}]},
      \{"name": "top", "height_m": 40, "pattern": "dipole", "null_depth_db": 40,
        "receivers": [
          \{"name": "ambulance", "low_hz": 169993750, "high_hz": 170006250},
          \{"name": "fire", "low_hz": 153993750, "high_hz": 154006250, "rejection_db": 29},
          \{"name": "dispatch", "low_hz": 153993750, "high_hz": 154006250,
            "rejection_db": 29, "limit_dbm": -107},
          \{"name": "coast", "low_hz": 153993750, "high_hz": 154006250, "rejection_db": 40}]}
    ]}
    """

  stdout = """
    Verdicts, up to order 3
    Receiver   Products  Total dBm  Limit dBm  Margin dB  More filter dB  Verdict  Note
    fire              4    -117.00    -119.00      -2.00               1  fail     default intercept
    dispatch          4    -117.00    -107.00      10.00               0  pass     default intercept
    coast             4    -150.00    -119.00      31.00               0  pass     default intercept
    ambulance         0          -    -119.00          -               0  pass

    Receiver fire, with one transmitter off
    Transmitter  Products  Total dBm  Verdict
    pager               1    -127.00  pass
    police              1    -127.00  pass
    roads               2    -120.01  pass
    water               2    -120.01  pass

    """

  expect_failing(source, stdout)
}

test "a filter is no help with a carrier in the passband" with scenarios {
  source = """
    \{"max_order": 2, "antennas": [
      \{"name": "low", "height_m": 30, "pattern": "dipole", "null_depth_db": 40,
        "transmitters": [
          \{"name": "beacon", "frequency_hz": 154000000, "power_dbm": 10}]},
      \{"name": "top", "height_m": 40, "pattern": "dipole", "null_depth_db": 40,
        "receivers": [
          \{"name": "fire", "low_hz": 153993750, "high_hz": 154006250, "limit_dbm": -119,
            "rejection_db": 60},
          \{"name": "monitor", "low_hz": 153993750, "high_hz": 154006250, "limit_dbm": -30}]}
    ]}
    """

  stdout = """
    Verdicts, up to order 2
    Receiver  Products  Total dBm  Limit dBm  Margin dB  More filter dB  Verdict  Note
    fire             1     -30.00    -119.00     -89.00         no help  fail
    monitor          1     -30.00     -30.00       0.00               0  pass

    Receiver fire, with one transmitter off
    Transmitter  Products  Total dBm  Verdict
    beacon              0          -  pass

    """

  expect_failing(source, stdout)
}

test "more filter allows for saturation, and for the filter that's already there" with scenarios {
  source = """
    \{"max_order": 3, "antennas": [
      \{"name": "only", "height_m": 30, "pattern": "dipole", "null_depth_db": 40,
        "transmitters": [
          \{"name": "police", "frequency_hz": 155000000, "power_dbm": 47},
          \{"name": "roads", "frequency_hz": 156000000, "power_dbm": 44},
          \{"name": "beacon", "frequency_hz": 100000, "power_dbm": 0}],
        "receivers": [
          \{"name": "near", "low_hz": 153993750, "high_hz": 154006250, "limit_dbm": 0},
          \{"name": "far", "low_hz": 153993750, "high_hz": 154006250, "limit_dbm": -119.5},
          \{"name": "capped", "low_hz": 153993750, "high_hz": 154006250, "limit_dbm": -900,
            "intercept_dbm": -1000, "rejection_db": 900.5},
          \{"name": "beyond", "low_hz": 153993750, "high_hz": 154006250, "limit_dbm": -960,
            "intercept_dbm": -1000, "rejection_db": 900.5},
          \{"name": "low", "low_hz": 1, "high_hz": 100000, "limit_dbm": 0}]}
    ]}
    """

  stdout = """
    Verdicts, up to order 3
    Receiver  Products  Total dBm  Limit dBm  Margin dB  More filter dB  Verdict  Note
    far              1      44.00    -119.50    -163.50              73  fail     default intercept
    beyond           1    -856.50    -960.00    -103.50         no help  fail
    near             1      44.00       0.00     -44.00              33  fail     default intercept
    capped           1    -856.50    -900.00     -43.50              44  fail
    low              1       0.00       0.00       0.00               0  pass

    Receiver far, with one transmitter off
    Transmitter  Products  Total dBm  Verdict
    police              0          -  pass
    roads               0          -  pass

    Receiver beyond, with one transmitter off
    Transmitter  Products  Total dBm  Verdict
    police              0          -  pass
    roads               0          -  pass

    Receiver near, with one transmitter off
    Transmitter  Products  Total dBm  Verdict
    police              0          -  pass
    roads               0          -  pass

    Receiver capped, with one transmitter off
    Transmitter  Products  Total dBm  Verdict
    police              0          -  pass
    roads               0          -  pass

    """

  expect_failing(source, stdout)
}

test "the five transmitters that would help most are shown" with scenarios {
  source = """
    \{"max_order": 3, "limit_dbm": -110, "antennas": [
      \{"name": "low", "height_m": 30, "pattern": "dipole", "null_depth_db": 40,
        "transmitters": [
          \{"name": "zulu", "frequency_hz": 155000000, "power_dbm": 40},
          \{"name": "yankee", "frequency_hz": 156000000, "power_dbm": 40},
          \{"name": "mike", "frequency_hz": 154300000, "power_dbm": 38},
          \{"name": "lima", "frequency_hz": 154600000, "power_dbm": 38},
          \{"name": "bravo", "frequency_hz": 154070000, "power_dbm": 36},
          \{"name": "alpha", "frequency_hz": 154140000, "power_dbm": 36},
          \{"name": "able", "frequency_hz": 460000000, "power_dbm": 50}]},
      \{"name": "top", "height_m": 40, "pattern": "dipole", "null_depth_db": 40,
        "receivers": [
          \{"name": "fire", "low_hz": 153993750, "high_hz": 154006250, "rejection_db": 22}]}
    ]}
    """

  stdout = """
    Verdicts, up to order 3
    Receiver  Products  Total dBm  Limit dBm  Margin dB  More filter dB  Verdict  Note
    fire             3    -104.81    -110.00      -5.19               2  fail     default intercept

    Receiver fire, with one transmitter off
    Transmitter  Products  Total dBm  Verdict
    yankee              2    -111.03  pass
    zulu                2    -111.03  pass
    lima                2    -105.73  fail
    mike                2    -105.73  fail
    alpha               2    -105.03  fail

    """

  expect_failing(source, stdout)
}

test "the weakest products still have a total" with scenarios {
  source = """
    \{"max_order": 3, "antennas": [
      \{"name": "repeater", "height_m": 30, "east_m": 1.5, "pattern": "dipole", "null_depth_db": 30,
        "transmitters": [\{"name": "fire-tx", "frequency_hz": 460100000, "power_dbm": 47}],
        "receivers": [
          \{"name": "fire-rx", "low_hz": 465093750, "high_hz": 465106250, "duplexer_db": 1000,
            "rejection_db": 1000, "limit_dbm": -1000}]},
      \{"name": "west", "height_m": 30, "east_m": -1.5, "pattern": "dipole", "null_depth_db": 30,
        "transmitters": [
          \{"name": "taxi", "frequency_hz": 464100000, "power_dbm": -200},
          \{"name": "bus", "frequency_hz": 463100000, "power_dbm": -200},
          \{"name": "roads", "frequency_hz": 461100000, "power_dbm": -200}]}]}
    """

  stdout = """
    Verdicts, up to order 3
    Receiver  Products  Total dBm  Limit dBm  Margin dB  More filter dB  Verdict  Note
    fire-rx          3   -3730.00   -1000.00    2730.00               0  pass     default intercept

    """

  expect_passing(source, stdout)
}

test "a measurement carries through to the levels, the verdicts and their advice" with scenarios {
  expect_report(measured, measured_report)

  stdout = """
    Verdicts, up to order 3
    Receiver  Products  Total dBm  Limit dBm  Margin dB  More filter dB  Verdict  Note
    fire-rx          3     -48.73    -119.00     -70.27              24  fail     default intercept

    Receiver fire-rx, with one transmitter off
    Transmitter  Products  Total dBm  Verdict
    bus                 1     -76.98  fail
    taxi                1     -53.50  fail
    roads               1     -50.50  fail
    fire-tx             2     -48.74  fail

    """

  expect_failing(measured, stdout)
}

test "a measurement can make a receiver pass, where a filter is no help" with scenarios {
  source = """
    \{"max_order": 1, "limit_dbm": -119, "antennas": [
      \{"name": "link", "height_m": 30, "east_m": -2, "pattern": "dipole", "null_depth_db": 40,
        "transmitters": [\{"name": "telemetry", "frequency_hz": 458500000, "power_dbm": 10}]},
      \{"name": "scan", "height_m": 30, "east_m": 2, "pattern": "dipole", "null_depth_db": 40,
        "receivers": [
          \{"name": "monitor", "low_hz": 458493750, "high_hz": 458506250, "rejection_db": 60}]}],
      "measured": [\{"between": ["scan", "link"], "isolation_db": 130}]}
    """

  stdout = """
    Verdicts, up to order 1
    Receiver  Products  Total dBm  Limit dBm  Margin dB  More filter dB  Verdict  Note
    monitor          1    -120.00    -119.00       1.00               0  pass

    """

  expect_passing(source, stdout)
}

// Three dipoles in a row, with these measurements.
fn row_of_three(entries: Str) -> Text {
  """
    \{"max_order": 3, "antennas": [
      \{"name": "a", "height_m": 30, "east_m": 0, "pattern": "dipole", "null_depth_db": 40,
        "transmitters": [\{"name": "police", "frequency_hz": 155000000, "power_dbm": 44}]},
      \{"name": "b", "height_m": 30, "east_m": 1, "pattern": "dipole", "null_depth_db": 40,
        "receivers": [
          \{"name": "fire", "low_hz": 153993750, "high_hz": 154006250, "rejection_db": 30}]},
      \{"name": "c", "height_m": 30, "east_m": 2.5, "pattern": "dipole", "null_depth_db": 40,
        "transmitters": [\{"name": "roads", "frequency_hz": 156000000, "power_dbm": 44}]}],
      "measured": [{entries}]}
    """
}

test "a measurement changes just its own pair's rows, and an empty list changes none"
    with scenarios {
  estimated = """
    Directions, in the frame of the first antenna
    From  To  Distance m  Azimuth  Elevation  Gain dBi  Note
    a     b         1.00    90.00       0.00      2.15
    a     c         2.50    90.00       0.00      2.15
    b     a         1.00   -90.00       0.00      2.15
    b     c         1.50    90.00       0.00      2.15
    c     a         2.50   -90.00       0.00      2.15
    c     b         1.50   -90.00       0.00      2.15

    Coupling
    Transmitter  From  To         MHz  Free space dB  Loss dB  Note
    police       a     b   155.000000          16.25    11.95  near field
    police       a     c   155.000000          24.21    19.91
    roads        c     a   156.000000          24.27    19.97
    roads        c     b   156.000000          19.83    15.53  near field

    Receiver fire on b, 153.993750 to 154.006250 MHz, up to order 3
           MHz  Order  Level dBm  Product           Note
    154.000000      3     -37.44  2*police - roads

    """

  expect_report(row_of_three(""), estimated)

  stdout = """
    Directions, in the frame of the first antenna
    From  To  Distance m  Azimuth  Elevation  Gain dBi  Note
    a     b         1.00    90.00       0.00      2.15
    a     c         2.50    90.00       0.00      2.15
    b     a         1.00   -90.00       0.00      2.15
    b     c         1.50    90.00       0.00      2.15
    c     a         2.50   -90.00       0.00      2.15
    c     b         1.50   -90.00       0.00      2.15

    Coupling
    Transmitter  From  To         MHz  Free space dB  Loss dB  Note
    police       a     b   155.000000          16.25     9.00  measured
    police       a     c   155.000000          24.21    19.91
    roads        c     a   156.000000          24.27    19.97
    roads        c     b   156.000000          19.83    15.53  near field

    Receiver fire on b, 153.993750 to 154.006250 MHz, up to order 3
           MHz  Order  Level dBm  Product           Note
    154.000000      3     -31.53  2*police - roads

    """

  expect_report(row_of_three(`{"between": ["b", "a"], "isolation_db": 9}`), stdout)
}

test "a bad measurement is a mistake in the site" with scenarios {
  (entries, message) = each(
    (
      `{"between": ["a", "police"], "isolation_db": 30}`,
      `measured[0].between: no antenna is named "police"`,
    ),
    (
      `{"between": ["a", "b"], "isolation_db": 30}, {"between": ["b", "a"], "isolation_db": 30}`,
      `measured[1].between: "b" and "a" are already listed`,
    ),
    (
      `{"between": ["a", "b"], "isolation_db": -30}`,
      "measured[0].isolation_db: must be 0.0 to 1000.0",
    ),
  )

  expect_refusal(row_of_three(entries), message)
}

test "a slip in units is a mistake in the site, with or without --verdict" with scenarios {
  in_hertz = "is in hertz, and must be at least 100000"
  no_minus = "must be at most 0. Is its minus sign missing?"
  (source, message) = each(
    (typed_site(frequency_hz: "155"), "antennas[0].transmitters[0].frequency_hz: {in_hertz}"),
    (typed_site(low_hz: "99000", high_hz: "99999"), "antennas[1].receivers[0].high_hz: {in_hertz}"),
    (typed_site(site_limit_dbm: "119"), "limit_dbm: {no_minus}"),
    (typed_site(own_limit_dbm: "30.5"), "antennas[1].receivers[0].limit_dbm: {no_minus}"),
  )

  expect_refusal(source, message, each("-", "--verdict -"))
}

const two_collinears = """
  \{"max_order": 3, "limit_dbm": -119, "antennas": [
    \{"name": "tx", "height_m": 30, "pattern": "collinear", "null_depth_db": 30,
      "transmitters": [
        \{"name": "A", "frequency_hz": 461000000, "power_dbm": 47},
        \{"name": "B", "frequency_hz": 462000000, "power_dbm": 47}]},
    \{"name": "rx", "height_m": 31, "east_m": 3, "pattern": "collinear", "null_depth_db": 30,
      "receivers": [
        \{"name": "R", "low_hz": 459993750, "high_hz": 460006250, "rejection_db": 30}]}]}
  """

test "collinears 3 m apart are in each other's near field" with scenarios {
  stdout = """
    Directions, in the frame of the first antenna
    From  To  Distance m  Azimuth  Elevation  Gain dBi  Note
    rx    tx        3.16   -90.00     -18.43     -6.85
    tx    rx        3.16    90.00      18.43     -6.85

    Coupling
    Transmitter  From  To         MHz  Free space dB  Loss dB  Note
    A            tx    rx  461.000000          35.72    49.42  near field
    B            tx    rx  462.000000          35.74    49.44  near field

    Receiver R on rx, 459.993750 to 460.006250 MHz, up to order 3
           MHz  Order  Level dBm  Product  Note
    460.000000      3    -137.28  2*A - B

    """

  expect_report(two_collinears, stdout)
}

test "each pattern's near field is in wavelengths of the transmitter" with scenarios {
  source = """
    \{"max_order": 1, "antennas": [
      \{"name": "a", "height_m": 30, "pattern": "dipole", "null_depth_db": 30, "transmitters": [
        \{"name": "long", "frequency_hz": 299792458, "power_dbm": 47},
        \{"name": "short", "frequency_hz": 333102731, "power_dbm": 47}]},
      \{"name": "dipole", "height_m": 30, "pattern": "dipole", "null_depth_db": 30,
        "north_m": 0.95},
      \{"name": "yagi", "height_m": 30, "pattern": "yagi", "null_depth_db": 30,
        "north_m": 4.75, "azimuth_deg": 180},
      \{"name": "collinear", "height_m": 30, "pattern": "collinear", "null_depth_db": 30,
        "east_m": 19},
      \{"name": "panel", "height_m": 30, "pattern": "panel", "null_depth_db": 30,
        "east_m": -47.5, "azimuth_deg": 90,
        "transmitters": [\{"name": "sector", "frequency_hz": 299792458, "power_dbm": 40}]}]}
    """

  paths = """
    Coupling
    Transmitter  From   To                MHz  Free space dB  Loss dB  Note
    long         a      collinear  299.792458          47.56    37.26  near field
    long         a      dipole     299.792458          21.54    17.24  near field
    long         a      panel      299.792458          55.52    37.37  near field
    long         a      yagi       299.792458          35.52    21.37  near field
    sector       panel  a          299.792458          55.52    37.37  near field
    sector       panel  collinear  299.792458          58.44    34.29
    sector       panel  dipole     299.792458          55.52    37.37  near field
    sector       panel  yagi       299.792458          55.56    47.65  near field
    short        a      collinear  333.102731          48.47    38.17
    short        a      dipole     333.102731          22.45    18.15
    short        a      panel      333.102731          56.43    38.28
    short        a      yagi       333.102731          36.43    22.28

    """

  with_tool(() => {
    expect run_command("-", input: source).stdout.cut_text("\n\n").1 == paths
  })
}

test "a pass between panels that are back to back says that it's near field" with scenarios {
  source = """
    \{"max_order": 3, "limit_dbm": -119, "antennas": [
      \{"name": "tx", "height_m": 30, "azimuth_deg": 270, "pattern": "panel", "null_depth_db": 30,
        "transmitters": [
          \{"name": "A", "frequency_hz": 155000000, "power_dbm": 47},
          \{"name": "B", "frequency_hz": 156000000, "power_dbm": 47}]},
      \{"name": "rx", "height_m": 30, "east_m": 0.3, "azimuth_deg": 90, "pattern": "panel",
        "null_depth_db": 30,
        "receivers": [
          \{"name": "R", "low_hz": 153993750, "high_hz": 154006250, "rejection_db": 50,
            "intercept_dbm": 20}]}]}
    """

  stdout = """
    Verdicts, up to order 3
    Receiver  Products  Total dBm  Limit dBm  Margin dB  More filter dB  Verdict  Note
    R                1    -120.45    -119.00       1.45               0  pass     near field

    """

  expect_passing(source, stdout)
}

test "a pass that rests on the default intercept says so" with scenarios {
  source = """
    \{"max_order": 3, "limit_dbm": -119, "antennas": [
      \{"name": "tx", "height_m": 30, "pattern": "dipole", "null_depth_db": 30,
        "transmitters": [
          \{"name": "A", "frequency_hz": 155000000, "power_dbm": 47},
          \{"name": "B", "frequency_hz": 156000000, "power_dbm": 47}]},
      \{"name": "rx", "height_m": 30, "east_m": 3, "pattern": "dipole", "null_depth_db": 30,
        "receivers": [
          \{"name": "R", "low_hz": 153993750, "high_hz": 154006250, "rejection_db": 55}]}]}
    """

  stdout = """
    Verdicts, up to order 3
    Receiver  Products  Total dBm  Limit dBm  Margin dB  More filter dB  Verdict  Note
    R                1    -128.55    -119.00       9.55               0  pass     default intercept

    """

  expect_passing(source, stdout)
}

test "a pass with both notes has the near field first" with scenarios {
  stdout = """
    Verdicts, up to order 3
    Receiver  Products  Total dBm  Limit dBm  Margin dB  More filter dB  Verdict  Note
    R                1    -137.28    -119.00      18.28               0  pass     near field; default intercept

    """

  expect_passing(two_collinears, stdout)
}

test "a note is only for what the receiver's own products rest on" with scenarios {
  source = """
    \{"max_order": 3, "limit_dbm": -119, "antennas": [
      \{"name": "west", "height_m": 30, "pattern": "dipole", "null_depth_db": 30,
        "transmitters": [
          \{"name": "A", "frequency_hz": 155000000, "power_dbm": 47},
          \{"name": "B", "frequency_hz": 156000000, "power_dbm": 47}]},
      \{"name": "east", "height_m": 30, "pattern": "dipole", "null_depth_db": 30, "east_m": 3,
        "receivers": [
          \{"name": "assumed", "low_hz": 153993750, "high_hz": 154006250, "rejection_db": 55},
          \{"name": "entered", "low_hz": 153993750, "high_hz": 154006250, "rejection_db": 55,
            "intercept_dbm": 20},
          \{"name": "quiet", "low_hz": 149993750, "high_hz": 150006250, "rejection_db": 55}]},
      \{"name": "beside", "height_m": 30, "pattern": "dipole", "null_depth_db": 30, "east_m": 4,
        "transmitters": [\{"name": "C", "frequency_hz": 170000000, "power_dbm": 47}]},
      \{"name": "close", "height_m": 30, "pattern": "dipole", "null_depth_db": 30, "east_m": -1,
        "receivers": [
          \{"name": "rough", "low_hz": 156993750, "high_hz": 157006250, "rejection_db": 55,
            "intercept_dbm": 10}]},
      \{"name": "surveyed", "height_m": 30, "pattern": "dipole", "null_depth_db": 30, "north_m": 1,
        "receivers": [
          \{"name": "known", "low_hz": 153993750, "high_hz": 154006250, "rejection_db": 55,
            "intercept_dbm": 10}]}],
      "measured": [\{"between": ["west", "surveyed"], "isolation_db": 27}]}
    """

  stdout = """
    Verdicts, up to order 3
    Receiver  Products  Total dBm  Limit dBm  Margin dB  More filter dB  Verdict  Note
    rough            1     -79.97    -119.00     -39.03              14  fail     near field
    known            1    -125.00    -119.00       6.00               0  pass
    assumed          1    -128.55    -119.00       9.55               0  pass     default intercept
    entered          1    -128.55    -119.00       9.55               0  pass
    quiet            0          -    -119.00          -               0  pass

    Receiver rough, with one transmitter off
    Transmitter  Products  Total dBm  Verdict
    A                   0          -  pass
    B                   0          -  pass

    """

  expect_failing(source, stdout)
}
