// These tests run the real main on a simulated machine, and try its input, refusals and exit codes.
// whole_reports.tests and whole_verdicts.tests use the same helpers to check what it prints.
import json
import server/scenarios { CommandResult, run_command, start_command }
import ./site { Receiver, Site }

const example: Str = embed "../examples/hilltop.json"
const example_report: Str = embed "../examples/hilltop.txt"

pub fn with_tool(scene: fn()) {
  scenarios.run(main, autostart: false, files: [("site.json", example)], scene)
}

// Each of these four gives main a site on standard input, and expects just this output.
pub fn expect_report(source: Str, stdout: Str) {
  expect_result("-", source, CommandResult { stdout })
}

pub fn expect_passing(source: Str, stdout: Str) {
  expect_result("--verdict -", source, CommandResult { stdout })
}

pub fn expect_failing(source: Str, stdout: Str) {
  expect_result("--verdict -", source, CommandResult { exit_code: 4, stdout })
}

fn expect_refusal(source: Str, message: Str, arguments: Str = "-") {
  expect_result(arguments, source, CommandResult { exit_code: 1, stderr: "mastmix: {message}\n" })
}

fn expect_result(arguments: Str, source: Str, expected: CommandResult) {
  with_tool(() => { expect run_command(arguments, input: source) == expected })
}

test "the example, from a file or from standard input" with scenarios {
  with_tool(() => {
    expect run_command("site.json") == CommandResult { stdout: example_report }
    expect run_command("-", input: example) == CommandResult { stdout: example_report }
  })
}

test "limits don't change the report or its exit code" with scenarios {
  var mast = json.decode<Site>(example)
  mast.limit_dbm = -107.0
  mast.antennas[0].receivers[0].limit_dbm = -119.0
  expect_report(json.encode(mast), example_report)
}

test "--verdict exits with 4 just when a receiver fails" with scenarios {
  (limit_dbm, exit_code) = each((-97.0, 4), (-96.0, 0))
  mast = Site { ..json.decode<Site>(example), limit_dbm }
  with_tool(() => {
    expect run_command("--verdict -", input: json.encode(mast)).exit_code == exit_code
  })
}

test "a missing file or a wrong command line exits with 2" with scenarios {
  with_tool(() => {
    expect run_command("x")
      == CommandResult { exit_code: 2, stderr: "mastmix: \"x\": no such file or folder\n" }
    expect run_command("--verdict missing.json") == CommandResult {
      exit_code: 2,
      stderr: "mastmix: \"missing.json\": no such file or folder\n",
    }

    expect run_command("").exit_code == 2
    expect run_command("--help").stdout.contains("usage")
  })
}

test "a reader that goes away ends the tool with 141" with scenarios {
  with_tool(() => {
    process = start_command("site.json")
    process.close_output()
    expect process.wait_for_exit(1m) == 141
  })
}

test "a mistake in the site exits with 1, and prints no report" with scenarios {
  var mast = json.decode<Site>(example)
  mast.antennas[1].transmitters[1].name = "pager"
  expect_refusal(json.encode(mast), `two transmitters are named "pager"`)
}

test "two names that differ only in the kind of space are refused" with scenarios {
  source = """
    \{"max_order": 3, "antennas": [
      \{"name": "a", "height_m": 30, "pattern": "dipole", "null_depth_db": 30,
        "transmitters": [\{"name": "Fire 1", "frequency_hz": 155000000, "power_dbm": 47}]},
      \{"name": "b", "height_m": 20, "pattern": "dipole", "null_depth_db": 30,
        "transmitters": [\{"name": "Fire\u{a0}1", "frequency_hz": 156000000, "power_dbm": 47}]}]}
    """

  expect_refusal(source, "two transmitters are named \"Fire\u{a0}1\"")
}

test "two antennas in one place are refused, whichever way they face" with scenarios {
  source = """
    \{"max_order": 3, "antennas": [
      \{"name": "a", "height_m": 30, "pattern": "dipole", "null_depth_db": 30},
      \{"name": "b", "height_m": 30, "pattern": "dipole", "null_depth_db": 30, "east_m": 0,
        "azimuth_deg": 180}]}
    """

  expect_refusal(source, `antennas "a" and "b" are in the same place`)
}

// A site with this text typed into it. Each default is one that's accepted.
fn typed_site(
  frequency_hz: Str = "155000000",
  low_hz: Str = "153993750",
  high_hz: Str = "154006250",
  own_limit_dbm: Str = "-119",
  site_limit_dbm: Str = "-119",
  measured: Str = "",
) -> Text {
  """
    \{"max_order": 3, "limit_dbm": {site_limit_dbm}, "measured": [{measured}], "antennas": [
      \{"name": "tx", "height_m": 30, "pattern": "dipole", "null_depth_db": 30,
        "transmitters": [
          \{"name": "A", "frequency_hz": {frequency_hz}, "power_dbm": 47},
          \{"name": "B", "frequency_hz": {frequency_hz}, "power_dbm": 47}]},
      \{"name": "rx", "height_m": 30, "east_m": 3, "pattern": "dipole", "null_depth_db": 30,
        "receivers": [
          \{"name": "R", "low_hz": {low_hz}, "high_hz": {high_hz}, "limit_dbm": {own_limit_dbm}}]}]}
    """
}

test "a frequency with a point or an exponent is refused, with how to write it" with scenarios {
  (source, place) = each(
    (typed_site(frequency_hz: "460.1e6"), "antennas[0].transmitters[0].frequency_hz"),
    (typed_site(low_hz: "465.09375"), "antennas[1].receivers[0].low_hz"),
  )

  advice = "must be a whole number in digits alone, with no point or exponent"
  expect_refusal(source, "{place}: {advice}")
}

test "a slip in units is a mistake in the site, with or without --verdict" with scenarios {
  in_hertz = "is in hertz, and must be at least 100000"
  no_minus = "must be at most 0. Is its minus sign missing?"
  (source, message) = each(
    (typed_site(frequency_hz: "155"), "antennas[0].transmitters[0].frequency_hz: {in_hertz}"),
    (typed_site(low_hz: "99000", high_hz: "99999"), "antennas[1].receivers[0].high_hz: {in_hertz}"),
    (typed_site(site_limit_dbm: "119"), "limit_dbm: {no_minus}"),
    (typed_site(own_limit_dbm: "30.5"), "antennas[1].receivers[0].limit_dbm: {no_minus}"),
  )

  expect_refusal(source, message, each("-", "--verdict -"))
}

test "a bad measurement is a mistake in the site" with scenarios {
  (entries, message) = each(
    (
      `{"between": ["tx", "A"], "isolation_db": 30}`,
      `measured[0].between: no antenna is named "A"`,
    ),
    (
      `{"between": ["tx", "rx"], "isolation_db": 30}, {"between": ["rx", "tx"], "isolation_db": 30}`,
      `measured[1].between: "rx" and "tx" are already listed`,
    ),
    (
      `{"between": ["tx", "rx"], "isolation_db": -30}`,
      "measured[0].isolation_db: must be 0.0 to 1000.0",
    ),
  )

  expect_refusal(typed_site(measured: entries), message)
}

test "--verdict needs a limit for each receiver, even one with no products" with scenarios {
  advice = "needs a limit_dbm, of its own or at the top of the site"
  expect_refusal(example, "receiver \"fire\" {advice}", "--verdict site.json")

  var mast = json.decode<Site>(example)
  edit receivers = mast.antennas[0].receivers
  receivers[0].limit_dbm = -119.0
  receivers.push(Receiver { name: "idle", low_hz: 900_000, high_hz: 900_000 })
  expect_refusal(json.encode(mast), "receiver \"idle\" {advice}", "--verdict -")
}
