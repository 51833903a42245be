// These tests run the real main on a simulated machine.
import json
import random
import server/scenarios { CommandResult, run_command, start_command }
import ./helpers { dipole_at }
import ./site { Antenna, Receiver, Site, Transmitter }

const example: Str = embed "../examples/hilltop.json"
const example_report: Str = embed "../examples/hilltop.txt"

fn with_tool(scene: fn()) {
  scenarios.run(main, autostart: false, files: [("site.json", example)], scene)
}

test "the example, from a file or from standard input" with scenarios {
  with_tool(() => {
    expect run_command("site.json") == CommandResult { stdout: example_report }
    expect run_command("-", input: example) == CommandResult { stdout: example_report }
  })
}

test "each failure has its exit code, and prints no report" with scenarios {
  with_tool(() => {
    expect run_command("-", input: example.replace("roads", "pager"))
      == CommandResult { exit_code: 1, stderr: "mastmix: two transmitters are named \"pager\"\n" }
    expect run_command("x")
      == CommandResult { exit_code: 2, stderr: "mastmix: \"x\": no such file or folder\n" }
    expect run_command("").exit_code == 2
    expect run_command("--help").stdout.contains("usage")
  })
}

test "a reader that goes away ends the tool with 141" with scenarios {
  with_tool(() => {
    process = start_command("site.json")
    process.close_output()
    expect process.wait_for_exit(1m) == 141
  })
}

// Few frequencies and one power make ties, which is where the file's order could show through.
type Channel = Int where 10 <= it <= 14
type Slot = Int where 0 <= it <= 2
type Plan = List<(Slot, Channel)> where it.size <= 6

fn site_of(plan: Plan) -> Site {
  var antennas = List.filled_by(3, at => Antenna { ..dipole_at(0.0, 0.0, F64(at)), name: "a{at}" })
  for at, (slot, channel) in plan {
    antennas[slot].transmitters.push(Transmitter {
      name: "t{at}",
      frequency_hz: channel,
      power_dbm: 0.0,
    })

    antennas[slot].receivers.push(Receiver { name: "r{at}", low_hz: channel - 1, high_hz: channel })
  }

  Site { max_order: 3, antennas }
}

fn report_from_file(mast: Site) -> Text { report.of(site.parse(json.encode(mast))) }

test "the order of the file doesn't change the report" (plan: Plan, seed: u32) {
  mast = site_of(plan)
  var shuffled = copy mast, rng = random.new(seed)
  rng.shuffle(edit shuffled.antennas)
  for edit antenna in shuffled.antennas {
    rng.shuffle(edit antenna.transmitters)
    rng.shuffle(edit antenna.receivers)
  }

  expect report_from_file(shuffled) == report_from_file(mast)
}
