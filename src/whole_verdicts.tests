// These tests run main with --verdict on a site, and compare all that it prints.
import server/scenarios
import ./helpers { two_collinears }
import ./main { expect_failing, expect_passing }

const repeater: Str = embed "../examples/repeater.json"
const repeater_verdict: Str = embed "../examples/repeater-verdict.txt"
const measured: Str = embed "../examples/measured.json"

// Totals and limits

test "the repeater's verdict" with scenarios { expect_failing(repeater, repeater_verdict) }

test "a site with no receivers has no verdicts" with scenarios {
  expect_passing(`{"max_order": 3, "antennas": []}`, "Verdicts, up to order 3\nNone.\n")
}

test "a receiver's own limit outranks the site's, and only those that fail get a table"
    with scenarios {
  source = """
    \{"max_order": 3, "limit_dbm": -119, "antennas": [
      \{"name": "low", "height_m": 30, "pattern": "dipole", "null_depth_db": 40,
        "transmitters": [
          \{"name": "pager", "frequency_hz": 153000000, "power_dbm": 40},
          \{"name": "police", "frequency_hz": 155000000, "power_dbm": 40},
          \{"name": "roads", "frequency_hz": 156000000, "power_dbm": 40},
          \{"name": "water", "frequency_hz": 152000000, "power_dbm": 40}]},
      \{"name": "top", "height_m": 40, "pattern": "dipole", "null_depth_db": 40,
        "receivers": [
          \{"name": "ambulance", "low_hz": 169993750, "high_hz": 170006250},
          \{"name": "fire", "low_hz": 153993750, "high_hz": 154006250, "rejection_db": 29},
          \{"name": "dispatch", "low_hz": 153993750, "high_hz": 154006250,
            "rejection_db": 29, "limit_dbm": -107},
          \{"name": "coast", "low_hz": 153993750, "high_hz": 154006250, "rejection_db": 40}]}
    ]}
    """

  stdout = """
    Verdicts, up to order 3
    Receiver   Products  Total dBm  Limit dBm  Margin dB  More filter dB  Verdict  Note
    fire              4    -117.00    -119.00      -2.00               1  fail     default intercept
    dispatch          4    -117.00    -107.00      10.00               0  pass     default intercept
    coast             4    -150.00    -119.00      31.00               0  pass     default intercept
    ambulance         0          -    -119.00          -               0  pass

    Receiver fire, with one transmitter off
    Transmitter  Products  Total dBm  Verdict
    pager               1    -127.00  pass
    police              1    -127.00  pass
    roads               2    -120.01  pass
    water               2    -120.01  pass

    """

  expect_failing(source, stdout)
}

test "the weakest products still have a total" with scenarios {
  source = """
    \{"max_order": 3, "antennas": [
      \{"name": "repeater", "height_m": 30, "east_m": 1.5, "pattern": "dipole", "null_depth_db": 30,
        "transmitters": [\{"name": "fire-tx", "frequency_hz": 460100000, "power_dbm": 47}],
        "receivers": [
          \{"name": "fire-rx", "low_hz": 465093750, "high_hz": 465106250, "duplexer_db": 1000,
            "rejection_db": 1000, "limit_dbm": -1000}]},
      \{"name": "west", "height_m": 30, "east_m": -1.5, "pattern": "dipole", "null_depth_db": 30,
        "transmitters": [
          \{"name": "taxi", "frequency_hz": 464100000, "power_dbm": -200},
          \{"name": "bus", "frequency_hz": 463100000, "power_dbm": -200},
          \{"name": "roads", "frequency_hz": 461100000, "power_dbm": -200}]}]}
    """

  stdout = """
    Verdicts, up to order 3
    Receiver  Products  Total dBm  Limit dBm  Margin dB  More filter dB  Verdict  Note
    fire-rx          3   -3730.00   -1000.00    2730.00               0  pass     default intercept

    """

  expect_passing(source, stdout)
}

// The advice

test "a filter is no help with a carrier in the passband" with scenarios {
  source = """
    \{"max_order": 2, "antennas": [
      \{"name": "low", "height_m": 30, "pattern": "dipole", "null_depth_db": 40,
        "transmitters": [
          \{"name": "beacon", "frequency_hz": 154000000, "power_dbm": 10}]},
      \{"name": "top", "height_m": 40, "pattern": "dipole", "null_depth_db": 40,
        "receivers": [
          \{"name": "fire", "low_hz": 153993750, "high_hz": 154006250, "limit_dbm": -119,
            "rejection_db": 60},
          \{"name": "monitor", "low_hz": 153993750, "high_hz": 154006250, "limit_dbm": -30}]}
    ]}
    """

  stdout = """
    Verdicts, up to order 2
    Receiver  Products  Total dBm  Limit dBm  Margin dB  More filter dB  Verdict  Note
    fire             1     -30.00    -119.00     -89.00         no help  fail
    monitor          1     -30.00     -30.00       0.00               0  pass

    Receiver fire, with one transmitter off
    Transmitter  Products  Total dBm  Verdict
    beacon              0          -  pass

    """

  expect_failing(source, stdout)
}

test "more filter allows for saturation, and for the filter that's already there" with scenarios {
  source = """
    \{"max_order": 3, "antennas": [
      \{"name": "only", "height_m": 30, "pattern": "dipole", "null_depth_db": 40,
        "transmitters": [
          \{"name": "police", "frequency_hz": 155000000, "power_dbm": 47},
          \{"name": "roads", "frequency_hz": 156000000, "power_dbm": 44},
          \{"name": "beacon", "frequency_hz": 100000, "power_dbm": 0}],
        "receivers": [
          \{"name": "near", "low_hz": 153993750, "high_hz": 154006250, "limit_dbm": 0},
          \{"name": "far", "low_hz": 153993750, "high_hz": 154006250, "limit_dbm": -119.5},
          \{"name": "capped", "low_hz": 153993750, "high_hz": 154006250, "limit_dbm": -900,
            "intercept_dbm": -1000, "rejection_db": 900.5},
          \{"name": "beyond", "low_hz": 153993750, "high_hz": 154006250, "limit_dbm": -960,
            "intercept_dbm": -1000, "rejection_db": 900.5},
          \{"name": "low", "low_hz": 1, "high_hz": 100000, "limit_dbm": 0}]}
    ]}
    """

  stdout = """
    Verdicts, up to order 3
    Receiver  Products  Total dBm  Limit dBm  Margin dB  More filter dB  Verdict  Note
    far              1      44.00    -119.50    -163.50              73  fail     default intercept
    beyond           1    -856.50    -960.00    -103.50         no help  fail
    near             1      44.00       0.00     -44.00              33  fail     default intercept
    capped           1    -856.50    -900.00     -43.50              44  fail
    low              1       0.00       0.00       0.00               0  pass

    Receiver far, with one transmitter off
    Transmitter  Products  Total dBm  Verdict
    police              0          -  pass
    roads               0          -  pass

    Receiver beyond, with one transmitter off
    Transmitter  Products  Total dBm  Verdict
    police              0          -  pass
    roads               0          -  pass

    Receiver near, with one transmitter off
    Transmitter  Products  Total dBm  Verdict
    police              0          -  pass
    roads               0          -  pass

    Receiver capped, with one transmitter off
    Transmitter  Products  Total dBm  Verdict
    police              0          -  pass
    roads               0          -  pass

    """

  expect_failing(source, stdout)
}

test "more filter is added in decimal, so it can reach the limit exactly" with scenarios {
  source = """
    \{"max_order": 3, "limit_dbm": -16.01, "antennas": [
      \{"name": "only", "height_m": 30, "pattern": "dipole", "null_depth_db": 30,
        "transmitters": [
          \{"name": "A", "frequency_hz": 155000000, "power_dbm": 3},
          \{"name": "B", "frequency_hz": 156000000, "power_dbm": 0}],
        "receivers": [
          \{"name": "fire", "low_hz": 153993750, "high_hz": 154006250, "rejection_db": 10.01,
            "intercept_dbm": -100}]}]}
    """

  stdout = """
    Verdicts, up to order 3
    Receiver  Products  Total dBm  Limit dBm  Margin dB  More filter dB  Verdict  Note
    fire             1     -10.01     -16.01      -6.00               6  fail

    Receiver fire, with one transmitter off
    Transmitter  Products  Total dBm  Verdict
    A                   0          -  pass
    B                   0          -  pass

    """

  expect_failing(source, stdout)
}

test "the five transmitters that would help most are shown" with scenarios {
  source = """
    \{"max_order": 3, "limit_dbm": -110, "antennas": [
      \{"name": "low", "height_m": 30, "pattern": "dipole", "null_depth_db": 40,
        "transmitters": [
          \{"name": "zulu", "frequency_hz": 155000000, "power_dbm": 40},
          \{"name": "yankee", "frequency_hz": 156000000, "power_dbm": 40},
          \{"name": "mike", "frequency_hz": 154300000, "power_dbm": 38},
          \{"name": "lima", "frequency_hz": 154600000, "power_dbm": 38},
          \{"name": "bravo", "frequency_hz": 154070000, "power_dbm": 36},
          \{"name": "alpha", "frequency_hz": 154140000, "power_dbm": 36},
          \{"name": "able", "frequency_hz": 460000000, "power_dbm": 50}]},
      \{"name": "top", "height_m": 40, "pattern": "dipole", "null_depth_db": 40,
        "receivers": [
          \{"name": "fire", "low_hz": 153993750, "high_hz": 154006250, "rejection_db": 22}]}
    ]}
    """

  stdout = """
    Verdicts, up to order 3
    Receiver  Products  Total dBm  Limit dBm  Margin dB  More filter dB  Verdict  Note
    fire             3    -104.81    -110.00      -5.19               2  fail     default intercept

    Receiver fire, with one transmitter off
    Transmitter  Products  Total dBm  Verdict
    yankee              2    -111.03  pass
    zulu                2    -111.03  pass
    lima                2    -105.73  fail
    mike                2    -105.73  fail
    alpha               2    -105.03  fail

    """

  expect_failing(source, stdout)
}

// Measurements

test "a measurement carries through to the verdicts and their advice" with scenarios {
  stdout = """
    Verdicts, up to order 3
    Receiver  Products  Total dBm  Limit dBm  Margin dB  More filter dB  Verdict  Note
    fire-rx          3     -48.73    -119.00     -70.27              24  fail     default intercept

    Receiver fire-rx, with one transmitter off
    Transmitter  Products  Total dBm  Verdict
    bus                 1     -76.98  fail
    taxi                1     -53.50  fail
    roads               1     -50.50  fail
    fire-tx             2     -48.74  fail

    """

  expect_failing(measured, stdout)
}

test "a measurement can make a receiver pass, where a filter is no help" with scenarios {
  source = """
    \{"max_order": 1, "limit_dbm": -119, "antennas": [
      \{"name": "link", "height_m": 30, "east_m": -2, "pattern": "dipole", "null_depth_db": 40,
        "transmitters": [\{"name": "telemetry", "frequency_hz": 458500000, "power_dbm": 10}]},
      \{"name": "scan", "height_m": 30, "east_m": 2, "pattern": "dipole", "null_depth_db": 40,
        "receivers": [
          \{"name": "monitor", "low_hz": 458493750, "high_hz": 458506250, "rejection_db": 60}]}],
      "measured": [\{"between": ["scan", "link"], "isolation_db": 130}]}
    """

  stdout = """
    Verdicts, up to order 1
    Receiver  Products  Total dBm  Limit dBm  Margin dB  More filter dB  Verdict  Note
    monitor          1    -120.00    -119.00       1.00               0  pass

    """

  expect_passing(source, stdout)
}

// The notes

test "a pass between panels that are back to back says that it's near field" with scenarios {
  source = """
    \{"max_order": 3, "limit_dbm": -119, "antennas": [
      \{"name": "tx", "height_m": 30, "azimuth_deg": 270, "pattern": "panel", "null_depth_db": 30,
        "transmitters": [
          \{"name": "A", "frequency_hz": 155000000, "power_dbm": 47},
          \{"name": "B", "frequency_hz": 156000000, "power_dbm": 47}]},
      \{"name": "rx", "height_m": 30, "east_m": 0.3, "azimuth_deg": 90, "pattern": "panel",
        "null_depth_db": 30,
        "receivers": [
          \{"name": "R", "low_hz": 153993750, "high_hz": 154006250, "rejection_db": 50,
            "intercept_dbm": 20}]}]}
    """

  stdout = """
    Verdicts, up to order 3
    Receiver  Products  Total dBm  Limit dBm  Margin dB  More filter dB  Verdict  Note
    R                1    -120.45    -119.00       1.45               0  pass     near field

    """

  expect_passing(source, stdout)
}

test "a pass that rests on the default intercept says so" with scenarios {
  source = """
    \{"max_order": 3, "limit_dbm": -119, "antennas": [
      \{"name": "tx", "height_m": 30, "pattern": "dipole", "null_depth_db": 30,
        "transmitters": [
          \{"name": "A", "frequency_hz": 155000000, "power_dbm": 47},
          \{"name": "B", "frequency_hz": 156000000, "power_dbm": 47}]},
      \{"name": "rx", "height_m": 30, "east_m": 3, "pattern": "dipole", "null_depth_db": 30,
        "receivers": [
          \{"name": "R", "low_hz": 153993750, "high_hz": 154006250, "rejection_db": 55}]}]}
    """

  stdout = """
    Verdicts, up to order 3
    Receiver  Products  Total dBm  Limit dBm  Margin dB  More filter dB  Verdict  Note
    R                1    -128.55    -119.00       9.55               0  pass     default intercept

    """

  expect_passing(source, stdout)
}

test "a pass with both notes has the near field first" with scenarios {
  stdout = """
    Verdicts, up to order 3
    Receiver  Products  Total dBm  Limit dBm  Margin dB  More filter dB  Verdict  Note
    R                1    -137.28    -119.00      18.28               0  pass     near field; default intercept

    """

  expect_passing(two_collinears, stdout)
}

test "a note is only for what the receiver's own products rest on" with scenarios {
  source = """
    \{"max_order": 3, "limit_dbm": -119, "antennas": [
      \{"name": "west", "height_m": 30, "pattern": "dipole", "null_depth_db": 30,
        "transmitters": [
          \{"name": "A", "frequency_hz": 155000000, "power_dbm": 47},
          \{"name": "B", "frequency_hz": 156000000, "power_dbm": 47}]},
      \{"name": "east", "height_m": 30, "pattern": "dipole", "null_depth_db": 30, "east_m": 3,
        "receivers": [
          \{"name": "assumed", "low_hz": 153993750, "high_hz": 154006250, "rejection_db": 55},
          \{"name": "entered", "low_hz": 153993750, "high_hz": 154006250, "rejection_db": 55,
            "intercept_dbm": 20},
          \{"name": "quiet", "low_hz": 149993750, "high_hz": 150006250, "rejection_db": 55}]},
      \{"name": "beside", "height_m": 30, "pattern": "dipole", "null_depth_db": 30, "east_m": 4,
        "transmitters": [\{"name": "C", "frequency_hz": 170000000, "power_dbm": 47}]},
      \{"name": "close", "height_m": 30, "pattern": "dipole", "null_depth_db": 30, "east_m": -1,
        "receivers": [
          \{"name": "rough", "low_hz": 156993750, "high_hz": 157006250, "rejection_db": 55,
            "intercept_dbm": 10}]},
      \{"name": "surveyed", "height_m": 30, "pattern": "dipole", "null_depth_db": 30, "north_m": 1,
        "receivers": [
          \{"name": "known", "low_hz": 153993750, "high_hz": 154006250, "rejection_db": 55,
            "intercept_dbm": 10}]}],
      "measured": [\{"between": ["west", "surveyed"], "isolation_db": 27}]}
    """

  stdout = """
    Verdicts, up to order 3
    Receiver  Products  Total dBm  Limit dBm  Margin dB  More filter dB  Verdict  Note
    rough            1     -79.97    -119.00     -39.03              14  fail     near field
    known            1    -125.00    -119.00       6.00               0  pass
    assumed          1    -128.55    -119.00       9.55               0  pass     default intercept
    entered          1    -128.55    -119.00       9.55               0  pass
    quiet            0          -    -119.00          -               0  pass

    Receiver rough, with one transmitter off
    Transmitter  Products  Total dBm  Verdict
    A                   0          -  pass
    B                   0          -  pass

    """

  expect_failing(source, stdout)
}
