// These tests run main on a site, and compare the report that it prints.
import json
import server/scenarios { run_command }
import ./helpers { two_collinears }
import ./main { expect_report, with_tool }
import ./site { Site }

const repeater: Str = embed "../examples/repeater.json"
const repeater_report: Str = embed "../examples/repeater.txt"
const measured: Str = embed "../examples/measured.json"
const measured_report: Str = embed "../examples/measured.txt"

test "a path on the null's edge is capped, and one just past it isn't" with scenarios {
  source = """
    \{"max_order": 1, "antennas": [
      \{"name": "level", "height_m": 20, "pattern": "dipole", "null_depth_db": 30,
        "roll_deg": 90,
        "transmitters": [\{"name": "A", "frequency_hz": 155000000, "power_dbm": 47}]},
      \{"name": "on-edge", "height_m": 30, "pattern": "dipole", "null_depth_db": 35,
        "downtilt_deg": 10},
      \{"name": "past-edge", "height_m": 10, "pattern": "dipole", "null_depth_db": 35,
        "downtilt_deg": 10.01}]}
    """

  stdout = """
    Directions, in the frame of the first antenna
    From       To         Distance m  Azimuth  Elevation  Gain dBi  Note
    level      on-edge         10.00   -90.00       0.00      2.15
    level      past-edge       10.00    90.00       0.00      2.15
    on-edge    level           10.00     0.00     -80.00    -15.09  in null
    on-edge    past-edge       20.00     0.00     -80.00    -15.09  in null
    past-edge  level           10.00   180.00      79.99    -15.08
    past-edge  on-edge         20.00   180.00      79.99    -15.08

    Coupling
    Transmitter  From   To                MHz  Free space dB  Loss dB  Note
    A            level  on-edge    155.000000          36.25    35.00  null cap, from 49.19
    A            level  past-edge  155.000000          36.25    49.19

    """

  expect_report(source, stdout)
}

test "collinears 3 m apart are in each other's near field" with scenarios {
  stdout = """
    Directions, in the frame of the first antenna
    From  To  Distance m  Azimuth  Elevation  Gain dBi  Note
    rx    tx        3.16   -90.00     -18.43     -6.85
    tx    rx        3.16    90.00      18.43     -6.85

    Coupling
    Transmitter  From  To         MHz  Free space dB  Loss dB  Note
    A            tx    rx  461.000000          35.72    49.42  near field
    B            tx    rx  462.000000          35.74    49.44  near field

    Receiver R on rx, 459.993750 to 460.006250 MHz, up to order 3
           MHz  Order  Level dBm  Product  Note
    460.000000      3    -137.28  2*A - B

    """

  expect_report(two_collinears, stdout)
}

test "each pattern's near field is in wavelengths of the transmitter" with scenarios {
  source = """
    \{"max_order": 1, "antennas": [
      \{"name": "a", "height_m": 30, "pattern": "dipole", "null_depth_db": 30, "transmitters": [
        \{"name": "long", "frequency_hz": 299792458, "power_dbm": 47},
        \{"name": "short", "frequency_hz": 333102731, "power_dbm": 47}]},
      \{"name": "dipole", "height_m": 30, "pattern": "dipole", "null_depth_db": 30,
        "north_m": 0.95},
      \{"name": "yagi", "height_m": 30, "pattern": "yagi", "null_depth_db": 30,
        "north_m": 4.75, "azimuth_deg": 180},
      \{"name": "collinear", "height_m": 30, "pattern": "collinear", "null_depth_db": 30,
        "east_m": 19},
      \{"name": "panel", "height_m": 30, "pattern": "panel", "null_depth_db": 30,
        "east_m": -47.5, "azimuth_deg": 90,
        "transmitters": [\{"name": "sector", "frequency_hz": 299792458, "power_dbm": 40}]}]}
    """

  paths = """
    Coupling
    Transmitter  From   To                MHz  Free space dB  Loss dB  Note
    long         a      collinear  299.792458          47.56    37.26  near field
    long         a      dipole     299.792458          21.54    17.24  near field
    long         a      panel      299.792458          55.52    37.37  near field
    long         a      yagi       299.792458          35.52    21.37  near field
    sector       panel  a          299.792458          55.52    37.37  near field
    sector       panel  collinear  299.792458          58.44    34.29
    sector       panel  dipole     299.792458          55.52    37.37  near field
    sector       panel  yagi       299.792458          55.56    47.65  near field
    short        a      collinear  333.102731          48.47    38.17
    short        a      dipole     333.102731          22.45    18.15
    short        a      panel      333.102731          56.43    38.28
    short        a      yagi       333.102731          36.43    22.28

    """

  with_tool(() => {
    expect run_command("-", input: source).stdout.cut_text("\n\n").1 == paths
  })
}

test "a duplexer takes down its own transmitter, and no other antenna's" with scenarios {
  expect_report(repeater, repeater_report)
}

test "a duplexer is in addition to the receiver's filter" with scenarios {
  var mast = json.decode<Site>(repeater)
  edit receiver = mast.antennas[0].receivers[0]
  receiver.duplexer_db = 62.5
  receiver.rejection_db = 20.0

  stdout = """
    Directions, in the frame of the first antenna
    From      To        Distance m  Azimuth  Elevation  Gain dBi  Note
    repeater  west            3.00   -90.00       0.00      2.15
    west      repeater        3.00    90.00       0.00      2.15

    Coupling
    Transmitter  From      To               MHz  Free space dB  Loss dB  Note
    fire-tx      repeater  west      460.100000          35.25    30.95
    roads        west      repeater  461.100000          35.27    30.97
    bus          west      repeater  463.100000          35.30    31.00
    taxi         west      repeater  464.100000          35.32    31.02

    Receiver fire-rx on repeater, 465.093750 to 465.106250 MHz, up to order 3
           MHz  Order  Level dBm  Product                 Note
    465.100000      3     -60.97  2*bus - roads
    465.100000      3     -61.05  2*taxi - bus
    465.100000      3     -83.47  roads + taxi - fire-tx

    """

  expect_report(json.encode(mast), stdout)
}

test "a measurement carries through to the levels" with scenarios {
  expect_report(measured, measured_report)
}

// Three dipoles in a row, with these measurements.
fn row_of_three(entries: Str) -> Text {
  """
    \{"max_order": 3, "antennas": [
      \{"name": "a", "height_m": 30, "east_m": 0, "pattern": "dipole", "null_depth_db": 40,
        "transmitters": [\{"name": "police", "frequency_hz": 155000000, "power_dbm": 44}]},
      \{"name": "b", "height_m": 30, "east_m": 1, "pattern": "dipole", "null_depth_db": 40,
        "receivers": [
          \{"name": "fire", "low_hz": 153993750, "high_hz": 154006250, "rejection_db": 30}]},
      \{"name": "c", "height_m": 30, "east_m": 2.5, "pattern": "dipole", "null_depth_db": 40,
        "transmitters": [\{"name": "roads", "frequency_hz": 156000000, "power_dbm": 44}]}],
      "measured": [{entries}]}
    """
}

test "a measurement changes just its own pair's rows, and an empty list changes none"
    with scenarios {
  estimated = """
    Directions, in the frame of the first antenna
    From  To  Distance m  Azimuth  Elevation  Gain dBi  Note
    a     b         1.00    90.00       0.00      2.15
    a     c         2.50    90.00       0.00      2.15
    b     a         1.00   -90.00       0.00      2.15
    b     c         1.50    90.00       0.00      2.15
    c     a         2.50   -90.00       0.00      2.15
    c     b         1.50   -90.00       0.00      2.15

    Coupling
    Transmitter  From  To         MHz  Free space dB  Loss dB  Note
    police       a     b   155.000000          16.25    11.95  near field
    police       a     c   155.000000          24.21    19.91
    roads        c     a   156.000000          24.27    19.97
    roads        c     b   156.000000          19.83    15.53  near field

    Receiver fire on b, 153.993750 to 154.006250 MHz, up to order 3
           MHz  Order  Level dBm  Product           Note
    154.000000      3     -37.44  2*police - roads

    """

  expect_report(row_of_three(""), estimated)

  stdout = """
    Directions, in the frame of the first antenna
    From  To  Distance m  Azimuth  Elevation  Gain dBi  Note
    a     b         1.00    90.00       0.00      2.15
    a     c         2.50    90.00       0.00      2.15
    b     a         1.00   -90.00       0.00      2.15
    b     c         1.50    90.00       0.00      2.15
    c     a         2.50   -90.00       0.00      2.15
    c     b         1.50   -90.00       0.00      2.15

    Coupling
    Transmitter  From  To         MHz  Free space dB  Loss dB  Note
    police       a     b   155.000000          16.25     9.00  measured
    police       a     c   155.000000          24.21    19.91
    roads        c     a   156.000000          24.27    19.97
    roads        c     b   156.000000          19.83    15.53  near field

    Receiver fire on b, 153.993750 to 154.006250 MHz, up to order 3
           MHz  Order  Level dBm  Product           Note
    154.000000      3     -31.53  2*police - roads

    """

  expect_report(row_of_three(`{"between": ["b", "a"], "isolation_db": 9}`), stdout)
}

test "a stacked pair's measurement is capped by the shallower null" with scenarios {
  source = """
    \{"max_order": 3, "antennas": [
      \{"name": "low", "height_m": 20, "pattern": "dipole", "null_depth_db": 45,
        "transmitters": [
          \{"name": "A", "frequency_hz": 155000000, "power_dbm": 47},
          \{"name": "B", "frequency_hz": 156000000, "power_dbm": 44}]},
      \{"name": "top", "height_m": 30, "pattern": "dipole", "null_depth_db": 30,
        "receivers": [
          \{"name": "fire", "low_hz": 153993750, "high_hz": 154006250, "rejection_db": 30}]}],
      "measured": [\{"between": ["top", "low"], "isolation_db": 55}]}
    """

  stdout = """
    Directions, in the frame of the first antenna
    From  To   Distance m  Azimuth  Elevation  Gain dBi  Note
    low   top       10.00        -      90.00    -42.85  in null
    top   low       10.00        -     -90.00    -27.85  in null

    Coupling
    Transmitter  From  To          MHz  Free space dB  Loss dB  Note
    A            low   top  155.000000          36.25    30.00  null cap, from 55.00; measured
    B            low   top  156.000000          36.31    30.00  null cap, from 55.00; measured

    Receiver fire on top, 153.993750 to 154.006250 MHz, up to order 3
           MHz  Order  Level dBm  Product  Note
    154.000000      3     -82.00  2*A - B

    """

  expect_report(source, stdout)
}

test "two transmitters on one frequency are two signals, and an odd name is quoted" with scenarios {
  source = """
    \{"max_order": 2, "antennas": [
      \{"name": "only", "height_m": 30, "pattern": "dipole", "null_depth_db": 30,
        "transmitters": [
          \{"name": "Fire - Ops", "frequency_hz": 150000000, "power_dbm": 40},
          \{"name": "VHF-1", "frequency_hz": 150000000, "power_dbm": 30}],
        "receivers": [
          \{"name": "R", "low_hz": 299993750, "high_hz": 300006250, "rejection_db": 60}]}]}
    """

  stdout = """
    Directions, in the frame of the first antenna
    None.

    Coupling
    None.

    Receiver R on only, 299.993750 to 300.006250 MHz, up to order 2
           MHz  Order  Level dBm  Product               Note
    300.000000      2     -66.02  2*"Fire - Ops"
    300.000000      2     -70.00  "Fire - Ops" + VHF-1
    300.000000      2     -86.02  2*VHF-1

    """

  expect_report(source, stdout)
}

test "a receiver that's 1 Hz out of reach gets an empty list" with scenarios {
  source = """
    \{"max_order": 7, "antennas": [
      \{"name": "only", "height_m": 30, "pattern": "dipole", "null_depth_db": 30,
        "transmitters": [
          \{"name": "A", "frequency_hz": 460000000, "power_dbm": 40},
          \{"name": "B", "frequency_hz": 464875000, "power_dbm": 37}],
        "receivers": [
          \{"name": "between", "low_hz": 14625001, "high_hz": 445374999, "rejection_db": 40},
          \{"name": "high", "low_hz": 14625001, "high_hz": 445375000, "rejection_db": 40},
          \{"name": "low", "low_hz": 14625000, "high_hz": 445374999, "rejection_db": 40}]}]}
    """

  stdout = """
    Directions, in the frame of the first antenna
    None.

    Coupling
    None.

    Receiver between on only, 14.625001 to 445.374999 MHz, up to order 7
    None.

    Receiver high on only, 14.625001 to 445.375000 MHz, up to order 7
           MHz  Order  Level dBm  Product    Note
    445.375000      7    -129.00  4*A - 3*B

    Receiver low on only, 14.625000 to 445.374999 MHz, up to order 7
          MHz  Order  Level dBm  Product    Note
    14.625000      6    -109.00  3*B - 3*A

    """

  expect_report(source, stdout)
}
