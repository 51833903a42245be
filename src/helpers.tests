import vectors
import ./site { Antenna, Dbm, Meters, Receiver, Site, Transmitter }

// Whether two figures agree to the hundredth, which is how the expected ones are written.
pub fn is_near(actual: F64, expected: F64) -> Bool { (actual - expected).abs() <= 0.01 }

// An upright dipole that faces north.
pub fn dipole_at(east_m: Meters, north_m: Meters, height_m: Meters) -> Antenna {
  Antenna { name: "dipole", east_m, north_m, height_m, pattern: :dipole, null_depth_db: 30.0 }
}

// A at 155 MHz and B at 156 MHz share an antenna with the receivers, so 2A - B is at 154 MHz.
pub fn sharing(a_dbm: Dbm, b_dbm: Dbm, receivers: List<Receiver>) -> Site {
  a = Transmitter { name: "A", frequency_hz: 155_000_000, power_dbm: a_dbm }
  b = Transmitter { name: "B", frequency_hz: 156_000_000, power_dbm: b_dbm }
  Site {
    max_order: 3,
    antennas: [Antenna { ..dipole_at(0.0, 0.0, 30.0), transmitters: [a, b], receivers }],
  }
}

pub type Vector = vectors.Vec3<F64>

// Turns `from` toward `to`, which is at a right angle to it.
fn lean(from: Vector, to: Vector, degrees: F64) -> Vector {
  from * degrees.to_radians().cos() + to * degrees.to_radians().sin()
}

// Returns the offset east, north and up of the point that an antenna sees in this direction, one
// meter away. It follows README.md's words for a mount, and shares nothing with `bearing`.
pub fn aim(antenna: Antenna, azimuth_deg: F64, elevation_deg: F64) -> Vector {
  (east, north) = (vectors.vec3(1.0, 0.0, 0.0), vectors.vec3(0.0, 1.0, 0.0))
  up = vectors.vec3(0.0, 0.0, 1.0)
  level_ahead = lean(north, east, antenna.azimuth_deg)
  level_right = lean(east, north, -antenna.azimuth_deg)
  ahead = lean(level_ahead, up, -antenna.downtilt_deg)
  tilted_up = lean(up, level_ahead, antenna.downtilt_deg)
  right = lean(level_right, tilted_up, -antenna.roll_deg)
  axis = lean(tilted_up, level_right, antenna.roll_deg)
  lean(lean(ahead, right, azimuth_deg), axis, elevation_deg)
}

pub fn placed(antenna: Antenna, at: Vector) -> Antenna {
  Antenna { ..antenna, east_m: at.x, north_m: at.y, height_m: at.z }
}

// A site file whose two antennas are in each other's near field.
pub const two_collinears = """
  \{"max_order": 3, "limit_dbm": -119, "antennas": [
    \{"name": "tx", "height_m": 30, "pattern": "collinear", "null_depth_db": 30,
      "transmitters": [
        \{"name": "A", "frequency_hz": 461000000, "power_dbm": 47},
        \{"name": "B", "frequency_hz": 462000000, "power_dbm": 47}]},
    \{"name": "rx", "height_m": 31, "east_m": 3, "pattern": "collinear", "null_depth_db": 30,
      "receivers": [
        \{"name": "R", "low_hz": 459993750, "high_hz": 460006250, "rejection_db": 30}]}]}
  """
