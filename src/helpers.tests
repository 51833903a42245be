import ./site { Antenna, Meters }

// Whether two figures agree to the hundredth, which is how the expected ones are written.
pub fn is_near(actual: F64, expected: F64) -> Bool { (actual - expected).abs() <= 0.01 }

// An upright dipole that faces north.
pub fn dipole_at(east_m: Meters, north_m: Meters, height_m: Meters) -> Antenna {
  Antenna { name: "dipole", east_m, north_m, height_m, pattern: :dipole, null_depth_db: 30.0 }
}
