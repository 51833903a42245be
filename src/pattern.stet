// The antenna patterns. Each is built on half-wave dipoles that lie along the antenna's axis, so
// each has a null at both ends of that axis.
import math { pi }

// Beamwidths are between the 3 dB points. `back_db` is how far the back is below the peak, so it's
// zero for a pattern that's the same all around. `near_field_wavelengths` is how far it takes for
// the pattern to form, as a rule of thumb.
pub table Pattern | peak_dbi: F64 | vertical_deg: F64 | horizontal_deg: F64 | back_db: F64
    | near_field_wavelengths: F64 {
  dipole    | 2.15 | 78.0 | 360.0 | 0.0  | 1.0
  collinear | 8.15 | 16.0 | 360.0 | 0.0  | 20.0
  yagi      | 12.0 | 45.0 | 55.0  | 20.0 | 5.0
  panel     | 16.0 | 10.0 | 65.0  | 25.0 | 50.0
}

// How far the envelope of the vertical sidelobes is below the peak.
const sidelobe_db = 15.0

const null_half_angle_deg = 10.0

// Stacked antennas with a 10 degree tilt are exactly on the null's edge, and rounding in the
// rotation mustn't decide which side they fall on. Nor may it move an antenna off the axis, where
// the least angle would take hundreds of dB off a deep null.
const rounding_deg = 1e-9

pub fn is_in_null(elevation_deg: F64) -> Bool {
  90.0 - elevation_deg.abs() <= null_half_angle_deg + rounding_deg
}

// Returns the gain toward a direction in the antenna's own frame.
pub fn Pattern.gain_dbi(self, null_depth_db: F64, azimuth_deg: F64, elevation_deg: F64) -> F64 {
  vertical = match self {
    :dipole => dipole_drop_db(elevation_deg)
    :collinear | :yagi | :panel =>
      max(dipole_drop_db(elevation_deg), beam_drop_db(elevation_deg, @vertical_deg, sidelobe_db))
  }

  horizontal = beam_drop_db(azimuth_deg, @horizontal_deg, @back_db)
  @peak_dbi - min(vertical + horizontal, null_depth_db)
}

// A half-wave dipole's field is cos(pi/2 cos t) / sin t, at an angle t from its axis. The first
// factor is rewritten so that it stays accurate close to the axis.
fn dipole_drop_db(elevation_deg: F64) -> F64 {
  from_axis_deg = 90.0 - elevation_deg.abs()
  if from_axis_deg <= rounding_deg { return F64.infinity() }
  from_axis = from_axis_deg.to_radians()
  field = (pi * (from_axis / 2.0).sin().powi(2)).sin() / from_axis.sin()
  max(-20.0 * field.log10(), 0.0)
}

// The usual parabolic beam, which is 3 dB down at half its width.
fn beam_drop_db(angle_deg: F64, width_deg: F64, limit_db: F64) -> F64 {
  min(12.0 * (angle_deg / width_deg).powi(2), limit_db)
}
