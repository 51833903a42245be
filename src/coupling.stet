// Turns distance and pattern gains, or a measurement, into the loss between two antennas.
import math { pi }
import vectors
import extra/space
import ./geometry { Bearing, bearing }
import ./pattern { is_in_null }
import ./products { Hertz }
import ./site { Antenna, Site }

const light_m_per_s = 299_792_458.0

// How one antenna sees another, which is the same at every frequency.
pub data View { bearing: Bearing, gain_dbi: F64, is_in_null: Bool }

// Antennas are passive, so a path has no gain. This also keeps out a NaN, which no cap would hold.
pub type Loss = F64 where it >= 0.0

pub data Coupling {
  free_space_db: F64,
  uncapped_db: Loss,
  loss_db: Loss,
  is_near_field: Bool,  // It's an estimate, and a rough one, since a pattern hasn't formed yet.
  is_measured: Bool,
}

pub fn view(from: Antenna, to: Antenna) -> View {
  claim result.is_in_null == crosses_null(from, to)

  toward = bearing(from, to)
  View {
    bearing: toward,
    gain_dbi: from.pattern.gain_dbi(from.null_depth_db, toward.azimuth_deg, toward.elevation_deg),
    is_in_null: is_in_null(toward.elevation_deg),
  }
}

// The path between two of a site's antennas. A measured figure takes the place of the estimate, and
// a null caps it just the same.
pub fn on(mast: Site, from: Antenna, to: Antenna, frequency_hz: Hertz) -> Coupling {
  claim result.is_measured == (mast.measured_db(from.name, to.name) is not none)
  claim if mast.measured_db(from.name, to.name) is some(db) {
    result.uncapped_db == db and not result.is_near_field
  }

  claim if crosses_null(from, to) { result.loss_db <= from.null_depth_db }
  claim if crosses_null(to, from) { result.loss_db <= to.null_depth_db }

  // A cap never adds loss, and takes off only what one of the path's nulls calls for.
  claim 0.0 <= result.loss_db <= result.uncapped_db
  claim result.loss_db == result.uncapped_db
    or (crosses_null(from, to) and result.loss_db == from.null_depth_db)
    or (crosses_null(to, from) and result.loss_db == to.null_depth_db)

  (outward, back) = (view(from, to), view(to, from))
  distance_m = outward.bearing.distance_m
  free_space_db = free_space_loss_db(distance_m, frequency_hz)
  measured_db = mast.measured_db(from.name, to.name)
  uncapped_db: Loss = measured_db else estimated_db(free_space_db, outward, back)
  Coupling {
    free_space_db,
    uncapped_db,
    loss_db: capped(capped(uncapped_db, from, outward), to, back),
    is_near_field: measured_db is none and distance_m < near_field_m(from, to, frequency_hz),
    is_measured: measured_db is not none,
  }
}

fn free_space_loss_db(distance_m: F64, frequency_hz: Hertz) -> F64 {
  wavelength_m = light_m_per_s / F64(frequency_hz)
  20.0 * (distance_m.log10() + (4.0 * pi / wavelength_m).log10())
}

fn estimated_db(free_space_db: F64, outward: View, back: View) -> Loss {
  // Very close together, the far-field formula would deliver more power than was sent.
  max(free_space_db - outward.gain_dbi - back.gain_dbi, 0.0)
}

// Applies the null cap of one end of a path, given that antenna's view of the other.
fn capped(loss_db: Loss, antenna: Antenna, seen: View) -> Loss {
  if seen.is_in_null { min(loss_db, antenna.null_depth_db) } else { loss_db }
}

// How far apart two antennas have to be for both of their patterns to form.
fn near_field_m(a: Antenna, b: Antenna, frequency_hz: Hertz) -> F64 {
  wavelengths = max(a.pattern.near_field_wavelengths, b.pattern.near_field_wavelengths)

  // The product is exact, so this rounds only once. A multiple of the wavelength would round twice,
  // and could mark a path that's exactly this long.
  wavelengths * light_m_per_s / F64(frequency_hz)
}

// A path that wasn't measured is just what it would be if the site had no measurements.
pub proof fn other_measurements_change_nothing(
  mast: Site,
  from: Antenna,
  to: Antenna,
  frequency_hz: Hertz,
) {
  require mast.measured_db(from.name, to.name) is none

  claim if on(mast, from, to, frequency_hz) returns path
      and on(Site { ..mast, measured: [] }, from, to, frequency_hz) returns estimated {
    identical(path, estimated)
  }
}

// Whether the path to `to` goes through the axial null of `from`: the cone within 10 degrees of
// its axis, with a little room for rounding. This calls none of the program's own code, so that a
// slip in `bearing` or `is_in_null` can't change it too.
pub spec fn crosses_null(from: Antenna, to: Antenna) -> Bool {
  mount = space.Quat.from_euler(
    :zyx,
    (90.0 - from.azimuth_deg).to_radians(),
    from.downtilt_deg.to_radians(),
    from.roll_deg.to_radians(),
  )

  path =
    vectors.vec3(to.east_m - from.east_m, to.north_m - from.north_m, to.height_m - from.height_m)
  seen = mount.inverse().rotate(path * 1024.0.powi(10))  // Any length has the same direction.
  90.0 - seen.z.atan2(seen.x.hypot(seen.y)).to_degrees().abs() <= 10.0 + 1e-9
}
