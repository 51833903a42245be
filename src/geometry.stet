// Where one antenna is, as seen from another.
//
// The mast's axes point east, north and up. An antenna's own axes point along its boresight, to its
// left, and along its elements, which is the axis that has the nulls.
import vectors
import extra/space
import ./site { Antenna }

// Azimuth is clockwise from the boresight, and elevation is toward the top of the antenna's axis.
pub data Bearing { distance_m: F64, azimuth_deg: F64, elevation_deg: F64 }

// The tiniest gaps have too few digits to rotate. A power of two gives them more, and rounds
// nothing.
const magnification = 1024.0.powi(10)

pub fn bearing(from: Antenna, to: Antenna) -> Bearing {
  offset = position(to) - position(from)
  local = mount(from).inverse().rotate(offset * magnification)
  Bearing {
    distance_m: offset.x.hypot(offset.y).hypot(offset.z),  // Squaring could round a tiny gap to 0.
    azimuth_deg: -space.angle_of(local.xy()).to_degrees(),
    elevation_deg: local.z.atan2(local.x.hypot(local.y)).to_degrees(),
  }
}

fn position(antenna: Antenna) -> vectors.Vec3<F64> {
  vectors.vec3(antenna.east_m, antenna.north_m, antenna.height_m)
}

// The rotation from the antenna's frame to the mast's. A compass bearing goes clockwise from north,
// where a yaw goes counterclockwise from east.
fn mount(antenna: Antenna) -> space.Quat<F64> {
  yaw_deg = 90.0 - antenna.azimuth_deg
  space.Quat.from_euler(
    :zyx,
    yaw_deg.to_radians(),
    antenna.downtilt_deg.to_radians(),
    antenna.roll_deg.to_radians(),
  )
}
