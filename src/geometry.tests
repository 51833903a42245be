import ./helpers { aim, dipole_at, is_near }
import ./site { Degrees }

fn mounted(azimuth_deg: Degrees, downtilt_deg: Degrees, roll_deg: Degrees) -> Antenna {
  Antenna { ..dipole_at(0.0, 0.0, 20.0), azimuth_deg, downtilt_deg, roll_deg }
}

fn sees(from: Antenna, to: Antenna, azimuth_deg: F64, elevation_deg: F64) -> Bool {
  found = bearing(from, to)
  is_near(found.azimuth_deg, azimuth_deg) and is_near(found.elevation_deg, elevation_deg)
}

test "the distance is a straight line" {
  expect bearing(mounted(10.0, 20.0, 30.0), dipole_at(3.0, -4.0, 32.0)).distance_m == 13.0
}

test "azimuth goes clockwise from north" {
  east = dipole_at(5.0, 0.0, 20.0)
  expect sees(mounted(0.0, 0.0, 0.0), dipole_at(0.0, 5.0, 25.0), 0.0, 45.0)
  expect sees(mounted(0.0, 0.0, 0.0), east, 90.0, 0.0)
  expect sees(mounted(90.0, 0.0, 0.0), east, 0.0, 0.0)
  expect sees(mounted(120.0, 0.0, 0.0), east, -30.0, 0.0)
}

test "downtilt lowers the boresight, wherever it points" {
  expect sees(mounted(90.0, 45.0, 0.0), dipole_at(5.0, 0.0, 15.0), 0.0, 0.0)
  expect sees(mounted(200.0, 6.0, 0.0), dipole_at(0.0, 0.0, 10.0), 0.0, -84.0)
}

test "roll leans the top of the axis to the right, as seen from behind" {
  expect sees(mounted(0.0, 0.0, 30.0), dipole_at(0.0, 0.0, 25.0), -90.0, 60.0)
  expect is_near(bearing(mounted(0.0, 0.0, 90.0), dipole_at(5.0, 0.0, 20.0)).elevation_deg, 90.0)
}

test "roll turns about the boresight after it has been aimed" (roll_deg: Degrees) {
  expect sees(mounted(90.0, 45.0, roll_deg), dipole_at(5.0, 0.0, 15.0), 0.0, 0.0)
}

type Azimuth = F64 where -179.0 <= it <= 179.0
type Elevation = F64 where -89.0 <= it <= 89.0

test "on any mount, a bearing is the direction that the other antenna was put in" (
  mount: (Degrees, Degrees, Degrees),
  azimuth_deg: Azimuth,
  elevation_deg: Elevation,
) {
  from = Antenna { ..mounted(mount.0, mount.1, mount.2), east_m: 3.0, north_m: -7.0 }
  offset = aim(from, azimuth_deg, elevation_deg) * 5.0
  found = bearing(from, dipole_at(3.0 + offset.x, -7.0 + offset.y, 20.0 + offset.z))
  expect (found.distance_m - 5.0).abs() <= 1e-9
  expect (found.azimuth_deg - azimuth_deg).abs() <= 1e-9
  expect (found.elevation_deg - elevation_deg).abs() <= 1e-9
}

test "the smallest gap between antennas still has its direction" {
  rolled = Antenna { ..dipole_at(0.0, 0.0, 0.0), azimuth_deg: 30.0, roll_deg: 15.0 }
  expect sees(rolled, dipole_at(0.0, 0.0, each(1.0, 1e-300, 1e-322, 5e-324)), -90.0, 75.0)
}
