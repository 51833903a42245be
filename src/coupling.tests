import ./helpers { aim, dipole_at, is_near, placed }
import ./pattern { Pattern }
import ./site { Degrees, LossDb, Measurement }

// Its wavelength is one meter.
const frequency = 299_792_458

// The path from `a` to `b`, on a site that has just those two.
fn between(a: Antenna, b: Antenna, hertz: Hertz, measured_db: LossDb? = none) -> Coupling {
  (from, to) = (Antenna { ..a, name: "a" }, Antenna { ..b, name: "b" })
  var mast = Site { max_order: 1, antennas: [from, to] }
  if measured_db is some(isolation_db) {
    mast.measured.push(Measurement { between: ["a", "b"], isolation_db })
  }

  on(mast, from, to, hertz)
}

test "dipoles side by side lose what Friis's formula says" {
  path = between(dipole_at(0.0, 0.0, 20.0), dipole_at(10.0, 0.0, 20.0), frequency)
  expect is_near(path.free_space_db, 41.98) and is_near(path.loss_db, 37.68)
  expect not path.is_near_field
}

test "both antennas' gains count" {
  ahead = Antenna { ..dipole_at(0.0, 0.0, 20.0), pattern: :panel }
  away = Antenna { ..dipole_at(0.0, 10.0, 20.0), pattern: :yagi }
  expect is_near(between(ahead, away, frequency).loss_db, 41.98 - 16.0 + 8.0)
}

test "a path through two nulls is capped by the shallower one" {
  deep = Antenna { ..dipole_at(0.0, 0.0, 30.0), null_depth_db: 45.0 }
  shallow = dipole_at(0.0, 0.0, 20.0)
  expect is_near(between(deep, shallow, frequency).uncapped_db, 37.68 + 45.0 + 30.0)
  expect between(deep, shallow, frequency).loss_db == 30.0
  expect between(shallow, deep, frequency).loss_db == 30.0
}

test "only a null that the path goes through caps it" {
  upright = Antenna { ..dipole_at(0.0, 0.0, 30.0), null_depth_db: 45.0 }
  level = Antenna { ..dipole_at(0.0, 0.0, 20.0), roll_deg: 90.0 }
  expect between(upright, level, frequency).loss_db == 45.0
  expect between(level, upright, frequency).loss_db == 45.0
}

test "a tilt of just 10 degrees leaves the antenna below in the null, at any azimuth" {
  tilted = Antenna {
    ..dipole_at(0.0, 0.0, 30.0),
    azimuth_deg: F64(each(0..360)),
    downtilt_deg: 10.0,
  }

  level = Antenna { ..dipole_at(0.0, 0.0, 20.0), roll_deg: 90.0 }
  expect between(tilted, level, frequency).loss_db == 30.0
  expect between(Antenna { ..tilted, downtilt_deg: 10.01 }, level, frequency).loss_db > 50.0
}

test "antennas that nearly touch have no loss, and no gain" {
  path = between(dipole_at(0.0, 0.0, 20.0), dipole_at(each(0.01, 1e-300), 0.0, 20.0), frequency)
  expect path.loss_db == 0.0 and path.is_near_field
}

test "a stacked pair never loses more than a null depth" (a: Antenna, b: Antenna, hertz: Hertz) {
  upright = Antenna { ..a, downtilt_deg: 0.0, roll_deg: 0.0 }
  stacked = Antenna { ..b, east_m: a.east_m, north_m: a.north_m }
  if a.height_m == b.height_m { return }  // A site like that is refused when it's read.
  expect between(upright, stacked, hertz).loss_db <= a.null_depth_db
}

test "a path loses the same in both directions" (a: Antenna, b: Antenna, hertz: Hertz) {
  expect is_near(between(a, b, hertz).loss_db, between(b, a, hertz).loss_db)
}

type Offset = Int where -20 <= it <= 20
type Angle = Int where -180 <= it <= 180

data Mount {
  east: Offset,
  north: Offset,
  azimuth: Angle,
  downtilt: Angle,
  roll: Angle,
  pattern: Pattern,
}

// The antenna on this mount, after the mast has been turned clockwise.
fn Mount.turned(self, height: Int, turn: Angle) -> Antenna {
  (east, north, radians) = (F64(@east), F64(@north), F64(turn).to_radians())
  Antenna {
    ..dipole_at(
      east * radians.cos() + north * radians.sin(),
      north * radians.cos() - east * radians.sin(),
      F64(height),
    ),
    azimuth_deg: F64(@azimuth + turn),
    downtilt_deg: F64(@downtilt),
    roll_deg: F64(@roll),
    pattern: @pattern,
  }
}

test "turning the whole mast changes no loss" (a: Mount, b: Mount, turn: Angle) {
  before = between(a.turned(20, 0), b.turned(23, 0), frequency)
  after = between(a.turned(20, turn), b.turned(23, turn), frequency)
  expect is_near(before.loss_db, after.loss_db)
}

// Two antennas at random are seldom in a null, so these tests put one at a chosen angle from the
// other's axis.
type Distance = F64 where 0.001 <= it <= 100_000.0
type InCone = F64 where 0.0 <= it <= 10.0
type OutOfCone = F64 where 10.000_001 <= it <= 90.0

data Pair {
  first: Antenna,
  second: Antenna,
  around_deg: Degrees,
  is_below: Bool,
  apart_m: Distance,
}

fn Pair.off_axis(self, degrees: F64) -> (Antenna, Antenna) {
  elevation_deg = if @is_below { degrees - 90.0 } else { 90.0 - degrees }
  first = Antenna { ..@first, east_m: 0.0, north_m: 0.0, height_m: 0.0 }
  (first, placed(@second, aim(first, @around_deg, elevation_deg) * (@apart_m * 0.999)))
}

test "on any mount, a path within 10 degrees of the axis is capped" (
  pair: Pair,
  degrees: InCone,
  hertz: Hertz,
) {
  (a, b) = pair.off_axis(each(degrees, 10.0))
  expect view(a, b).is_in_null
  expect between(a, b, hertz).loss_db <= a.null_depth_db
  expect between(b, a, hertz).loss_db <= a.null_depth_db
}

test "on any mount, a path further from the axis isn't capped by that antenna" (
  pair: Pair,
  degrees: OutOfCone,
  hertz: Hertz,
) {
  (a, b) = pair.off_axis(each(degrees, 10.000_001))
  expect not view(a, b).is_in_null
  path = between(a, b, hertz)
  expect path.loss_db == path.uncapped_db or path.loss_db == b.null_depth_db
}

// The mounts are in whole degrees, so that none is just a billionth of a degree from the axis.
// That's the edge of the room for rounding, and rounding does decide there.
test "turning the whole mast changes no loss, in a null of any depth" (
  mounts: (Mount, Mount),
  depths: (LossDb, LossDb),
  turn: Angle,
) {
  off_deg = each(0.0, 0.000_001, 5.0, 10.0)
  losses = [0, turn].map(by => {
    first = Antenna { ..mounts.0.turned(0, by), null_depth_db: depths.0 }
    second = Antenna { ..mounts.1.turned(0, by), null_depth_db: depths.1 }
    (a, b) =
      Pair { first, second, around_deg: 40.0, is_below: false, apart_m: 65.0 }.off_axis(off_deg)
    between(a, b, frequency).loss_db
  })

  expect is_near(losses[0], losses[1])
}

test "an antenna on the axis gets all of a deep null, wherever the mast faces" {
  rolled = Antenna {
    ..dipole_at(0.0, 0.0, 0.0),
    azimuth_deg: F64(each(-1..360)) + 0.386_873_553_291_739_2,
    roll_deg: 91.0,
    null_depth_db: 410.0,
  }

  other = placed(dipole_at(0.0, 0.0, 0.0), aim(rolled, 0.0, 90.0) * 65.0)
  expect between(rolled, other, frequency).loss_db == 410.0
}

test "a measured figure is the loss, whether it's above or below the estimate" (
  db: LossDb,
  hertz: Hertz,
) {
  (a, b) = (dipole_at(0.0, 0.0, 20.0), dipole_at(10.0, 0.0, 20.0))
  expect between(a, b, hertz, db) == Coupling {
    ..between(a, b, hertz),
    uncapped_db: db,
    loss_db: db,
    is_near_field: false,
    is_measured: true,
  }
}

test "a measured path through a null is still capped at its depth" {
  upright = Antenna { ..dipole_at(0.0, 0.0, 30.0), null_depth_db: 45.0 }
  level = Antenna { ..dipole_at(0.0, 0.0, 20.0), roll_deg: 90.0 }
  (measured_db, loss_db) =
    each((0.0, 0.0), (44.5, 44.5), (45.0, 45.0), (45.5, 45.0), (1000.0, 45.0))
  expect between(upright, level, frequency, measured_db).loss_db == loss_db
  expect between(level, upright, frequency, measured_db).loss_db == loss_db
}

fn rule_of_thumb(pattern: Pattern) -> F64 {
  match pattern {
    :dipole => 1.0
    :yagi => 5.0
    :collinear => 20.0
    :panel => 50.0
  }
}

type OffAxis = F64 where 0.0 <= it <= 90.0

test "on any mounts, an estimate is near field just within the larger of the two figures" (
  pair: Pair,
  degrees: OffAxis,
  measured_db: LossDb,
) {
  (a, b) = pair.off_axis(degrees)
  wavelengths = max(rule_of_thumb(a.pattern), rule_of_thumb(b.pattern))
  edge_hz = wavelengths * 299_792_458.0 / view(a, b).bearing.distance_m
  hertz = (edge_hz * each(0.01, 0.999, 1.001, 100.0)).to_int_clamped(1, 3_000_000_000_000)
  expect between(a, b, hertz).is_near_field == (F64(hertz) < edge_hz)
  expect between(b, a, hertz).is_near_field == (F64(hertz) < edge_hz)
  expect not between(a, b, hertz, measured_db).is_near_field
}

test "a path that's exactly as long as the figure isn't near field" {
  other = Antenna { ..dipole_at(0.0, 0.0, 20.0), pattern: each(Pattern.all) }
  per_meter = each(1, 10, 11, 1000)  // At 11, rounding the wavelength first would mark it.
  edge = dipole_at(rule_of_thumb(other.pattern) / F64(per_meter), 0.0, 20.0)
  expect not between(edge, other, frequency * per_meter).is_near_field
  expect between(edge, other, frequency * per_meter - 1).is_near_field
}
