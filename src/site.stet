// The engineer's description of a mast, and how it's read from JSON.
import json { Json }
import ./pattern { Pattern }
import ./products { Hertz, MaxOrder }

// These ranges are far wider than any real site needs. They keep every result finite.
pub type Meters = F64 where -100_000.0 <= it <= 100_000.0
pub type Degrees = F64 where -360.0 <= it <= 360.0
pub type Dbm = F64 where -1000.0 <= it <= 1000.0
pub type LossDb = F64 where 0.0 <= it <= 1000.0

pub type Name = Text where is_name(it), "must be printable text, with no space at either end"

fn is_name(text: Str) -> Bool {
  not text.is_empty() and text == text.trim() and not text.chars.any(c => c.is_unsafe_to_print())
}

pub data Transmitter { name: Name, frequency_hz: Hertz, power_dbm: Dbm }

pub data Receiver {
  name: Name,
  low_hz: Hertz,
  high_hz: Hertz,
  intercept_dbm: Dbm = 20.0,
  rejection_db: LossDb = 0.0,  // What its filter takes off a carrier outside the passband.
} where low_hz <= high_hz, "low_hz is above high_hz"

pub data Antenna {
  name: Name,
  height_m: Meters,
  east_m: Meters = 0.0,
  north_m: Meters = 0.0,
  azimuth_deg: Degrees = 0.0,
  downtilt_deg: Degrees = 0.0,
  roll_deg: Degrees = 0.0,
  pattern: Pattern,
  null_depth_db: LossDb,
  transmitters: List<Transmitter> = [],
  receivers: List<Receiver> = [],
}

pub data Site { max_order: MaxOrder, antennas: List<Antenna> }

pub Site is Json

pub data InvalidSite { message: Text }

// Reads and checks a site. Its antennas come back in order of name, so that nothing after this can
// depend on the order that they had in the file.
pub fn parse(source: [u8]) -> Site {
  var site = json.decode_strict<Site>(source, accepts_non_finite: false) catch e {
    fail InvalidSite { message: describe(e) }
  }

  site.antennas.sort_by(antenna => antenna.name[..])
  check_names("antennas", site.antennas.map(antenna => antenna.name))
  check_names(
    "transmitters",
    site.antennas.flat_map(antenna => antenna.transmitters.map(each => each.name)),
  )
  check_names(
    "receivers",
    site.antennas.flat_map(antenna => antenna.receivers.map(each => each.name)),
  )
  check_places(site.antennas)
  site
}

fn describe(problem: json.Error) -> Text {
  if problem.path.is_empty() { "{problem.reason}" } else { "{problem.path}: {problem.reason}" }
}

// A transmitter that was pasted in twice would otherwise repeat every one of its products.
fn check_names(kind: Str, names: [Name]) {
  var seen = Set<Text>()
  for name in names {
    if seen.has(name) {
      fail InvalidSite { message: "two {kind} are named \"{name}\"" }
    }

    seen.add(name)
  }
}

// There's no direction between two antennas in the same place.
fn check_places(antennas: [Antenna]) {
  for at, second in antennas {
    for first in antennas[..at] {
      if first.height_m == second.height_m
          and first.east_m == second.east_m
          and first.north_m == second.north_m {
        fail InvalidSite {
          message: "antennas \"{first.name}\" and \"{second.name}\" are in the same place",
        }
      }
    }
  }
}
