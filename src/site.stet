// The engineer's description of a mast, and how it's read from JSON.
import json { Json }
import ./json_errors
import ./naming { Name, appearance, is_name }
import ./pattern { Pattern }
import ./products { Hertz, MaxOrder }

part measurements, proofs/measurements, proofs/site

// These ranges are far wider than any real site needs. They keep every result finite.
pub type Meters = F64 where -100_000.0 <= it <= 100_000.0
pub type Degrees = F64 where -360.0 <= it <= 360.0
pub type Dbm = F64 where -1000.0 <= it <= 1000.0
pub type LossDb = F64 where 0.0 <= it <= 1000.0

// These two refuse a slip in units, which would give a false pass: a frequency in MHz, and a limit
// without its sign.
pub type RadioHertz = Int
  where it >= 100_000, "is in hertz, and must be at least 100000",
    it <= 3_000_000_000_000, "must be at most 3000000000000"

pub type LimitDbm = F64
  where it <= 0.0, "must be at most 0. Is its minus sign missing?",
    it >= -1000.0, "must be at least -1000"

pub data Transmitter { name: Name, frequency_hz: RadioHertz, power_dbm: Dbm }

pub data Receiver {
  name: Name,
  low_hz: Hertz,
  high_hz: RadioHertz,
  intercept_dbm: Dbm? = none,
  rejection_db: LossDb = 0.0,   // What its filter takes off a carrier outside the passband.
  duplexer_db: LossDb = 0.0,    // What such a carrier also loses if it's from the same antenna.
  limit_dbm: LimitDbm? = none,  // The most interference that it can bear.
} where low_hz <= high_hz, "low_hz is above high_hz"

pub Receiver is Json { null_is_none = false }

const default_intercept_dbm = 20.0

pub fn Receiver.intercept_or_default(self) -> Dbm { @intercept_dbm else default_intercept_dbm }

pub data Antenna {
  name: Name,
  height_m: Meters,
  east_m: Meters = 0.0,
  north_m: Meters = 0.0,
  azimuth_deg: Degrees = 0.0,
  downtilt_deg: Degrees = 0.0,
  roll_deg: Degrees = 0.0,
  pattern: Pattern,
  null_depth_db: LossDb,
  transmitters: List<Transmitter> = [],
  receivers: List<Receiver> = [],
}

pub data Site {
  max_order: MaxOrder,
  antennas: List<Antenna>,
  limit_dbm: LimitDbm? = none,  // The limit of each receiver that has none of its own.
  measured: List<Measurement> = [],
}

pub Site is Json { null_is_none = false }

pub data InvalidSite { message: Text }

// Reads and checks a site.
pub fn parse(source: [u8]) -> Site {
  claim if json.decode_strict<Site>(source, accepts_non_finite: false) returns decoded {
    if check_and_normalize(decoded) returns site {
      succeeds and identical(result, site)
    } else {
      fails
    }
  } else {
    fails
  }

  claim if succeeds { is_valid(result.antennas) }

  written = json.decode_strict<Site>(source, accepts_non_finite: false) catch e {
    fail InvalidSite { message: json_errors.describe(e, source) }
  }

  check_and_normalize(written)
}

// Normalizing sorts each of the site's lists by name, and respells the names in its measurements.
// So nothing after this can depend on the order of the file, or on how such a name was typed.
fn check_and_normalize(written: Site) -> Site {
  claim succeeds
    == (is_valid(in_order(written.antennas))
      and are_good_pairs(written.measured, in_order(written.antennas)))
  claim if succeeds {
    identical(result, Site {
      ..written,
      antennas: in_order(written.antennas),
      measured: result.measured,
    }) and is_normalized_copy(result.measured, written.measured, result.antennas)
  }

  antennas = in_order(written.antennas)
  check_names("antennas", antennas.map(antenna => antenna.name))
  check_names(
    "transmitters",
    antennas.flat_map(antenna => antenna.transmitters.map(each => each.name)),
  )
  check_names("receivers", antennas.flat_map(antenna => antenna.receivers.map(each => each.name)))
  check_places(antennas)
  Site {
    ..written,
    antennas,
    measured: check_and_normalize_measurements(written.measured, antennas),
  }
}

fn in_order(antennas: [Antenna]) -> List<Antenna> {
  claim is_permutation(result, antennas.map(antenna => antenna.in_order()))
  claim result.sorted((a, b) => a.name < b.name)

  antennas.map(antenna => antenna.in_order()).sorted_by(antenna => antenna.name[..])
}

fn Antenna.in_order(self) -> Antenna {
  claim is_same_antenna(self, result)

  Antenna {
    ..self,
    transmitters: @transmitters.sorted_by(each => each.name[..]),
    receivers: @receivers.sorted_by(each => each.name[..]),
  }
}

// A transmitter that was pasted in twice would otherwise repeat every one of its products.
fn check_names(kind: Str, names: [Name]) {
  claim succeeds == are_unique(names)

  var seen = Set<Text>()
  for at, name in names {
    invariant every other in seen { names[..at].any(earlier => appearance(earlier) == other) }

    shown = appearance(name)
    if seen.has(shown) {
      fail InvalidSite { message: "two {kind} are named \"{name}\"" }
    }

    seen.add(shown)
  }
}

// There's no direction between two antennas in the same place.
fn check_places(antennas: [Antenna]) {
  claim succeeds == are_apart(antennas)

  for at, second in antennas {
    for first in antennas[..at] {
      if first.height_m == second.height_m
          and first.east_m == second.east_m
          and first.north_m == second.north_m {
        fail InvalidSite {
          message: "antennas \"{first.name}\" and \"{second.name}\" are in the same place",
        }
      }
    }
  }
}

// Any reordering of an accepted file is accepted too, and gives the very same site. `moved` has the
// antennas of `a` in the order of `b`, and `relisted` has its measurements.
pub proof fn file_order_is_lost(a: Site, moved: [Antenna], relisted: [Measurement], b: Site) {
  require a.max_order == b.max_order, identical(a.limit_dbm, b.limit_dbm)
  require is_permutation(a.antennas, moved), moved.size == b.antennas.size
  require every at, antenna in moved { is_same_antenna(antenna, b.antennas[at]) }
  require is_permutation(a.measured, relisted), is_same_but_for_turns(relisted, b.measured)

  claim if check_and_normalize(a) returns site { identical(check_and_normalize(b), site) }

  antennas = in_order(a.antennas)
  if is_valid(antennas) and are_good_pairs(a.measured, antennas) {
    same_antennas_agree(a.antennas, moved, b.antennas)
    same_measurements_agree(a.measured, relisted, b.measured, antennas)
    normalized_copy_is_unique(check_and_normalize(a).measured, check_and_normalize(b).measured)
  }
}

// The rest of this file defines the words that the claims use.

// No two names of one kind look the same, and no two antennas are in one place.
pub spec fn is_valid(antennas: [Antenna]) -> Bool {
  are_unique(antennas.map(antenna => antenna.name))
    and are_unique(antennas.flat_map(antenna => antenna.transmitters.map(each => each.name)))
    and are_unique(antennas.flat_map(antenna => antenna.receivers.map(each => each.name)))
    and are_apart(antennas)
}

spec fn are_unique(names: [Name]) -> Bool { names.all_distinct(name => appearance(name)) }

spec fn are_apart(antennas: [Antenna]) -> Bool {
  antennas.all_distinct(antenna => (antenna.east_m, antenna.north_m, antenna.height_m))
}

// Whether two antennas differ only in the order of their transmitters and receivers.
spec fn is_same_antenna(a: Antenna, b: Antenna) -> Bool {
  identical(Antenna { ..a, transmitters: b.transmitters, receivers: b.receivers }, b)
    and is_permutation(a.transmitters, b.transmitters)
    and is_permutation(a.receivers, b.receivers)
}
