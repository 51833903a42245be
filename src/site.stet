// The engineer's description of a mast, and how it's read from JSON.
import json { Json }
import ./json_errors
import ./naming { Name, appearance, is_name }
import ./pattern { Pattern }
import ./products { Hertz, MaxOrder }

part proofs/site

// These ranges are far wider than any real site needs. They keep every result finite.
pub type Meters = F64 where -100_000.0 <= it <= 100_000.0
pub type Degrees = F64 where -360.0 <= it <= 360.0
pub type Dbm = F64 where -1000.0 <= it <= 1000.0
pub type LossDb = F64 where 0.0 <= it <= 1000.0

// These two refuse a slip in units, which would give a false pass: a frequency in MHz, and a limit
// without its sign.
pub type RadioHertz = Int
  where it >= 100_000, "is in hertz, and must be at least 100000",
    it <= 3_000_000_000_000, "must be at most 3000000000000"

pub type LimitDbm = F64
  where it <= 0.0, "must be at most 0. Is its minus sign missing?",
    it >= -1000.0, "must be at least -1000"

pub data Transmitter { name: Name, frequency_hz: RadioHertz, power_dbm: Dbm }

pub data Receiver {
  name: Name,
  low_hz: Hertz,
  high_hz: RadioHertz,
  intercept_dbm: Dbm? = none,
  rejection_db: LossDb = 0.0,   // What its filter takes off a carrier outside the passband.
  duplexer_db: LossDb = 0.0,    // What such a carrier also loses if it's from the same antenna.
  limit_dbm: LimitDbm? = none,  // The most interference that it can bear.
} where low_hz <= high_hz, "low_hz is above high_hz"

pub Receiver is Json { null_is_none = false }

const default_intercept_dbm = 20.0

pub fn Receiver.intercept_or_default(self) -> Dbm { @intercept_dbm else default_intercept_dbm }

pub data Antenna {
  name: Name,
  height_m: Meters,
  east_m: Meters = 0.0,
  north_m: Meters = 0.0,
  azimuth_deg: Degrees = 0.0,
  downtilt_deg: Degrees = 0.0,
  roll_deg: Degrees = 0.0,
  pattern: Pattern,
  null_depth_db: LossDb,
  transmitters: List<Transmitter> = [],
  receivers: List<Receiver> = [],
}

pub type TwoNames = List<Text> where it.size == 2, "must name two antennas"

// The loss that was measured between two antennas, for both directions and every frequency.
pub data Measurement { between: TwoNames, isolation_db: LossDb }

pub data Site {
  max_order: MaxOrder,
  antennas: List<Antenna>,
  limit_dbm: LimitDbm? = none,  // The limit of each receiver that has none of its own.
  measured: List<Measurement> = [],
}

pub Site is Json { null_is_none = false }

pub data InvalidSite { message: Text }

// Reads and checks a site.
pub fn parse(source: [u8]) -> Site {
  claim if json.decode_strict<Site>(source, accepts_non_finite: false) returns decoded {
    if checked(decoded) returns site { succeeds and identical(result, site) } else { fails }
  } else {
    fails
  }

  claim if succeeds { is_valid(result.antennas) }

  written = json.decode_strict<Site>(source, accepts_non_finite: false) catch e {
    fail InvalidSite { message: json_errors.describe(e, source) }
  }

  checked(written)
}

// Each of the site's lists comes back in order of name, so that nothing after this can depend on
// the order of the file.
fn checked(written: Site) -> Site {
  claim succeeds
    == (is_valid(in_order(written.antennas))
      and are_good_pairs(written.measured, in_order(written.antennas)))
  claim if succeeds {
    identical(result, Site {
      ..written,
      antennas: in_order(written.antennas),
      measured: result.measured,
    }) and is_tidy_copy(result.measured, written.measured, result.antennas)
  }

  antennas = in_order(written.antennas)
  check_names("antennas", antennas.map(antenna => antenna.name))
  check_names(
    "transmitters",
    antennas.flat_map(antenna => antenna.transmitters.map(each => each.name)),
  )
  check_names("receivers", antennas.flat_map(antenna => antenna.receivers.map(each => each.name)))
  check_places(antennas)
  Site { ..written, antennas, measured: checked_measurements(written.measured, antennas) }
}

// No two names of one kind look the same, and no two antennas are in one place.
pub spec fn is_valid(antennas: [Antenna]) -> Bool {
  are_unique(antennas.map(antenna => antenna.name))
    and are_unique(antennas.flat_map(antenna => antenna.transmitters.map(each => each.name)))
    and are_unique(antennas.flat_map(antenna => antenna.receivers.map(each => each.name)))
    and are_apart(antennas)
}

spec fn are_unique(names: [Name]) -> Bool { names.all_distinct(name => appearance(name)) }

spec fn are_apart(antennas: [Antenna]) -> Bool {
  antennas.all_distinct(antenna => (antenna.east_m, antenna.north_m, antenna.height_m))
}

fn in_order(antennas: [Antenna]) -> List<Antenna> {
  claim is_permutation(result, antennas.map(antenna => antenna.in_order()))
  claim result.sorted((a, b) => a.name < b.name)

  antennas.map(antenna => antenna.in_order()).sorted_by(antenna => antenna.name[..])
}

fn Antenna.in_order(self) -> Antenna {
  claim is_same_antenna(self, result)

  Antenna {
    ..self,
    transmitters: @transmitters.sorted_by(each => each.name[..]),
    receivers: @receivers.sorted_by(each => each.name[..]),
  }
}

// Whether two antennas differ only in the order of their transmitters and receivers.
spec fn is_same_antenna(a: Antenna, b: Antenna) -> Bool {
  identical(Antenna { ..a, transmitters: b.transmitters, receivers: b.receivers }, b)
    and is_permutation(a.transmitters, b.transmitters)
    and is_permutation(a.receivers, b.receivers)
}

// Any reordering of an accepted file is accepted too, and gives the very same site. `moved` has the
// antennas of `a` in the order of `b`, and `relisted` has its measurements.
pub proof fn file_order_is_lost(a: Site, moved: [Antenna], relisted: [Measurement], b: Site) {
  require a.max_order == b.max_order, identical(a.limit_dbm, b.limit_dbm)
  require is_permutation(a.antennas, moved), moved.size == b.antennas.size
  require every at, antenna in moved { is_same_antenna(antenna, b.antennas[at]) }
  require is_permutation(a.measured, relisted), is_same_but_for_turns(relisted, b.measured)

  claim if checked(a) returns site { identical(checked(b), site) }

  antennas = in_order(a.antennas)
  if is_valid(antennas) and are_good_pairs(a.measured, antennas) {
    same_antennas_agree(a.antennas, moved, b.antennas)
    same_measurements_agree(a.measured, relisted, b.measured, antennas)
    tidy_copy_is_unique(checked(a).measured, checked(b).measured)
  }
}

// Two antennas of an accepted site get the figure that its file has for them, and else none.
pub proof fn measurements_are_found(written: Site, mast: Site, a: Antenna, b: Antenna) {
  require checked(written) returns site and identical(site, mast)
  require any each in mast.antennas { each.name == a.name }
  require any each in mast.antennas { each.name == b.name }

  claim every entry in written.measured {
    if joins(entry, a.name, b.name) { mast.measured_db(a.name, b.name) == entry.isolation_db }
  }

  claim if mast.measured_db(a.name, b.name) is not none {
    any entry in written.measured { joins(entry, a.name, b.name) }
  }

  prove every entry in written.measured {
    joins(entry, a.name, b.name) == is_for(tidied(entry, mast.antennas), a.name, b.name)
  } by {
    tidying_keeps_the_pair(entry, mast.antennas, a.name, b.name)
  }
}

// A transmitter that was pasted in twice would otherwise repeat every one of its products.
fn check_names(kind: Str, names: [Name]) {
  claim succeeds == are_unique(names)

  var seen = Set<Text>()
  for at, name in names {
    invariant every other in seen { names[..at].any(earlier => appearance(earlier) == other) }

    shown = appearance(name)
    if seen.has(shown) {
      fail InvalidSite { message: "two {kind} are named \"{name}\"" }
    }

    seen.add(shown)
  }
}

// There's no direction between two antennas in the same place.
fn check_places(antennas: [Antenna]) {
  claim succeeds == are_apart(antennas)

  for at, second in antennas {
    for first in antennas[..at] {
      if first.height_m == second.height_m
          and first.east_m == second.east_m
          and first.north_m == second.north_m {
        fail InvalidSite {
          message: "antennas \"{first.name}\" and \"{second.name}\" are in the same place",
        }
      }
    }
  }
}

// Returns them in order of their pairs. Each pair is in order too, and is spelled as its antennas'
// own names are.
fn checked_measurements(written: [Measurement], antennas: [Antenna]) -> List<Measurement> {
  proved require are_unique(antennas.map(antenna => antenna.name))

  claim succeeds == are_good_pairs(written, antennas)
  claim if succeeds { is_tidy_copy(result, written, antennas) }

  spellings = Map.of(antennas, antenna => (appearance(antenna.name), antenna.name))
  var measured = List<Measurement>(), seen = Set<TwoNames>()
  for at, entry in written {
    invariant are_good_pairs(written[..at], antennas)
    invariant identical(measured, written[..at].map(earlier => tidied(earlier, antennas)))
    invariant every pair in seen { measured.any(earlier => earlier.between == pair) }
    invariant every earlier in measured { seen.has(earlier.between) }

    a = own_name(entry.between[0], spellings, at)
    b = own_name(entry.between[1], spellings, at)
    if a == b { fail bad_pair(at, "names \"{a}\" twice") }

    between: TwoNames = if a < b { [a, b] } else { [b, a] }
    if seen.has(between) { fail bad_pair(at, "\"{a}\" and \"{b}\" are already listed") }

    seen.add(between)
    measured.push(Measurement { ..entry, between })
  }

  measured.sorted_by(entry => entry.pair())
}

// The figure for these two antennas, if they have one. The site has to be one that `parse` gave.
pub fn Site.measured_db(self, a: Str, b: Str) -> LossDb? {
  claim if result is some(db) {
    any entry in @measured { is_for(entry, a, b) and entry.isolation_db == db }
  }

  claim if is_searchable(@measured) {
    every entry in @measured {
      if is_for(entry, a, b) { result == entry.isolation_db }
    }
  }

  wanted = if a < b { (a, b) } else { (b, a) }
  entry = try @measured.get(@measured.partition_point(each => each.pair() < wanted))
  if entry.pair() == wanted { entry.isolation_db } else { none }
}

fn Measurement.pair(self) -> (Str, Str) { (@between[0], @between[1]) }

// `spellings` has each antenna's name, by its appearance.
fn own_name(typed: Str, spellings: Map<Text, Name>, at: Int) -> Name {
  if is_name(typed) and spellings.get(appearance(typed)) is some(name) { return name }
  fail bad_pair(at, "no antenna is named \"{typed}\"")
}

fn bad_pair(at: Int, problem: Str) -> InvalidSite {
  InvalidSite { message: "measured[{at}].between: {problem}" }
}

// The rest of this file defines the words that the claims about measurements use.

// Whether each entry names two different antennas, and no two entries name the same two.
spec fn are_good_pairs(written: [Measurement], antennas: [Antenna]) -> Bool {
  written.all(entry => names_two(entry, antennas)) and every i in 0..written.size {
    every j in 0..i {
      not joins(written[i], written[j].between[0], written[j].between[1])
    }
  }
}

spec fn names_two(entry: Measurement, antennas: [Antenna]) -> Bool {
  (a, b) = (entry.between[0], entry.between[1])
  is_antenna(a, antennas) and is_antenna(b, antennas) and appearance(a) != appearance(b)
}

spec fn is_antenna(typed: Str, antennas: [Antenna]) -> Bool {
  is_name(typed) and antennas.any(antenna => appearance(antenna.name) == appearance(typed))
}

// Whether the entry has these two names, in either order, however they're typed.
spec fn joins(entry: Measurement, a: Str, b: Str) -> Bool {
  (first, second) = (appearance(entry.between[0]), appearance(entry.between[1]))
  (first == appearance(a) and second == appearance(b))
    or (first == appearance(b) and second == appearance(a))
}

// The same, for names that are spelled exactly as the entry has them.
spec fn is_for(entry: Measurement, a: Str, b: Str) -> Bool {
  (entry.between[0] == a and entry.between[1] == b)
    or (entry.between[0] == b and entry.between[1] == a)
}

// Whether two lists differ only in which of each entry's names comes first.
spec fn is_same_but_for_turns(a: [Measurement], b: [Measurement]) -> Bool {
  a.size == b.size and every at, entry in a {
    is_for(b[at], entry.between[0], entry.between[1])
      and identical(entry.isolation_db, b[at].isolation_db)
  }
}

// Whether `measured` has each written entry once, ready for `measured_db` to search.
spec fn is_tidy_copy(measured: [Measurement], written: [Measurement], antennas: [Antenna]) -> Bool {
  is_permutation(measured, written.map(entry => tidied(entry, antennas)))
    and is_searchable(measured)
}

spec fn is_searchable(measured: [Measurement]) -> Bool {
  measured.all(entry => entry.between[0] < entry.between[1]) and every i in 0..measured.size {
    every j in 0..i { measured[j].pair() < measured[i].pair() }
  }
}

spec fn tidied(entry: Measurement, antennas: [Antenna]) -> Measurement {
  (a, b) = (respelled(entry.between[0], antennas), respelled(entry.between[1], antennas))
  Measurement { ..entry, between: if a < b { [a, b] } else { [b, a] } }
}

spec fn respelled(typed: Text, antennas: [Antenna]) -> Text {
  at = antennas.find_where(antenna => appearance(antenna.name) == appearance(typed))
    else return typed
  antennas[at].name
}
