// The engineer's description of a mast, and how it's read from JSON.
import json { Json }
import unicode
import ./pattern { Pattern }
import ./products { Hertz, MaxOrder }

part proofs/site

// These ranges are far wider than any real site needs. They keep every result finite.
pub type Meters = F64 where -100_000.0 <= it <= 100_000.0
pub type Degrees = F64 where -360.0 <= it <= 360.0
pub type Dbm = F64 where -1000.0 <= it <= 1000.0
pub type LossDb = F64 where 0.0 <= it <= 1000.0

pub type Name = Text where is_name(it), "must be printable text, with no space at either end"

fn is_name(text: Str) -> Bool {
  shown = appearance(text)
  not shown.is_empty() and shown == shown.trim() and not text.chars.any(c => c.is_unsafe_to_print())
}

// What a reader sees of a name. Pasted text may hold invisible characters, other kinds of space, or
// accents that are typed apart from their letters, and none of that tells two names apart.
fn appearance(name: Str) -> Text {
  var shown = ""
  for c in name.chars {
    if not unicode.is_default_ignorable(c) {
      shown.push_char(if c.is_space() { ' ' } else { c })
    }
  }

  unicode.nfd(shown)
}

pub data Transmitter { name: Name, frequency_hz: Hertz, power_dbm: Dbm }

pub data Receiver {
  name: Name,
  low_hz: Hertz,
  high_hz: Hertz,
  intercept_dbm: Dbm = 20.0,
  rejection_db: LossDb = 0.0,  // What its filter takes off a carrier outside the passband.
  duplexer_db: LossDb = 0.0,   // What such a carrier also loses if it's from the same antenna.
  limit_dbm: Dbm? = none,      // The most interference that it can bear.
} where low_hz <= high_hz, "low_hz is above high_hz"

pub Receiver is Json { null_is_none = false }

pub data Antenna {
  name: Name,
  height_m: Meters,
  east_m: Meters = 0.0,
  north_m: Meters = 0.0,
  azimuth_deg: Degrees = 0.0,
  downtilt_deg: Degrees = 0.0,
  roll_deg: Degrees = 0.0,
  pattern: Pattern,
  null_depth_db: LossDb,
  transmitters: List<Transmitter> = [],
  receivers: List<Receiver> = [],
}

pub type TwoNames = List<Text> where it.size == 2, "must name two antennas"

// The loss that was measured between two antennas, for both directions and every frequency.
pub data Measurement { between: TwoNames, isolation_db: LossDb }

pub data Site {
  max_order: MaxOrder,
  antennas: List<Antenna>,
  limit_dbm: Dbm? = none,  // The limit of each receiver that has none of its own.
  measured: List<Measurement> = [],
}

pub Site is Json { null_is_none = false }

pub data InvalidSite { message: Text }

// Reads and checks a site.
pub fn parse(source: [u8]) -> Site {
  claim if json.decode_strict<Site>(source, accepts_non_finite: false) returns decoded {
    if checked(decoded) returns site { succeeds and identical(result, site) } else { fails }
  } else {
    fails
  }

  claim if succeeds { is_valid(result.antennas) }

  written = json.decode_strict<Site>(source, accepts_non_finite: false) catch e {
    fail InvalidSite { message: describe(e, source) }
  }

  checked(written)
}

// Each of the site's lists comes back in order of name, so that nothing after this can depend on
// the order of the file.
fn checked(written: Site) -> Site {
  claim succeeds == is_valid(in_order(written.antennas))
  claim if succeeds {
    identical(result, Site { ..written, antennas: in_order(written.antennas) })
  }

  antennas = in_order(written.antennas)
  check_names("antennas", antennas.map(antenna => antenna.name))
  check_names(
    "transmitters",
    antennas.flat_map(antenna => antenna.transmitters.map(each => each.name)),
  )
  check_names("receivers", antennas.flat_map(antenna => antenna.receivers.map(each => each.name)))
  check_places(antennas)
  Site { ..written, antennas, measured: checked_measurements(written.measured, antennas) }
}

// No two names of one kind look the same, and no two antennas are in one place.
pub spec fn is_valid(antennas: [Antenna]) -> Bool {
  are_unique(antennas.map(antenna => antenna.name))
    and are_unique(antennas.flat_map(antenna => antenna.transmitters.map(each => each.name)))
    and are_unique(antennas.flat_map(antenna => antenna.receivers.map(each => each.name)))
    and are_apart(antennas)
}

spec fn are_unique(names: [Name]) -> Bool { names.all_distinct(name => appearance(name)) }

spec fn are_apart(antennas: [Antenna]) -> Bool {
  antennas.all_distinct(antenna => (antenna.east_m, antenna.north_m, antenna.height_m))
}

fn in_order(antennas: [Antenna]) -> List<Antenna> {
  claim is_permutation(result, antennas.map(antenna => antenna.in_order()))
  claim result.sorted((a, b) => a.name < b.name)

  antennas.map(antenna => antenna.in_order()).sorted_by(antenna => antenna.name[..])
}

fn Antenna.in_order(self) -> Antenna {
  claim is_same_antenna(self, result)

  Antenna {
    ..self,
    transmitters: @transmitters.sorted_by(each => each.name[..]),
    receivers: @receivers.sorted_by(each => each.name[..]),
  }
}

// Whether two antennas differ only in the order of their transmitters and receivers.
spec fn is_same_antenna(a: Antenna, b: Antenna) -> Bool {
  identical(Antenna { ..a, transmitters: b.transmitters, receivers: b.receivers }, b)
    and is_permutation(a.transmitters, b.transmitters)
    and is_permutation(a.receivers, b.receivers)
}

// Any reordering of an accepted file is accepted too, and gives the very same site. `moved` has the
// antennas of `a` in the order of `b`.
pub proof fn file_order_is_lost(a: Site, moved: [Antenna], b: Site) {
  require a.max_order == b.max_order, identical(a.limit_dbm, b.limit_dbm)
  require is_permutation(a.antennas, moved), moved.size == b.antennas.size
  require every at, antenna in moved { is_same_antenna(antenna, b.antennas[at]) }

  claim if checked(a) returns site { identical(checked(b), site) }

  if is_valid(in_order(a.antennas)) { same_antennas_agree(a.antennas, moved, b.antennas) }
}

fn describe(problem: json.Error, source: [u8]) -> Text {
  if problem.cause == :invalid
      and takes_whole_number(problem.path)
      and problem.offset is some(at)
      and has_point_or_exponent(source[at..]) {
    return "{problem.path}: must be a whole number in digits alone, with no point or exponent"
  }

  if problem.path.is_empty() { "{problem.reason}" } else { "{problem.path}: {problem.reason}" }
}

// A path is like antennas[0].receivers[1].low_hz, with any escapes that the file's names have.
fn takes_whole_number(path: Str) -> Bool {
  unescaped = json.unquote("\"{path}\"") else return false
  match unescaped.split('.').map(step => step.cut('[').0) {
    ["max_order"] => true
    ["antennas", "transmitters", "frequency_hz"] => true
    ["antennas", "receivers", "low_hz" | "high_hz"] => true
    else => false
  }
}

const sign_and_digits = ascii_set("-0123456789")

// Whether `source` starts with a JSON number that has either.
fn has_point_or_exponent(source: [u8]) -> Bool {
  source.get(source.skip(0, sign_and_digits)) is some('.' | 'e' | 'E')
}

// A transmitter that was pasted in twice would otherwise repeat every one of its products.
fn check_names(kind: Str, names: [Name]) {
  claim succeeds == are_unique(names)

  var seen = Set<Text>()
  for at, name in names {
    invariant every other in seen { names[..at].any(earlier => appearance(earlier) == other) }

    shown = appearance(name)
    if seen.has(shown) {
      fail InvalidSite { message: "two {kind} are named \"{name}\"" }
    }

    seen.add(shown)
  }
}

// There's no direction between two antennas in the same place.
fn check_places(antennas: [Antenna]) {
  claim succeeds == are_apart(antennas)

  for at, second in antennas {
    for first in antennas[..at] {
      if first.height_m == second.height_m
          and first.east_m == second.east_m
          and first.north_m == second.north_m {
        fail InvalidSite {
          message: "antennas \"{first.name}\" and \"{second.name}\" are in the same place",
        }
      }
    }
  }
}

// Returns them in order of their pairs. Each pair is in order too, and is spelled as its antennas'
// own names are.
fn checked_measurements(written: [Measurement], antennas: [Antenna]) -> List<Measurement> {
  spellings = Map.of(antennas, antenna => (appearance(antenna.name), antenna.name))
  var measured = List<Measurement>(), seen = Set<TwoNames>()
  for at, entry in written {
    a = own_name(entry.between[0], spellings, at)
    b = own_name(entry.between[1], spellings, at)
    if a == b { fail bad_pair(at, "names \"{a}\" twice") }

    between: TwoNames = if a < b { [a, b] } else { [b, a] }
    if seen.has(between) { fail bad_pair(at, "\"{a}\" and \"{b}\" are already listed") }

    seen.add(between)
    measured.push(Measurement { ..entry, between })
  }

  measured.sorted_by(entry => entry.pair())
}

// The figure for these two antennas, if they have one. The site has to be one that `parse` gave.
pub fn Site.measured_db(self, a: Str, b: Str) -> LossDb? {
  wanted = if a < b { (a, b) } else { (b, a) }
  entry = try @measured.get(@measured.partition_point(each => each.pair() < wanted))
  if entry.pair() == wanted { entry.isolation_db } else { none }
}

fn Measurement.pair(self) -> (Str, Str) { (@between[0], @between[1]) }

// `spellings` has each antenna's name, by its appearance.
fn own_name(typed: Str, spellings: Map<Text, Name>, at: Int) -> Name {
  if is_name(typed) and spellings.get(appearance(typed)) is some(name) { return name }
  fail bad_pair(at, "no antenna is named \"{typed}\"")
}

fn bad_pair(at: Int, problem: Str) -> InvalidSite {
  InvalidSite { message: "measured[{at}].between: {problem}" }
}
