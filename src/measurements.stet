// The isolations that were measured between a site's antennas: how they're checked and looked up.
part of site

pub type TwoNames = List<Text> where it.size == 2, "must name two antennas"

// The loss that was measured between two antennas, for both directions and every frequency.
pub data Measurement { between: TwoNames, isolation_db: LossDb }

fn Measurement.pair(self) -> (Str, Str) { (@between[0], @between[1]) }

// Normalizing spells each pair as its antennas' own names are, puts those two in order, and then
// sorts the list by pair.
fn check_and_normalize_measurements(
  written: [Measurement],
  antennas: [Antenna],
) -> List<Measurement> {
  proved require are_unique(antennas.map(antenna => antenna.name))

  claim succeeds == are_good_pairs(written, antennas)
  claim if succeeds { is_normalized_copy(result, written, antennas) }

  spellings = Map.of(antennas, antenna => (appearance(antenna.name), antenna.name))
  var measured = List<Measurement>(), seen = Set<TwoNames>()
  for at, entry in written {
    invariant are_good_pairs(written[..at], antennas)
    invariant identical(measured, written[..at].map(earlier => normalized(earlier, antennas)))
    invariant every pair in seen { measured.any(earlier => earlier.between == pair) }
    invariant every earlier in measured { seen.has(earlier.between) }

    a = own_name(entry.between[0], spellings, at)
    b = own_name(entry.between[1], spellings, at)
    if a == b { fail bad_pair(at, "names \"{a}\" twice") }

    between: TwoNames = if a < b { [a, b] } else { [b, a] }
    if seen.has(between) { fail bad_pair(at, "\"{a}\" and \"{b}\" are already listed") }

    seen.add(between)
    measured.push(Measurement { ..entry, between })
  }

  measured.sorted_by(entry => entry.pair())
}

// `spellings` has each antenna's name, by its appearance.
fn own_name(typed: Str, spellings: Map<Text, Name>, at: Int) -> Name {
  if is_name(typed) and spellings.get(appearance(typed)) is some(name) { return name }
  fail bad_pair(at, "no antenna is named \"{typed}\"")
}

fn bad_pair(at: Int, problem: Str) -> InvalidSite {
  InvalidSite { message: "measured[{at}].between: {problem}" }
}

// The figure for these two antennas, if they have one. The site has to be one that `parse` gave.
pub fn Site.measured_db(self, a: Str, b: Str) -> LossDb? {
  claim if result is some(db) {
    any entry in @measured { is_for(entry, a, b) and entry.isolation_db == db }
  }

  claim if is_searchable(@measured) {
    every entry in @measured {
      if is_for(entry, a, b) { result == entry.isolation_db }
    }
  }

  wanted = if a < b { (a, b) } else { (b, a) }
  entry = try @measured.get(@measured.partition_point(each => each.pair() < wanted))
  if entry.pair() == wanted { entry.isolation_db } else { none }
}

// Two antennas of an accepted site get the figure that its file has for them, and else none.
pub proof fn measurements_are_found(written: Site, mast: Site, a: Antenna, b: Antenna) {
  require check_and_normalize(written) returns site and identical(site, mast)
  require any each in mast.antennas { each.name == a.name }
  require any each in mast.antennas { each.name == b.name }

  claim every entry in written.measured {
    if joins(entry, a.name, b.name) { mast.measured_db(a.name, b.name) == entry.isolation_db }
  }

  claim if mast.measured_db(a.name, b.name) is not none {
    any entry in written.measured { joins(entry, a.name, b.name) }
  }

  prove every entry in written.measured {
    joins(entry, a.name, b.name) == is_for(normalized(entry, mast.antennas), a.name, b.name)
  } by {
    normalizing_keeps_the_pair(entry, mast.antennas, a.name, b.name)
  }
}

// The rest of this file defines the words that the claims use.

// Whether each entry names two different antennas, and no two entries name the same two.
spec fn are_good_pairs(written: [Measurement], antennas: [Antenna]) -> Bool {
  written.all(entry => names_two(entry, antennas)) and every i in 0..written.size {
    every j in 0..i {
      not joins(written[i], written[j].between[0], written[j].between[1])
    }
  }
}

spec fn names_two(entry: Measurement, antennas: [Antenna]) -> Bool {
  (a, b) = (entry.between[0], entry.between[1])
  is_antenna(a, antennas) and is_antenna(b, antennas) and appearance(a) != appearance(b)
}

spec fn is_antenna(typed: Str, antennas: [Antenna]) -> Bool {
  is_name(typed) and antennas.any(antenna => appearance(antenna.name) == appearance(typed))
}

// Whether the entry has these two names, in either order, however they're typed.
spec fn joins(entry: Measurement, a: Str, b: Str) -> Bool {
  (first, second) = (appearance(entry.between[0]), appearance(entry.between[1]))
  (first == appearance(a) and second == appearance(b))
    or (first == appearance(b) and second == appearance(a))
}

// The same, for names that are spelled exactly as the entry has them.
spec fn is_for(entry: Measurement, a: Str, b: Str) -> Bool {
  (entry.between[0] == a and entry.between[1] == b)
    or (entry.between[0] == b and entry.between[1] == a)
}

// Whether two lists differ only in which of each entry's names comes first.
spec fn is_same_but_for_turns(a: [Measurement], b: [Measurement]) -> Bool {
  a.size == b.size and every at, entry in a {
    is_for(b[at], entry.between[0], entry.between[1])
      and identical(entry.isolation_db, b[at].isolation_db)
  }
}

// Whether `measured` has each written entry once, ready for `measured_db` to search.
spec fn is_normalized_copy(
  measured: [Measurement],
  written: [Measurement],
  antennas: [Antenna],
) -> Bool {
  is_permutation(measured, written.map(entry => normalized(entry, antennas)))
    and is_searchable(measured)
}

spec fn is_searchable(measured: [Measurement]) -> Bool {
  measured.all(entry => entry.between[0] < entry.between[1]) and every i in 0..measured.size {
    every j in 0..i { measured[j].pair() < measured[i].pair() }
  }
}

spec fn normalized(entry: Measurement, antennas: [Antenna]) -> Measurement {
  (a, b) = (respelled(entry.between[0], antennas), respelled(entry.between[1], antennas))
  Measurement { ..entry, between: if a < b { [a, b] } else { [b, a] } }
}

spec fn respelled(typed: Text, antennas: [Antenna]) -> Text {
  at = antennas.find_where(antenna => appearance(antenna.name) == appearance(typed))
    else return typed
  antennas[at].name
}
