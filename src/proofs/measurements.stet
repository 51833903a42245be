// The lemmas behind `measurements_are_found`, and the measurements' share of `file_order_is_lost`.
// No pair is listed twice, so the list has just one sorted order.
part of site

proof fn same_measurements_agree(
  a: [Measurement],
  relisted: [Measurement],
  b: [Measurement],
  antennas: [Antenna],
) {
  require is_permutation(a, relisted), is_same_but_for_turns(relisted, b)
  require are_good_pairs(a, antennas)

  claim are_good_pairs(b, antennas)
  claim is_permutation(
    a.map(entry => normalized(entry, antennas)),
    b.map(entry => normalized(entry, antennas)),
  )

  permutation_all_pairs(relisted, a, (x, y) => not joins(x, y.between[0], y.between[1]))
  prove are_good_pairs(relisted, antennas)
  prove identical(
    relisted.map(entry => normalized(entry, antennas)),
    b.map(entry => normalized(entry, antennas)),
  )
}

proof fn normalized_copy_is_unique(a: [Measurement], b: [Measurement]) {
  require is_permutation(a, b), is_searchable(a), is_searchable(b)

  claim identical(a, b)

  permutation_sorted(a, b, (x, y) => x.pair() < y.pair())
}

proof fn normalizing_keeps_the_pair(entry: Measurement, antennas: [Antenna], a: Name, b: Name) {
  require are_unique(antennas.map(antenna => antenna.name)), names_two(entry, antennas)
  require any each in antennas { each.name == a }
  require any each in antennas { each.name == b }

  claim joins(entry, a, b) == is_for(normalized(entry, antennas), a, b)
}
