// The lemmas behind `file_order_is_lost`. Names are unique, so each list has just one sorted order.
part of site

spec fn has_unique_names(antenna: Antenna) -> Bool {
  antenna.transmitters.all_distinct(each => each.name)
    and antenna.receivers.all_distinct(each => each.name)
}

proof fn same_antennas_agree(a: [Antenna], moved: [Antenna], b: [Antenna]) {
  require is_permutation(a, moved), moved.size == b.size, is_valid(in_order(a))
  require every at, antenna in moved { is_same_antenna(antenna, b[at]) }

  claim identical(in_order(a), in_order(b))

  sorted_within = moved.map(antenna => antenna.in_order())
  each_has_unique_names(in_order(a))
  prove every at, antenna in moved { identical(antenna.in_order(), b[at].in_order()) } by {
    same_antenna_agrees(antenna, b[at])
  }

  prove identical(sorted_within, b.map(antenna => antenna.in_order()))
  antennas_have_one_order(in_order(a), in_order(b))
}

proof fn same_antenna_agrees(a: Antenna, b: Antenna) {
  require is_same_antenna(a, b), has_unique_names(a.in_order())

  claim identical(a.in_order(), b.in_order())

  prove a.transmitters.all_distinct(each => each.name) by {
    permutation_distinct(a.transmitters, a.in_order().transmitters, each => each.name)
  }

  prove a.receivers.all_distinct(each => each.name) by {
    permutation_distinct(a.receivers, a.in_order().receivers, each => each.name)
  }

  permutation_sorted(
    b.in_order().transmitters,
    a.in_order().transmitters,
    (x, y) => x.name < y.name,
  )
  permutation_sorted(b.in_order().receivers, a.in_order().receivers, (x, y) => x.name < y.name)
}

proof fn each_has_unique_names(antennas: [Antenna]) {
  require are_unique(antennas.flat_map(antenna => antenna.transmitters.map(each => each.name)))
  require are_unique(antennas.flat_map(antenna => antenna.receivers.map(each => each.name)))

  claim every antenna in antennas { has_unique_names(antenna) }

  if antennas.size > 0 { each_has_unique_names(antennas[..antennas.size - 1]) }
}

proof fn antennas_have_one_order(a: [Antenna], b: [Antenna]) {
  require is_permutation(a, b), are_unique(a.map(antenna => antenna.name))
  require a.sorted((x, y) => x.name < y.name), b.sorted((x, y) => x.name < y.name)

  claim identical(a, b)
}
