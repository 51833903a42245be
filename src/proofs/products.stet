// The lemmas behind `last_signals` and `is_in_reach`, which let the search skip work.
part of products

// How many signals a product adds, counting each as often as its coefficient says.
spec fn added_in(terms: [Term]) -> Int { terms.sum(term => max(term.coefficient, 0)) }

// A product's frequency is between those that it would have with its signals at the two extremes.
proof fn within_spread(terms: [Term], frequencies: [Hertz], count: Int, lowest: Int, highest: Int) {
  require 0 <= count <= frequencies.size, is_canonical(terms, count)
  require every at in 0..count { lowest <= frequencies[at] <= highest }

  spec added = added_in(terms)
  spec taken = order_of(terms) - added
  claim added >= 0 and taken >= 0
  claim added * lowest - taken * highest
    <= frequency_of(terms, frequencies)
    <= added * highest - taken * lowest
  claim if 0 <= lowest <= highest {
    frequency_of(terms, frequencies).abs() <= order_of(terms) * highest
  }

  if terms.last() is some(last) {
    within_spread(terms[..terms.size - 1], frequencies, last.signal, lowest, highest)
  }
}

// If a product of any order could reach the band, so could one of the two highest orders.
proof fn top_two_orders_suffice(
  added: Int,
  order: Int,
  max_order: MaxOrder,
  lowest: Hertz,
  highest: Hertz,
  low: Hertz,
  high: Hertz,
) {
  require 0 <= added <= order <= max_order, lowest <= highest
  require added * lowest - (order - added) * highest <= high
  require low <= added * highest - (order - added) * lowest

  claim order_reaches(max_order, lowest, highest, low, high)
    or order_reaches(max_order - 1, lowest, highest, low, high)

  decreases max_order - order

  if order + 2 <= max_order {
    top_two_orders_suffice(added + 1, order + 2, max_order, lowest, highest, low, high)
  }
}
