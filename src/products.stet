// Finds the mixing products that land in a band. All of its arithmetic is in whole hertz.

part proofs/products

// The radio spectrum ends at 3 THz. These two ranges keep every sum far inside an Int.
pub type Hertz = Int where 1 <= it <= 3_000_000_000_000
pub type MaxOrder = Int where 1 <= it <= 1000

// One signal's part in a product. `signal` is a position in the list of frequencies.
pub data Term { signal: Int, coefficient: Int }

pub data Product { terms: List<Term>, order: Int, frequency_hz: Int }

// Returns each product of `frequencies`, up to `max_order`, that's from `low` to `high`. The band
// is above zero, so it never has both a product and its negation, which are the same signal.
pub fn in_band(
  frequencies: [Hertz],
  max_order: MaxOrder,
  low: Hertz,
  high: Hertz,
) -> List<Product> {
  require frequencies.is_sorted()

  claim every product in result {
    is_exact(product, frequencies)
      and is_wanted(product.terms, frequencies, frequencies.size, max_order, low, high)
  }

  claim has_no_repeats(result)
  claim every terms: List<Term> {
    if is_wanted(terms, frequencies, frequencies.size, max_order, low, high) {
      lists(result, terms)
    }
  }

  // The search can take minutes to find that there's nothing.
  if not is_in_reach(frequencies, max_order, low, high) { return [] }
  search(frequencies, frequencies.size, max_order, low, high)
}

// Returns the products of the first `count` signals. It chooses a product's last term, and then
// looks among the earlier signals for the rest, in the band that this term would shift into place.
// So each product is reached in just one way.
fn search(frequencies: [Hertz], count: Int, max_order: Int, low: Int, high: Int) -> List<Product> {
  proved require 0 <= count <= frequencies.size, max_order >= 0, frequencies.is_sorted()

  claim every product in result {
    is_exact(product, frequencies)
      and is_wanted(product.terms, frequencies, count, max_order, low, high)
  }

  claim has_no_repeats(result)
  claim every terms: List<Term> {
    if is_wanted(terms, frequencies, count, max_order, low, high) { lists(result, terms) }
  }

  var found = List<Product>()
  if low <= 0 <= high { found.push(Product { terms: [], order: 0, frequency_hz: 0 }) }
  if max_order == 0 { return found }

  (first, end) = last_signals(frequencies, count, max_order, low, high)
  for signal in first..end {
    invariant every terms: List<Term> {
      if is_wanted(terms, frequencies, count, max_order, low, high)
          and comes_before(terms, signal, -max_order) {
        lists(found, terms)
      }
    }

    for coefficient in -max_order..max_order + 1 {
      invariant every product in found {
        is_exact(product, frequencies)
          and is_wanted(product.terms, frequencies, count, max_order, low, high)
      }

      invariant has_no_repeats(found)
      invariant every product in found { comes_before(product.terms, signal, coefficient) }
      invariant every terms: List<Term> {
        if is_wanted(terms, frequencies, count, max_order, low, high)
            and comes_before(terms, signal, coefficient) {
          lists(found, terms)
        }
      }

      if coefficient == 0 { continue }
      shift = coefficient * frequencies[signal]
      rests = search(frequencies, signal, max_order - coefficient.abs(), low - shift, high - shift)
      found += rests.map(rest => Product {
        terms: rest.terms + [Term { signal, coefficient }],
        order: rest.order + coefficient.abs(),
        frequency_hz: rest.frequency_hz + shift,
      })
    }
  }

  found
}

// Returns the range of signals that a product in the band could end with.
fn last_signals(
  frequencies: [Hertz],
  count: Int,
  max_order: Int,
  low: Int,
  high: Int,
) -> (Int, Int) {
  proved require 0 <= count <= frequencies.size, max_order >= 1, frequencies.is_sorted()

  claim 0 <= result.0 and result.1 <= count
  claim every terms: List<Term> {
    if is_wanted(terms, frequencies, count, max_order, low, high) and terms.last() is some(last) {
      result.0 <= last.signal < result.1
    }
  }

  // No product is further from zero than the last harmonic of its highest signal.
  nearest = max(low, -high)
  first = frequencies[..count].partition_point(frequency => max_order * frequency < nearest)
  prove every terms: List<Term> {
    if is_wanted(terms, frequencies, count, max_order, low, high) and terms.last() is some(last) {
      nearest <= max_order * frequencies[last.signal]
    }
  } by {
    if terms.last() is some(last) {
      within_spread(terms, frequencies, last.signal + 1, 0, frequencies[last.signal])
    }
  }

  if max_order > 1 { return (first, count) }

  // A lone signal has no other to bring it back from beyond the band.
  furthest = max(high, -low)
  (first, frequencies[..count].partition_point(frequency => frequency <= furthest))
}

// Whether a product could land in the band, if the signals were anywhere from the lowest of these
// frequencies to the highest.
fn is_in_reach(frequencies: [Hertz], max_order: MaxOrder, low: Hertz, high: Hertz) -> Bool {
  proved require frequencies.is_sorted()

  claim every terms: List<Term> {
    if is_wanted(terms, frequencies, frequencies.size, max_order, low, high) { result }
  } by {
    if is_wanted(terms, frequencies, frequencies.size, max_order, low, high)
        and frequencies.size > 0 {
      (bottom, top) = (frequencies[0], frequencies[frequencies.size - 1])
      within_spread(terms, frequencies, frequencies.size, bottom, top)
      top_two_orders_suffice(added_in(terms), order_of(terms), max_order, bottom, top, low, high)
    }
  }

  lowest = frequencies.first() else return false
  highest = frequencies[frequencies.size - 1]

  // Adding one more signal and taking one off only widens the reach, so two orders cover the rest.
  order_reaches(max_order, lowest, highest, low, high)
    or order_reaches(max_order - 1, lowest, highest, low, high)
}

// The same, for the products of just this order.
fn order_reaches(order: Int, lowest: Hertz, highest: Hertz, low: Hertz, high: Hertz) -> Bool {
  for added in 0..order + 1 {
    taken = order - added
    if added * lowest - taken * highest <= high and low <= added * highest - taken * lowest {
      return true
    }
  }

  false
}

// The rest of this file defines the words that the claims use.

// Each signal appears at most once, in rising order, and never with a coefficient of zero. So a set
// of signals and coefficients has exactly one such list.
pub spec fn is_canonical(terms: [Term], count: Int) -> Bool {
  last = terms.last() else return true
  0 <= last.signal < count
    and last.coefficient != 0
    and is_canonical(terms[..terms.size - 1], last.signal)
}

pub spec fn order_of(terms: [Term]) -> Int { terms.sum(term => term.coefficient.abs()) }

pub spec fn frequency_of(terms: [Term], frequencies: [Hertz]) -> Int {
  terms.sum(term => term.coefficient * (frequencies.get(term.signal) else 0))
}

// Whether these terms belong in the list for a band.
pub spec fn is_wanted(
  terms: [Term],
  frequencies: [Hertz],
  count: Int,
  max_order: Int,
  low: Int,
  high: Int,
) -> Bool {
  is_canonical(terms, count)
    and order_of(terms) <= max_order
    and low <= frequency_of(terms, frequencies) <= high
}

pub spec fn is_exact(product: Product, frequencies: [Hertz]) -> Bool {
  product.order == order_of(product.terms)
    and product.frequency_hz == frequency_of(product.terms, frequencies)
}

pub spec fn has_no_repeats(found: [Product]) -> Bool {
  every i in 0..found.size {
    every j in 0..i { found[i].terms != found[j].terms }
  }
}

pub spec fn lists(found: [Product], terms: [Term]) -> Bool {
  any product in found { product.terms == terms }
}

// Whether the search reaches these terms before it tries this signal and coefficient.
spec fn comes_before(terms: [Term], signal: Int, coefficient: Int) -> Bool {
  last = terms.last() else return true
  last.signal < signal or (last.signal == signal and last.coefficient < coefficient)
}
