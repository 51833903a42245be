// Finds the mixing products that land in a band. All of its arithmetic is in whole hertz.

// The radio spectrum ends at 3 THz. These two ranges keep every sum far inside an Int.
pub type Hertz = Int where 1 <= it <= 3_000_000_000_000
pub type MaxOrder = Int where 1 <= it <= 1000

// One signal's part in a product. `signal` is a position in the list of frequencies.
pub data Term { signal: Int, coefficient: Int }

pub data Product { terms: List<Term>, order: Int, frequency_hz: Int }

// Returns each product of `frequencies`, up to `max_order`, that's from `low` to `high`. The band
// is above zero, so it never has both a product and its negation, which are the same signal.
pub fn in_band(
  frequencies: [Hertz],
  max_order: MaxOrder,
  low: Hertz,
  high: Hertz,
) -> List<Product> {
  require frequencies.is_sorted()

  search(frequencies, frequencies.size, max_order, low, high)
}

// Returns the products of the first `count` signals. It chooses a product's last term, and then
// looks among the earlier signals for the rest, in the band that this term would shift into place.
// So each product is reached in just one way.
fn search(frequencies: [Hertz], count: Int, max_order: Int, low: Int, high: Int) -> List<Product> {
  var found = List<Product>()
  if low <= 0 <= high { found.push(Product { terms: [], order: 0, frequency_hz: 0 }) }
  if count == 0 { return found }

  // No product is further from zero than the last harmonic of the highest signal.
  reach = max_order * frequencies[count - 1]
  if reach == 0 or low > reach or high < -reach { return found }

  for signal in 0..count {
    for coefficient in -max_order..max_order + 1 {
      if coefficient == 0 { continue }
      shift = coefficient * frequencies[signal]
      rests = search(frequencies, signal, max_order - coefficient.abs(), low - shift, high - shift)
      for rest in rests {
        found.push(Product {
          terms: rest.terms + [Term { signal, coefficient }],
          order: rest.order + coefficient.abs(),
          frequency_hz: rest.frequency_hz + shift,
        })
      }
    }
  }

  found
}
