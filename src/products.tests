// A product as one coefficient for each signal, then its order and its frequency.
type Row = (List<Int>, Int, Int)

fn rows(frequencies: [Hertz], max_order: MaxOrder, low: Hertz, high: Hertz) -> List<Row> {
  var found = List<Row>()
  for product in in_band(frequencies, max_order, low, high) {
    var coefficients = List.filled(frequencies.size, 0)
    for term in product.terms { coefficients[term.signal] += term.coefficient }
    found.push((coefficients, product.order, product.frequency_hz))
  }

  found.sorted()
}

// Tries every coefficient on every signal, and keeps what the spec asks for.
fn model(frequencies: [Hertz], max_order: Int, low: Int, high: Int) -> List<Row> {
  choices = 2 * max_order + 1
  var found = List<Row>()
  for code in 0..choices.pow(frequencies.size) {
    var coefficients = List<Int>(), order = 0, total = 0
    for at, frequency in frequencies {
      coefficient = code / choices.pow(at) % choices - max_order
      coefficients.push(coefficient)
      order += coefficient.abs()
      total += coefficient * frequency
    }

    if order <= max_order and low <= total <= high { found.push((coefficients, order, total)) }
  }

  found.sorted()
}

// Small numbers make many products land on the same frequency, and on the band's edges.
type Small = Int where 1 <= it <= 30
type Few = List<Small> where it.size <= 4
type LowOrder = Int where 1 <= it <= 4

test "matches trying every coefficient" (few: Few, max_order: LowOrder, low: Small, width: Small) {
  var frequencies = List<Hertz>()
  for frequency in few.sorted() { frequencies.push(frequency) }
  high = low + width - 1
  expect rows(frequencies, max_order, low, high) == model(frequencies, max_order, low, high)
}

test "the third-order product of two carriers needs order 3" {
  carriers: List<Hertz> = [150_000_000, 151_000_000]
  expect rows(carriers, 3, 148_990_000, 149_010_000) == [([2, -1], 3, 149_000_000)]
  expect rows(carriers, 2, 148_990_000, 149_010_000).is_empty()
}

test "a band includes its edges, to the hertz" {
  carriers: List<Hertz> = [2_999_999_999_998, 2_999_999_999_999]
  top = 3_000_000_000_000
  expect rows(carriers, 3, top, top) == [([-1, 2], 3, top)]
  expect rows(carriers, 3, 1, 1) == [([-1, 1], 2, 1)]
  expect rows(carriers, 3, 2, top - 4).is_empty()
}

test "a band that's just in reach of the carriers gets its product" {
  carriers: List<Hertz> = [460_000_000, 462_000_000, 464_875_000]
  expect rows(carriers, 7, 14_625_000, 445_375_000)
    == [([-3, 0, 3], 6, 14_625_000), ([4, 0, -3], 7, 445_375_000)]
  expect not is_in_reach(carriers, 7, 14_625_001, 445_374_999)
  expect is_in_reach(carriers, 7, 14_625_000, 14_625_000)
  expect is_in_reach(carriers, 7, 445_375_000, 445_375_000)
}

test "two signals on one frequency each make their own products" {
  expect rows([7, 7], 2, 14, 14) == [([0, 2], 2, 14), ([1, 1], 2, 14), ([2, 0], 2, 14)]
}

test "the highest order works at the highest frequencies" {
  expect rows([2_999_999_999_999, 3_000_000_000_000], 1000, 500, 501) == [([-500, 500], 1000, 500)]
}

test "no signals make no products" { expect rows([], 9, 1, 1000).is_empty() }
