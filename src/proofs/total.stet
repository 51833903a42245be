// The lemmas behind this module's claims.
part of total

proof fn signals_differ(terms: [products.Term], count: Int) {
  require is_canonical(terms, count)

  claim every term in terms { 0 <= term.signal < count }
  claim every i in 0..terms.size {
    every j in 0..i { terms[j].signal < terms[i].signal }
  }

  if terms.last() is some(last) { signals_differ(terms[..terms.size - 1], last.signal) }
}

proof fn strongest_remains(predictions: [Prediction], signal: Int, left: Total) {
  require predictions.size > 0, is_strongest_first(predictions)
  require not involves(predictions[0], signal)
  require every listed in predictions { listed.level.dbm.is_finite() }

  spec top = predictions[0].level.dbm
  spec levels_dbm = levels_without(predictions, signal)
  claim if left.count == levels_dbm.size
      and left.dbm == sum_dbm(levels_dbm.size, shares_of(levels_dbm, top), top) {
    is_total_of(left, levels_dbm)
  }

  prove levels_dbm.size > 0 and identical(levels_dbm[0], top)
  prove every listed in predictions { listed.level.dbm <= top }
  prove levels_dbm.all(dbm => dbm <= top)
}

// Two lists that give the same products the same levels have the same total, whatever their order.
pub proof fn totals_agree(
  now: estimate.Reception,
  was: estimate.Reception,
  levels_dbm: [F64],
  foretold: Total,
  heard: Total,
) {
  require estimate.has_levels(now, was, levels_dbm)
  require is_total_of(foretold, levels_dbm), is_total_of(heard, levels_of(now.predictions))

  claim foretold.dbm == heard.dbm

  (these, those) = (estimate.products_of(was.predictions), estimate.products_of(now.predictions))
  heard_dbm = levels_of(now.predictions)
  prove every at, product in these { level_in(now.predictions, product) == levels_dbm[at] }
  prove every at, product in those { level_in(now.predictions, product) == heard_dbm[at] }

  prove every top in levels_dbm {
    every other in heard_dbm {
      if top == other and not sum_dbm(these.size, shares_of(levels_dbm, top), top).is_nan() {
        sum_dbm(these.size, shares_of(levels_dbm, top), top)
          == sum_dbm(these.size, shares_of(heard_dbm, other), other)
      }
    }
  } by {
    if top == other {
      shares_by_product(now.predictions, these, levels_dbm, top, top)
      shares_by_product(now.predictions, those, heard_dbm, other, top)

      // The two lists have the same products, so their shares have the same sum.
      permutation_sum(these, those, product => share_of(level_in(now.predictions, product), top))
      sums_agree(levels_dbm, top, other)
    }
  }
}

spec fn level_in(predictions: [Prediction], product: products.Product) -> F64 {
  predictions.first_where(listed => listed.product == product)?.level.dbm else 0.0
}

proof fn shares_by_product(
  predictions: [Prediction],
  found: [products.Product],
  levels_dbm: [F64],
  top: F64,
  other: F64,
) {
  require found.size == levels_dbm.size, top == other
  require every at, product in found { level_in(predictions, product) == levels_dbm[at] }

  claim shares_of(levels_dbm, top)
    == found.sum(product => share_of(level_in(predictions, product), other))

  if found.size > 0 {
    last = found.size - 1
    shares_by_product(predictions, found[..last], levels_dbm[..last], top, other)
    shares_agree(levels_dbm[last], level_in(predictions, found[last]), top, other)
  }
}

// Equal floats needn't be identical, since 0 has two signs.
proof fn shares_agree(a: F64, b: F64, top: F64, other: F64) {
  require a == b, top == other

  claim share_of(a, top) == share_of(b, other)

  prove if a != top { identical(a - top, b - other) }
}

proof fn sums_agree(levels_dbm: [F64], top: F64, other: F64) {
  require top == other

  spec shares = shares_of(levels_dbm, top)
  claim sum_dbm(levels_dbm.size, shares, top).is_nan()
    or sum_dbm(levels_dbm.size, shares, top) == sum_dbm(levels_dbm.size, shares, other)
}
