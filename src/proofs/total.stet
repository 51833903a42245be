// The lemmas behind this module's claims.
part of total

proof fn signals_differ(terms: [products.Term], count: Int) {
  require is_canonical(terms, count)

  claim every term in terms { 0 <= term.signal < count }
  claim every i in 0..terms.size {
    every j in 0..i { terms[j].signal < terms[i].signal }
  }

  if terms.last() is some(last) { signals_differ(terms[..terms.size - 1], last.signal) }
}

proof fn strongest_remains(predictions: [Prediction], signal: Int, left: Total) {
  require predictions.size > 0, is_strongest_first(predictions)
  require not involves(predictions[0], signal)
  require every listed in predictions { listed.level.dbm.is_finite() }

  spec top = predictions[0].level.dbm
  spec levels_dbm = levels_without(predictions, signal)
  claim if left.count == levels_dbm.size
      and left.dbm == sum_dbm(levels_dbm.size, shares_of(levels_dbm, top), top) {
    is_total_of(left, levels_dbm)
  }

  prove levels_dbm.size > 0 and identical(levels_dbm[0], top)
  prove every listed in predictions { listed.level.dbm <= top }
  prove levels_dbm.all(dbm => dbm <= top)
}
