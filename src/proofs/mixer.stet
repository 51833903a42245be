// The lemmas behind `follows_its_carriers`: rounding keeps two results in order. They say "not
// above" so that they hold of a NaN too.
part of mixer

proof fn drive_follows(terms: [Term], these: [CarrierDbm], those: [CarrierDbm]) {
  require every term in terms { term.coefficient.abs() <= 1000 }
  require are_no_stronger(terms, these, those)

  claim not (drive_of(terms, these) > drive_of(terms, those))

  if terms.last() is some(last) {
    rest = terms[..terms.size - 1]
    drive_follows(rest, these, those)
    times = F64(last.coefficient.abs())
    (this, that) = (these.get(last.signal) else 0.0, those.get(last.signal) else 0.0)
    sum_keeps_order(drive_of(rest, these), drive_of(rest, those), times * this, times * that)
  }
}

proof fn sum_keeps_order(a: F64, b: F64, c: F64, d: F64) {
  require not (a > b), not (c > d)

  claim not (a + c > b + d)

  prove not (a + c > b + c)
}

proof fn shift_keeps_order(a: F64, b: F64, less: F64, more: F64) {
  require not (a > b)

  claim not (a - less + more > b - less + more)
}
