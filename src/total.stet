// Adds up the powers of a receiver's products.
import ./estimate { Prediction, is_strongest_first }
import ./products { is_canonical }

part proofs/total

// With no products there's no power, which is minus infinity in dBm.
pub type TotalDbm = F64 where not it.is_nan()

pub data Total { count: Int, dbm: TotalDbm }

pub fn Total.is_within(self, limit_dbm: F64) -> Bool { @dbm <= limit_dbm }

pub fn of(levels_dbm: [F64]) -> Total {
  proved require every dbm in levels_dbm { dbm.is_finite() }

  claim is_total_of(result, levels_dbm)
  claim every dbm in levels_dbm { dbm <= result.dbm }

  strongest_dbm = levels_dbm.max() else return Total { count: 0, dbm: -F64.infinity() }
  from_shares(levels_dbm.size, levels_dbm.sum(dbm => share(dbm, strongest_dbm)), strongest_dbm)
}

pub fn of_listed(predictions: [Prediction]) -> Total {
  proved require every listed in predictions { listed.level.dbm.is_finite() }

  claim is_total_of(result, levels_of(predictions))
  claim every listed in predictions { listed.level.dbm <= result.dbm }

  of(predictions.map(listed => listed.level.dbm))
}

// For each of the site's signals, the total of the products that it takes no part in. Adding those
// up afresh for every signal would be slow, so this takes its own shares off the whole.
pub fn without_each(predictions: [Prediction], signal_count: Size) -> List<Total> {
  proved require is_strongest_first(predictions)
  proved require every listed in predictions {
    listed.level.dbm.is_finite() and is_canonical(listed.product.terms, signal_count)
  }

  claim result.size == signal_count
  claim every signal, left in result { is_total_of(left, levels_without(predictions, signal)) }

  strongest = predictions.first() else return List.filled(signal_count, of([]))
  var shares: i128 = 0
  var own_counts = List.filled(signal_count, 0), own_shares = List.filled(signal_count, i128(0))
  for at, listed in predictions {
    invariant shares == shares_of(levels_of(predictions[..at]), strongest.level.dbm)
    invariant every signal in 0..signal_count {
      at - own_counts[signal] == levels_without(predictions[..at], signal).size
        and shares - own_shares[signal]
          == shares_of(levels_without(predictions[..at], signal), strongest.level.dbm)
    }

    part = share(listed.level.dbm, strongest.level.dbm)
    shares += part
    spec counts_before = own_counts
    spec shares_before = own_shares
    proof signals_differ(listed.product.terms, signal_count)
    for done, term in listed.product.terms {
      invariant every signal in 0..signal_count {
        if listed.product.terms[..done].any(each => each.signal == signal) {
          own_counts[signal] == counts_before[signal] + 1
            and own_shares[signal] == shares_before[signal] + part
        } else {
          own_counts[signal] == counts_before[signal]
            and own_shares[signal] == shares_before[signal]
        }
      }

      own_counts[term.signal] += 1
      own_shares[term.signal] += part
    }
  }

  List.filled_by(signal_count, signal => if involves(strongest, signal) {
    // What's left has another strongest product, and so other shares.
    of(predictions.filter_map(listed => if involves(listed, signal) {
      none
    } else {
      listed.level.dbm
    }))
  } else {
    count = predictions.size - own_counts[signal]
    left = from_shares(count, shares - own_shares[signal], strongest.level.dbm)
    proof strongest_remains(predictions, signal, left)
    left
  })
}

fn involves(listed: Prediction, signal: Int) -> Bool {
  listed.product.terms.any(term => term.signal == signal)
}

// A power is counted in 2^-62 parts of the strongest product's. In milliwatts, the weakest levels
// would all be 0. And whole numbers add exactly, so their order can't change a total.
const whole_share = 1 << 62

fn share(dbm: F64, strongest_dbm: F64) -> i128 {
  claim result == share_of(dbm, strongest_dbm)

  if dbm == strongest_dbm { return whole_share }
  (10.0.pow((dbm - strongest_dbm) / 10.0) * F64(whole_share)).round().to_int()
    else panic("no level is above the strongest")
}

fn from_shares(count: Int, shares: i128, strongest_dbm: F64) -> Total {
  claim result.count == count and identical(result.dbm, sum_dbm(count, shares, strongest_dbm))
  claim if strongest_dbm.is_finite() { strongest_dbm <= result.dbm }

  if count == 1 { return Total { count, dbm: strongest_dbm } }
  dbm = strongest_dbm + 10.0 * (F64(shares) / F64(whole_share)).log10()

  // However weak the others are, rounding mustn't lose them. If the strongest is exactly at a
  // limit, they put the total over it.
  Total { count, dbm: max(dbm, strongest_dbm.nextafter(F64.infinity())) }
}

// The rest of this file defines the words that the claims use.

// Whether `found` counts each of these levels once, and adds their powers.
pub spec fn is_total_of(found: Total, levels_dbm: [F64]) -> Bool {
  if levels_dbm.is_empty() { return found.count == 0 and found.dbm == -F64.infinity() }
  found.count == levels_dbm.size and any top in levels_dbm {
    levels_dbm.all(dbm => dbm <= top)
      and found.dbm == sum_dbm(levels_dbm.size, shares_of(levels_dbm, top), top)
  }
}

spec fn sum_dbm(count: Int, shares: Int, top: F64) -> F64 {
  if count == 1 { return top }
  max(
    top + 10.0 * (F64(i128.of(shares) else 0) / F64(whole_share)).log10(),
    top.nextafter(F64.infinity()),
  )
}

spec fn shares_of(levels_dbm: [F64], top: F64) -> Int { levels_dbm.sum(dbm => share_of(dbm, top)) }

spec fn share_of(dbm: F64, top: F64) -> Int {
  if dbm == top { return whole_share }
  (10.0.pow((dbm - top) / 10.0) * F64(whole_share)).round().to_int() else 0
}

pub spec fn levels_of(predictions: [Prediction]) -> [F64] {
  predictions.map(listed => listed.level.dbm)
}

// The levels of the products that this signal takes no part in.
pub spec fn levels_without(predictions: [Prediction], signal: Int) -> [F64] {
  levels_of(predictions.filter(listed => listed.product.terms.all(term => term.signal != signal)))
}
