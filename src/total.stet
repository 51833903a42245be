// Adds up the powers of a receiver's products.
import ./estimate { Prediction }

// With no products there's no power, which is minus infinity in dBm.
pub data Total { count: Int, dbm: F64 }

pub fn Total.is_within(self, limit_dbm: F64) -> Bool { @dbm <= limit_dbm }

pub fn of(levels_dbm: [F64]) -> Total {
  strongest_dbm = levels_dbm.max() else return Total { count: 0, dbm: -F64.infinity() }
  from_shares(levels_dbm.size, levels_dbm.sum(dbm => share(dbm, strongest_dbm)), strongest_dbm)
}

pub fn of_listed(predictions: [Prediction]) -> Total {
  of(predictions.map(listed => listed.level.dbm))
}

// For each of the site's signals, the total of the products that it takes no part in. Adding those
// up afresh for every signal would be slow, so this takes its own shares off the whole.
pub fn without_each(predictions: [Prediction], signal_count: Size) -> List<Total> {
  strongest = predictions.first() else return List.filled(signal_count, of([]))
  var shares: i128 = 0
  var own_counts = List.filled(signal_count, 0), own_shares = List.filled(signal_count, i128(0))
  for listed in predictions {
    part = share(listed.level.dbm, strongest.level.dbm)
    shares += part
    for term in listed.product.terms {
      own_counts[term.signal] += 1
      own_shares[term.signal] += part
    }
  }

  List.filled_by(signal_count, signal => if involves(strongest, signal) {
    // What's left has another strongest product, and so other shares.
    of(predictions.filter_map(listed => if involves(listed, signal) {
      none
    } else {
      listed.level.dbm
    }))
  } else {
    count = predictions.size - own_counts[signal]
    from_shares(count, shares - own_shares[signal], strongest.level.dbm)
  })
}

fn involves(listed: Prediction, signal: Int) -> Bool {
  listed.product.terms.any(term => term.signal == signal)
}

// A power is counted in 2^-62 parts of the strongest product's. In milliwatts, the weakest levels
// would all be 0. And whole numbers add exactly, so their order can't change a total.
const whole_share = F64(1 << 62)

fn share(dbm: F64, strongest_dbm: F64) -> i128 {
  (10.0.pow((dbm - strongest_dbm) / 10.0) * whole_share).round().to_int()
    else panic("no level is above the strongest")
}

fn from_shares(count: Int, shares: i128, strongest_dbm: F64) -> Total {
  if count == 1 { return Total { count, dbm: strongest_dbm } }
  dbm = strongest_dbm + 10.0 * (F64(shares) / whole_share).log10()

  // However weak the others are, rounding mustn't lose them. If the strongest is exactly at a
  // limit, they put the total over it.
  Total { count, dbm: max(dbm, strongest_dbm.nextafter(F64.infinity())) }
}
