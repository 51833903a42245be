// What a receiver would hear if the site were changed and run again: with another filter, a better
// duplexer, or other measurements.
part of estimate

// The levels that a reception's products would have if its receiver had this filter. Saturation
// and carriers in the passband make each one fall at its own rate, so they're worked out afresh.
// `shapes_db` has each product's shape, which no filter changes.
pub fn levels_behind(
  rejection_db: LossDb,
  reception: Reception,
  shapes_db: [F64],
  carriers: [Carrier],
) -> List<F64> {
  proved require are_shapes_of(shapes_db, reception.predictions)

  claim every dbm in result { dbm.is_finite() }
  claim every rerun: Rerun {
    if is_rerun(rerun, reception, carriers, rejection_db) {
      has_levels(rerun.now, reception, result)
    }
  }

  receiver = Receiver { ..reception.listener.receiver, rejection_db }
  listener = Listener { ..reception.listener, receiver }
  carriers_dbm = carriers_dbm_of(reception.incidents, carriers, listener)
  intercept_dbm = receiver.intercept_or_default()
  levels = List.filled_by(reception.predictions.size, at => {
    product = reception.predictions[at].product
    mixer.level_with_shape(product, shapes_db[at], carriers_dbm, intercept_dbm)
  })

  prove every rerun: Rerun {
    if is_rerun(rerun, reception, carriers, rejection_db) {
      has_levels(rerun.now, reception, levels.map(level => level.dbm))
    }
  } by {
    levels_come_true(rerun, reception, carriers, carriers_dbm, levels)
  }

  levels.map(level => level.dbm)
}

// Compares what a receiver is told, as `of` claims it, before and after its duplexer's figure is
// raised or left alone. The other receivers may change in any way.
pub proof fn duplexer_does_no_harm(
  before: Site,
  was: Reception,
  after: Site,
  now: Reception,
  carriers: [Carrier],
) {
  require is_right(was, before, carriers), is_right(now, after, carriers)
  require is_same_but_for_receivers(before, after), is_duplexer_raised(was.listener, now.listener)

  claim lists_all_of(now, was) and lists_all_of(was, now)
  claim every listed in was.predictions {
    every again in now.predictions {
      if again.product == listed.product {
        again.level.dbm <= listed.level.dbm
          and (has_own_carrier(listed.product, carriers, was.listener)
            or again.level.dbm == listed.level.dbm)
      }
    }
  } by {
    carriers_follow(before, was, after, now, carriers)
    if again.product == listed.product {
      (product, intercept_dbm) = (listed.product, was.listener.receiver.intercept_or_default())
      coefficients_are_within_order(product.terms)
      mixer.follows_its_carriers(
        product, intercept_dbm, was.carriers_dbm, listed.level, now.carriers_dbm, again.level,
      )
      mixer.follows_its_carriers(
        product, intercept_dbm, now.carriers_dbm, again.level, was.carriers_dbm, listed.level,
      )
    }
  }
}

// Whatever a site's measurements are changed to, each receiver lists the same products.
pub proof fn measurements_hide_nothing(before: Site, after: Site) {
  require identical(Site { ..before, measured: after.measured }, after)

  claim if of(before) returns was and of(after) returns now {
    identical(was.carriers, now.carriers)
      and was.receptions.size == now.receptions.size
      and every at, reception in was.receptions {
        identical(reception.listener, now.receptions[at].listener)
          and is_permutation(
            products_of(reception.predictions),
            products_of(now.receptions[at].predictions),
          )
      }
  }

  if of(before) returns was and of(after) returns now {
    frequencies: List<Hertz> = was.carriers.map(carrier => carrier.transmitter.frequency_hz)
    prove every at, reception in was.receptions {
      is_permutation(
        products_of(reception.predictions),
        products_of(now.receptions[at].predictions),
      )
    } by {
      receiver = reception.listener.receiver
      same_products(
        reception.predictions,
        now.receptions[at].predictions,
        frequencies,
        before.max_order,
        receiver,
        receiver,
      )
    }
  }
}

// The rest of this file defines the words that the claims use.

pub spec fn are_shapes_of(shapes_db: [F64], predictions: [Prediction]) -> Bool {
  shapes_db.size == predictions.size
    and every at, listed in predictions { mixer.is_shape_of(shapes_db[at], listed.product) }
}

spec fn is_same_but_for_receivers(a: Site, b: Site) -> Bool {
  a.max_order == b.max_order
    and identical(a.measured, b.measured)
    and a.antennas.size == b.antennas.size
    and every at, antenna in a.antennas {
      identical(Antenna { ..antenna, receivers: b.antennas[at].receivers }, b.antennas[at])
    }
}

// Whether `now` differs from `was` only in a duplexer's figure that's at least as high.
spec fn is_duplexer_raised(was: Listener, now: Listener) -> Bool {
  now.antenna == was.antenna
    and now.receiver.duplexer_db >= was.receiver.duplexer_db
    and identical(Receiver { ..was.receiver, duplexer_db: now.receiver.duplexer_db }, now.receiver)
}

// A site before and after its receivers are changed, and what one of them is told afterward.
pub spec data Rerun { before: Site, after: Site, now: Reception }

// Whether the receiver of `was` is given this filter, and both receptions are as `of` claims. The
// other receivers may change in any way.
pub spec fn is_rerun(
  rerun: Rerun,
  was: Reception,
  carriers: [Carrier],
  rejection_db: LossDb,
) -> Bool {
  is_right(was, rerun.before, carriers)
    and is_right(rerun.now, rerun.after, carriers)
    and is_same_but_for_receivers(rerun.before, rerun.after)
    and is_refiltered(was.listener, rerun.now.listener, rejection_db)
}

// Whether `now` differs from `was` only in having this filter.
spec fn is_refiltered(was: Listener, now: Listener, rejection_db: LossDb) -> Bool {
  identical(Listener { ..was, receiver: Receiver { ..was.receiver, rejection_db } }, now)
}

// Whether `now` has just the products of `was`, and gives them these levels.
pub spec fn has_levels(now: Reception, was: Reception, levels_dbm: [F64]) -> Bool {
  is_permutation(products_of(was.predictions), products_of(now.predictions))
    and levels_dbm.size == was.predictions.size
    and every at, listed in was.predictions {
      every again in now.predictions {
        if again.product == listed.product { again.level.dbm == levels_dbm[at] }
      }
    }
}

spec fn lists_all_of(reception: Reception, other: Reception) -> Bool {
  every wanted in other.predictions {
    any listed in reception.predictions { listed.product == wanted.product }
  }
}

spec fn has_own_carrier(product: Product, carriers: [Carrier], listener: Listener) -> Bool {
  any term in product.terms {
    carriers.get(term.signal) is some(carrier) and carrier.antenna == listener.antenna
  }
}
