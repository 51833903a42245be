// The lemmas behind `duplexer_does_no_harm`.
part of estimate

proof fn carriers_follow(
  before: Site,
  was: Reception,
  after: Site,
  now: Reception,
  carriers: [Carrier],
) {
  require is_right(was, before, carriers), is_right(now, after, carriers)
  require is_same_but_for_receivers(before, after), is_duplexer_raised(was.listener, now.listener)

  claim every at, carrier in carriers {
    now.carriers_dbm[at] <= was.carriers_dbm[at]
      and (carrier.antenna == was.listener.antenna or now.carriers_dbm[at] == was.carriers_dbm[at])
  } by {
    (listener, raised) = (was.listener, now.listener)
    if carrier.antenna == listener.antenna {
      more_loss_leaves_less(
        carrier.transmitter.power_dbm, listener.receiver.rejection_db,
        listener.receiver.duplexer_db, raised.receiver.duplexer_db,
      )
    }
  }
}

proof fn more_loss_leaves_less(dbm: Dbm, filter: LossDb, low: LossDb, high: LossDb) {
  require low <= high

  claim dbm - filter - high <= dbm - filter - low
}

proof fn coefficients_are_within_order(terms: [products.Term]) {
  claim every term in terms { term.coefficient.abs() <= products.order_of(terms) }
}
