// The lemmas behind the claims in reruns.stet.
part of estimate

proof fn carriers_follow(
  before: Site,
  was: Reception,
  after: Site,
  now: Reception,
  carriers: [Carrier],
) {
  require is_right(was, before, carriers), is_right(now, after, carriers)
  require is_same_but_for_receivers(before, after), is_duplexer_raised(was.listener, now.listener)

  claim every at, carrier in carriers {
    now.carriers_dbm[at] <= was.carriers_dbm[at]
      and (carrier.antenna == was.listener.antenna or now.carriers_dbm[at] == was.carriers_dbm[at])
  } by {
    (listener, raised) = (was.listener, now.listener)
    if carrier.antenna == listener.antenna {
      more_loss_leaves_less(
        carrier.transmitter.power_dbm, listener.receiver.rejection_db,
        listener.receiver.duplexer_db, raised.receiver.duplexer_db,
      )
    }
  }
}

proof fn more_loss_leaves_less(dbm: Dbm, filter: LossDb, low: LossDb, high: LossDb) {
  require low <= high

  claim dbm - filter - high <= dbm - filter - low
}

proof fn coefficients_are_within_order(terms: [products.Term]) {
  claim every term in terms { term.coefficient.abs() <= products.order_of(terms) }
}

// The levels that are worked out from the old incident levels are the ones that a rerun gives.
proof fn levels_come_true(
  rerun: Rerun,
  was: Reception,
  carriers: [Carrier],
  carriers_dbm: [mixer.CarrierDbm],
  levels: [mixer.Level],
) {
  require is_rerun(rerun, was, carriers, rerun.now.listener.receiver.rejection_db)
  require carriers_dbm.size == carriers.size, levels.size == was.predictions.size
  require every at, carrier in carriers {
    carrier_dbm_of(was.incidents[at], carrier, rerun.now.listener) returns _
      and carrier_dbm_of(was.incidents[at], carrier, rerun.now.listener) == carriers_dbm[at]
  }

  require every at, listed in was.predictions {
    mixer.is_level_of(
      levels[at],
      listed.product,
      carriers_dbm,
      was.listener.receiver.intercept_or_default(),
    )
  }

  claim has_levels(rerun.now, was, levels.map(level => level.dbm))

  Rerun { before, after, now } = rerun
  receiver = was.listener.receiver
  frequencies: List<Hertz> = carriers.map(carrier => carrier.transmitter.frequency_hz)
  same_products(
    was.predictions, now.predictions, frequencies, before.max_order, receiver,
    now.listener.receiver,
  )
  prove every at, carrier in carriers { carriers_dbm[at] == now.carriers_dbm[at] } by {
    carrier_comes_true(
      before,
      was.listener,
      after,
      now.listener,
      carrier,
      was.incidents[at],
      now.incidents[at],
      now.carriers_dbm[at],
    )
  }

  prove every at, listed in was.predictions {
    every again in now.predictions {
      if again.product == listed.product { again.level.dbm == levels[at].dbm }
    }
  } by {
    if again.product == listed.product {
      level_comes_true(
        listed.product,
        receiver.intercept_or_default(),
        carriers_dbm,
        levels[at],
        now.carriers_dbm,
        again.level,
      )
    }
  }
}

proof fn level_comes_true(
  product: Product,
  intercept_dbm: Dbm,
  these: [mixer.CarrierDbm],
  foretold: mixer.Level,
  those: [mixer.CarrierDbm],
  heard: mixer.Level,
) {
  require products.order_of(product.terms) <= 1000
  require these.size == those.size, every at, dbm in these { dbm == those[at] }
  require mixer.is_level_of(foretold, product, these, intercept_dbm)
  require mixer.is_level_of(heard, product, those, intercept_dbm)

  claim foretold.dbm == heard.dbm

  mixer.follows_its_carriers(product, intercept_dbm, these, foretold, those, heard)
  mixer.follows_its_carriers(product, intercept_dbm, those, heard, these, foretold)
}

proof fn carrier_comes_true(
  before: Site,
  was: Listener,
  after: Site,
  now: Listener,
  carrier: Carrier,
  incident: Incident,
  again: Incident,
  dbm: F64,
) {
  require is_same_but_for_receivers(before, after), was.antenna == now.antenna
  require is_incident(incident, before, carrier, was), is_incident(again, after, carrier, now)
  require arrives_at(dbm, again, carrier, now)

  claim if carrier_dbm_of(incident, carrier, now) returns foretold { foretold == dbm }

  if carrier.antenna != now.antenna {
    hertz = carrier.transmitter.frequency_hz
    prove identical(
      coupling.on(before, before.antennas[carrier.antenna], before.antennas[was.antenna], hertz),
      coupling.on(after, after.antennas[carrier.antenna], after.antennas[now.antenna], hertz),
    )
  }
}

proof fn same_products(
  these: [Prediction],
  those: [Prediction],
  frequencies: [Hertz],
  max_order: Int,
  was: Receiver,
  now: Receiver,
) {
  require has_right_products(these, frequencies, max_order, was)
  require has_right_products(those, frequencies, max_order, now)
  require was.low_hz == now.low_hz, was.high_hz == now.high_hz

  claim is_permutation(products_of(these), products_of(those))

  same_members(products_of(these), products_of(those))
}

proof fn same_members(a: [Product], b: [Product]) {
  require a.all_distinct(product => product), b.all_distinct(product => product)
  require a.all(product => b.has(product)), b.all(product => a.has(product))

  claim is_permutation(a, b)

  if a.last() is some(last) and b.find(last) is some(at) {
    same_members(a[..a.size - 1], b.without(at))
  }
}
