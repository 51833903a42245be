// The lemmas behind this module's claims.
part of estimate

proof fn carrier_arrives(
  antennas: [Antenna],
  carrier: Carrier,
  listener: Listener,
  incident: F64,
  dbm: mixer.CarrierDbm,
) {
  require carrier.antenna < antennas.size, listener.antenna < antennas.size
  require identical(incident, incident_dbm(antennas, carrier, listener))
  require identical(dbm, input_dbm(incident, carrier, listener))

  claim arrives_at(dbm, antennas, carrier, listener)
  claim dbm <= carrier.transmitter.power_dbm
  claim is_within_null_depths(dbm, antennas, carrier, listener)

  (frequency, receiver) = (carrier.transmitter.frequency_hz, listener.receiver)
  (from, to) = (antennas[carrier.antenna], antennas[listener.antenna])
  if carrier.antenna != listener.antenna {
    power_dbm = carrier.transmitter.power_dbm
    path_db = coupling.between(from, to, frequency).loss_db
    filter_db = if receiver.low_hz <= frequency <= receiver.high_hz {
      0.0
    } else {
      receiver.rejection_db
    }

    less_loss_leaves_more(power_dbm, path_db, from.null_depth_db, filter_db, receiver.rejection_db)
    less_loss_leaves_more(power_dbm, path_db, to.null_depth_db, filter_db, receiver.rejection_db)
  }
}

// Rounding keeps two results in order.
proof fn less_loss_leaves_more(dbm: Dbm, path: F64, depth: LossDb, filter: LossDb, most: LossDb) {
  claim if 0.0 <= path <= depth and filter <= most { dbm - path - filter >= dbm - depth - most }
}

proof fn carriers_follow(
  before: Site,
  was: Reception,
  after: Site,
  now: Reception,
  carriers: [Carrier],
) {
  require is_right(was, before, carriers), is_right(now, after, carriers)
  require is_same_but_for_receivers(before, after), is_duplexer_raised(was.listener, now.listener)

  claim every at, carrier in carriers {
    now.carriers_dbm[at] <= was.carriers_dbm[at]
      and (carrier.antenna == was.listener.antenna or now.carriers_dbm[at] == was.carriers_dbm[at])
  } by {
    (listener, raised) = (was.listener, now.listener)
    if carrier.antenna == listener.antenna {
      more_loss_leaves_less(
        carrier.transmitter.power_dbm, listener.receiver.rejection_db,
        listener.receiver.duplexer_db, raised.receiver.duplexer_db,
      )
    }
  }
}

proof fn more_loss_leaves_less(dbm: Dbm, filter: LossDb, low: LossDb, high: LossDb) {
  require low <= high

  claim dbm - filter - high <= dbm - filter - low
}

proof fn coefficients_are_within_order(terms: [products.Term]) {
  claim every term in terms { term.coefficient.abs() <= products.order_of(terms) }
}
