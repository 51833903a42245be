// The lemmas behind `receive` and `predict`.
part of estimate

proof fn carrier_arrives(
  mast: Site,
  carrier: Carrier,
  listener: Listener,
  incident: Incident,
  dbm: mixer.CarrierDbm,
) {
  require carrier.antenna < mast.antennas.size, listener.antenna < mast.antennas.size
  require identical(incident, incident_of(mast, carrier, listener))
  require identical(dbm, carrier_dbm_of(incident, carrier, listener))

  claim is_incident(incident, mast, carrier, listener)
  claim arrives_at(dbm, incident, carrier, listener)
  claim dbm <= carrier.transmitter.power_dbm
  claim is_within_null_depths(dbm, mast.antennas, carrier, listener)

  (sent, receiver) = (carrier.transmitter, listener.receiver)
  (from, to) = (mast.antennas[carrier.antenna], mast.antennas[listener.antenna])
  if carrier.antenna != listener.antenna {
    path_db = coupling.on(mast, from, to, sent.frequency_hz).loss_db
    loss_leaves_no_more(sent.power_dbm, path_db, receiver.rejection_db)
    less_loss_leaves_more(sent.power_dbm, path_db, from.null_depth_db, receiver.rejection_db)
    less_loss_leaves_more(sent.power_dbm, path_db, to.null_depth_db, receiver.rejection_db)
  } else {
    loss_leaves_no_more(sent.power_dbm, receiver.rejection_db, receiver.duplexer_db)
  }
}

proof fn loss_leaves_no_more(dbm: Dbm, first: coupling.Loss, second: LossDb) {
  claim dbm - first <= dbm and dbm - first - second <= dbm
}

// Rounding keeps two results in order.
proof fn less_loss_leaves_more(dbm: Dbm, path: F64, depth: LossDb, filter: LossDb) {
  claim if 0.0 <= path <= depth {
    dbm - path >= dbm - depth - filter and dbm - path - filter >= dbm - depth - filter
  }
}

proof fn reordering_repeats_nothing(predictions: [Prediction], found: [Product]) {
  require is_permutation(products_of(predictions), found), products.has_no_repeats(found)

  claim products.has_no_repeats(products_of(predictions))
}
