// The lemmas behind `receive`.
part of estimate

proof fn carrier_arrives(
  mast: Site,
  carrier: Carrier,
  listener: Listener,
  incident: Incident,
  dbm: mixer.CarrierDbm,
) {
  require carrier.antenna < mast.antennas.size, listener.antenna < mast.antennas.size
  require identical(incident, incident_of(mast, carrier, listener))
  require identical(dbm, carrier_dbm_of(incident, carrier, listener))

  claim is_incident(incident, mast, carrier, listener)
  claim arrives_at(dbm, incident, carrier, listener)
  claim dbm <= carrier.transmitter.power_dbm
  claim is_within_null_depths(dbm, mast.antennas, carrier, listener)

  (frequency, receiver) = (carrier.transmitter.frequency_hz, listener.receiver)
  (from, to) = (mast.antennas[carrier.antenna], mast.antennas[listener.antenna])
  if carrier.antenna != listener.antenna {
    power_dbm = carrier.transmitter.power_dbm
    path_db = coupling.on(mast, from, to, frequency).loss_db
    filter_db = if receiver.low_hz <= frequency <= receiver.high_hz {
      0.0
    } else {
      receiver.rejection_db
    }

    loss_leaves_no_more(power_dbm, path_db, filter_db)
    less_loss_leaves_more(power_dbm, path_db, from.null_depth_db, filter_db, receiver.rejection_db)
    less_loss_leaves_more(power_dbm, path_db, to.null_depth_db, filter_db, receiver.rejection_db)
  } else {
    loss_leaves_no_more(carrier.transmitter.power_dbm, receiver.rejection_db, receiver.duplexer_db)
  }
}

proof fn loss_leaves_no_more(dbm: Dbm, first: coupling.Loss, second: LossDb) {
  claim dbm - first <= dbm and dbm - first - second <= dbm
}

// Rounding keeps two results in order.
proof fn less_loss_leaves_more(dbm: Dbm, path: F64, depth: LossDb, filter: LossDb, most: LossDb) {
  claim if 0.0 <= path <= depth and filter <= most { dbm - path - filter >= dbm - depth - most }
}
