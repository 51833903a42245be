// Puts the pieces together: what each receiver on a site hears. What it would hear if the site
// were changed is in reruns.stet.
import ./coupling
import ./mixer
import ./products { Hertz, MaxOrder, Product, is_exact, is_wanted }
import ./site { Antenna, Dbm, LossDb, Receiver, Site, Transmitter }

part reruns, proofs/estimate, proofs/reruns

// A transmitter, and the position of its antenna in the site's list.
pub data Carrier { transmitter: Transmitter, antenna: Size }

pub data Prediction { product: Product, level: mixer.Level }

// A receiver, and the position of its antenna in the site's list.
pub data Listener { receiver: Receiver, antenna: Size }

// A carrier as it reaches a receiver's antenna, before the duplexer and the filter.
pub data Incident { dbm: F64, is_near_field: Bool }

pub data Reception {
  listener: Listener,
  incidents: List<Incident>,             // There's one for each carrier.
  carriers_dbm: List<mixer.CarrierDbm>,  // Each carrier's level at this receiver's mixer.
  predictions: List<Prediction>,         // The strongest is first.
}

// A term's signal is a position in `carriers`.
pub data Estimate { carriers: List<Carrier>, receptions: List<Reception> }

// Everything is put in an order of its own, so that the file's order doesn't show.
pub fn of(mast: Site) -> Estimate {
  // No transmitter or receiver is left out, repeated, or moved to another antenna.
  claim is_permutation(result.carriers, carriers_on(mast.antennas))
  claim is_permutation(result.receptions.map(each => each.listener), listeners_on(mast.antennas))

  claim every reception in result.receptions { is_right(reception, mast, result.carriers) }

  // The harms, stated without the formulas: a product that's stronger than a transmitter in it, and
  // a null that hides more of a carrier than its depth.
  claim every reception in result.receptions { gains_no_power(reception, result.carriers) }
  claim every reception in result.receptions {
    every at, carrier in result.carriers {
      is_within_null_depths(reception.carriers_dbm[at], mast.antennas, carrier, reception.listener)
    }
  }

  carriers = all_carriers(mast.antennas)
  receptions = all_listeners(mast.antennas).map(listener => receive(mast, carriers, listener))
  Estimate { carriers, receptions }
}

fn all_carriers(antennas: [Antenna]) -> List<Carrier> {
  claim is_permutation(result, carriers_on(antennas))
  claim result.sorted((a, b) => a.transmitter.frequency_hz < b.transmitter.frequency_hz)

  var carriers = List<Carrier>()
  for at, antenna in antennas {
    invariant identical(carriers, carriers_on(antennas[..at]))

    carriers += antenna.transmitters.map(transmitter => Carrier { transmitter, antenna: at })
  }

  carriers.sort_by(carrier => (carrier.transmitter.frequency_hz, carrier.transmitter.name[..]))
  carriers
}

pub fn all_listeners(antennas: [Antenna]) -> List<Listener> {
  claim is_permutation(result, listeners_on(antennas))

  var listeners = List<Listener>()
  for at, antenna in antennas {
    invariant identical(listeners, listeners_on(antennas[..at]))

    listeners += antenna.receivers.map(receiver => Listener { receiver, antenna: at })
  }

  listeners.sort_by(listener => listener.receiver.name[..])
  listeners
}

fn receive(mast: Site, carriers: [Carrier], listener: Listener) -> Reception {
  claim identical(result.listener, listener)
  claim is_right(result, mast, carriers) and gains_no_power(result, carriers)
  claim every at, carrier in carriers {
    is_within_null_depths(result.carriers_dbm[at], mast.antennas, carrier, listener)
  }

  frequencies: List<Hertz> = carriers.map(carrier => carrier.transmitter.frequency_hz)
  incidents = carriers.map(carrier => incident_of(mast, carrier, listener))
  carriers_dbm = carriers_dbm_of(incidents, carriers, listener)
  prove every at, carrier in carriers {
    is_incident(incidents[at], mast, carrier, listener)
      and arrives_at(carriers_dbm[at], incidents[at], carrier, listener)
      and carriers_dbm[at] <= carrier.transmitter.power_dbm
      and is_within_null_depths(carriers_dbm[at], mast.antennas, carrier, listener)
  } by {
    carrier_arrives(mast, carrier, listener, incidents[at], carriers_dbm[at])
  }

  predictions = predict(frequencies, carriers_dbm, mast.max_order, listener.receiver)
  Reception { listener, incidents, carriers_dbm, predictions }
}

// If they share an antenna, there's no path between them.
fn incident_of(mast: Site, carrier: Carrier, listener: Listener) -> Incident {
  (from, to) = (mast.antennas[carrier.antenna], mast.antennas[listener.antenna])
  power_dbm = carrier.transmitter.power_dbm
  if carrier.antenna == listener.antenna {
    return Incident { dbm: power_dbm, is_near_field: false }
  }

  path = coupling.on(mast, from, to, carrier.transmitter.frequency_hz)
  Incident { dbm: power_dbm - path.loss_db, is_near_field: path.is_near_field }
}

fn carriers_dbm_of(
  incidents: [Incident],
  carriers: [Carrier],
  listener: Listener,
) -> List<mixer.CarrierDbm> {
  List.filled_by(carriers.size, at => carrier_dbm_of(incidents[at], carriers[at], listener))
}

// The carrier's level at the receiver's mixer, after the duplexer and the filter.
fn carrier_dbm_of(incident: Incident, carrier: Carrier, listener: Listener) -> mixer.CarrierDbm {
  receiver = listener.receiver
  if receiver.low_hz <= carrier.transmitter.frequency_hz <= receiver.high_hz { return incident.dbm }

  filtered = incident.dbm - receiver.rejection_db
  if carrier.antenna == listener.antenna { filtered - receiver.duplexer_db } else { filtered }
}

// Returns one receiver's list, as it's printed. `carriers_dbm` has a level for each frequency.
fn predict(
  frequencies: [Hertz],
  carriers_dbm: [mixer.CarrierDbm],
  max_order: MaxOrder,
  receiver: Receiver,
) -> List<Prediction> {
  require frequencies.is_sorted()

  claim has_right_products(result, frequencies, max_order, receiver)
  claim every listed in result {
    mixer.is_level_of(listed.level, listed.product, carriers_dbm, receiver.intercept_or_default())
  }

  claim every listed in result { listed.level.dbm.is_finite() }
  claim is_strongest_first(result)

  found = products.in_band(frequencies, max_order, receiver.low_hz, receiver.high_hz)
  intercept_dbm = receiver.intercept_or_default()
  var predictions = found.map(product => Prediction {
    product,
    level: mixer.level(product, carriers_dbm, intercept_dbm),
  })

  predictions.sort_by(
    listed => (-listed.level.dbm, listed.product.order, listed.product.frequency_hz)
  )
  proof reordering_repeats_nothing(predictions, found)
  predictions
}

// The rest of this file defines the words that the claims use.

pub spec fn carriers_on(antennas: [Antenna]) -> [Carrier] {
  last = antennas.last() else return []
  at = antennas.size - 1
  carriers_on(antennas[..at])
    + last.transmitters.map(transmitter => Carrier { transmitter, antenna: at })
}

pub spec fn listeners_on(antennas: [Antenna]) -> [Listener] {
  last = antennas.last() else return []
  at = antennas.size - 1
  listeners_on(antennas[..at]) + last.receivers.map(receiver => Listener { receiver, antenna: at })
}

// Whether this is what its receiver should be told, given the site's carriers.
pub spec fn is_right(reception: Reception, mast: Site, carriers: [Carrier]) -> Bool {
  Reception { listener, incidents, carriers_dbm, predictions } = reception
  frequencies: List<Hertz> = carriers.map(carrier => carrier.transmitter.frequency_hz)
  has_right_products(predictions, frequencies, mast.max_order, listener.receiver)
    and is_strongest_first(predictions)
    and incidents.size == carriers.size
    and every at, carrier in carriers { is_incident(incidents[at], mast, carrier, listener) }
    and carriers_dbm.size == carriers.size
    and every at, carrier in carriers {
      arrives_at(carriers_dbm[at], incidents[at], carrier, listener)
    }
    and every listed in predictions {
      listed.level.dbm.is_finite()
        and mixer.is_level_of(
          listed.level,
          listed.product,
          carriers_dbm,
          listener.receiver.intercept_or_default(),
        )
    }
}

// Whether these are just the products that belong in the receiver's list, once each.
pub spec fn has_right_products(
  predictions: [Prediction],
  frequencies: [Hertz],
  max_order: Int,
  receiver: Receiver,
) -> Bool {
  found = products_of(predictions)
  (count, low, high) = (frequencies.size, receiver.low_hz, receiver.high_hz)
  every product in found {
    is_exact(product, frequencies)
      and is_wanted(product.terms, frequencies, count, max_order, low, high)
  }
    and products.has_no_repeats(found)
    and every terms: List<products.Term> {
      if is_wanted(terms, frequencies, count, max_order, low, high) { products.lists(found, terms) }
    }
}

pub spec fn products_of(predictions: [Prediction]) -> [Product] {
  predictions.map(listed => listed.product)
}

// Products of the same level go by order, and then by frequency.
pub spec fn is_strongest_first(predictions: [Prediction]) -> Bool {
  every i in 0..predictions.size {
    every j in 0..i { may_precede(predictions[j], predictions[i]) }
  }
}

spec fn may_precede(a: Prediction, b: Prediction) -> Bool {
  if a.level.dbm != b.level.dbm { return a.level.dbm > b.level.dbm }
  if a.product.order != b.product.order { return a.product.order < b.product.order }
  a.product.frequency_hz <= b.product.frequency_hz
}

// Whether this is the carrier's power less its path's capped loss, marked as that path is. One from
// the receiver's own antenna has no path.
spec fn is_incident(incident: Incident, mast: Site, carrier: Carrier, listener: Listener) -> Bool {
  from = mast.antennas.get(carrier.antenna) else return false
  to = mast.antennas.get(listener.antenna) else return false
  sent = carrier.transmitter
  if carrier.antenna == listener.antenna {
    return identical(incident.dbm, sent.power_dbm) and not incident.is_near_field
  }

  path = coupling.on(mast, from, to, sent.frequency_hz)
  identical(incident.dbm, sent.power_dbm - path.loss_db)
    and incident.is_near_field == path.is_near_field
}

// Whether `dbm` is what's left of the incident carrier at the mixer. Outside the passband it loses
// the filter's figure, and the duplexer's too if it's from the receiver's own antenna.
spec fn arrives_at(dbm: F64, incident: Incident, carrier: Carrier, listener: Listener) -> Bool {
  (hertz, receiver) = (carrier.transmitter.frequency_hz, listener.receiver)
  is_outside = hertz < receiver.low_hz or hertz > receiver.high_hz
  is_own = carrier.antenna == listener.antenna
  filter_db = if is_outside { receiver.rejection_db } else { 0.0 }
  duplexer_db = if is_outside and is_own { receiver.duplexer_db } else { 0.0 }
  dbm == incident.dbm - filter_db - duplexer_db
}

pub spec fn gains_no_power(reception: Reception, carriers: [Carrier]) -> Bool {
  every listed in reception.predictions {
    every term in listed.product.terms {
      carriers.get(term.signal) is some(carrier)
        and listed.level.dbm <= carrier.transmitter.power_dbm
    }
  }
}

// Whether a carrier that arrives at `dbm` has lost no more than its filter and the depth of any
// null on its path. One from the receiver's own antenna has no path.
pub spec fn is_within_null_depths(
  dbm: F64,
  antennas: [Antenna],
  carrier: Carrier,
  listener: Listener,
) -> Bool {
  from = antennas.get(carrier.antenna) else return false
  to = antennas.get(listener.antenna) else return false
  if carrier.antenna == listener.antenna { return true }
  (power_dbm, rejection_db) = (carrier.transmitter.power_dbm, listener.receiver.rejection_db)
  (not coupling.crosses_null(from, to) or dbm >= power_dbm - from.null_depth_db - rejection_db)
    and (not coupling.crosses_null(to, from) or dbm >= power_dbm - to.null_depth_db - rejection_db)
}
