// Puts the pieces together: what each receiver on a site hears.
import ./coupling
import ./mixer
import ./products { Hertz, MaxOrder, Product, is_exact, is_wanted }
import ./site { Antenna, Receiver, Site, Transmitter }

// A transmitter, and the position of its antenna in the site's list.
pub data Carrier { transmitter: Transmitter, antenna: Size }

pub data Prediction { product: Product, level: mixer.Level }

pub data Reception {
  receiver: Receiver,
  antenna: Size,
  predictions: List<Prediction>,  // The strongest is first.
}

// A term's signal is a position in `carriers`.
pub data Estimate { carriers: List<Carrier>, receptions: List<Reception> }

// Everything is put in an order of its own, so that the file's order doesn't show.
pub fn of(mast: Site) -> Estimate {
  var carriers = List<Carrier>()
  for at, antenna in mast.antennas {
    for transmitter in antenna.transmitters { carriers.push(Carrier { transmitter, antenna: at }) }
  }

  carriers.sort_by(carrier => (carrier.transmitter.frequency_hz, carrier.transmitter.name[..]))
  frequencies = carriers.map(carrier => carrier.transmitter.frequency_hz)

  var receptions = List<Reception>()
  for at, antenna in mast.antennas {
    for receiver in antenna.receivers {
      levels = carriers.map(carrier => input_dbm(mast, carrier, at, receiver))
      predictions = predict(frequencies, levels, mast.max_order, receiver)
      receptions.push(Reception { receiver, antenna: at, predictions })
    }
  }

  receptions.sort_by(reception => reception.receiver.name[..])
  Estimate { carriers, receptions }
}

// The carrier's level at the mixer of a receiver on this antenna. If they share the antenna, only
// the receiver's filter is between them.
fn input_dbm(mast: Site, carrier: Carrier, antenna: Size, receiver: Receiver) -> mixer.CarrierDbm {
  frequency = carrier.transmitter.frequency_hz
  path_db = if carrier.antenna == antenna {
    0.0
  } else {
    coupling.between(mast.antennas[carrier.antenna], mast.antennas[antenna], frequency).loss_db
  }

  filter_db = if receiver.low_hz <= frequency <= receiver.high_hz {
    0.0
  } else {
    receiver.rejection_db
  }

  carrier.transmitter.power_dbm - path_db - filter_db
}

// Whether these are just the products that belong in the receiver's list, once each.
pub spec fn has_right_products(
  predictions: [Prediction],
  frequencies: [Hertz],
  max_order: Int,
  receiver: Receiver,
) -> Bool {
  (count, low, high) = (frequencies.size, receiver.low_hz, receiver.high_hz)
  every listed in predictions {
    is_exact(listed.product, frequencies)
      and listed.product.order <= max_order
      and low <= listed.product.frequency_hz <= high
      and products.is_canonical(listed.product.terms, count)
  }
    and every i in 0..predictions.size {
      every j in 0..i { predictions[i].product.terms != predictions[j].product.terms }
    }
    and every terms: List<products.Term> {
      if is_wanted(terms, frequencies, count, max_order, low, high) {
        any listed in predictions { listed.product.terms == terms }
      }
    }
}

// Products of the same level go by order, and then by frequency.
pub spec fn is_strongest_first(predictions: [Prediction]) -> Bool {
  every i in 0..predictions.size {
    every j in 0..i { may_precede(predictions[j], predictions[i]) }
  }
}

spec fn may_precede(a: Prediction, b: Prediction) -> Bool {
  if a.level.dbm != b.level.dbm { return a.level.dbm > b.level.dbm }
  if a.product.order != b.product.order { return a.product.order < b.product.order }
  a.product.frequency_hz <= b.product.frequency_hz
}

// Returns one receiver's list, as it's printed. `carriers_dbm` has a level for each frequency.
fn predict(
  frequencies: [Hertz],
  carriers_dbm: [mixer.CarrierDbm],
  max_order: MaxOrder,
  receiver: Receiver,
) -> List<Prediction> {
  require frequencies.is_sorted()

  claim has_right_products(result, frequencies, max_order, receiver)
  claim every listed in result {
    mixer.is_level_of(listed.level, listed.product, carriers_dbm, receiver.intercept_dbm)
  }

  claim every listed in result { listed.level.dbm.is_finite() }
  claim is_strongest_first(result)

  found = products.in_band(frequencies, max_order, receiver.low_hz, receiver.high_hz)
  var predictions = found.map(product => Prediction {
    product,
    level: mixer.level(product, carriers_dbm, receiver.intercept_dbm),
  })

  predictions.sort_by(
    listed => (-listed.level.dbm, listed.product.order, listed.product.frequency_hz)
  )
  predictions
}
