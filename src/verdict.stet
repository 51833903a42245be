// Judges what each receiver hears against its limit, and works out what would cure one that fails.
import ./estimate { Carrier, Reception }
import ./mixer
import ./site { Dbm, InvalidSite, LossDb, Receiver, Site }
import ./total { Total }

pub data Verdict {
  receiver: Receiver,
  limit_dbm: Dbm,
  total: Total,
  more_filter_db: Int? = 0,    // This is none if no filter would help.
  outages: List<Outage> = [],  // If it fails, there's one for each transmitter in its products.
}

// What a receiver would be left with if this transmitter were off.
pub data Outage { transmitter: Text, total: Total }

pub fn Verdict.passes(self) -> Bool { @total.is_within(@limit_dbm) }

// Returns a verdict for each receiver, in order of name.
pub fn of(mast: Site) -> List<Verdict> {
  // The estimate can take minutes, so a missing limit is refused first.
  for listener in estimate.all_listeners(mast.antennas) { _ = limit_of(listener.receiver, mast) }

  found = estimate.of(mast)
  found.receptions.map(reception => judge(mast, found.carriers, reception))
}

fn limit_of(receiver: Receiver, mast: Site) -> Dbm {
  receiver.limit_dbm else mast.limit_dbm else fail InvalidSite {
    message: "receiver \"{receiver.name}\" needs a limit_dbm, of its own or at the top of the site",
  }
}

fn judge(mast: Site, carriers: [Carrier], reception: Reception) -> Verdict {
  receiver = reception.listener.receiver
  limit_dbm = limit_of(receiver, mast)
  heard = total.of_listed(reception.predictions)
  if heard.is_within(limit_dbm) { return Verdict { receiver, limit_dbm, total: heard } }

  Verdict {
    receiver,
    limit_dbm,
    total: heard,
    more_filter_db: least_cure_db(carriers, reception, limit_dbm),
    outages: outages_of(carriers, reception),
  }
}

fn outages_of(carriers: [Carrier], reception: Reception) -> List<Outage> {
  var outages = List<Outage>()
  for signal, left in total.without_each(reception.predictions, carriers.size) {
    if left.count < reception.predictions.size {
      outages.push(Outage { transmitter: carriers[signal].transmitter.name, total: left })
    }
  }

  outages
}

// How much more filter a failing receiver needs. More never raises its total, so this bisects.
fn least_cure_db(carriers: [Carrier], reception: Reception, limit_dbm: Dbm) -> Int? {
  shapes_db = reception.predictions.map(listed => mixer.shape_db(listed.product))
  var too_little = 0, enough = room_db(reception.listener.receiver.rejection_db)
  if not is_cured_by(enough, reception, shapes_db, carriers, limit_dbm) { return none }
  while enough - too_little > 1 {
    middle = (too_little + enough) / 2
    if is_cured_by(middle, reception, shapes_db, carriers, limit_dbm) {
      enough = middle
    } else {
      too_little = middle
    }
  }

  enough
}

fn is_cured_by(
  more_db: Int,
  reception: Reception,
  shapes_db: [F64],
  carriers: [Carrier],
  limit_dbm: Dbm,
) -> Bool {
  rejection_db = typed_sum(reception.listener.receiver.rejection_db, more_db)
  levels_dbm = estimate.levels_behind(rejection_db, reception, shapes_db, carriers)
  total.of(levels_dbm).is_within(limit_dbm)
}

// The most whole dB that could be added to this figure, and leave it a LossDb.
fn room_db(rejection_db: LossDb) -> Int {
  (1000.0 - rejection_db.ceil()).to_int() else panic("a loss is finite")
}

// Adds in decimal, as the engineer will. In binary, 10.01 + 6 is less than 16.01, and that's enough
// to fail a receiver that would be exactly at its limit.
fn typed_sum(rejection_db: LossDb, more_db: Int) -> LossDb {
  fraction = rejection_db.without_exponent().cut('.').1 else "0"
  "{rejection_db.floor() + F64(more_db)}.{fraction}".to_float() else panic("it's a number")
}
