// Judges what each receiver hears against its limit.
import ./estimate { Reception }
import ./site { Dbm, InvalidSite, Receiver, Site }
import ./total { Total }

pub data Verdict { receiver: Receiver, limit_dbm: Dbm, total: Total }

pub fn Verdict.passes(self) -> Bool { @total.is_within(@limit_dbm) }

// Returns a verdict for each receiver, in order of name.
pub fn of(mast: Site) -> List<Verdict> {
  // The estimate can take minutes, so a missing limit is refused first.
  for listener in estimate.all_listeners(mast.antennas) { _ = limit_of(listener.receiver, mast) }

  found = estimate.of(mast)
  found.receptions.map(reception => judge(mast, reception))
}

fn limit_of(receiver: Receiver, mast: Site) -> Dbm {
  receiver.limit_dbm else mast.limit_dbm else fail InvalidSite {
    message: "receiver \"{receiver.name}\" needs a limit_dbm, of its own or at the top of the site",
  }
}

fn judge(mast: Site, reception: Reception) -> Verdict {
  receiver = reception.listener.receiver
  Verdict {
    receiver,
    limit_dbm: limit_of(receiver, mast),
    total: total.of(reception.predictions.map(listed => listed.level.dbm)),
  }
}
