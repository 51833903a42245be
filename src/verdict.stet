// Judges what each receiver hears against its limit, and works out what would cure one that fails.
import ./estimate { Carrier, Listener, Reception, Rerun, is_rerun, is_right }
import ./mixer
import ./products
import ./site { InvalidSite, LimitDbm, LossDb, Receiver, Site }
import ./total { Total, is_total_of, levels_of, levels_without }

part proofs/verdict

pub data Verdict {
  receiver: Receiver,
  limit_dbm: LimitDbm,
  total: Total,
  rests_on_near_field: Bool,
  rests_on_default_intercept: Bool,
  more_filter_db: Int? = 0,    // This is none if no filter would help.
  outages: List<Outage> = [],  // If it fails, there's one for each transmitter in its products.
}

// What a receiver would be left with if this transmitter were off.
pub data Outage { transmitter: Text, total: Total }

pub fn Verdict.passes(self) -> Bool { @total.is_within(@limit_dbm) }

// Returns a verdict for each receiver, in order of name.
pub fn of(mast: Site) -> List<Verdict> {
  claim succeeds == all_have_limits(estimate.listeners_on(mast.antennas), mast)
  claim if succeeds and estimate.of(mast) returns found {
    result.size == found.receptions.size and every at, reception in found.receptions {
      is_verdict_on(result[at], reception, mast, found.carriers)
        and (result[at].passes()
          or result[at].more_filter_db
            == least_cure_db(found.carriers, reception, result[at].limit_dbm))
    }
  }

  // The harm, stated without the total: a pass that hides a product above the limit.
  claim if succeeds and estimate.of(mast) returns found {
    every at, judged in result {
      if judged.passes() {
        every listed in found.receptions[at].predictions { listed.level.dbm <= judged.limit_dbm }
      }
    }
  }

  // The estimate can take minutes, so a missing limit is refused first.
  check_limits(mast)

  found = estimate.of(mast)

  // So `judge` can't fail.
  proof limits_are_kept(estimate.listeners_on(mast.antennas), found.receptions, mast)

  judge_all(mast, found.carriers, found.receptions)
}

// This is apart from `of` only to keep that function's proof quick.
fn judge_all(mast: Site, carriers: [Carrier], receptions: [Reception]) -> List<Verdict> {
  proved require every reception in receptions { is_right(reception, mast, carriers) }

  claim succeeds == all_have_limits(receptions.map(each => each.listener), mast)
  claim if succeeds {
    result.size == receptions.size
      and every at, reception in receptions { is_verdict_on(result[at], reception, mast, carriers) }
  }

  receptions.map(reception => judge(mast, carriers, reception))
}

fn check_limits(mast: Site) {
  claim succeeds == all_have_limits(estimate.listeners_on(mast.antennas), mast)

  for listener in estimate.all_listeners(mast.antennas) { _ = limit_of(listener.receiver, mast) }
}

fn limit_of(receiver: Receiver, mast: Site) -> LimitDbm {
  claim succeeds == has_limit(receiver, mast)

  receiver.limit_dbm else mast.limit_dbm else fail InvalidSite {
    message: "receiver \"{receiver.name}\" needs a limit_dbm, of its own or at the top of the site",
  }
}

fn judge(mast: Site, carriers: [Carrier], reception: Reception) -> Verdict {
  proved require is_right(reception, mast, carriers)

  claim succeeds == has_limit(reception.listener.receiver, mast)
  claim if succeeds { is_verdict_on(result, reception, mast, carriers) }
  claim if succeeds and not result.passes() {
    result.more_filter_db == least_cure_db(carriers, reception, result.limit_dbm)
  }

  claim if succeeds {
    every listed in reception.predictions { listed.level.dbm <= result.total.dbm }
  }

  receiver = reception.listener.receiver
  limit_dbm = limit_of(receiver, mast)
  heard = total.of_listed(reception.predictions)
  judged = Verdict {
    receiver,
    limit_dbm,
    total: heard,
    rests_on_near_field: reception.predictions.any(
      listed => listed.product.terms.any(term => reception.incidents[term.signal].is_near_field)
    ),
    rests_on_default_intercept: receiver.intercept_dbm is none
      and reception.predictions.any(listed => listed.product.order > 1),
  }

  if judged.passes() { return judged }

  Verdict {
    ..judged,
    more_filter_db: least_cure_db(carriers, reception, limit_dbm),
    outages: outages_of(carriers, reception),
  }
}

fn outages_of(carriers: [Carrier], reception: Reception) -> List<Outage> {
  proved require estimate.is_strongest_first(reception.predictions)
  proved require every listed in reception.predictions {
    listed.level.dbm.is_finite() and products.is_canonical(listed.product.terms, carriers.size)
  }

  claim are_outages_of(result, reception, carriers)

  var outages = List<Outage>()
  for signal, left in total.without_each(reception.predictions, carriers.size) {
    prove (left.count < reception.predictions.size) == takes_part(signal, reception)
    if left.count < reception.predictions.size {
      outages.push(Outage { transmitter: carriers[signal].transmitter.name, total: left })
    }
  }

  outages
}

// How much more filter a failing receiver needs. More never raises its total, so this bisects.
fn least_cure_db(carriers: [Carrier], reception: Reception, limit_dbm: LimitDbm) -> Int? {
  claim is_cure(result, reception, carriers, limit_dbm)

  shapes_db = reception.predictions.map(listed => mixer.shape_db(listed.product))
  var too_little = 0, enough = room_db(reception.listener.receiver.rejection_db)
  if not is_cured_by(enough, reception, shapes_db, carriers, limit_dbm) { return none }
  while enough - too_little > 1 {
    invariant reruns_as(true, enough, reception, carriers, limit_dbm)
    invariant too_little == 0
      or (too_little < enough and reruns_as(false, too_little, reception, carriers, limit_dbm))

    middle = (too_little + enough) / 2
    if is_cured_by(middle, reception, shapes_db, carriers, limit_dbm) {
      enough = middle
    } else {
      too_little = middle
    }
  }

  proof bracket_is_cure(too_little, enough, reception, carriers, limit_dbm)
  enough
}

fn is_cured_by(
  more_db: Int,
  reception: Reception,
  shapes_db: [F64],
  carriers: [Carrier],
  limit_dbm: LimitDbm,
) -> Bool {
  proved require estimate.are_shapes_of(shapes_db, reception.predictions)

  claim reruns_as(result, more_db, reception, carriers, limit_dbm)

  rejection_db = typed_sum(reception.listener.receiver.rejection_db, more_db)
  levels_dbm = estimate.levels_behind(rejection_db, reception, shapes_db, carriers)
  foretold = total.of(levels_dbm)
  prove every rerun: Rerun {
    every heard: Total {
      if is_rerun(rerun, reception, carriers, rejection_db)
          and is_total_of(heard, levels_of(rerun.now.predictions)) {
        heard.dbm == foretold.dbm
      }
    }
  } by {
    total.totals_agree(rerun.now, reception, levels_dbm, foretold, heard)
  }

  foretold.is_within(limit_dbm)
}

// The most whole dB that could be added to this figure, and leave it a LossDb.
fn room_db(rejection_db: LossDb) -> Int {
  1000 - (rejection_db.ceil().to_int(0, 1000) else panic("it's a LossDb"))
}

// Adds in decimal, as the engineer will. In binary, 10.01 + 6 is less than 16.01, and that's enough
// to fail a receiver that would be exactly at its limit.
fn typed_sum(rejection_db: LossDb, more_db: Int) -> LossDb {
  fraction = rejection_db.without_exponent().cut('.').1 else "0"
  "{rejection_db.floor() + F64(more_db)}.{fraction}".to_float() else panic("it's a number")
}

// The rest of this file defines the words that the claims use.

spec fn has_limit(receiver: Receiver, mast: Site) -> Bool {
  receiver.limit_dbm is not none or mast.limit_dbm is not none
}

spec fn all_have_limits(listeners: [Listener], mast: Site) -> Bool {
  listeners.all(each => has_limit(each.receiver, mast))
}

pub spec fn is_verdict_on(
  judged: Verdict,
  reception: Reception,
  mast: Site,
  carriers: [Carrier],
) -> Bool {
  receiver = reception.listener.receiver
  identical(judged.receiver, receiver)
    and (if receiver.limit_dbm is none { mast.limit_dbm } else { receiver.limit_dbm })
      == judged.limit_dbm
    and is_total_of(judged.total, levels_of(reception.predictions))
    and judged.passes() == not (judged.total.dbm > judged.limit_dbm)
    and has_right_notes(judged, reception)
    and if judged.passes() {
      judged.more_filter_db == 0 and judged.outages.is_empty()
    } else {
      are_outages_of(judged.outages, reception, carriers)
    }
}

spec fn has_right_notes(judged: Verdict, reception: Reception) -> Bool {
  has_near_carrier = any signal, incident in reception.incidents {
    incident.is_near_field and takes_part(signal, reception)
  }

  has_mix = any listed in reception.predictions { products.order_of(listed.product.terms) > 1 }
  judged.rests_on_near_field == has_near_carrier
    and judged.rests_on_default_intercept
      == (has_mix and reception.listener.receiver.intercept_dbm is none)
}

// Whether a failing receiver passes with this much more filter, and fails with 1 dB less. If
// there's no figure, it has to fail with all that its `rejection_db` has room for.
spec fn is_cure(more_db: Int?, was: Reception, carriers: [Carrier], limit_dbm: LimitDbm) -> Bool {
  opaque
  used_db = was.listener.receiver.rejection_db.ceil().to_int(0, 1000) else return false
  db = more_db else return reruns_as(false, 1000 - used_db, was, carriers, limit_dbm)
  0 <= db <= 1000 - used_db
    and reruns_as(true, db, was, carriers, limit_dbm)
    and (db <= 1 or reruns_as(false, db - 1, was, carriers, limit_dbm))
}

// Whether the receiver gets this verdict once the site gives it this much more filter.
spec fn reruns_as(
  passes: Bool,
  more_db: Int,
  was: Reception,
  carriers: [Carrier],
  limit_dbm: LimitDbm,
) -> Bool {
  opaque
  if not (typed_sum(was.listener.receiver.rejection_db, more_db) returns _) { return false }
  rejection_db = typed_sum(was.listener.receiver.rejection_db, more_db)
  every rerun: Rerun {
    every heard: Total {
      if is_rerun(rerun, was, carriers, rejection_db)
          and is_total_of(heard, levels_of(rerun.now.predictions)) {
        (heard.dbm <= limit_dbm) == passes
      }
    }
  }
}

// Whether these are for just the transmitters in the products, each with the total of the rest.
spec fn are_outages_of(outages: [Outage], reception: Reception, carriers: [Carrier]) -> Bool {
  signals = range_list(0, carriers.size).filter(signal => takes_part(signal, reception))
  outages.size == signals.size and every at, signal in signals {
    carriers.get(signal) is some(carrier)
      and outages[at].transmitter == carrier.transmitter.name
      and is_total_of(outages[at].total, levels_without(reception.predictions, signal))
  }
}

spec fn takes_part(signal: Int, reception: Reception) -> Bool {
  reception.predictions.any(listed => listed.product.terms.any(term => term.signal == signal))
}
