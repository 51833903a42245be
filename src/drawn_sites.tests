// These tests draw a site, change one thing in it, and compare the two answers.
import json
import random
import ./coupling
import ./estimate
import ./helpers { dipole_at }
import ./pattern { Pattern }
import ./report
import ./site { Antenna, Degrees, LossDb, Measurement, Receiver, Site, Transmitter }
import ./verdict

// Few frequencies and powers make ties, which is where the file's order could show through. Names
// are unique, but in no order and of both cases.
type Channel = Int where 10 <= it <= 14
type Small = Int where 0 <= it <= 2
type Prefix = a | b | upper_a

data Mount { prefix: Prefix, east: Small, tilt: Degrees, pattern: Pattern, depth: LossDb }

data Radio {
  prefix: Prefix,
  mount: Small,
  channel: Channel,
  power: Small,
  rejection: Small,
  duplexer: Small,
}

type Mounts = List<Mount> where 1 <= it.size <= 4
type Radios = List<Radio> where it.size <= 6
type Order = Int where 1 <= it <= 4

fn Prefix.with_number(self, number: Int) -> Text {
  if self == :upper_a { "A{number}" } else { "{@name}{number}" }
}

fn site_of(mounts: Mounts, radios: Radios, max_order: Order) -> Site {
  var antennas = List<Antenna>()
  for at, mount in mounts {
    antennas.push(Antenna {
      ..dipole_at(F64(mount.east), 0.0, F64(at)),
      name: mount.prefix.with_number(at),
      downtilt_deg: mount.tilt,
      pattern: mount.pattern,
      null_depth_db: mount.depth,
    })
  }

  for at, radio in radios {
    (name, hertz) = (radio.prefix.with_number(at), radio.channel * 10_000_000)
    antennas[radio.mount % mounts.size].transmitters.push(Transmitter {
      name,
      frequency_hz: hertz,
      power_dbm: F64(20 * radio.power),
    })

    antennas[at % 2 % mounts.size].receivers.push(Receiver {
      name,
      low_hz: hertz - 10_000_000,
      high_hz: hertz,
      rejection_db: F64(20 * radio.rejection),
      duplexer_db: F64(20 * radio.duplexer),
    })
  }

  Site { max_order, antennas }
}

fn report_from_file(mast: Site) -> Text { report.of(site.parse(json.encode(mast))) }

test "the order of the file doesn't change the report" (
  mounts: Mounts,
  radios: Radios,
  max_order: Order,
  seed: u32,
) {
  mast = site_of(mounts, radios, max_order)
  var shuffled = copy mast, rng = random.new(seed)
  rng.shuffle(edit shuffled.antennas)
  for edit antenna in shuffled.antennas {
    rng.shuffle(edit antenna.transmitters)
    rng.shuffle(edit antenna.receivers)
  }

  expect report_from_file(shuffled) == report_from_file(mast)
}

test "a duplexer weakens just its own antenna's carriers that are outside the passband" (
  mounts: Mounts,
  radios: Radios,
  max_order: Order,
  figure: LossDb,
) {
  mast = site_of(mounts, radios, max_order)
  if radios.is_empty() { return }

  var changed = copy mast
  receiver = mast.antennas[0].receivers[0]
  changed.antennas[0].receivers[0].duplexer_db = figure
  rise = figure - receiver.duplexer_db
  (before, after) = (estimate.of(mast), estimate.of(changed))
  expect after.carriers == before.carriers

  is_behind = before.carriers.map(
    carrier => carrier.antenna == 0
      and not (receiver.low_hz <= carrier.transmitter.frequency_hz <= receiver.high_hz)
  )

  for at, was in before.receptions {
    now = after.receptions[at]
    if was.listener.receiver.name != receiver.name {
      expect now == was
      continue
    }

    for signal, dbm in was.carriers_dbm {
      drop = if is_behind[signal] { rise } else { 0.0 }
      expect (dbm - drop - now.carriers_dbm[signal]).abs() <= 1e-9
    }

    expect now.predictions.size == was.predictions.size
    for listed in was.predictions {
      again = now.predictions.first_where(other => other.product == listed.product)
        else panic("the product is no longer listed")
      if rise >= 0.0 { expect again.level.dbm <= listed.level.dbm }
      if rise <= 0.0 { expect again.level.dbm >= listed.level.dbm }
      if not listed.product.terms.any(term => is_behind[term.signal]) { expect again == listed }
    }
  }
}

test "a measurement changes no other path, and no list's products" (
  mounts: Mounts,
  radios: Radios,
  max_order: Order,
  picks: (u8, u8),
  isolation_db: LossDb,
) {
  plain = site_of(mounts, radios, max_order)
  between = [picks.0, picks.1].map(pick => plain.antennas[Int(pick) % mounts.size].name)
  if between[0] == between[1] { return }  // A site like that is refused when it's read.

  written = Site { ..plain, measured: [Measurement { between, isolation_db }] }
  (before, after) = (site.parse(json.encode(plain)), site.parse(json.encode(written)))
  for from in after.antennas {
    for to in after.antennas.filter(other => other.name != from.name) {
      path = coupling.on(after, from, to, 150_000_000)
      if between.has(from.name) and between.has(to.name) {
        expect path.is_measured and path.uncapped_db == isolation_db
      } else {
        expect path == coupling.on(before, from, to, 150_000_000)
      }
    }
  }

  receptions = estimate.of(after).receptions
  for at, was in estimate.of(before).receptions {
    now = receptions[at].predictions
    expect now.size == was.predictions.size
    expect was.predictions.all(listed => now.any(again => again.product == listed.product))
  }
}

type Limit = Int where -200 <= it <= 0

// The verdict of the receiver that's at this position in order of name.
fn verdict_from_file(mast: Site, at: Int) -> verdict.Verdict {
  verdict.of(site.parse(json.encode(mast)))[at]
}

fn with_more_filter(take mast: Site, name: Str, more_db: F64) -> Site {
  for edit antenna in mast.antennas {
    for edit receiver in antenna.receivers {
      if receiver.name == name { receiver.rejection_db += more_db }
    }
  }

  mast
}

test "a receiver passes with its More filter figure, and fails with any less" (
  mounts: Mounts,
  radios: Radios,
  max_order: Order,
  limit: Limit,
  less: u8,
) {
  // Each receiver moves off its own transmitter's frequency, which no filter would help with.
  var mast = Site { ..site_of(mounts, radios, max_order), limit_dbm: F64(limit) }
  for edit antenna in mast.antennas {
    for edit receiver in antenna.receivers { receiver.high_hz = receiver.low_hz }
  }

  for at, judged in verdict.of(mast) {
    name = judged.receiver.name
    if judged.more_filter_db is some(db) {
      expect verdict_from_file(with_more_filter(mast, name, F64(db)), at).passes()
      for short in [db - 1, db - 2 - Int(less)].filter(short => short >= 0) {
        expect not verdict_from_file(with_more_filter(mast, name, F64(short)), at).passes()
      }
    } else {
      deepest = with_more_filter(mast, name, 1000.0 - judged.receiver.rejection_db)
      expect not verdict_from_file(deepest, at).passes()
    }
  }
}

test "taking a transmitter out of the file leaves exactly what its row says" (
  mounts: Mounts,
  radios: Radios,
  max_order: Order,
) {
  mast = Site { ..site_of(mounts, radios, max_order), limit_dbm: -1000.0 }
  verdicts = verdict.of(mast)
  for name in mast.antennas.flat_map(antenna => antenna.transmitters.map(each => each.name)) {
    var reduced = copy mast
    for edit antenna in reduced.antennas { antenna.transmitters.retain(each => each.name != name) }

    for at, now in verdict.of(site.parse(json.encode(reduced))) {
      was = verdicts[at]
      if was.passes() { continue }
      rows = was.outages.filter(outage => outage.transmitter == name).map(outage => outage.total)
      if now.total.count == was.total.count {
        expect rows.is_empty()
      } else {
        expect rows == [now.total]
      }
    }
  }
}

test "a verdict with no note for the intercept is the same with any intercept" (
  mounts: Mounts,
  radios: Radios,
  max_order: Order,
  intercept_dbm: site.Dbm,
) {
  mast = Site { ..site_of(mounts, radios, max_order), limit_dbm: -119.0 }
  var entered = copy mast
  for edit antenna in entered.antennas {
    for edit receiver in antenna.receivers { receiver.intercept_dbm = intercept_dbm }
  }

  verdicts = verdict.of(entered)
  for at, was in verdict.of(mast) {
    expect not verdicts[at].rests_on_default_intercept
    if not was.rests_on_default_intercept {
      expect verdict.Verdict { ..verdicts[at], receiver: was.receiver } == was
    }
  }
}

test "a verdict with no note for the near field is the same whatever such a path loses" (
  mounts: Mounts,
  radios: Radios,
  max_order: Order,
  isolation_db: LossDb,
) {
  mast = Site { ..site_of(mounts, radios, max_order), limit_dbm: -119.0 }

  // No carrier is above 140 MHz, so these pairs are near field for all of them.
  var surveyed = copy mast
  for at, a in mast.antennas {
    for b in mast.antennas[..at].filter(b => coupling.on(mast, a, b, 140_000_000).is_near_field) {
      surveyed.measured.push(Measurement { between: [a.name, b.name], isolation_db })
    }
  }

  verdicts = verdict.of(site.parse(json.encode(surveyed)))
  for at, was in verdict.of(mast) {
    if not was.rests_on_near_field { expect verdicts[at] == was }
  }
}
