import ./helpers { sharing }
import ./site { Dbm }

// With this intercept, 2A - B is always saturated, at B's power less the filter.
const saturating = Receiver {
  name: "R",
  low_hz: 154_000_000,
  high_hz: 154_000_000,
  intercept_dbm: -1000.0,
}

fn cure_of(rejection_db: LossDb, limit_dbm: LimitDbm, b_dbm: Dbm = 44.0) -> Int? {
  receiver = Receiver { ..saturating, rejection_db, limit_dbm }
  of(sharing(b_dbm + 3.0, b_dbm, [receiver]))[0].more_filter_db
}

test "a receiver that's exactly at its limit needs no more filter" {
  expect cure_of(0.0, 0.0, b_dbm: 0.0) == 0
  expect cure_of(0.0, -1.0, b_dbm: 0.0) == 1 and cure_of(0.0, -1.01, b_dbm: 0.0) == 2
}

test "more filter may bring rejection_db to 1,000, and no further" {
  expect cure_of(0.0, -956.0) == 1000 and cure_of(0.0, -956.01) is none
  expect cure_of(900.5, -955.5) == 99 and cure_of(900.5, -955.51) is none
  expect cure_of(999.0, -956.0) == 1 and cure_of(each(999.5, 1000.0), -956.01) is none
}

test "more filter is added as it would be typed" {
  expect cure_of(10.01, -16.01, b_dbm: 0.0) == 6 and cure_of(16.01, -16.01, b_dbm: 0.0) == 0
  expect typed_sum(-0.0, 0) == 0.0 and typed_sum(1.5e-7, 3) == 3.000_000_15
}

test "any figure can be raised by all of its room" (rejection_db: LossDb) {
  expect typed_sum(rejection_db, 0) == rejection_db
  expect 999.0 <= typed_sum(rejection_db, room_db(rejection_db)) <= 1000.0
}

test "a filter helps beside a carrier in the passband only if that's below the limit" {
  wide = Receiver { ..saturating, high_hz: 155_000_000 }
  expect of(sharing(-3.0, -6.0, [Receiver { ..wide, limit_dbm: -2.99 }]))[0].more_filter_db == 24
  expect of(sharing(-3.0, -6.0, [Receiver { ..wide, limit_dbm: -3.0 }]))[0].more_filter_db is none
}
