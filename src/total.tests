import random
import ./helpers { is_near }

test "powers add, however weak they are" {
  expect is_near(of([-100.0, -100.0]).dbm, -96.99)
  expect is_near(of([-2_000_000.0, -2_000_000.0]).dbm, -1_999_996.99)
  expect is_near(of([-3000.0, 1000.0]).dbm, 1000.0)
}

test "no products are within any limit" { expect of([]).count == 0 and of([]).is_within(-1000.0) }

test "a total is compared before it's rounded, and may equal its limit" {
  expect of([-30.0]).is_within(-30.0) and not of([-29.999]).is_within(-30.0)
  (count, dbm) = each((10, -90.0), (100, -80.0), (1000, -70.0))
  expect of(List.filled(count, -100.0)) == Total { count, dbm }
}

test "a second product counts, however much weaker it is" {
  limit_dbm = each(-1000.0, -30.0, 0.0, 1000.0)
  expect not of([limit_dbm, -5000.0]).is_within(limit_dbm)
}

type Level = F64 where -150.0 <= it <= 50.0

test "a total is the sum of the milliwatts, in any order" (levels: List<Level>, seed: u32) {
  var levels_dbm = levels.map(level => F64(level)), rng = random.new(seed)
  found = of(levels_dbm)
  expect found.count == levels.size
  if levels.is_empty() { return }

  milliwatts = levels_dbm.sum(dbm => 10.0.pow(dbm / 10.0))
  expect found.dbm.is_near(10.0 * milliwatts.log10(), 1e-11)
  rng.shuffle(edit levels_dbm)
  expect of(levels_dbm) == found
}
