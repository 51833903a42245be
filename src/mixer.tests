import ./helpers { is_near }
import ./products { Term }

// The level of the product that has one of these coefficients for each carrier.
fn level_of(coefficients: [Int], carriers_dbm: [F64], intercept_dbm: F64) -> Level {
  var terms = List<Term>()
  for signal, coefficient in coefficients {
    if coefficient != 0 { terms.push(Term { signal, coefficient }) }
  }

  order = coefficients.sum(coefficient => coefficient.abs())
  level(Product { terms, order, frequency_hz: 1 }, carriers_dbm, intercept_dbm)
}

test "two carriers follow the intercept formula" {
  expect is_near(level_of([1, -1], [-20.0, -30.0], 10.0).dbm, -60.0)
  expect is_near(level_of([2, -1], [-20.0, -30.0], 10.0).dbm, -90.0)
  expect is_near(level_of([-1, 2], [-20.0, -30.0], 10.0).dbm, -100.0)
  expect is_near(level_of([3, -2], [-20.0, -30.0], 10.0).dbm, -160.0)
}

test "triple beats are stronger, and harmonics weaker" {
  carriers = [-20.0, -20.0, -20.0]
  expect is_near(level_of([1, 1, -1], carriers, 10.0).dbm, -80.0 + 6.02)
  expect is_near(level_of([3, 0, 0], carriers, 10.0).dbm, -80.0 - 9.54)
  expect is_near(level_of([0, 2, 0], carriers, 10.0).dbm, -50.0 - 6.02)
}

test "a carrier by itself keeps its level, even above the intercept" {
  dbm = each(-47.3, 0.0, 33.1)
  expect level_of([0, 1], [-90.0, dbm], 10.0) == Level { dbm, is_saturated: false }
}

test "an overdriven product stops at its own weakest carrier" {
  expect level_of([2, -1, 0], [30.0, 5.0, -90.0], 10.0) == Level { dbm: 5.0, is_saturated: true }
}

test "the highest order has a finite level" {
  expect is_near(level_of([500, -500], [-1.0, -1.0], 0.0).dbm, -1000.0)
}
