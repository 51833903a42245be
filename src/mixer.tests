import ./helpers { is_near }
import ./products { Term }

// The level of the product that has one of these coefficients for each carrier.
fn level_of(coefficients: [Int], carriers_dbm: [CarrierDbm], intercept_dbm: Dbm) -> Level {
  var terms = List<Term>()
  for signal, coefficient in coefficients {
    if coefficient != 0 { terms.push(Term { signal, coefficient }) }
  }

  order = coefficients.sum(coefficient => coefficient.abs())
  level(Product { terms, order, frequency_hz: 1 }, carriers_dbm, intercept_dbm)
}

test "two carriers follow the intercept formula" {
  expect is_near(level_of([1, -1], [-20.0, -30.0], 10.0).dbm, -60.0)
  expect is_near(level_of([2, -1], [-20.0, -30.0], 10.0).dbm, -90.0)
  expect is_near(level_of([-1, 2], [-20.0, -30.0], 10.0).dbm, -100.0)
  expect is_near(level_of([3, -2], [-20.0, -30.0], 10.0).dbm, -160.0)
}

test "triple beats are stronger, and harmonics weaker" {
  carriers: List<CarrierDbm> = [-20.0, -20.0, -20.0]
  expect is_near(level_of([1, 1, -1], carriers, 10.0).dbm, -80.0 + 6.02)
  expect is_near(level_of([3, 0, 0], carriers, 10.0).dbm, -80.0 - 9.54)
  expect is_near(level_of([0, 2, 0], carriers, 10.0).dbm, -50.0 - 6.02)
}

test "a carrier by itself keeps its level, even above the intercept" {
  dbm = each(-47.3, 0.0, 33.1)
  expect level_of([0, 1], [-90.0, dbm], 10.0) == Level { dbm, is_saturated: false }
}

test "an overdriven product stops at its own weakest carrier" {
  expect level_of([2, -1, 0], [30.0, 5.0, -90.0], 10.0) == Level { dbm: 5.0, is_saturated: true }
}

test "the highest order has a finite level" {
  expect is_near(level_of([500, -500], [-1.0, -1.0], 0.0).dbm, -1000.0)
}

test "every factorial that an order can need is the product of its factors" {
  var expected_db = 0.0
  for n in 0..=1000 {
    if n > 0 { expected_db += 20.0 * F64(n).log10() }
    expect (factorial_db(n) - expected_db).abs() <= 1e-9
  }
}

// Up to four carriers, each with a coefficient and a level.
type Coefficient = Int where -4 <= it <= 4 and it != 0
type Mix = List<(Coefficient, CarrierDbm)> where 1 <= it.size <= 4

fn factorial(n: Int) -> Int {
  if n == 0 { 1 } else { n * factorial(n - 1) }
}

test "a level matches counting the product's terms in whole numbers" (mix: Mix, intercept: Dbm) {
  order = mix.sum(part => part.0.abs())
  var ways = factorial(order), expected = intercept
  for (coefficient, dbm) in mix {
    ways /= factorial(coefficient.abs())
    for _ in 0..coefficient.abs() { expected += dbm - intercept }
  }

  two_carrier_ways = factorial(order) / factorial(order / 2) / factorial(order - order / 2)
  expected += 20.0 * (F64(ways) / F64(two_carrier_ways)).log10()
  for (_, dbm) in mix { expected = min(expected, dbm) }

  found = level_of(mix.map(part => Int(part.0)), mix.map(part => part.1), intercept)
  expect (found.dbm - expected).abs() <= 1e-9
}

// A level that's too low would hide interference. The weakest form of any order is the harmonic,
// and a sine's nth power has 1 / 2^(n - 1) of its amplitude there, which is 6.02 dB for each step.
test "no product is weaker than its weakest carrier's harmonic" (mix: Mix, intercept: Dbm) {
  weakest = mix.map(part => part.1).min() else panic("a mix has a carrier")
  steps = F64(mix.sum(part => part.0.abs()) - 1)
  found = level_of(mix.map(part => Int(part.0)), mix.map(part => part.1), intercept)
  expect found.dbm >= weakest - steps * max(intercept - weakest + 6.03, 0.0) - 1e-9
}

test "the ends of the ranges give finite levels" {
  expect is_near(level_of([500, -500], [-5000.0, -5000.0], 1000.0).dbm, -5_999_000.0)
  expect level_of([1000], [1000.0], -1000.0) == Level { dbm: 1000.0, is_saturated: true }
}
