// Predicts how strong a product is, from the levels of the carriers at a receiver's input.
import ./products { Product, Term }
import ./site { Dbm }

part proofs/mixer

// A transmitter's power, less the loss of a path or a duplexer, and of a filter.
pub type CarrierDbm = F64 where -5000.0 <= it <= 1000.0

// The factorials of 0 to 1,000 are in this range, which keeps out a NaN.
type FactorialDb = F64 where 0.0 <= it <= 60_000.0

pub data Level {
  dbm: F64,
  is_saturated: Bool,  // The intercept formula gave more than the weakest carrier's own level.
}

// Whether this is the level that README.md gives the product: the intercept formula's, or its
// weakest carrier's if that's lower. A NaN fails these comparisons, so it's never right.
pub spec fn is_level_of(
  found: Level,
  product: Product,
  carriers_dbm: [CarrierDbm],
  intercept_dbm: Dbm,
) -> Bool {
  formula = formula_dbm(product, carriers_dbm, intercept_dbm)
  product.terms.all(term => carriers_dbm.get(term.signal) is some(dbm) and found.dbm <= dbm)
    and if found.is_saturated {
      found.dbm < formula
        and product.terms.any(
          term => carriers_dbm.get(term.signal) is some(dbm) and found.dbm == dbm
        )
    } else {
      found.dbm == formula
    }
}

spec fn formula_dbm(product: Product, carriers_dbm: [CarrierDbm], intercept_dbm: Dbm) -> F64 {
  drive_of(product.terms, carriers_dbm) - F64(product.order - 1) * intercept_dbm + form_db(product)
}

pub spec fn is_shape_of(shape: F64, product: Product) -> Bool {
  identical(shape, form_db(product)) and shape.abs() <= 1e30
}

spec fn form_db(product: Product) -> F64 {
  order = product.order
  orderings_db(order / 2) + orderings_db(order - order / 2) - repeats_db(product.terms)
}

spec fn drive_of(terms: [Term], carriers_dbm: [CarrierDbm]) -> F64 {
  last = terms.last() else return 0.0
  drive_of(terms[..terms.size - 1], carriers_dbm)
    + F64(last.coefficient.abs()) * (carriers_dbm.get(last.signal) else 0.0)
}

spec fn repeats_db(terms: [Term]) -> F64 {
  last = terms.last() else return 0.0
  repeats_db(terms[..terms.size - 1]) + orderings_db(last.coefficient.abs())
}

// The number of ways to put n things in order, in dB.
spec fn orderings_db(n: Int) -> F64 { 20.0 * F64(n + 1).ln_gamma() / 10.0.ln() }

pub fn level(product: Product, carriers_dbm: [CarrierDbm], intercept_dbm: Dbm) -> Level {
  claim is_level_of(result, product, carriers_dbm, intercept_dbm)

  // Mixing gives no gain, and no product is hidden behind a level that isn't a finite number.
  claim every term in product.terms { result.dbm <= carriers_dbm[term.signal] }
  claim result.dbm.is_finite()

  level_with_shape(product, shape_db(product), carriers_dbm, intercept_dbm)
}

// This is for a caller that needs one product's level many times, since its shape is the slow part.
pub fn level_with_shape(
  product: Product,
  shape: F64,
  carriers_dbm: [CarrierDbm],
  intercept_dbm: Dbm,
) -> Level {
  claim if is_shape_of(shape, product) {
    is_level_of(result, product, carriers_dbm, intercept_dbm) and result.dbm.is_finite()
  }

  formula = unshaped_dbm(product, carriers_dbm, intercept_dbm) + shape
  weakest = product.terms.map(term => carriers_dbm[term.signal]).min()
    else panic("a product above 0 Hz has a term")
  Level { dbm: min(formula, weakest), is_saturated: formula > weakest }
}

// Uses the intercept formula: each carrier adds its level once for each time that it takes part,
// and two equal carriers at the intercept make a product at the intercept.
fn unshaped_dbm(product: Product, carriers_dbm: [CarrierDbm], intercept_dbm: Dbm) -> F64 {
  claim result.abs() <= 1e50
  claim identical(result + form_db(product), formula_dbm(product, carriers_dbm, intercept_dbm))

  var drive = 0.0
  for at, term in product.terms {
    invariant identical(drive, drive_of(product.terms[..at], carriers_dbm))
    invariant drive.abs() <= F64(at) * 1e24

    drive += F64(term.coefficient.abs()) * carriers_dbm[term.signal]
  }

  drive - F64(product.order - 1) * intercept_dbm
}

// How much stronger this product is than the two-carrier one of its order that defines the
// intercept, such as 2A - B. It's the ratio of their multinomial coefficients, so A + B - C is 6 dB
// up, and 3A is 9.5 dB down.
pub fn shape_db(product: Product) -> F64 {
  claim result.abs() <= 1e30
  claim identical(result, form_db(product))

  var own = 0.0
  for at, term in product.terms {
    invariant identical(own, repeats_db(product.terms[..at]))
    invariant own.abs() <= F64(at) * 1e6

    own += factorial_db(term.coefficient.abs())
  }

  half = product.order / 2
  factorial_db(half) + factorial_db(product.order - half) - own
}

fn factorial_db(n: Int) -> FactorialDb { 20.0 * F64(n + 1).ln_gamma() / 10.0.ln() }

// A product is no stronger if none of its own carriers is, whatever the other carriers do.
pub proof fn follows_its_carriers(
  product: Product,
  intercept_dbm: Dbm,
  before: [CarrierDbm],
  was: Level,
  after: [CarrierDbm],
  now: Level,
) {
  require every term in product.terms { term.coefficient.abs() <= 1000 }
  require is_level_of(was, product, before, intercept_dbm)
  require is_level_of(now, product, after, intercept_dbm)

  claim if are_no_stronger(product.terms, after, before) { now.dbm <= was.dbm }

  if are_no_stronger(product.terms, after, before) {
    drive_follows(product.terms, after, before)
    shift_keeps_order(
      drive_of(product.terms, after),
      drive_of(product.terms, before),
      F64(product.order - 1) * intercept_dbm,
      form_db(product),
    )
  }
}

pub spec fn are_no_stronger(terms: [Term], these: [CarrierDbm], those: [CarrierDbm]) -> Bool {
  every term in terms {
    (these.get(term.signal) else 0.0) <= (those.get(term.signal) else 0.0)
  }
}
