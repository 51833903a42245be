// Predicts how strong a product is, from the levels of the carriers at a receiver's input.
import ./products { Product }

pub data Level {
  dbm: F64,
  is_saturated: Bool,  // The intercept formula gave more than the weakest carrier's own level.
}

// Uses the intercept formula: each carrier adds its level once for each time that it takes part,
// and two equal carriers at the intercept make a product at the intercept.
pub fn level(product: Product, carriers_dbm: [F64], intercept_dbm: F64) -> Level {
  claim every term in product.terms { not result.dbm > carriers_dbm[term.signal] }

  drive = product.terms.sum(term => F64(term.coefficient.abs()) * carriers_dbm[term.signal])
  formula = drive - F64(product.order - 1) * intercept_dbm + shape_db(product)
  weakest = product.terms.map(term => carriers_dbm[term.signal]).min()
    else panic("a product above 0 Hz has a term")
  Level { dbm: min(formula, weakest), is_saturated: formula > weakest }
}

// How much stronger this product is than the two-carrier one of its order that defines the
// intercept, such as 2A - B. It's the ratio of their multinomial coefficients, so A + B - C is 6 dB
// up, and 3A is 9.5 dB down.
fn shape_db(product: Product) -> F64 {
  half = product.order / 2
  reference = factorial_db(half) + factorial_db(product.order - half)
  reference - product.terms.sum(term => factorial_db(term.coefficient.abs()))
}

fn factorial_db(n: Int) -> F64 { 20.0 * F64(n + 1).ln_gamma() / 10.0.ln() }
