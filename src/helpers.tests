// Whether two figures agree to the hundredth, which is how the expected ones are written.
pub fn is_near(actual: F64, expected: F64) -> Bool { (actual - expected).abs() <= 0.01 }
