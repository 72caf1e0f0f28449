// Whether two floats differ by no more than rounding.
pub fn is_close(a: F64, b: F64) -> Bool { (a - b).abs() <= 1e-12 * b.abs() }
