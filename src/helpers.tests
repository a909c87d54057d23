// Whether two results agree to nine digits.
pub fn is_close(a: F64, b: F64) -> Bool { (a - b).abs() <= 1e-9 * max(a.abs(), b.abs()) }
