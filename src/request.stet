import ./units { Length, Quantity }

// What the designer asks for, in inches, lbf and psi.
pub data Request {
  rate: Quantity,
  tolerance: Quantity,  // on the rate, in percent either way
  free_length: Length,
  max_solid_height: Length,
  deflection: Length,
  shear_modulus: Quantity,
  allowable_stress: Quantity,
} where deflection < free_length

// Returns how far `rate` is above the target, in percent. It's negative for a softer spring.
pub fn Request.rate_error(self, rate: F64) -> F64 { 100.0 * (rate - @rate.float) / @rate.float }
