import ./units { Length, Positive }

// What the designer asks for.
pub data Request {
  rate: Positive,              // the target spring rate, in lbf/in
  tolerance: Positive,         // how far the rate may be off either way, in percent
  free_length: Length,         // the length with no load, in inches
  max_solid_height: Length,    // the most that it may measure when fully compressed, in inches
  deflection: Length,          // the working deflection from the free length, in inches
  shear_modulus: Positive,     // the material's shear modulus, in psi
  allowable_stress: Positive,  // the material's allowable shear stress, in psi
} where deflection < free_length, "--deflection has to be less than --free-length"

// Returns how far `rate` is above the target, in percent. It's negative for a softer spring.
pub fn Request.rate_error(self, rate: F64) -> F64 { 100.0 * (rate - @rate) / @rate }
