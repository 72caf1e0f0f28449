import ./units { Length, Quantity }

// What the designer asks for, in inches, lbf and psi.
pub data Request {
  rate: Quantity,
  tolerance: Quantity,  // on the rate, in percent either way
  free_length: Length,
  max_solid_height: Length,
  deflection: Length,
  shear_modulus: Quantity,
  allowable_stress: Quantity,
} where deflection < free_length
