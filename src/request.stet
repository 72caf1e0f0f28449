import ./units { Clearance, Length, Quantity }

// What the designer asks for, in inches, lbf and psi.
pub data Request {
  rate: Quantity,
  tolerance: Quantity,  // on the rate, in percent either way
  free_length: Length,
  max_solid_height: Length,
  deflection: Length,
  shear_modulus: Quantity,
  allowable_stress: Quantity,
  bore: Length? = none,
  rod: Length? = none,
  clearance: Clearance? = none,  // on the diameter; if none, 5% of the bore and 5% of the rod
} where deflection < free_length

pub fn Request.has_bore_or_rod(self) -> Bool { @bore is not none or @rod is not none }
