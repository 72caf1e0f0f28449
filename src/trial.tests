import ./helpers { everyday }
import ./units { Quantity }

// With a shear modulus of 8e6 psi, its rate is 10 lbf/in.
const sample = Spring { wire_diameter: 0.1, mean_diameter: 1, quarter_turns: 40 }

fn rate_fit(rate: F64, tolerance: F64, shear_modulus: F64) -> RateFit {
  request = Request {
    ..everyday,
    rate: Quantity(rate),
    tolerance: Quantity(tolerance),
    shear_modulus: Quantity(shear_modulus),
  }

  Trial(request, sample.wire_diameter).rate_fit(sample)
}

test rate_fit {
  // These give 1.43 lbf/in plus or minus 5%, and then the least step more.
  1.43, 5.0, 1_201_200.0          => :on_rate
  1.43, 5.0, 1_201_200.00000001   => :too_stiff
  1.43, 5.0, 1_086_800.0          => :on_rate
  1.43, 5.0, 1_086_799.99999999   => :too_soft

  // An exact hit meets the least tolerance.
  1.43, 1e-15, 1_144_000.0        => :on_rate
  1.43, 1e-15, 1_144_000.00000001 => :too_stiff

  // With a tolerance of 100% or more, nothing is too soft.
  1e15, 99.9999999999999, 1e-15   => :too_soft
  1e15, 100.0, 1e-15              => :on_rate
  1e15, 1e15, 1e-15               => :on_rate
  1e-15, 1e15, 1e15               => :too_stiff
}
