import ./helpers { everyday, sample }
import ./units { Quantity }

// With a shear modulus of 8e6 psi, the sample's rate is 10 lbf/in.

fn rate_fit(rate: F64, tolerance: F64, shear_modulus: F64) -> RateFit {
  request = Request {
    ..everyday,
    rate: Quantity(rate),
    tolerance: Quantity(tolerance),
    shear_modulus: Quantity(shear_modulus),
  }

  Trial(request, sample.wire_diameter).rate_fit_in_steps(sample)
}

test rate_fit {
  // These give 1.43 lbf/in plus or minus 5%, and then the least step more.
  1.43, 5.0, 1_201_200.0          => :on_rate
  1.43, 5.0, 1_201_200.00000001   => :too_stiff
  1.43, 5.0, 1_086_800.0          => :on_rate
  1.43, 5.0, 1_086_799.99999999   => :too_soft

  // An exact hit meets the least tolerance.
  1.43, 1e-15, 1_144_000.0        => :on_rate
  1.43, 1e-15, 1_144_000.00000001 => :too_stiff

  // With a tolerance of 100% or more, nothing is too soft.
  1e15, 99.9999999999999, 1e-15   => :too_soft
  1e15, 100.0, 1e-15              => :on_rate
  1e15, 1e15, 1e-15               => :on_rate
  1e-15, 1e15, 1e15               => :too_stiff
}

fn accepts(mean_diameter: Inches, rate: F64, tolerance: F64, allowable_stress: F64) -> Bool {
  request = Request {
    ..everyday,
    rate: Quantity(rate),
    tolerance: Quantity(tolerance),
    shear_modulus: Quantity(8e6),
    allowable_stress: Quantity(allowable_stress),
  }

  Trial(request, sample.wire_diameter).accepts(Spring { ..sample, mean_diameter })
}

test accepts {
  // The sample is exactly on either end of the tolerance, and a millionth takes it outside.
  1, 8.0, 25.0, 1e5              => true
  0.999999, 8.0, 25.0, 1e5       => false
  1, 12.5, 20.0, 1e5             => true
  1.000001, 12.5, 20.0, 1e5      => false

  // Its stress is 21,864.70 psi, and a millionth less diameter adds 0.05 psi.
  1, 10.0, 5.0, 21_864.72        => true
  0.999999, 10.0, 5.0, 21_864.72 => false
}

test "a spring in whole steps is accepted just when the search's checks pass it" (
  steps: u16,
  tolerance: u8,
  stress: u8,
) {
  spring = Spring { ..sample, mean_diameter: diameter_step * (4000 + Int(steps % 8001)) }
  request = Request {
    ..everyday,
    tolerance: Quantity(0.5 + F64(tolerance) / 2.0),
    allowable_stress: Quantity(20_000.0 + 300.0 * F64(stress)),
  }

  trial = Trial(request, spring.wire_diameter)
  expect trial.accepts(spring)
    == (trial.rate_fit_in_steps(spring) == :on_rate
      and trial.stress_left_in_steps(spring) is not none)
}

test "rates that are exactly a quarter of the tolerance apart aren't too far apart" {
  // These give 10 and 5.12 lbf/in, and a quarter of 97.6% of 20 lbf/in is 4.88.
  wider = Spring { ..sample, mean_diameter: 1.25 }
  (from, to) = each((sample, wider), (wider, sample))
  exact = Request { ..everyday, tolerance: Quantity(97.6), shear_modulus: Quantity(8e6) }
  expect not Trial(exact, sample.wire_diameter).are_rates_apart(from, to)
  tighter = Request { ..exact, tolerance: Quantity(97.5999999999999) }
  expect Trial(tighter, sample.wire_diameter).are_rates_apart(from, to)
}
