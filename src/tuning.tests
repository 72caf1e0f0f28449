import ./helpers { everyday, is_close }
import ./units { Inches, Quantity }

fn tuned_diameter(rate: F64, wire: Length) -> Inches? {
  tune(Trial(Request { ..everyday, rate: Quantity(rate) }, wire), 40)?.mean_diameter
}

expect tuned_diameter(14.375, 0.1) == 1
expect tuned_diameter(20.0, 0.1) == 0.8958

test "a rate that's out of reach gives the nearest allowed index" {
  expect tuned_diameter(1e15, 0.1) == 0.4
  expect tuned_diameter(1e-15, 0.1) == 1.2
}

test "rounding the diameter doesn't take the index out of its range" {
  expect tuned_diameter(1e15, 0.03937) == 0.1575
  expect tuned_diameter(1e-15, 0.03933) == 0.4719
}

test "of two diameters that are equally near, the smaller is taken" {
  // These coils give 8 lbf/in at a mean diameter of 0.0001 in, and 1 lbf/in at 0.0002 in.
  halfway = Request { ..everyday, rate: Quantity(4.5), shear_modulus: Quantity(4e8) }
  expect tune(Trial(halfway, 0.00002), 4)?.mean_diameter == 0.0001
  softer = Request { ..halfway, rate: Quantity(4.49999999999999) }
  expect tune(Trial(softer, 0.00002), 4)?.mean_diameter == 0.0002
}

test "the finest and the thickest wire" {
  expect tuned_diameter(20.0, 0.000008) is none
  expect tuned_diameter(20.0, 0.000009) == 0.0001
  expect tuned_diameter(20.0, 1_000_000) == 12_000_000
}

test "Newton's method finds the diameter that a rate came from" (wire: Length, turns: u16, at: u8) {
  quarter_turns = Int(turns) + 1
  mean = F64(wire) * (4.0 + F64(at) / 32.0)
  rate = rate_formula(F64(wire), mean, quarter_turns, everyday.shear_modulus.float)
  start = each(0.0, mean, 1e9)
  expect is_close(
    ideal_mean_diameter(
      Request { ..everyday, rate: Quantity(rate) },
      F64(wire),
      quarter_turns,
      start,
    ),
    mean,
  )
}

fn rate_miss(request: Request, candidate: Spring) -> F64 {
  (candidate.rate(request.shear_modulus.float) - request.rate.float).abs()
}

test "no allowed diameter comes nearer to the rate" (thousandths: u8, turns: u8, index: u8) {
  wire = Inches.units(1000 * (Int(thousandths) + 1))
  quarter_turns = Int(turns) + 1

  // This aims at an index from 2 to about 15, so some targets are out of reach.
  mean = F64(wire) * (2.0 + F64(index) / 19.7)
  rate = rate_formula(F64(wire), mean, quarter_turns, everyday.shear_modulus.float)
  request = Request { ..everyday, rate: Quantity(rate) }
  tuned = tune(Trial(request, wire), quarter_turns) else panic("this wire isn't too fine")
  for units in 4 * wire.units..=12 * wire.units by 100 {
    other = Spring { ..tuned, mean_diameter: Inches.units(units) }
    expect rate_miss(request, tuned) <= rate_miss(request, other)
  }
}
