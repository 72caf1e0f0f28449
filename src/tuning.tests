import ./helpers { everyday, is_close }
import ./units { Inches, Quantity }

fn tuned_diameter(rate: F64, wire: Length) -> Inches? {
  tune(Trial(Request { ..everyday, rate: Quantity(rate) }, wire), 40)?.mean_diameter
}

expect tuned_diameter(14.375, 0.1) == 1
expect tuned_diameter(20.0, 0.1) == 0.8958

test "a rate that's out of reach gives the nearest allowed index" {
  expect tuned_diameter(1e15, 0.1) == 0.4
  expect tuned_diameter(1e-15, 0.1) == 1.2
}

test "rounding the diameter doesn't take the index out of its range" {
  expect tuned_diameter(1e15, 0.03937) == 0.1575
  expect tuned_diameter(1e-15, 0.03933) == 0.4719
}

test "of two diameters that are equally near, the smaller is taken" {
  // These coils give 8 lbf/in at a mean diameter of 0.0001 in, and 1 lbf/in at 0.0002 in.
  halfway = Request { ..everyday, rate: Quantity(4.5), shear_modulus: Quantity(4e8) }
  expect tune(Trial(halfway, 0.00002), 4)?.mean_diameter == 0.0001
  softer = Request { ..halfway, rate: Quantity(4.49999999999999) }
  expect tune(Trial(softer, 0.00002), 4)?.mean_diameter == 0.0002
}

fn fitted_diameter(request: Request) -> Inches? { tune(Trial(request, 0.1), 40)?.mean_diameter }

test "the diameter only moves as far as it has to" {
  // The nearest is 0.8958 in, which is 0.7958 in inside and swells to 0.9971 in.
  snug = Request { ..everyday, bore: 0.9971, rod: 0.7958, clearance: 0 }
  expect fitted_diameter(snug) == 0.8958
  expect fitted_diameter(Request { ..snug, bore: 0.997099, rod: none }) == 0.8957
  expect fitted_diameter(Request { ..snug, bore: none, rod: 0.795801 }) == 0.8959
  expect fitted_diameter(Request { ..snug, bore: 0.997099 }) is none
}

test "a given clearance is left at the bore and again at the rod" {
  snug = Request { ..everyday, bore: 1.0171, rod: 0.7758, clearance: 0.02 }
  expect fitted_diameter(snug) == 0.8958
  expect fitted_diameter(Request { ..snug, bore: 1.017099 }) is none
  expect fitted_diameter(Request { ..snug, rod: 0.775801 }) is none
  expect fitted_diameter(Request { ..snug, clearance: 1_000_000, rod: none }) is none
}

test "the default clearance is 5% of each, and isn't rounded" {
  // These leave 0.95 in, 0.94999905 in, 0.99710005 in and 0.9970991 in of the bore.
  expect fitted_diameter(Request { ..everyday, bore: 1 }) == 0.8486
  expect fitted_diameter(Request { ..everyday, bore: 0.999999 }) == 0.8485
  expect fitted_diameter(Request { ..everyday, bore: 1.049579 }) == 0.8958
  expect fitted_diameter(Request { ..everyday, bore: 1.049578 }) == 0.8957

  // These need 0.84 in, 0.84000105 in and 0.80010105 in inside.
  expect fitted_diameter(Request { ..everyday, rod: 0.8 }) == 0.94
  expect fitted_diameter(Request { ..everyday, rod: 0.800001 }) == 0.9401
  expect fitted_diameter(Request { ..everyday, rod: 0.762001 }) == 0.9002
}

test "fitting doesn't take the index out of its range" {
  tight = Request { ..everyday, clearance: 0 }
  expect fitted_diameter(Request { ..tight, rod: 1.1 }) == 1.2
  expect fitted_diameter(Request { ..tight, rod: 1.100001 }) is none
  expect fitted_diameter(Request { ..tight, bore: 0.5029 }) == 0.4
  expect fitted_diameter(Request { ..tight, bore: 0.502899 }) is none
}

test "the thinnest and the thickest wire" {
  expect tuned_diameter(20.0, 0.000008) is none
  expect tuned_diameter(20.0, 0.000009) == 0.0001
  expect tuned_diameter(20.0, 1_000_000) == 12_000_000
}

test "Newton's method finds the diameter that a rate came from" (wire: Length, turns: u16, at: u8) {
  quarter_turns = Int(turns) + 1
  mean = F64(wire) * (4.0 + F64(at) / 32.0)
  rate = rate_formula(F64(wire), mean, quarter_turns, everyday.shear_modulus.float)
  start = each(0.0, mean, 1e9)
  expect is_close(
    ideal_mean_diameter(
      Request { ..everyday, rate: Quantity(rate) },
      F64(wire),
      quarter_turns,
      start,
    ),
    mean,
  )
}

fn rate_miss(request: Request, candidate: Spring) -> F64 {
  (candidate.rate(request.shear_modulus.float) - request.rate.float).abs()
}

test "no allowed diameter comes nearer to the rate" (thousandths: u8, turns: u8, index: u8) {
  wire = Inches.units(1000 * (Int(thousandths) + 1))
  quarter_turns = Int(turns) + 1

  // This aims at an index from 2 to about 15, so some targets are out of reach.
  mean = F64(wire) * (2.0 + F64(index) / 19.7)
  rate = rate_formula(F64(wire), mean, quarter_turns, everyday.shear_modulus.float)
  request = Request { ..everyday, rate: Quantity(rate) }
  tuned = tune(Trial(request, wire), quarter_turns) else panic("this wire isn't too thin")
  for units in 4 * wire.units..=12 * wire.units by 100 {
    other = Spring { ..tuned, mean_diameter: Inches.units(units) }
    expect rate_miss(request, tuned) <= rate_miss(request, other)
  }
}
