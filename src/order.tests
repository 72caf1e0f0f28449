import math { pi }
import ./helpers { everyday }
import ./search { ranked_designs }
import ./units { Length, Quantity }

// Only the index can spoil a spring for this request.
const loose = Request { ..everyday, tolerance: Quantity(1e15), allowable_stress: Quantity(1e15) }

fn ordered_outside(request: Request, wire: Length, outside: Inches, quarter_turns: Int) -> Inches {
  designed = Spring { wire_diameter: wire, mean_diameter: outside - wire, quarter_turns }
  spring_to_order(request, designed).outside_diameter()
}

test "the outside diameter goes to the nearest thousandth, and a half goes up" {
  expect ordered_outside(loose, 0.09, 0.9284, 32) == 0.928
  expect ordered_outside(loose, 0.09, 0.9285, 32) == 0.929
  expect ordered_outside(loose, 0.09, 0.929, 32) == 0.929
  expect ordered_outside(loose, 0.09, 0.9295, 32) == 0.93
  expect ordered_outside(loose, 0.078799, 0.756499, 32) == 0.756
}

test "rounding doesn't take the index out of range" {
  expect ordered_outside(loose, 0.0475, 0.6175, 32) == 0.617
  expect ordered_outside(loose, 0.04748, 0.23748, 32) == 0.238
  expect ordered_outside(loose, 0.0476, 0.2384, 32) == 0.238  // The index is exactly 4.
  expect ordered_outside(loose, 0.047, 0.6106, 32) == 0.611   // It's exactly 12.
}

test "a spring that's too small for thousandths keeps its diameter" {
  expect ordered_outside(loose, 0.00001, 0.00011, 32) == 0.00011
}

test "rounding doesn't overstress a spring" {
  // The stress is 33,197 psi as designed, and 33,206 at 1.603 in.
  weak = Request { ..everyday, allowable_stress: Quantity(33_200.0) }
  expect ordered_outside(weak, 0.124, 1.6032, 21) == 1.604
}

test "rounding doesn't lose the rate" {
  // The rate is 0.089% low at 1.148 in, and 0.198% high at 1.147 in.
  tight = Request { ..everyday, tolerance: Quantity(0.09) }
  expect ordered_outside(tight, 0.1, 1.1477, 25) == 1.148
  expect ordered_outside(Request { ..tight, tolerance: Quantity(0.08) }, 0.1, 1.1477, 25) == 1.1477
}

test "rounding may use all the room at the rod, and no more" {
  exact = Request { ..everyday, rod: 0.656, clearance: 0 }
  expect ordered_outside(exact, 0.08, 0.8163, 30) == 0.816
  expect ordered_outside(Request { ..exact, clearance: 0.000001 }, 0.08, 0.8163, 30) == 0.817
}

test "rounding may use all the room in the bore, and no more" {
  // At 0.929 in, this spring swells to 0.9317 in.
  exact = Request { ..everyday, bore: 0.9317, clearance: 0 }
  expect ordered_outside(exact, 0.09, 0.9285, 32) == 0.929
  expect ordered_outside(Request { ..exact, clearance: 0.000001 }, 0.09, 0.9285, 32) == 0.928
}

test "the widest spring and the most coils can be ordered" {
  huge = Request { ..loose, rate: Quantity(1e15), free_length: 1_000_000, rod: 0.000001 }
  expect ordered_outside(huge, 444_444.444444, 5_777_777.777744, 1) == 5_777_777.777
  expect ordered_outside(huge, 0.0001, 0.0012, 39_999_999_992) == 0.001
}

// A plain model in floats, for requests with no clearance given. Lengths are in millionths.
fn model_passes(request: Request, wire: Int, quarter_turns: Int, outside: Int) -> Bool {
  mean = outside - wire
  if mean < 4 * wire or mean > 12 * wire { return false }
  if request.rod is some(rod) and 20 * (mean - wire) < 21 * rod.units { return false }

  d = F64(wire)
  coils = F64(quarter_turns) / 4.0
  pitch = (F64(request.free_length.units) - 2.0 * d) / coils
  swelled = d + (F64(mean * mean) + (pitch * pitch - d * d) / (pi * pi)).sqrt()
  if request.bore is some(bore) and 2000.0 * (swelled / 100.0).ceil() > F64(19 * bore.units) {
    return false
  }

  index = F64(mean) / d
  modulus = request.shear_modulus.float
  rate = modulus * d / (8e6 * coils * index.powi(3))
  wahl = 1.0 + 0.75 / (index - 1.0) + 0.615 / index
  stress = wahl * modulus * F64(request.deflection.units) / (pi * coils * d * index * index)
  100.0 * (rate / request.rate.float - 1.0).abs() <= request.tolerance.float
    and stress < request.allowable_stress.float
}

test "an order has the nearest thousandth that passes, if any does" (
  size: u16,
  tolerance: u8,
  stress: u8,
  bore: u8?,
  rod: u8?,
) {
  wire = 50_000 + Int(size % 50_000)
  request = Request {
    ..everyday,
    tolerance: Quantity(0.031 * 1.025.powi(Int(tolerance))),
    allowable_stress: Quantity(60_000.0 + 500.0 * F64(stress)),
    bore: bore.map(part => Length.units(wire * (1400 - 2 * Int(part)) / 100)),
    rod: rod.map(part => Length.units(wire * (500 + 2 * Int(part)) / 100)),
  }

  for found in ranked_designs(request, Set.of([Length.units(wire)])) {
    turns = found.spring.quarter_turns
    designed = found.spring.outside_diameter().units
    widest_first = List.filled_by(21, i => 1000 * (designed / 1000 + 10 - i))
    passing = widest_first.filter(outside => model_passes(request, wire, turns, outside))
    expected = passing.min_by(outside => (outside - designed).abs()) else designed
    expect spring_to_order(request, found.spring)
      == Spring { ..found.spring, mean_diameter: Inches.units(expected - wire) }
  }
}
