// Finds the mean diameter that gives the target rate.
import extra/dual { Dual }
import ./request { Request }
import ./spring { Spring, rate_formula }
import ./trial { diameter_step }
import ./units { Length }

const min_index = 4
const max_index = 12

// Returns the spring of this wire and coil count whose rate is nearest to the target, among those
// with an allowed index. Returns none if the wire is so fine that no diameter has such an index.
pub fn tune(request: Request, wire: Length, quarter_turns: Int) -> Spring? {
  require quarter_turns >= 1

  claim if wire >= 0.00001 { result is not none }
  claim if result is some(tuned) {
    tuned.wire_diameter == wire
      and tuned.quarter_turns == quarter_turns
      and wire * 4 <= tuned.mean_diameter <= wire * 12
      and tuned.mean_diameter.units % 100 == 0
  }

  fewest_steps = (wire * min_index).units.ceil_div(diameter_step.units)
  most_steps = (wire * max_index).units / diameter_step.units
  if fewest_steps > most_steps { return none }

  ideal = ideal_mean_diameter(request, F64(wire), quarter_turns)
  steps = (ideal / F64(diameter_step)).floor().to_int_clamped(fewest_steps, most_steps)
  smaller = Spring { wire_diameter: wire, mean_diameter: diameter_step * steps, quarter_turns }
  if steps == most_steps { return smaller }

  larger = Spring { ..smaller, mean_diameter: smaller.mean_diameter + diameter_step }
  if rate_miss(request, larger) < rate_miss(request, smaller) { larger } else { smaller }
}

fn rate_miss(request: Request, candidate: Spring) -> F64 {
  (candidate.rate(request.shear_modulus.float) - request.rate.float).abs()
}

// Solves for the mean diameter by Newton's method. The rate falls ever more slowly as the diameter
// grows, so from the smallest index each step rises toward the answer and never overshoots it. If
// the answer is outside the allowed indexes, this stops at or past the nearer end of them.
fn ideal_mean_diameter(request: Request, wire: F64, quarter_turns: Int) -> F64 {
  var mean = F64(min_index) * wire
  while mean < F64(max_index) * wire {
    [dual_wire, dual_mean] = Dual.variables([wire, mean])
    rate = rate_formula(dual_wire, dual_mean, quarter_turns, request.shear_modulus.float)
    [_, slope] = rate.d
    step = (request.rate.float - rate.v) / slope
    if step <= 1e-14 * mean { break }
    mean += step
  }

  mean
}
