// What a designer should know about a design, even though it passes.
import ./design { Design }
import ./request { Request }
import ./spring { Spring, rate_formula }
import ./textbook { is_below_allowable_when_solid, is_on_rate_off_size }

pub table Caution  | mark: Str | meaning: Str {
  fragile          | "F"       | "fragile: wire that's 0.001 in off size can put the rate out of tolerance"
  solid_overstress | "S"       | "reaches the allowable stress if it's pressed solid"
  few_coils        | "C"       | "has fewer than 3 active coils, so its real rate may differ from the formula's"
}

pub fn Caution.applies_to(self, request: Request, found: Design) -> Bool {
  // A design goes without a mark just when it's safe from what the mark warns of.
  claim result != match self {
    :fragile => is_on_rate_off_size(request, found.spring, -1000)
      and is_on_rate_off_size(request, found.spring, 1000)
    :solid_overstress => is_below_allowable_when_solid(request, found.spring)
    :few_coils => found.spring.quarter_turns >= 3 * 4
  }

  match self {
    :fragile => [-0.001, 0.001].any(off_size => misses_rate(request, found.spring, off_size))
    :solid_overstress => stress_at_solid(request, found) >= request.allowable_stress.float
    :few_coils => found.spring.active_coils() < 3
  }
}

pub fn stress_at_solid(request: Request, found: Design) -> F64 {
  travel = F64(request.free_length) - F64(found.spring.solid_height())
  found.spring.stress(request.shear_modulus.float, travel)
}

// This uses the rate itself and not its slope, which understates what thicker wire does.
fn misses_rate(request: Request, nominal: Spring, off_size: F64) -> Bool {
  wire = F64(nominal.wire_diameter) + off_size
  rate = rate_formula(
    wire,
    F64(nominal.mean_diameter),
    nominal.quarter_turns,
    request.shear_modulus.float,
  )
  request.rate_error(rate).abs() > request.tolerance.float
}
