// What a designer should know about a design, even though it passes.
import ./request { Request }
import ./spring { Spring }
import ./textbook {
  has_allowed_index, is_below_allowable_when_solid, is_on_rate, is_on_rate_off_size,
  is_wound_off_size,
}
import ./trial { Trial }
import ./units { Inches, Length }

const thousandth: Inches = 0.001

pub table Caution  | mark: Str | meaning: Str {
  fragile          | "F"       | "fragile: wire that's 0.001 in off size can put the rate out of tolerance"
  solid_overstress | "S"       | "reaches the allowable stress if it's pressed solid"
  few_coils        | "C"       | "has fewer than 3 active coils, so its real rate may differ from the formula's"
}

pub fn Caution.legend_line(self) -> Text { "{@mark}: {@meaning}" }

// A spring goes without a mark just when it's safe from what the mark warns of.
pub spec fn Caution.is_earned_by(self, request: Request, spring: Spring) -> Bool {
  not match self {
    :fragile =>
      is_on_rate_off_size(request, spring, -1000) and is_on_rate_off_size(request, spring, 1000)
    :solid_overstress => is_below_allowable_when_solid(request, spring)
    :few_coils => spring.quarter_turns >= 3 * 4
  }
}

// The spring may be a design's or an order's.
pub fn Caution.applies_to(self, request: Request, spring: Spring) -> Bool {
  proved require has_allowed_index(spring)

  claim result == @is_earned_by(request, spring)

  // Whoever picks a spring with no F gets the rate, though the maker's wire is off size.
  claim every delivered: Spring {
    if self == :fragile and not result and is_wound_off_size(delivered, spring) {
      is_on_rate(request, delivered)
    }
  }

  match self {
    :fragile =>
      misses_rate(request, spring, -thousandth) or misses_rate(request, spring, thousandth)
    :solid_overstress => Trial(request, spring.wire_diameter).is_overstressed_when_solid(spring)
    :few_coils => spring.active_coils() < 3
  }
}

// The maker holds the outside diameter. This uses the rate itself and not its slope, which
// understates what thicker wire does.
fn misses_rate(request: Request, nominal: Spring, off_size: Inches) -> Bool {
  claim result != is_on_rate_off_size(request, nominal, off_size.units)

  wire = Length.of(nominal.wire_diameter + off_size) else return true  // No wire is left.
  mean = nominal.outside_diameter() - wire
  if mean <= 0 { return true }  // It's too thick to wind that small.
  delivered = Spring { ..nominal, wire_diameter: wire, mean_diameter: mean }
  not Trial(request, wire).gives_rate(delivered)
}
