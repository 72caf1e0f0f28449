// Chooses the sizes that go on an order. The maker winds what the order says, so rounding its
// outside diameter gives a different spring from the design, and that one has to pass too.
import ./request { Request }
import ./spring { Spring, max_index, min_index }
import ./textbook { clears, has_allowed_index, is_below_allowable, is_on_rate, outside_units }
import ./trial { Trial }
import ./units { Inches }
import ./width { clears_bore_and_rod }

// Returns the spring with its outside diameter rounded to the nearest 0.001 in, if that passes, or
// else rounded the other way. If neither passes, it's left as it is.
pub fn spring_to_order(request: Request, designed: Spring) -> Spring {
  require designed.quarter_turns >= 1, designed.mean_diameter > 0

  claim is_order_for(request, designed, result)

  // Rounding never spoils a spring.
  claim if keeps_rules(request, designed) { keeps_rules(request, result) }

  nearest = to_nearest_thousandth(designed)
  if passes(request, nearest) { return nearest }

  is_wider = nearest.mean_diameter > designed.mean_diameter
  other = rounded(designed, if is_wider { :floor } else { :ceiling })
  if passes(request, other) { other } else { designed }
}

pub fn to_nearest_thousandth(spring: Spring) -> Spring { rounded(spring, :half_up) }

fn rounded(spring: Spring, rounding: Round) -> Spring {
  // These claims keep the proof of `spring_to_order` quick and steady.
  claim result == Spring { ..spring, mean_diameter: result.mean_diameter }
  spec given = outside_units(spring)
  claim if given > 0 {
    match rounding {
      :half_up => outside_units(result) == (given + 500) / 1000 * 1000
      :floor => outside_units(result) == given / 1000 * 1000
      :ceiling => outside_units(result) == (given + 999) / 1000 * 1000
      else => true
    }
  }

  outside = spring.outside_diameter().round(3, rounding) else panic("a spring isn't that wide")
  Spring { ..spring, mean_diameter: outside - spring.wire_diameter }
}

// This leaves out the solid height and the travel, which the mean diameter doesn't change.
fn passes(request: Request, spring: Spring) -> Bool {
  require spring.quarter_turns >= 1

  claim result == keeps_rules(request, spring)

  wire = spring.wire_diameter
  wire * min_index <= spring.mean_diameter <= wire * max_index
    and clears_bore_and_rod(request, spring)
    and Trial(request, wire).accepts(spring)
}

// Every rule that depends on the mean diameter, by the exact formulas.
pub spec fn keeps_rules(request: Request, spring: Spring) -> Bool {
  has_allowed_index(spring)
    and clears(request, spring)
    and is_on_rate(request, spring)
    and is_below_allowable(request, spring)
}

// The order has the design's wire and coils, and the first of these outside diameters that keeps
// the rules: the nearest thousandth, the one on the other side, and the design's own.
pub spec fn is_order_for(request: Request, designed: Spring, ordered: Spring) -> Bool {
  outside = designed.mean_diameter.units + designed.wire_diameter.units
  nearest = (outside + 500) / 1000 * 1000
  other = if nearest > outside { nearest - 1000 } else { (outside + 999) / 1000 * 1000 }
  expected = if keeps_rules_at(request, designed, nearest) {
    nearest
  } else if keeps_rules_at(request, designed, other) {
    other
  } else {
    outside
  }

  ordered.wire_diameter == designed.wire_diameter
    and ordered.quarter_turns == designed.quarter_turns
    and ordered.mean_diameter.units + ordered.wire_diameter.units == expected
}

// The outside diameter is in millionths of an inch.
spec fn keeps_rules_at(request: Request, designed: Spring, outside: Int) -> Bool {
  mean = outside - designed.wire_diameter.units
  0 < mean <= 12 * designed.wire_diameter.units
    and keeps_rules(request, Spring { ..designed, mean_diameter: Inches.units(mean) })
}
