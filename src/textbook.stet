// The formulas that the claims judge a spring by, with no rounding. They share no code with what
// they check, on purpose.
import ./fraction { Fraction, fraction, whole }
import ./request { Request }
import ./spring { Spring }
import ./units { Inches, Quantity }

// The spring can be ordered: it has some active coils, an index from 4 to 12, and a mean diameter
// that's a multiple of 0.0001 in.
pub spec fn is_allowed(spring: Spring) -> Bool {
  wire = spring.wire_diameter.units
  mean = spring.mean_diameter.units
  spring.quarter_turns >= 1 and 4 * wire <= mean <= 12 * wire and mean % 100 == 0
}

pub spec fn is_on_rate(request: Request, spring: Spring) -> Bool {
  opaque
  rate_miss(request, spring).is_at_most(allowed_miss(request))
}

// How far the spring's rate is from the target, either way.
pub spec fn rate_miss(request: Request, spring: Spring) -> Fraction {
  opaque
  rate(request, spring).minus(exact(request.rate)).abs()
}

pub spec fn allowed_miss(request: Request) -> Fraction {
  exact(request.rate).times(exact(request.tolerance)).over(whole(100))
}

// k = G d^4 / (8 n D^3)
pub spec fn rate(request: Request, spring: Spring) -> Fraction {
  wire = inches(spring.wire_diameter)
  mean = inches(spring.mean_diameter)
  coils = fraction(spring.quarter_turns, 4)
  exact(request.shear_modulus)
    .times(wire.cubed().times(wire))
    .over(whole(8).times(coils).times(mean.cubed()))
}

spec fn inches(length: Inches) -> Fraction { fraction(length.units, 1_000_000) }

spec fn exact(quantity: Quantity) -> Fraction { fraction(quantity.numerator, quantity.denominator) }
