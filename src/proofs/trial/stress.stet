// Shows that the decisions on a spring's stress are those of the textbook's formula.
part of trial

proof fn wahl_in_units(wire: Int, mean: Int) {
  spec factor = textbook.wahl_factor(fraction(mean * 1_000_000, 1_000_000 * wire))
  claim factor.numerator == 20 * 10.power(18) * wire * curvature(wire, mean)
  claim factor.denominator == 4000 * 10.power(18) * wire * mean * (mean - wire)
}

proof fn stress_from_parts(request: Request, spring: Spring, rate: Fraction, wahl: Fraction) {
  spec wire = spring.wire_diameter.units
  spec mean = spring.mean_diameter.units

  require rate == textbook.rate(request, spring)
  require wahl == textbook.wahl_factor(fraction(mean * 1_000_000, 1_000_000 * wire))

  claim textbook.stress(request, spring).numerator
    == rate.numerator * wahl.numerator * (8 * 10.power(36) * request.deflection.units * mean)
  claim textbook.stress(request, spring).denominator
    == rate.denominator * wahl.denominator * (10.power(12) * pi_numerator * wire * wire * wire)
}

// The textbook's stress isn't reduced, so both of its parts have this factor. It's opaque to keep
// the products below short, since the prover is slow and unsteady on long ones.
spec fn unreduced_factor(spring: Spring) -> Int {
  opaque

  wire = spring.wire_diameter.units
  32 * 10.power(57) * wire * wire * wire * wire * spring.mean_diameter.units
}

// In the numerator the factor comes from the rate, and in the denominator from Wahl's factor.
proof fn factor_in_parts(request: Request, spring: Spring, rate: Fraction, wahl: Fraction) {
  spec wire = spring.wire_diameter.units
  spec mean = spring.mean_diameter.units

  require rate.numerator
    == 4 * 10.power(18) * request.shear_modulus.numerator * wire * wire * wire * wire
  require wahl.denominator == 4000 * 10.power(18) * wire * mean * (mean - wire)

  claim 8 * 10.power(39) * rate.numerator * mean
    == request.shear_modulus.numerator * unreduced_factor(spring)
  claim 8 * 10.power(36) * wahl.denominator * wire * wire * wire
    == (mean - wire) * unreduced_factor(spring)

  // Without these steps, the proof takes a long search.
  multiply_both_sides(
    wahl.denominator,
    4000 * 10.power(18) * wire * mean * (mean - wire),
    wire * wire * wire,
  )
  multiply_both_sides(
    unreduced_factor(spring),
    32 * 10.power(57) * wire * wire * wire * wire * mean,
    mean - wire,
  )
}

proof fn stress_in_units(request: Request, spring: Spring) {
  spec wire = spring.wire_diameter.units
  spec mean = spring.mean_diameter.units
  spec factor = unreduced_factor(spring)
  claim textbook.stress(request, spring).numerator
    == 2 * 10.power(16) * request.shear_modulus.numerator * wire * request.deflection.units
      * curvature(wire, mean) * factor
  claim textbook.stress(request, spring).denominator
    == request.shear_modulus.denominator * pi_numerator * flex_of(spring) * (mean - wire) * factor

  rate = textbook.rate(request, spring)
  wahl = textbook.wahl_factor(fraction(mean * 1_000_000, 1_000_000 * wire))
  rate_by_flex(request, spring)
  wahl_in_units(wire, mean)
  stress_from_parts(request, spring, rate, wahl)
  factor_in_parts(request, spring, rate, wahl)
  multiply_equals(
    8 * 10.power(39) * rate.numerator * mean,
    request.shear_modulus.numerator * factor,
    wahl.numerator,
    20 * 10.power(18) * wire * curvature(wire, mean),
    request.deflection.units,
    1000 * textbook.stress(request, spring).numerator,
  )
  multiply_equals(
    rate.denominator,
    8 * 10.power(24) * request.shear_modulus.denominator * flex_of(spring),
    8 * 10.power(36) * wahl.denominator * wire * wire * wire,
    (mean - wire) * factor,
    pi_numerator,
    8 * 10.power(24) * textbook.stress(request, spring).denominator,
  )
}

spec fn stress_share(request: Request, spring: Spring) -> Fraction {
  textbook.stress(request, spring).over(textbook.exact(request.allowable_stress))
}

// The textbook's fraction isn't reduced, so both of its parts are the code's times one factor.
proof fn stress_share_by_flex(request: Request, spring: Spring) {
  require has_allowed_index(spring)

  spec share = stress_share(request, spring)
  spec factor = unreduced_factor(spring)
  claim used_stress(request, spring) >= 0 and stress_limit(request, spring) >= 1 and factor >= 1
  claim share.numerator == used_stress(request, spring) * factor
  claim share.denominator == stress_limit(request, spring) * factor

  stress_in_units(request, spring)
}

proof fn stress_by_flex(request: Request, spring: Spring) {
  require has_allowed_index(spring)

  spec used = used_stress(request, spring)
  spec limit = stress_limit(request, spring)
  claim used >= 0 and limit >= 1
  claim is_below_allowable(request, spring) == (used < limit)
  claim textbook.stress_left_units(request, spring) == textbook.units_left(fraction(used, limit))

  stress_share_by_flex(request, spring)
  same_units_left(stress_share(request, spring), used, limit, unreduced_factor(spring))
}

// The travel is in units of its eighth decimal place.
proof fn solid_stress_by_flex(request: Request, spring: Spring, travel: Int) {
  require has_allowed_index(spring)
  require travel
    == 100 * request.free_length.units
      - 25 * (spring.quarter_turns + 8) * spring.wire_diameter.units

  spec used = used_stress(request, spring)
  spec limit = stress_limit(request, spring)
  spec deflection = 100 * request.deflection.units
  claim is_below_allowable_when_solid(request, spring) == (used * travel < limit * deflection)

  stress_share_by_flex(request, spring)
  solid_stress_by_share(request, spring, travel)
}

proof fn solid_stress_by_share(request: Request, spring: Spring, travel: Int) {
  require travel
    == 100 * request.free_length.units
      - 25 * (spring.quarter_turns + 8) * spring.wire_diameter.units

  spec share = stress_share(request, spring)
  claim is_below_allowable_when_solid(request, spring)
    == (share.numerator * travel < share.denominator * (100 * request.deflection.units))
}

// At the same deflection, a spring that's wound wider is softer, and so it's less stressed.
pub proof fn wider_is_less_stressed(request: Request, spring: Spring, wider: Spring) {
  require is_allowed_in_steps(spring),
    is_alternative(wider, spring),
    spring.mean_diameter <= wider.mean_diameter
  require is_below_allowable(request, spring)

  claim is_below_allowable(request, wider)

  wire = spring.wire_diameter.units
  mean = spring.mean_diameter.units
  wider_mean = wider.mean_diameter.units
  stress_by_flex(request, spring)
  stress_by_flex(request, wider)
  limit_by_mean(request, wider)
  curvature_falls(wire, mean, wider_mean)
  still_below(
    1_000_000 * stress_numerator(request, spring.wire_diameter),
    stress_denominator(request) * spring.quarter_turns,
    fraction(curvature(wire, mean), spread(wire, mean)),
    fraction(curvature(wire, wider_mean), spread(wire, wider_mean)),
  )
}

// For one wire and coil count, the stress goes as the curvature over this.
spec fn spread(wire: Int, mean: Int) -> Int {
  opaque

  mean * mean * mean * (mean - wire)
}

proof fn limit_by_mean(request: Request, spring: Spring) {
  claim stress_limit(request, spring)
    == stress_denominator(request) * spring.quarter_turns
      * spread(spring.wire_diameter.units, spring.mean_diameter.units)
}

proof fn curvature_falls(wire: Int, mean: Int, wider: Int) {
  require wire >= 1, 4 * wire <= mean <= wider

  claim spread(wire, mean) >= 1 and spread(wire, wider) >= 1
  claim curvature(wire, wider) * spread(wire, mean) <= curvature(wire, mean) * spread(wire, wider)

  prove curvature(wire, wider) * (mean * (mean - wire))
      <= curvature(wire, mean) * (wider * (wider - wire)) by {
    factor_falls(wire, mean, wider)
  }

  products_in_order(
    curvature(wire, wider) * (mean * (mean - wire)),
    curvature(wire, mean) * (wider * (wider - wire)),
    mean * mean,
    wider * wider,
  )
}

// Wahl's factor falls as the diameter grows.
proof fn factor_falls(wire: Int, mean: Int, wider: Int) {
  require wire >= 1, 4 * wire <= mean <= wider

  spec slope = 150 * mean * wider + 123 * (mean - wire) * (wider - wire)
  claim curvature(wire, mean) * (wider * (wider - wire))
      - curvature(wire, wider) * (mean * (mean - wire))
    == (wider - mean) * wire * slope
  claim (wider - mean) * wire * slope >= 0
}
