// The whole numbers that the claims in trial.stet and its lemmas are stated in.
part of trial

spec fn flex_of(spring: Spring) -> Int {
  opaque

  mean = spring.mean_diameter.units
  mean * mean * mean * spring.quarter_turns
}

spec fn flex_in_steps_of(spring: Spring) -> Int {
  opaque

  steps = spring.mean_diameter.units / 100
  steps * steps * steps * spring.quarter_turns
}

// The lemmas on the rate and the stress are for any mean diameter. This carries them over to the
// search's quick checks.
proof fn mean_in_steps(spring: Spring) {
  require is_in_steps(spring)

  claim flex_in_steps_of(spring) >= 1
  claim flex_of(spring) == 1_000_000 * flex_in_steps_of(spring)
}

// The flex in steps that gives exactly the target rate is this, divided by `target_denominator`.
spec fn target_numerator(request: Request, wire: Length) -> Int {
  request.rate.denominator * request.shear_modulus.numerator * wire.units * wire.units * wire.units
    * wire.units
}

spec fn target_denominator(request: Request) -> Int {
  request.shear_modulus.denominator * request.rate.numerator * 2_000_000_000_000
}

// 100 percent plus this many tolerances, in the tolerance's last decimal place.
spec fn percent(request: Request, tolerances: Int) -> Int {
  100 * request.tolerance.denominator + tolerances * request.tolerance.numerator
}

// How far the spring's flex is from the target's, times `target_denominator`.
spec fn distance(request: Request, spring: Spring) -> Int {
  excess = 1_000_000 * target_numerator(request, spring.wire_diameter)
    - target_denominator(request) * flex_of(spring)
  max(excess, -excess)
}

// The rate's miss over the tolerance is this, divided by `tolerance_limit`.
spec fn used_tolerance(request: Request, spring: Spring) -> Int {
  distance(request, spring) * percent(request, 0)
}

spec fn tolerance_limit(request: Request, spring: Spring) -> Int {
  request.tolerance.numerator * target_denominator(request) * flex_of(spring)
}

spec fn stress_numerator(request: Request, wire: Length) -> Int {
  request.allowable_stress.denominator * request.shear_modulus.numerator * wire.units
    * request.deflection.units * 20_000_000_000
}

spec fn stress_denominator(request: Request) -> Int {
  request.shear_modulus.denominator * request.allowable_stress.numerator * pi_numerator
}

// Wahl's factor is this, over 200 D (D - d).
spec fn curvature(wire: Int, mean: Int) -> Int {
  opaque

  200 * mean * mean + 73 * mean * wire - 123 * wire * wire
}

// The stress over the allowable stress is this, divided by `stress_limit`.
spec fn used_stress(request: Request, spring: Spring) -> Int {
  1_000_000 * stress_numerator(request, spring.wire_diameter)
    * curvature(spring.wire_diameter.units, spring.mean_diameter.units)
}

spec fn stress_limit(request: Request, spring: Spring) -> Int {
  stress_denominator(request) * flex_of(spring)
    * (spring.mean_diameter.units - spring.wire_diameter.units)
}

spec fn Ratio.holds(self, numerator: Int, denominator: Int) -> Bool {
  @numerator.value() == numerator and @denominator.value() == denominator
}

spec fn is_quotient(times: Int, dividend: Int, divisor: Int) -> Bool {
  times >= 0
    and times * divisor <= dividend
    and (dividend < (times + 1) * divisor or times == i128.max_value())
}
