// Shows that the decisions by flex are those of the textbook's formulas.
part of trial

proof fn mean_in_steps(spring: Spring) {
  require is_in_steps(spring)

  spec mean = spring.mean_diameter.units
  claim flex_in_steps_of(spring) >= 1
  claim mean * mean * mean * spring.quarter_turns == 1_000_000 * flex_in_steps_of(spring)
}

// The rate misses its target by the distance from the flex to the target's flex, over the flex.
proof fn miss_by_flex(request: Request, spring: Spring) {
  require is_in_steps(spring)

  claim rate_miss(request, spring).numerator == 4 * 10.power(18) * distance(request, spring)
  claim rate_miss(request, spring).denominator
    == 8 * 10.power(30) * request.shear_modulus.denominator * request.rate.denominator
      * flex_in_steps_of(spring)

  mean_in_steps(spring)
  rate_by_flex(request, spring)
}

proof fn on_rate_by_flex(request: Request, spring: Spring) {
  require is_in_steps(spring)

  claim is_on_rate(request, spring)
    == (distance(request, spring) * percent(request, 0)
      <= request.tolerance.numerator * target_denominator(request) * flex_in_steps_of(spring))

  miss_by_flex(request, spring)
  cancel(
    distance(request, spring) * percent(request, 0),
    request.tolerance.numerator * target_denominator(request) * flex_in_steps_of(spring),
    4 * 10.power(18) * request.rate.denominator,
  )
}

proof fn on_rate_between_limits(trial: Trial, spring: Spring) {
  require spring.wire_diameter == trial.wire,
    is_in_steps(spring),
    flex_in_steps_of(spring) <= i128.max_value()

  claim is_on_rate(trial.request, spring)
    == (trial.most_too_stiff < flex_in_steps_of(spring) <= trial.most_on_rate)

  request = trial.request
  target = target_numerator(request, trial.wire)
  scale = target_denominator(request)
  hundred = percent(request, 0)
  on_rate_by_flex(request, spring)
  compare_with_quotient(
    trial.most_too_stiff,
    target * hundred - 1,
    scale * percent(request, 1),
    flex_in_steps_of(spring),
  )
  compare_with_quotient(
    trial.most_on_rate,
    target * hundred,
    scale * percent(request, -1),
    flex_in_steps_of(spring),
  )
  either_way(target, scale, flex_in_steps_of(spring), hundred, request.tolerance.numerator)
}

// Unlike `on_rate_between_limits`, this is for a flex of any size.
proof fn on_rate_within_limits(trial: Trial, spring: Spring) {
  require trial.covers(spring), is_on_rate(trial.request, spring)

  claim trial.most_too_stiff < flex_in_steps_of(spring)
  claim flex_in_steps_of(spring) <= trial.most_on_rate or trial.most_on_rate == i128.max_value()

  request = trial.request
  target = target_numerator(request, trial.wire)
  scale = target_denominator(request)
  hundred = percent(request, 0)
  if flex_in_steps_of(spring) <= i128.max_value() { on_rate_between_limits(trial, spring) }
  on_rate_by_flex(request, spring)
  either_way(target, scale, flex_in_steps_of(spring), hundred, request.tolerance.numerator)
  at_most_quotient(
    trial.most_on_rate,
    target * hundred,
    scale * percent(request, -1),
    flex_in_steps_of(spring),
  )
}

proof fn at_most_quotient(times: Int, dividend: Int, divisor: Int, number: Int) {
  require is_quotient(times, dividend, divisor), dividend >= 0, number * divisor <= dividend
  claim number <= times or times == i128.max_value()
}

proof fn enough_turns(trial: Trial, spring: Spring, steps: Int) {
  require trial.covers(spring), is_on_rate(trial.request, spring)
  require spring.mean_diameter.units <= 100 * steps

  claim trial.most_too_stiff < steps * steps * steps * spring.quarter_turns

  on_rate_within_limits(trial, spring)
  flex_by_steps(spring, steps)
}

proof fn few_enough_turns(trial: Trial, spring: Spring, steps: Int) {
  require trial.covers(spring), is_on_rate(trial.request, spring)
  require spring.mean_diameter.units >= 100 * steps, steps >= 1

  claim steps * steps * steps * spring.quarter_turns <= trial.most_on_rate
    or trial.most_on_rate == i128.max_value()

  on_rate_within_limits(trial, spring)
  flex_by_steps(spring, steps)
}

proof fn flex_by_steps(spring: Spring, steps: Int) {
  require is_in_steps(spring), steps >= 1

  spec mean = spring.mean_diameter.units
  spec flex_at_steps = steps * steps * steps * spring.quarter_turns
  claim if mean <= 100 * steps { flex_in_steps_of(spring) <= flex_at_steps }
  claim if mean >= 100 * steps { flex_in_steps_of(spring) >= flex_at_steps }
}

proof fn either_way(target: Int, scale: Int, size: Int, hundred: Int, tolerance: Int) {
  require hundred >= 1

  claim (max(target - scale * size, scale * size - target) * hundred <= tolerance * scale * size)
    == (size * (scale * (hundred - tolerance))
      <= target * hundred
      <= size * (scale * (hundred + tolerance)))
}

proof fn cancel(a: Int, b: Int, factor: Int) {
  require factor >= 1
  claim (a * factor <= b * factor) == (a <= b)
}

proof fn compare_with_quotient(times: Int, dividend: Int, divisor: Int, number: Int) {
  require is_quotient(times, dividend, divisor), dividend >= 0, 0 <= number <= i128.max_value()
  claim (number <= times) == (number * divisor <= dividend)
}

spec fn distance(request: Request, spring: Spring) -> Int {
  excess = target_numerator(request, spring.wire_diameter)
    - target_denominator(request) * flex_in_steps_of(spring)
  max(excess, -excess)
}

// Of two different rates, the lower is nearer to the target just when their average is above it.
pub proof fn nearer_by_flex(request: Request, smaller: Spring, larger: Spring) {
  require is_allowed_in_steps(smaller), is_alternative(larger, smaller)
  require smaller.mean_diameter < larger.mean_diameter

  spec lead = average_excess(
    target_numerator(request, smaller.wire_diameter),
    target_denominator(request),
    flex_in_steps_of(smaller),
    flex_in_steps_of(larger),
  )
  claim 1 <= flex_in_steps_of(smaller) < flex_in_steps_of(larger)
  claim is_nearer(request, larger, smaller) == (lead > 0)
  claim is_nearer(request, smaller, larger) == (lead < 0)

  flex_grows(smaller, larger)
  nearer_by_distance(request, smaller, larger)
  nearer_by_distance(request, larger, smaller)
  nearer_by_average(
    target_numerator(request, smaller.wire_diameter),
    target_denominator(request),
    flex_in_steps_of(smaller),
    flex_in_steps_of(larger),
  )
}

proof fn flex_grows(smaller: Spring, larger: Spring) {
  require is_allowed_in_steps(smaller), is_alternative(larger, smaller)
  require smaller.mean_diameter < larger.mean_diameter

  claim 1 <= flex_in_steps_of(smaller) < flex_in_steps_of(larger)

  cube_grows(smaller.mean_diameter.units, larger.mean_diameter.units, smaller.quarter_turns)
}

proof fn cube_grows(a: Int, b: Int, factor: Int) {
  require 1 <= a < b, factor >= 1
  claim a * a * a * factor < b * b * b * factor
}

proof fn nearer_by_distance(request: Request, spring: Spring, other: Spring) {
  require is_allowed_in_steps(spring), is_allowed_in_steps(other)

  claim is_nearer(request, spring, other)
    == (distance(request, spring) * flex_in_steps_of(other)
      < distance(request, other) * flex_in_steps_of(spring))

  miss_by_flex(request, spring)
  miss_by_flex(request, other)
  below_by_parts(
    rate_miss(request, spring),
    rate_miss(request, other),
    distance(request, spring),
    distance(request, other),
    flex_in_steps_of(spring),
    flex_in_steps_of(other),
    8 * 10.power(30) * request.shear_modulus.denominator * request.rate.denominator,
  )
}

proof fn below_by_parts(
  a: Fraction,
  b: Fraction,
  a_over: Int,
  b_over: Int,
  a_under: Int,
  b_under: Int,
  factor: Int,
) {
  require a.numerator == 4 * 10.power(18) * a_over, a.denominator == factor * a_under
  require b.numerator == 4 * 10.power(18) * b_over, b.denominator == factor * b_under
  require factor >= 1

  claim a.is_below(b) == (a_over * b_under < b_over * a_under)
}

proof fn nearer_by_average(target: Int, scale: Int, less: Int, more: Int) {
  require target >= 1, scale >= 1, 1 <= less < more

  spec less_miss = max(target - scale * less, scale * less - target) * more
  spec more_miss = max(target - scale * more, scale * more - target) * less
  claim (more_miss < less_miss) == (average_excess(target, scale, less, more) > 0)
  claim (less_miss < more_miss) == (average_excess(target, scale, less, more) < 0)
}

proof fn same_side(target: Int, scale: Int, less: Int, more: Int) {
  require scale >= 1, 1 <= less < more

  claim if more * scale <= target { average_excess(target, scale, less, more) > 0 }
  claim if less * scale > target { average_excess(target, scale, less, more) < 0 }
}

// This has the sign of the average of two rates, less the target.
spec fn average_excess(target: Int, scale: Int, less: Int, more: Int) -> Int {
  target * (less + more) - 2 * scale * less * more
}

// A spring that's nearer than a smaller one is nearer than any that's smaller still.
pub proof fn nearer_from_below(request: Request, a: Spring, b: Spring, c: Spring) {
  require is_allowed_in_steps(c), is_alternative(a, c), is_alternative(b, c)
  require a.mean_diameter <= b.mean_diameter < c.mean_diameter, is_nearer(request, c, b)

  claim is_nearer(request, c, a) and not is_nearer(request, a, c)

  nearer_by_flex(request, b, c)
  nearer_by_flex(request, a, c)
  if a != b {
    flex_grows(a, b)
    average_falls(
      target_numerator(request, c.wire_diameter),
      target_denominator(request),
      flex_in_steps_of(a),
      flex_in_steps_of(b),
      flex_in_steps_of(c),
    )
  }
}

// If a larger spring is no nearer, nor is any that's larger still.
pub proof fn no_nearer_above(request: Request, a: Spring, b: Spring, c: Spring) {
  require is_allowed_in_steps(a), is_alternative(b, a), is_alternative(c, a)
  require a.mean_diameter < b.mean_diameter <= c.mean_diameter, not is_nearer(request, b, a)

  claim not is_nearer(request, c, a)

  nearer_by_flex(request, a, b)
  nearer_by_flex(request, a, c)
  if b != c { flex_grows(b, c) }
}

proof fn average_falls(target: Int, scale: Int, less: Int, more: Int, other: Int) {
  require target >= 1, 1 <= less < more, other >= 1

  claim if average_excess(target, scale, more, other) > 0 {
    average_excess(target, scale, less, other) > 0
  }
}

pub proof fn nearer_is_on_rate(request: Request, spring: Spring, other: Spring) {
  require is_allowed_in_steps(spring), is_allowed_in_steps(other)
  require is_on_rate(request, other), not is_nearer(request, other, spring)

  claim is_on_rate(request, spring)

  on_rate_by_flex(request, spring)
  on_rate_by_flex(request, other)
  nearer_by_distance(request, other, spring)
}

proof fn tolerance_by_flex(request: Request, spring: Spring) {
  require is_allowed_in_steps(spring), is_on_rate(request, spring)

  spec used = distance(request, spring) * percent(request, 0)
  spec limit = request.tolerance.numerator * target_denominator(request) * flex_in_steps_of(spring)
  claim 0 <= used <= limit and limit >= 1
  claim textbook.tolerance_left_units(request, spring) == textbook.units_left(fraction(used, limit))

  miss_by_flex(request, spring)
  on_rate_by_flex(request, spring)

  // Without this step, the proof takes a long search.
  multiply_both_sides(
    rate_miss(request, spring).denominator,
    8 * 10.power(30) * request.shear_modulus.denominator * request.rate.denominator
      * flex_in_steps_of(spring),
    request.rate.numerator * request.tolerance.numerator,
  )
  same_units_left(
    rate_miss(request, spring).over(textbook.allowed_miss(request)),
    used,
    limit,
    4 * 10.power(18) * request.rate.denominator,
  )
}

proof fn stress_by_flex(request: Request, spring: Spring) {
  require is_allowed_in_steps(spring)

  spec used = used_stress(request, spring)
  spec limit = stress_limit(request, spring)
  claim used >= 0 and limit >= 1
  claim is_below_allowable(request, spring) == (used < limit)
  claim textbook.stress_left_units(request, spring) == textbook.units_left(fraction(used, limit))

  share_by_flex(request, spring)
  cancel(limit, used, unreduced_factor(spring))
  same_units_left(stress_share(request, spring), used, limit, unreduced_factor(spring))
}

// At the same deflection, a spring that's wound wider is softer, and so it's less stressed.
pub proof fn wider_is_less_stressed(request: Request, spring: Spring, wider: Spring) {
  require is_allowed_in_steps(spring),
    is_alternative(wider, spring),
    spring.mean_diameter <= wider.mean_diameter
  require is_below_allowable(request, spring)

  claim is_below_allowable(request, wider)

  wire = spring.wire_diameter.units
  mean = spring.mean_diameter.units
  wider_mean = wider.mean_diameter.units
  stress_by_flex(request, spring)
  stress_by_flex(request, wider)
  limit_by_mean(request, wider)
  curvature_falls(wire, mean, wider_mean)
  still_below(
    1_000_000 * stress_numerator(request, spring.wire_diameter),
    stress_denominator(request) * spring.quarter_turns,
    fraction(curvature(wire, mean), spread(wire, mean)),
    fraction(curvature(wire, wider_mean), spread(wire, wider_mean)),
  )
}

// For one wire and coil count, the stress goes as the curvature over this.
spec fn spread(wire: Int, mean: Int) -> Int {
  opaque

  mean * mean * mean * (mean - wire)
}

proof fn limit_by_mean(request: Request, spring: Spring) {
  require is_allowed_in_steps(spring)

  claim 1_000_000 * stress_limit(request, spring)
    == stress_denominator(request) * spring.quarter_turns
      * spread(spring.wire_diameter.units, spring.mean_diameter.units)
}

proof fn curvature_falls(wire: Int, mean: Int, wider: Int) {
  require wire >= 1, 4 * wire <= mean <= wider

  claim spread(wire, mean) >= 1 and spread(wire, wider) >= 1
  claim curvature(wire, wider) * spread(wire, mean) <= curvature(wire, mean) * spread(wire, wider)

  prove curvature(wire, wider) * (mean * (mean - wire))
      <= curvature(wire, mean) * (wider * (wider - wire)) by {
    factor_falls(wire, mean, wider)
  }

  products_in_order(
    curvature(wire, wider) * (mean * (mean - wire)),
    curvature(wire, mean) * (wider * (wider - wire)),
    mean * mean,
    wider * wider,
  )
}

// Wahl's factor falls as the diameter grows.
proof fn factor_falls(wire: Int, mean: Int, wider: Int) {
  require wire >= 1, 4 * wire <= mean <= wider

  spec slope = 150 * mean * wider + 123 * (mean - wire) * (wider - wire)
  claim curvature(wire, mean) * (wider * (wider - wire))
      - curvature(wire, wider) * (mean * (mean - wire))
    == (wider - mean) * wire * slope
  claim (wider - mean) * wire * slope >= 0
}

proof fn products_in_order(a: Int, more_a: Int, b: Int, more_b: Int) {
  require 0 <= a <= more_a, 0 <= b <= more_b
  claim a * b <= more_a * more_b
}

proof fn still_below(scale: Int, limit: Int, more: Fraction, less: Fraction) {
  require scale >= 0, more.denominator >= 1, less.denominator >= 1, less.is_at_most(more)
  require scale * more.numerator < limit * more.denominator

  claim scale * less.numerator < limit * less.denominator
}

// The travel is in units of its eighth decimal place.
proof fn solid_stress_by_fine_flex(request: Request, spring: Spring, travel: Int) {
  require has_allowed_index(spring)
  require travel
    == 100 * request.free_length.units
      - 25 * (spring.quarter_turns + 8) * spring.wire_diameter.units

  spec used = 1_000_000 * used_stress(request, spring)
  spec limit = fine_stress_limit(request, spring)
  spec deflection = 100 * request.deflection.units
  claim is_below_allowable_when_solid(request, spring) == (used * travel < limit * deflection)

  share_by_fine_flex(request, spring)
  solid_stress_by_share(request, spring, travel)
}

proof fn solid_stress_by_share(request: Request, spring: Spring, travel: Int) {
  require travel
    == 100 * request.free_length.units
      - 25 * (spring.quarter_turns + 8) * spring.wire_diameter.units

  spec share = stress_share(request, spring)
  claim is_below_allowable_when_solid(request, spring)
    == (share.numerator * travel < share.denominator * (100 * request.deflection.units))
}

// The textbook's fraction isn't reduced, so both of its parts are the code's times one factor.
proof fn share_by_flex(request: Request, spring: Spring) {
  require is_allowed_in_steps(spring)

  spec wire = spring.wire_diameter.units
  spec mean = spring.mean_diameter.units
  spec share = stress_share(request, spring)
  spec factor = unreduced_factor(spring)
  claim used_stress(request, spring) >= 0 and stress_limit(request, spring) >= 1 and factor >= 1
  claim share.numerator == used_stress(request, spring) * factor
  claim share.denominator == stress_limit(request, spring) * factor

  mean_in_steps(spring)
  stress_in_units(request, spring)
  multiply_equals(
    textbook.stress(request, spring).denominator,
    request.shear_modulus.denominator * pi_numerator * flex_in_steps_of(spring) * (mean - wire)
      * factor,
    request.allowable_stress.numerator,
    request.allowable_stress.numerator,
    1,
    share.denominator,
  )
}

spec fn stress_share(request: Request, spring: Spring) -> Fraction {
  textbook.stress(request, spring).over(textbook.exact(request.allowable_stress))
}

spec fn unreduced_factor(spring: Spring) -> Int {
  wire = spring.wire_diameter.units
  32 * 10.power(63) * wire * wire * wire * wire * spring.mean_diameter.units
}

proof fn stress_in_units(request: Request, spring: Spring) {
  require is_allowed_in_steps(spring)

  spec wire = spring.wire_diameter.units
  spec mean = spring.mean_diameter.units
  spec factor = 32 * 10.power(63) * wire * wire * wire * wire * mean
  claim textbook.stress(request, spring).numerator
    == request.shear_modulus.numerator * wire * request.deflection.units * 20_000_000_000
      * curvature(wire, mean) * factor
  claim textbook.stress(request, spring).denominator
    == request.shear_modulus.denominator * pi_numerator * flex_in_steps_of(spring) * (mean - wire)
      * factor

  rate = textbook.rate(request, spring)
  wahl = textbook.wahl_factor(fraction(mean * 1_000_000, 1_000_000 * wire))
  rate_by_flex(request, spring)
  wahl_in_units(wire, mean)
  stress_from_parts(request, spring, rate, wahl)
  multiply_equals(
    rate.numerator,
    4 * 10.power(18) * request.shear_modulus.numerator * wire * wire * wire * wire,
    wahl.numerator,
    20 * 10.power(18) * wire * curvature(wire, mean),
    8 * 10.power(36) * request.deflection.units * mean,
    textbook.stress(request, spring).numerator,
  )
  multiply_equals(
    rate.denominator,
    8 * 10.power(30) * request.shear_modulus.denominator * flex_in_steps_of(spring),
    wahl.denominator,
    4000 * 10.power(18) * wire * mean * (mean - wire),
    10.power(12) * pi_numerator * wire * wire * wire,
    textbook.stress(request, spring).denominator,
  )
}

proof fn stress_from_parts(request: Request, spring: Spring, rate: Fraction, wahl: Fraction) {
  spec wire = spring.wire_diameter.units
  spec mean = spring.mean_diameter.units

  require rate == textbook.rate(request, spring)
  require wahl == textbook.wahl_factor(fraction(mean * 1_000_000, 1_000_000 * wire))

  claim textbook.stress(request, spring).numerator
    == rate.numerator * wahl.numerator * (8 * 10.power(36) * request.deflection.units * mean)
  claim textbook.stress(request, spring).denominator
    == rate.denominator * wahl.denominator * (10.power(12) * pi_numerator * wire * wire * wire)
}

proof fn multiply_equals(a: Int, same_a: Int, b: Int, same_b: Int, factor: Int, product: Int) {
  require a == same_a, b == same_b, product == a * b * factor
  claim product == same_a * same_b * factor
}

proof fn wahl_in_units(wire: Int, mean: Int) {
  spec factor = textbook.wahl_factor(fraction(mean * 1_000_000, 1_000_000 * wire))
  claim factor.numerator == 20 * 10.power(18) * wire * curvature(wire, mean)
  claim factor.denominator == 4000 * 10.power(18) * wire * mean * (mean - wire)
}

proof fn rate_by_flex(request: Request, spring: Spring) {
  require is_in_steps(spring)

  spec wire = spring.wire_diameter.units
  claim textbook.rate(request, spring).numerator
    == 4 * 10.power(18) * request.shear_modulus.numerator * wire * wire * wire * wire
  claim textbook.rate(request, spring).denominator
    == 8 * 10.power(30) * request.shear_modulus.denominator * flex_in_steps_of(spring)
}

// The lemmas by fine flex are for a mean diameter that needn't be a whole number of steps.
proof fn rate_by_fine_flex(request: Request, spring: Spring) {
  spec wire = spring.wire_diameter.units
  claim textbook.rate(request, spring).numerator
    == 4 * 10.power(18) * request.shear_modulus.numerator * wire * wire * wire * wire
  claim textbook.rate(request, spring).denominator
    == 8 * 10.power(24) * request.shear_modulus.denominator * flex_of(spring)
}

proof fn miss_by_fine_flex(request: Request, spring: Spring) {
  claim rate_miss(request, spring).numerator == 4 * 10.power(12) * fine_distance(request, spring)
  claim rate_miss(request, spring).denominator
    == 8 * 10.power(24) * request.shear_modulus.denominator * request.rate.denominator
      * flex_of(spring)

  rate_by_fine_flex(request, spring)
}

proof fn on_rate_by_fine_flex(request: Request, spring: Spring) {
  claim is_on_rate(request, spring)
    == (fine_distance(request, spring) * percent(request, 0)
      <= request.tolerance.numerator * target_denominator(request) * flex_of(spring))

  miss_by_fine_flex(request, spring)
  cancel(
    fine_distance(request, spring) * percent(request, 0),
    request.tolerance.numerator * target_denominator(request) * flex_of(spring),
    4 * 10.power(12) * request.rate.denominator,
  )
}

proof fn apart_by_fine_flex(request: Request, spring: Spring, other: Spring) {
  require other.wire_diameter == spring.wire_diameter

  spec first = flex_of(spring)
  spec second = flex_of(other)
  spec gap = 1_000_000 * target_numerator(request, spring.wire_diameter) * (second - first).abs()
  spec limit = request.tolerance.numerator * target_denominator(request) * first * second
  claim textbook.are_rates_apart(request, spring, other) == (gap * 4 * percent(request, 0) > limit)

  wire = spring.wire_diameter.units
  over = 4 * 10.power(18) * request.shear_modulus.numerator * wire * wire * wire * wire
  factor = 8 * 10.power(24) * request.shear_modulus.denominator
  quarter = fraction(
    request.rate.numerator * request.tolerance.numerator,
    request.rate.denominator * 4 * percent(request, 0),
  )
  rate_by_fine_flex(request, spring)
  rate_by_fine_flex(request, other)
  prove textbook.allowed_miss(request).over(fraction(4, 1)) == quarter
  gap_by_parts(
    textbook.rate(request, spring),
    textbook.rate(request, other),
    over,
    factor,
    first,
    second,
    quarter,
  )
  prove over * (second - first).abs() * quarter.denominator
    == gap * 4 * percent(request, 0) * (4 * 10.power(12))
  prove quarter.numerator * (factor * first * second) == limit * (4 * 10.power(12))
}

// Compares the gap between two fractions that have the same numerator with a limit.
proof fn gap_by_parts(
  a: Fraction,
  b: Fraction,
  over: Int,
  factor: Int,
  a_under: Int,
  b_under: Int,
  limit: Fraction,
) {
  require a.numerator == over, a.denominator == factor * a_under
  require b.numerator == over, b.denominator == factor * b_under
  require over >= 1, factor >= 1

  spec gap = fraction(over * (b_under - a_under).abs(), factor * a_under * b_under)
  claim limit.is_below(a.minus(b).abs()) == limit.is_below(gap)

  prove a.minus(b).abs().numerator == gap.numerator * factor
  cancel(gap.numerator * limit.denominator, limit.numerator * gap.denominator, factor)
}

spec fn fine_distance(request: Request, spring: Spring) -> Int {
  excess = 1_000_000 * target_numerator(request, spring.wire_diameter)
    - target_denominator(request) * flex_of(spring)
  max(excess, -excess)
}

proof fn stress_in_fine_units(request: Request, spring: Spring) {
  spec wire = spring.wire_diameter.units
  spec mean = spring.mean_diameter.units
  spec factor = 32 * 10.power(57) * wire * wire * wire * wire * mean
  claim textbook.stress(request, spring).numerator
    == 2 * 10.power(16) * request.shear_modulus.numerator * wire * request.deflection.units
      * curvature(wire, mean) * factor
  claim textbook.stress(request, spring).denominator
    == request.shear_modulus.denominator * pi_numerator * flex_of(spring) * (mean - wire) * factor

  rate = textbook.rate(request, spring)
  wahl = textbook.wahl_factor(fraction(mean * 1_000_000, 1_000_000 * wire))
  rate_by_fine_flex(request, spring)
  wahl_in_units(wire, mean)
  stress_from_parts(request, spring, rate, wahl)
  multiply_equals(
    rate.numerator,
    4 * 10.power(18) * request.shear_modulus.numerator * wire * wire * wire * wire,
    wahl.numerator,
    20 * 10.power(18) * wire * curvature(wire, mean),
    8 * 10.power(36) * request.deflection.units * mean,
    textbook.stress(request, spring).numerator,
  )
  multiply_equals(
    rate.denominator,
    8 * 10.power(24) * request.shear_modulus.denominator * flex_of(spring),
    wahl.denominator,
    4000 * 10.power(18) * wire * mean * (mean - wire),
    10.power(12) * pi_numerator * wire * wire * wire,
    textbook.stress(request, spring).denominator,
  )
}

proof fn stress_by_fine_flex(request: Request, spring: Spring) {
  require has_allowed_index(spring)

  claim is_below_allowable(request, spring)
    == (1_000_000 * used_stress(request, spring) < fine_stress_limit(request, spring))

  share_by_fine_flex(request, spring)
  cancel(
    fine_stress_limit(request, spring),
    1_000_000 * used_stress(request, spring),
    fine_unreduced_factor(spring),
  )
}

proof fn share_by_fine_flex(request: Request, spring: Spring) {
  require has_allowed_index(spring)

  spec share = stress_share(request, spring)
  spec factor = fine_unreduced_factor(spring)
  claim factor >= 1
  claim share.numerator == 1_000_000 * used_stress(request, spring) * factor
  claim share.denominator == fine_stress_limit(request, spring) * factor

  stress_in_fine_units(request, spring)
}

spec fn fine_unreduced_factor(spring: Spring) -> Int {
  wire = spring.wire_diameter.units
  32 * 10.power(57) * wire * wire * wire * wire * spring.mean_diameter.units
}

proof fn same_units_left(share: Fraction, used: Int, limit: Int, factor: Int) {
  require share.numerator == used * factor, share.denominator == limit * factor
  require limit >= 1, factor >= 1

  claim textbook.units_left(share) == textbook.units_left(fraction(used, limit))

  same_floor((limit - used) * 10.power(18), limit, factor)
}

proof fn same_floor(numerator: Int, denominator: Int, factor: Int) {
  require denominator >= 1, factor >= 1

  claim (numerator * factor).floor_div(denominator * factor) == numerator.floor_div(denominator)
}

// Wahl's factor is this, over 200 D (D - d).
spec fn curvature(wire: Int, mean: Int) -> Int {
  opaque

  200 * mean * mean + 73 * mean * wire - 123 * wire * wire
}

spec fn Ratio.holds(self, numerator: Int, denominator: Int) -> Bool {
  @numerator.value() == numerator and @denominator.value() == denominator
}

// The stress over the allowable stress is this, divided by `stress_limit`.
spec fn used_stress(request: Request, spring: Spring) -> Int {
  stress_numerator(request, spring.wire_diameter)
    * curvature(spring.wire_diameter.units, spring.mean_diameter.units)
}

spec fn stress_limit(request: Request, spring: Spring) -> Int {
  stress_denominator(request) * flex_in_steps_of(spring)
    * (spring.mean_diameter.units - spring.wire_diameter.units)
}

spec fn fine_stress_limit(request: Request, spring: Spring) -> Int {
  stress_denominator(request) * flex_of(spring)
    * (spring.mean_diameter.units - spring.wire_diameter.units)
}

spec fn stress_numerator(request: Request, wire: Length) -> Int {
  request.allowable_stress.denominator * request.shear_modulus.numerator * wire.units
    * request.deflection.units * 20_000_000_000
}

spec fn stress_denominator(request: Request) -> Int {
  request.shear_modulus.denominator * request.allowable_stress.numerator * pi_numerator
}

spec fn is_quotient(times: Int, dividend: Int, divisor: Int) -> Bool {
  times >= 0
    and times * divisor <= dividend
    and (dividend < (times + 1) * divisor or times == i128.max_value())
}

spec fn flex_in_steps_of(spring: Spring) -> Int {
  opaque

  steps = spring.mean_diameter.units / 100
  steps * steps * steps * spring.quarter_turns
}

spec fn flex_of(spring: Spring) -> Int {
  opaque

  mean = spring.mean_diameter.units
  mean * mean * mean * spring.quarter_turns
}

// The flex that gives exactly the target rate is this, divided by `target_denominator`.
spec fn target_numerator(request: Request, wire: Length) -> Int {
  request.rate.denominator * request.shear_modulus.numerator * wire.units * wire.units * wire.units
    * wire.units
}

spec fn target_denominator(request: Request) -> Int {
  request.shear_modulus.denominator * request.rate.numerator * 2_000_000_000_000
}

// 100 percent plus this many tolerances, in the tolerance's last decimal place.
spec fn percent(request: Request, tolerances: Int) -> Int {
  100 * request.tolerance.denominator + tolerances * request.tolerance.numerator
}
