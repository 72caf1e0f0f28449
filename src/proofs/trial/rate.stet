// Shows that the decisions on a spring's rate are those of the textbook's formula.
part of trial

proof fn rate_by_flex(request: Request, spring: Spring) {
  spec wire = spring.wire_diameter.units
  claim textbook.rate(request, spring).numerator
    == 4 * 10.power(18) * request.shear_modulus.numerator * wire * wire * wire * wire
  claim textbook.rate(request, spring).denominator
    == 8 * 10.power(24) * request.shear_modulus.denominator * flex_of(spring)
}

// The rate misses its target by the distance from the flex to the target's flex, over the flex.
proof fn miss_by_flex(request: Request, spring: Spring) {
  claim rate_miss(request, spring).numerator == 4 * 10.power(12) * distance(request, spring)
  claim rate_miss(request, spring).denominator
    == 8 * 10.power(24) * request.shear_modulus.denominator * request.rate.denominator
      * flex_of(spring)

  rate_by_flex(request, spring)
}

spec fn tolerance_share(request: Request, spring: Spring) -> Fraction {
  rate_miss(request, spring).over(textbook.allowed_miss(request))
}

// The textbook's fraction isn't reduced, so both of its parts are the code's times one factor.
proof fn tolerance_share_by_flex(request: Request, spring: Spring) {
  spec share = tolerance_share(request, spring)
  spec factor = 4 * 10.power(12) * request.rate.denominator
  claim share.numerator == used_tolerance(request, spring) * factor
  claim share.denominator == tolerance_limit(request, spring) * factor

  miss_by_flex(request, spring)

  // Without this step, the proof takes a long search.
  multiply_both_sides(
    rate_miss(request, spring).denominator,
    8 * 10.power(24) * request.shear_modulus.denominator * request.rate.denominator
      * flex_of(spring),
    request.rate.numerator * request.tolerance.numerator,
  )
}

proof fn on_rate_by_flex(request: Request, spring: Spring) {
  spec used = used_tolerance(request, spring)
  spec limit = tolerance_limit(request, spring)
  claim is_on_rate(request, spring) == (used <= limit)

  share = tolerance_share(request, spring)
  prove is_on_rate(request, spring) == (share.numerator <= share.denominator)
  tolerance_share_by_flex(request, spring)
}

proof fn tolerance_by_flex(request: Request, spring: Spring) {
  require is_allowed_in_steps(spring), is_on_rate(request, spring)

  spec used = used_tolerance(request, spring)
  spec limit = tolerance_limit(request, spring)
  claim 0 <= used <= limit and limit >= 1
  claim textbook.tolerance_left_units(request, spring) == textbook.units_left(fraction(used, limit))

  tolerance_share_by_flex(request, spring)
  on_rate_by_flex(request, spring)
  same_units_left(
    tolerance_share(request, spring),
    used,
    limit,
    4 * 10.power(12) * request.rate.denominator,
  )
}

proof fn apart_by_flex(request: Request, spring: Spring, other: Spring) {
  require other.wire_diameter == spring.wire_diameter

  spec first = flex_of(spring)
  spec second = flex_of(other)
  spec gap = 1_000_000 * target_numerator(request, spring.wire_diameter) * (second - first).abs()
  spec limit = request.tolerance.numerator * target_denominator(request) * first * second
  claim textbook.are_rates_apart(request, spring, other) == (gap * 4 * percent(request, 0) > limit)

  wire = spring.wire_diameter.units
  over = 4 * 10.power(18) * request.shear_modulus.numerator * wire * wire * wire * wire
  factor = 8 * 10.power(24) * request.shear_modulus.denominator
  quarter = fraction(
    request.rate.numerator * request.tolerance.numerator,
    request.rate.denominator * 4 * percent(request, 0),
  )
  rate_by_flex(request, spring)
  rate_by_flex(request, other)
  prove textbook.allowed_miss(request).over(fraction(4, 1)) == quarter
  gap_by_parts(
    textbook.rate(request, spring),
    textbook.rate(request, other),
    over,
    factor,
    first,
    second,
    quarter,
  )
  prove over * (second - first).abs() * quarter.denominator
    == gap * 4 * percent(request, 0) * (4 * 10.power(12))
  prove quarter.numerator * (factor * first * second) == limit * (4 * 10.power(12))
}

// Compares the gap between two fractions that have the same numerator with a limit.
proof fn gap_by_parts(
  a: Fraction,
  b: Fraction,
  over: Int,
  factor: Int,
  a_under: Int,
  b_under: Int,
  limit: Fraction,
) {
  require a.numerator == over, a.denominator == factor * a_under
  require b.numerator == over, b.denominator == factor * b_under
  require over >= 1, factor >= 1

  spec gap = fraction(over * (b_under - a_under).abs(), factor * a_under * b_under)
  claim limit.is_below(a.minus(b).abs()) == limit.is_below(gap)

  prove a.minus(b).abs().numerator == gap.numerator * factor
  cancel(gap.numerator * limit.denominator, limit.numerator * gap.denominator, factor)
}

// The lemmas from here on are for the search, which compares a flex in steps with a trial's limits.

proof fn on_rate_in_steps(request: Request, spring: Spring) {
  require is_in_steps(spring)

  spec target = target_numerator(request, spring.wire_diameter)
  spec scale = target_denominator(request)
  spec size = flex_in_steps_of(spring)
  claim is_on_rate(request, spring)
    == (size * (scale * percent(request, -1))
      <= target * percent(request, 0)
      <= size * (scale * percent(request, 1)))

  // The flex and the target are both a million times smaller in steps.
  mean_in_steps(spring)
  on_rate_by_flex(request, spring)
  either_way(
    1_000_000 * target,
    scale,
    flex_of(spring),
    percent(request, 0),
    request.tolerance.numerator,
  )
}

proof fn either_way(target: Int, scale: Int, size: Int, hundred: Int, tolerance: Int) {
  require hundred >= 1

  claim (max(target - scale * size, scale * size - target) * hundred <= tolerance * scale * size)
    == (size * (scale * (hundred - tolerance))
      <= target * hundred
      <= size * (scale * (hundred + tolerance)))
}

proof fn on_rate_between_limits(trial: Trial, spring: Spring) {
  require spring.wire_diameter == trial.wire,
    is_in_steps(spring),
    flex_in_steps_of(spring) <= i128.max_value()

  claim is_on_rate(trial.request, spring)
    == (trial.most_too_stiff < flex_in_steps_of(spring) <= trial.most_on_rate)

  request = trial.request
  target = target_numerator(request, trial.wire)
  scale = target_denominator(request)
  hundred = percent(request, 0)
  on_rate_in_steps(request, spring)
  compare_with_quotient(
    trial.most_too_stiff,
    target * hundred - 1,
    scale * percent(request, 1),
    flex_in_steps_of(spring),
  )
  compare_with_quotient(
    trial.most_on_rate,
    target * hundred,
    scale * percent(request, -1),
    flex_in_steps_of(spring),
  )
}

// Unlike `on_rate_between_limits`, this is for a flex of any size.
proof fn on_rate_within_limits(trial: Trial, spring: Spring) {
  require trial.covers(spring), is_on_rate(trial.request, spring)

  claim trial.most_too_stiff < flex_in_steps_of(spring)
  claim flex_in_steps_of(spring) <= trial.most_on_rate or trial.most_on_rate == i128.max_value()

  if flex_in_steps_of(spring) <= i128.max_value() { on_rate_between_limits(trial, spring) }
  on_rate_in_steps(trial.request, spring)
}

proof fn enough_turns(trial: Trial, spring: Spring, steps: Int) {
  require trial.covers(spring), is_on_rate(trial.request, spring)
  require spring.mean_diameter.units <= 100 * steps

  claim trial.most_too_stiff < steps * steps * steps * spring.quarter_turns

  on_rate_within_limits(trial, spring)
  flex_by_steps(spring, steps)
}

proof fn few_enough_turns(trial: Trial, spring: Spring, steps: Int) {
  require trial.covers(spring), is_on_rate(trial.request, spring)
  require spring.mean_diameter.units >= 100 * steps, steps >= 1

  claim steps * steps * steps * spring.quarter_turns <= trial.most_on_rate
    or trial.most_on_rate == i128.max_value()

  on_rate_within_limits(trial, spring)
  flex_by_steps(spring, steps)
}

proof fn flex_by_steps(spring: Spring, steps: Int) {
  require is_in_steps(spring), steps >= 1

  spec mean = spring.mean_diameter.units
  spec flex_at_steps = steps * steps * steps * spring.quarter_turns
  claim if mean <= 100 * steps { flex_in_steps_of(spring) <= flex_at_steps }
  claim if mean >= 100 * steps { flex_in_steps_of(spring) >= flex_at_steps }
}
