// Shows that the decisions by flex are those of the textbook's formulas.
part of trial

proof fn mean_in_steps(spring: Spring) {
  require is_allowed(spring)

  spec mean = spring.mean_diameter.units
  claim flex_of(spring) >= 1
  claim mean * mean * mean * spring.quarter_turns == 1_000_000 * flex_of(spring)

  steps = mean / 100
  prove mean == 100 * steps
}

// The rate misses its target by the distance from the flex to the target's flex, over the flex.
proof fn miss_by_flex(request: Request, spring: Spring) {
  require is_allowed(spring)

  claim rate_miss(request, spring).numerator == 4 * 10.power(18) * distance(request, spring)
  claim rate_miss(request, spring).denominator
    == 8 * 10.power(30) * request.shear_modulus.denominator * request.rate.denominator
      * flex_of(spring)

  mean_in_steps(spring)
  prove textbook.rate(request, spring).denominator
    == 8 * 10.power(30) * request.shear_modulus.denominator * flex_of(spring)
}

proof fn on_rate_by_flex(request: Request, spring: Spring) {
  require is_allowed(spring)

  claim is_on_rate(request, spring)
    == (distance(request, spring) * percent(request, 0)
      <= request.tolerance.numerator * target_denominator(request) * flex_of(spring))

  miss_by_flex(request, spring)
  cancel(
    distance(request, spring) * percent(request, 0),
    request.tolerance.numerator * target_denominator(request) * flex_of(spring),
    4 * 10.power(18) * request.rate.denominator,
  )
}

proof fn on_rate_between_limits(trial: Trial, spring: Spring) {
  require trial.covers(spring), flex_of(spring) <= i128.max_value()

  claim is_on_rate(trial.request, spring)
    == (trial.most_too_stiff < flex_of(spring) <= trial.most_on_rate)

  request = trial.request
  target = target_numerator(request, trial.wire)
  scale = target_denominator(request)
  hundred = percent(request, 0)
  mean_in_steps(spring)
  on_rate_by_flex(request, spring)
  prove target * hundred >= 1
  compare_with_quotient(
    trial.most_too_stiff,
    target * hundred - 1,
    scale * percent(request, 1),
    flex_of(spring),
  )
  compare_with_quotient(
    trial.most_on_rate,
    target * hundred,
    scale * percent(request, -1),
    flex_of(spring),
  )
  either_way(target, scale, flex_of(spring), hundred, request.tolerance.numerator)
}

proof fn either_way(target: Int, scale: Int, size: Int, hundred: Int, tolerance: Int) {
  require hundred >= 1

  claim (max(target - scale * size, scale * size - target) * hundred <= tolerance * scale * size)
    == (size * (scale * (hundred - tolerance))
      <= target * hundred
      <= size * (scale * (hundred + tolerance)))
}

proof fn cancel(a: Int, b: Int, factor: Int) {
  require factor >= 1
  claim (a * factor <= b * factor) == (a <= b)
}

proof fn compare_with_quotient(times: Int, dividend: Int, divisor: Int, number: Int) {
  require is_quotient(times, dividend, divisor), dividend >= 0, 0 <= number <= i128.max_value()
  claim (number <= times) == (number * divisor <= dividend)
}

spec fn distance(request: Request, spring: Spring) -> Int {
  excess =
    target_numerator(request, spring.wire_diameter) - target_denominator(request) * flex_of(spring)
  max(excess, -excess)
}
