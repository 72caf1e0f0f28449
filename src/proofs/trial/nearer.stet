// Shows which of two mean diameters brings the rate nearer to the target.
part of trial

// This has the sign of the average of two rates, less the target.
spec fn average_excess(target: Int, scale: Int, less: Int, more: Int) -> Int {
  target * (less + more) - 2 * scale * less * more
}

// Of two different rates, the lower is nearer to the target just when their average is above it.
proof fn nearer_by_flex(request: Request, smaller: Spring, larger: Spring) {
  require is_allowed_in_steps(smaller), is_alternative(larger, smaller)
  require smaller.mean_diameter < larger.mean_diameter

  spec lead = average_excess(
    1_000_000 * target_numerator(request, smaller.wire_diameter),
    target_denominator(request),
    flex_of(smaller),
    flex_of(larger),
  )
  claim 1 <= flex_of(smaller) < flex_of(larger)
  claim is_nearer(request, larger, smaller) == (lead > 0)
  claim is_nearer(request, smaller, larger) == (lead < 0)

  flex_grows(smaller, larger)
  nearer_by_distance(request, smaller, larger)
  nearer_by_distance(request, larger, smaller)
  nearer_by_average(
    1_000_000 * target_numerator(request, smaller.wire_diameter),
    target_denominator(request),
    flex_of(smaller),
    flex_of(larger),
  )
}

proof fn flex_grows(smaller: Spring, larger: Spring) {
  require is_allowed_in_steps(smaller), is_alternative(larger, smaller)
  require smaller.mean_diameter < larger.mean_diameter

  claim 1 <= flex_of(smaller) < flex_of(larger)

  cube_grows(smaller.mean_diameter.units, larger.mean_diameter.units, smaller.quarter_turns)
}

proof fn nearer_by_distance(request: Request, spring: Spring, other: Spring) {
  require is_allowed_in_steps(spring), is_allowed_in_steps(other)

  claim is_nearer(request, spring, other)
    == (distance(request, spring) * flex_of(other) < distance(request, other) * flex_of(spring))

  miss_by_flex(request, spring)
  miss_by_flex(request, other)
  below_by_parts(
    rate_miss(request, spring),
    rate_miss(request, other),
    distance(request, spring),
    distance(request, other),
    flex_of(spring),
    flex_of(other),
    8 * 10.power(24) * request.shear_modulus.denominator * request.rate.denominator,
  )
}

proof fn below_by_parts(
  a: Fraction,
  b: Fraction,
  a_over: Int,
  b_over: Int,
  a_under: Int,
  b_under: Int,
  factor: Int,
) {
  require a.numerator == 4 * 10.power(12) * a_over, a.denominator == factor * a_under
  require b.numerator == 4 * 10.power(12) * b_over, b.denominator == factor * b_under
  require factor >= 1

  claim a.is_below(b) == (a_over * b_under < b_over * a_under)
}

proof fn nearer_by_average(target: Int, scale: Int, less: Int, more: Int) {
  require target >= 1, scale >= 1, 1 <= less < more

  spec less_miss = max(target - scale * less, scale * less - target) * more
  spec more_miss = max(target - scale * more, scale * more - target) * less
  claim (more_miss < less_miss) == (average_excess(target, scale, less, more) > 0)
  claim (less_miss < more_miss) == (average_excess(target, scale, less, more) < 0)
}

// A spring that's nearer than a smaller one is nearer than any that's smaller still.
pub proof fn nearer_from_below(request: Request, a: Spring, b: Spring, c: Spring) {
  require is_allowed_in_steps(c), is_alternative(a, c), is_alternative(b, c)
  require a.mean_diameter <= b.mean_diameter < c.mean_diameter, is_nearer(request, c, b)

  claim is_nearer(request, c, a) and not is_nearer(request, a, c)

  nearer_by_flex(request, b, c)
  nearer_by_flex(request, a, c)
  if a != b {
    flex_grows(a, b)
    average_falls(
      1_000_000 * target_numerator(request, c.wire_diameter),
      target_denominator(request),
      flex_of(a),
      flex_of(b),
      flex_of(c),
    )
  }
}

// If a larger spring is no nearer, nor is any that's larger still.
pub proof fn no_nearer_above(request: Request, a: Spring, b: Spring, c: Spring) {
  require is_allowed_in_steps(a), is_alternative(b, a), is_alternative(c, a)
  require a.mean_diameter < b.mean_diameter <= c.mean_diameter, not is_nearer(request, b, a)

  claim not is_nearer(request, c, a)

  nearer_by_flex(request, a, b)
  nearer_by_flex(request, a, c)
  if b != c {
    flex_grows(b, c)
    average_falls(
      1_000_000 * target_numerator(request, a.wire_diameter),
      target_denominator(request),
      flex_of(b),
      flex_of(c),
      flex_of(a),
    )
  }
}

proof fn average_falls(target: Int, scale: Int, less: Int, more: Int, other: Int) {
  require target >= 1, 1 <= less < more, other >= 1

  claim if average_excess(target, scale, more, other) > 0 {
    average_excess(target, scale, less, other) > 0
  }
}

pub proof fn nearer_is_on_rate(request: Request, spring: Spring, other: Spring) {
  require is_allowed_in_steps(spring), is_allowed_in_steps(other)
  require is_on_rate(request, other), not is_nearer(request, other, spring)

  claim is_on_rate(request, spring)

  on_rate_by_flex(request, spring)
  on_rate_by_flex(request, other)
  nearer_by_distance(request, other, spring)
  still_at_most(
    percent(request, 0),
    request.tolerance.numerator * target_denominator(request),
    fraction(distance(request, other), flex_of(other)),
    fraction(distance(request, spring), flex_of(spring)),
  )
}

// This is `nearer_by_flex` for the search, which counts the flex in steps.
proof fn nearer_in_steps(request: Request, smaller: Spring, larger: Spring) {
  require is_allowed_in_steps(smaller), is_alternative(larger, smaller)
  require smaller.mean_diameter < larger.mean_diameter

  spec less = flex_in_steps_of(smaller)
  spec more = flex_in_steps_of(larger)
  spec target = target_numerator(request, smaller.wire_diameter)
  claim 1 <= less < more
  claim is_nearer(request, larger, smaller)
    == (average_excess(target, target_denominator(request), less, more) > 0)

  // The flexes and the target are all a million times smaller in steps, which keeps the sign.
  mean_in_steps(smaller)

  // The same goes for the larger spring.
  mean_in_steps(larger)
  nearer_by_flex(request, smaller, larger)
}

proof fn same_side(target: Int, scale: Int, less: Int, more: Int) {
  require scale >= 1, 1 <= less < more

  claim if more * scale <= target { average_excess(target, scale, less, more) > 0 }
  claim if less * scale > target { average_excess(target, scale, less, more) < 0 }
}
