// Makes the decisions that a rounding error could get wrong, in whole numbers.
//
// A spring's *flex* is its active quarter turns times the cube of its mean diameter, counted in
// steps of 0.0001 in. For one wire, the rate is a constant divided by the flex. So the long numbers
// are worked out once for each wire, and most decisions just compare a flex with a limit.
part proofs/trial

import big { Integer }
import ./request { Request }
import ./spring { Spring }
import ./textbook { is_allowed, is_on_rate, rate_miss }
import ./units { Inches, Length }

// A mean diameter is a multiple of this, so the spring that's checked is the one that's printed.
pub const diameter_step: Inches = 0.0001

// What a request asks of one wire.
pub type Trial {
  pub readonly request: Request,
  pub readonly wire: Length,
  most_too_stiff: i128,  // the most flex that leaves the rate above the tolerance
  most_on_rate: i128,    // the most flex that doesn't take it below the tolerance
}
  claim is_quotient(
    @most_too_stiff,
    target_numerator(@request, @wire) * percent(@request, 0) - 1,
    target_denominator(@request) * percent(@request, 1),
  )
  claim is_quotient(
    @most_on_rate,
    target_numerator(@request, @wire) * percent(@request, 0),
    target_denominator(@request) * percent(@request, -1),
  )

pub fn Trial.new(request: Request, wire: Length) -> Trial {
  claim identical(result.request, request) and result.wire == wire

  Request { rate, tolerance, shear_modulus, .. } = request
  numerator = long(rate.denominator)
    .mul_int(shear_modulus.numerator)
    .mul_int(wire.units)
    .mul_int(wire.units)
    .mul_int(wire.units)
    .mul_int(wire.units)
  denominator = long(shear_modulus.denominator).mul_int(rate.numerator).mul_int(2_000_000_000_000)

  hundred = long(tolerance.denominator).mul_int(100)
  scaled = numerator.mul(hundred)
  Trial {
    request,
    wire,
    most_too_stiff: quotient(
      scaled.sub_int(1),
      denominator.mul(hundred.add_int(tolerance.numerator)),
    ),
    most_on_rate: quotient(scaled, denominator.mul(hundred.sub_int(tolerance.numerator))),
  }
}

pub spec fn Trial.covers(self, spring: Spring) -> Bool {
  spring.wire_diameter == @wire and is_allowed(spring)
}

pub type RateFit = too_stiff | on_rate | too_soft

pub fn Trial.rate_fit(self, spring: Spring) -> RateFit {
  proved require @covers(spring)

  claim (result == :on_rate) == is_on_rate(@request, spring)

  spring_flex = flex(spring)
  proof on_rate_between_limits(self, spring)
  if spring_flex <= @most_too_stiff {
    :too_stiff
  } else if spring_flex <= @most_on_rate {
    :on_rate
  } else {
    :too_soft
  }
}

// For a spring that's at most 1,000,000 in solid, this is below 1e34.
fn flex(spring: Spring) -> i128 {
  claim result == flex_of(spring)

  steps = i128(spring.mean_diameter.units / diameter_step.units)
  steps * steps * steps * spring.quarter_turns
}

// Divides and rounds down. If there's no limit to how often the divisor fits, or it's more often
// than an i128 can count, this returns the largest i128.
fn quotient(dividend: Integer, divisor: Integer) -> i128 {
  proved require dividend.value() >= 0

  claim is_quotient(result, dividend.value(), divisor.value())

  if divisor.negative { return i128.max_value() }
  division = dividend.div_rem_floor(divisor) else return i128.max_value()
  division.quotient.to_i128() else i128.max_value()
}

fn long(number: i128) -> Integer { Integer.from_i128(number) }

spec fn is_quotient(times: Int, dividend: Int, divisor: Int) -> Bool {
  times >= 0
    and times * divisor <= dividend
    and (dividend < (times + 1) * divisor or times == i128.max_value())
}

spec fn flex_of(spring: Spring) -> Int {
  steps = spring.mean_diameter.units / 100
  steps * steps * steps * spring.quarter_turns
}

// The flex that gives exactly the target rate is this, divided by `target_denominator`.
spec fn target_numerator(request: Request, wire: Length) -> Int {
  request.rate.denominator * request.shear_modulus.numerator * wire.units * wire.units * wire.units
    * wire.units
}

spec fn target_denominator(request: Request) -> Int {
  request.shear_modulus.denominator * request.rate.numerator * 2_000_000_000_000
}

// 100 percent plus this many tolerances, in the tolerance's last decimal place.
spec fn percent(request: Request, tolerances: Int) -> Int {
  100 * request.tolerance.denominator + tolerances * request.tolerance.numerator
}
