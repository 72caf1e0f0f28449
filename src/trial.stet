// Makes the decisions that a rounding error could get wrong, in whole numbers.
//
// A spring's *flex* is its active quarter turns times the cube of its mean diameter. For one wire,
// the rate is a constant divided by the flex. So the long numbers are worked out once for each
// wire, and most decisions just compare a flex with a limit.
//
// There are two kinds of check. The search's are quick, since they count the diameter in steps of
// 0.0001 in, and their names end with `in_steps`. The others count it in millionths of an inch, so
// they also take an order's spring, or one that's wound from off-size wire.
part proofs/trial/terms, proofs/trial/rate, proofs/trial/nearer, proofs/trial/stress
part proofs/trial/arithmetic

import big { Integer }
import ./fraction { Fraction, fraction }
import ./request { Request }
import ./spring { Spring }
import ./textbook {
  has_allowed_index, is_allowed_in_steps, is_alternative, is_below_allowable,
  is_below_allowable_when_solid, is_in_steps, is_nearer, is_on_rate, rate_miss,
}
import ./units { Inches, Length, Share }

// A design's mean diameter is a multiple of this, so the table shows the spring that was checked.
pub const diameter_step: Inches = 0.0001

// This is pi rounded down, which can only overstate a stress or a swelled diameter.
pub const pi_numerator = 3_141_592_653_589_793_238
pub const pi_denominator = 1_000_000_000_000_000_000

// What a request asks of one wire. Each flex here is counted in steps.
pub type Trial {
  pub readonly request: Request,
  pub readonly wire: Length,
  target_flex: Ratio,    // what would give exactly the target rate
  stress_scale: Ratio,   // the part of the stress, over the allowable, that all its springs share
  most_at_target: i128,  // the most flex that doesn't take the rate below the target
  most_too_stiff: i128,  // the most flex that leaves the rate above the tolerance
  most_on_rate: i128,    // the most flex that doesn't take it below the tolerance
}
  claim @target_flex.holds(target_numerator(@request, @wire), target_denominator(@request))
  claim @stress_scale.holds(stress_numerator(@request, @wire), stress_denominator(@request))
  claim is_quotient(
    @most_at_target,
    target_numerator(@request, @wire),
    target_denominator(@request),
  )
  claim is_quotient(
    @most_too_stiff,
    target_numerator(@request, @wire) * percent(@request, 0) - 1,
    target_denominator(@request) * percent(@request, 1),
  )
  claim is_quotient(
    @most_on_rate,
    target_numerator(@request, @wire) * percent(@request, 0),
    target_denominator(@request) * percent(@request, -1),
  )

data Ratio { numerator: Integer, denominator: Integer }

pub fn Trial.new(request: Request, wire: Length) -> Trial {
  claim identical(result.request, request) and result.wire == wire

  target = target_flex(request, wire)
  hundred = long(request.tolerance.denominator).mul_int(100)
  dividend = target.numerator.mul(hundred)
  stiffest = target.denominator.mul(hundred.add_int(request.tolerance.numerator))
  softest = target.denominator.mul(hundred.sub_int(request.tolerance.numerator))
  Trial {
    request,
    wire,
    most_at_target: quotient(target.numerator, target.denominator),
    target_flex: target,
    stress_scale: stress_scale(request, wire),
    most_too_stiff: quotient(dividend.sub_int(1), stiffest),
    most_on_rate: quotient(dividend, softest),
  }
}

// With the wire d in millionths of an inch, the rate is G d^4 / (2e12 flex).
fn target_flex(request: Request, wire: Length) -> Ratio {
  claim result.holds(target_numerator(request, wire), target_denominator(request))

  Request { rate, shear_modulus, .. } = request
  squared = long(i128(wire.units) * wire.units)
  Ratio {
    numerator: squared.mul(squared).mul_int(shear_modulus.numerator).mul(long(rate.denominator)),
    denominator: long(shear_modulus.denominator).mul_int(rate.numerator).mul_int(2_000_000_000_000),
  }
}

// With the wire d, the mean diameter D and the deflection y in millionths of an inch, the stress is
// G d y / (5e7 pi) times (200 D^2 + 73 D d - 123 d^2) / ((D - d) flex).
fn stress_scale(request: Request, wire: Length) -> Ratio {
  claim result.holds(stress_numerator(request, wire), stress_denominator(request))

  Request { shear_modulus, allowable_stress, deflection, .. } = request
  Ratio {
    numerator: long(allowable_stress.denominator)
      .mul_int(shear_modulus.numerator)
      .mul_int(wire.units)
      .mul_int(deflection.units)
      .mul_int(pi_denominator / 50_000_000),
    denominator: long(shear_modulus.denominator)
      .mul_int(allowable_stress.numerator)
      .mul_int(pi_numerator),
  }
}

// The search's quick checks, for a mean diameter in whole steps.

pub spec fn Trial.covers(self, spring: Spring) -> Bool {
  spring.wire_diameter == @wire and is_allowed_in_steps(spring)
}

// Returns whether the spring is at least as stiff as the target.
pub fn Trial.reaches_target_in_steps(self, spring: Spring) -> Bool {
  flex_in_steps(spring) <= @most_at_target
}

// Returns whether the spring with the larger mean diameter comes nearer to the target rate.
pub fn Trial.is_larger_nearer_in_steps(self, smaller: Spring, larger: Spring) -> Bool {
  proved require @covers(smaller) and is_alternative(larger, smaller)
  proved require smaller.mean_diameter < larger.mean_diameter

  claim result == is_nearer(@request, larger, smaller)

  less = flex_in_steps(smaller)
  more = flex_in_steps(larger)
  proof nearer_in_steps(@request, smaller, larger)
  proof compare_with_quotient(
    @most_at_target,
    target_numerator(@request, @wire),
    target_denominator(@request),
    less,
  )
  proof same_side(target_numerator(@request, @wire), target_denominator(@request), less, more)
  if more <= @most_at_target { return true }
  if less > @most_at_target { return false }

  // The target is between the two rates, so this asks whether their average is above it.
  rates = times(@target_flex.numerator, less + more)
  rates.compare(times(times(@target_flex.denominator, 2 * less), more)) > 0
}

pub type RateFit = too_stiff | on_rate | too_soft

pub fn Trial.rate_fit_in_steps(self, spring: Spring) -> RateFit {
  proved require spring.wire_diameter == @wire and is_in_steps(spring)

  claim (result == :on_rate) == is_on_rate(@request, spring)

  spring_flex = flex_in_steps(spring)
  proof on_rate_between_limits(self, spring)
  if spring_flex <= @most_too_stiff {
    :too_stiff
  } else if spring_flex <= @most_on_rate {
    :on_rate
  } else {
    :too_soft
  }
}

// Returns the most quarter turns that are too stiff at this many steps of mean diameter, or fewer.
pub fn Trial.most_turns_too_stiff(self, steps: Int) -> i128 {
  require steps >= 1

  claim result >= 0
  claim every spring: Spring {
    if @covers(spring)
        and spring.mean_diameter.units <= 100 * steps
        and is_on_rate(@request, spring) {
      spring.quarter_turns > result
    }
  } by {
    enough_turns(self, spring, steps)
  }

  @most_too_stiff / (i128(steps) * steps * steps)
}

// Returns a number of quarter turns above which all are too soft, at this many steps or more.
pub fn Trial.most_turns_stiff_enough(self, steps: Int) -> i128 {
  require steps >= 1

  claim every spring: Spring {
    if @covers(spring)
        and spring.mean_diameter.units >= 100 * steps
        and is_on_rate(@request, spring) {
      spring.quarter_turns <= result
    }
  } by {
    few_enough_turns(self, spring, steps)
  }

  if @most_on_rate == i128.max_value() { return i128.max_value() }  // There's no limit.
  @most_on_rate / (i128(steps) * steps * steps)
}

// Returns the share of the tolerance that the spring's rate leaves.
pub fn Trial.tolerance_left_in_steps(self, spring: Spring) -> Share {
  proved require @covers(spring) and is_on_rate(@request, spring)

  claim result.units == textbook.tolerance_left_units(@request, spring)
  claim 0 <= result <= 1

  scaled_flex = times(@target_flex.denominator, flex_in_steps(spring))
  miss = @target_flex.numerator.sub(scaled_flex).abs()
  used = times(miss, 100 * @request.tolerance.denominator)
  limit = scaled_flex.mul_int(@request.tolerance.numerator)
  proof mean_in_steps(spring)
  proof tolerance_by_flex(@request, spring)
  prove 1_000_000 * miss.value() == distance(@request, spring)
  proof same_units_left(
    fraction(used_tolerance(@request, spring), tolerance_limit(@request, spring)),
    used.value(),
    limit.value(),
    1_000_000,
  )
  share_left(used, limit)
}

// Returns the share of the allowable stress that the spring leaves, or none if it isn't below it.
pub fn Trial.stress_left_in_steps(self, spring: Spring) -> Share? {
  proved require @covers(spring)

  claim (result is not none) == is_below_allowable(@request, spring)
  claim if result is some(left) {
    left.units == textbook.stress_left_units(@request, spring) and 0 <= left <= 1
  }

  Ratio { numerator: used, denominator: limit } = @stress_used_in_steps(spring)
  proof stress_by_flex(@request, spring)
  if used.compare(limit) >= 0 { return none }
  proof same_units_left(
    fraction(used_stress(@request, spring), stress_limit(@request, spring)),
    used.value(),
    limit.value(),
    1_000_000,
  )
  share_left(used, limit)
}

// Returns the stress at the working deflection, over the allowable stress.
fn Trial.stress_used_in_steps(self, spring: Spring) -> Ratio {
  proved require @covers(spring)

  claim 1_000_000 * result.numerator.value() == used_stress(@request, spring)
  claim 1_000_000 * result.denominator.value() == stress_limit(@request, spring)

  proof mean_in_steps(spring)
  wire = i128(@wire.units)
  mean = i128(spring.mean_diameter.units)
  Ratio {
    numerator: times(@stress_scale.numerator, wahl_numerator(wire, mean)),
    denominator: times(times(@stress_scale.denominator, flex_in_steps(spring)), mean - wire),
  }
}

// For a spring that's at most 1,000,000 in solid, this is below 1e34.
fn flex_in_steps(spring: Spring) -> i128 {
  claim result == flex_in_steps_of(spring)

  steps = i128(spring.mean_diameter.units / diameter_step.units)
  steps * steps * steps * spring.quarter_turns
}

// The slower checks, for any mean diameter.

// Returns whether the rate is within the tolerance. The index may be out of range, as off-size wire
// can make it.
pub fn Trial.gives_rate(self, spring: Spring) -> Bool {
  proved require spring.wire_diameter == @wire

  claim result == is_on_rate(@request, spring)

  proof on_rate_by_flex(@request, spring)
  scaled_flex = @target_flex.denominator.mul(flex(spring))
  miss = @target_flex.numerator.mul_int(1_000_000).sub(scaled_flex).abs()
  prove miss.value() == distance(@request, spring)
  tolerance = @request.tolerance
  times(miss, 100 * tolerance.denominator).compare(scaled_flex.mul_int(tolerance.numerator)) <= 0
}

// Returns whether the two rates differ by more than a quarter of the tolerance.
pub fn Trial.are_rates_apart(self, spring: Spring, other: Spring) -> Bool {
  proved require spring.wire_diameter == @wire and other.wire_diameter == @wire

  claim result == textbook.are_rates_apart(@request, spring, other)

  first = flex(spring)
  second = flex(other)
  gap = @target_flex.numerator.mul_int(1_000_000).mul(second.sub(first).abs())
  scale = @target_flex.denominator.mul(first).mul(second)
  tolerance = @request.tolerance
  proof apart_by_flex(@request, spring, other)
  times(gap, 4 * 100 * tolerance.denominator).compare(scale.mul_int(tolerance.numerator)) > 0
}

// Returns whether the spring is on the rate and below the allowable stress.
pub fn Trial.accepts(self, spring: Spring) -> Bool {
  proved require spring.wire_diameter == @wire and has_allowed_index(spring)

  claim result == (is_on_rate(@request, spring) and is_below_allowable(@request, spring))

  if not @gives_rate(spring) { return false }

  Ratio { numerator: used, denominator: limit } = @stress_used(spring)
  proof stress_by_flex(@request, spring)
  used.compare(limit) < 0
}

pub fn Trial.is_overstressed_when_solid(self, spring: Spring) -> Bool {
  proved require spring.wire_diameter == @wire and has_allowed_index(spring)

  claim result != is_below_allowable_when_solid(@request, spring)

  Ratio { numerator: used, denominator: limit } = @stress_used(spring)
  travel = spring.travel(@request.free_length)
  proof solid_stress_by_flex(@request, spring, travel.units)

  // The travel has two more decimal places than the deflection.
  used.mul_int(travel.units).compare(limit.mul_int(100 * @request.deflection.units)) >= 0
}

// Returns the stress at the working deflection, over the allowable stress.
fn Trial.stress_used(self, spring: Spring) -> Ratio {
  proved require spring.wire_diameter == @wire

  claim result.holds(used_stress(@request, spring), stress_limit(@request, spring))

  wire = i128(@wire.units)
  mean = i128(spring.mean_diameter.units)
  Ratio {
    numerator: times(@stress_scale.numerator, wahl_numerator(wire, mean)).mul_int(1_000_000),
    denominator: times(@stress_scale.denominator.mul(flex(spring)), mean - wire),
  }
}

// The diameter is in millionths of an inch, so this is a million times the flex in steps.
fn flex(spring: Spring) -> Integer {
  claim result.value() == flex_of(spring)

  mean = i128(spring.mean_diameter.units)
  times(long(mean * mean), mean * spring.quarter_turns)
}

// The arithmetic behind both kinds of check.

// Wahl's factor is this, over 200 D (D - d).
fn wahl_numerator(wire: i128, mean: i128) -> i128 {
  claim result == curvature(wire, mean)

  200 * mean * mean + 73 * mean * wire - 123 * wire * wire
}

fn share_left(used: Integer, limit: Integer) -> Share {
  proved require 0 <= used.value() <= limit.value() and limit.value() >= 1

  claim result.units == textbook.units_left(fraction(used.value(), limit.value()))
  claim 0 <= result <= 1

  Share.units(Int(quotient(limit.sub(used).mul_int(Share(1).units), limit)))
}

// Divides and rounds down. If there's no limit to how often the divisor fits, or it's more often
// than an i128 can count, this returns the largest i128.
fn quotient(dividend: Integer, divisor: Integer) -> i128 {
  proved require dividend.value() >= 0

  claim is_quotient(result, dividend.value(), divisor.value())

  if divisor.negative { return i128.max_value() }
  division = dividend.div_rem_floor(divisor) else return i128.max_value()
  division.quotient.to_i128() else i128.max_value()
}

// A factor nearly always fits in an Int, which is quicker.
fn times(number: Integer, factor: i128) -> Integer {
  claim result.value() == number.value() * factor

  if Int.of(factor) is some(short) { number.mul_int(short) } else { number.mul(long(factor)) }
}

fn long(number: i128) -> Integer { Integer.from_i128(number) }
