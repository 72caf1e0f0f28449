// The formulas that the claims judge a spring by, with no rounding. They share no code with what
// they check, on purpose.
import ./fraction { Fraction, fraction, whole }
import ./request { Request }
import ./spring { Spring }
import ./units { Inches, Length, Quantity }

// The spring has some active coils, and a mean diameter that's a multiple of 0.0001 in.
pub spec fn is_in_steps(spring: Spring) -> Bool {
  mean = spring.mean_diameter.units
  spring.quarter_turns >= 1 and mean > 0 and mean % 100 == 0
}

// The spring has some active coils and an index from 4 to 12, at a mean diameter of any size.
pub spec fn has_allowed_index(spring: Spring) -> Bool {
  wire = spring.wire_diameter.units
  spring.quarter_turns >= 1 and 4 * wire <= spring.mean_diameter.units <= 12 * wire
}

// The spring can be a design. An order's spring only needs the index.
pub spec fn is_allowed_in_steps(spring: Spring) -> Bool {
  has_allowed_index(spring) and is_in_steps(spring)
}

// The spring fits the bore and the rod, if there are any.
pub spec fn clears(request: Request, spring: Spring) -> Bool {
  opaque

  (if request.bore is some(bore) { clears_bore(request, spring, bore) })
    and if request.rod is some(rod) { clears_rod(request, spring, rod) }
}

// The swelled diameter is rounded up to 0.0001 in, so only whole steps of the room count.
pub spec fn clears_bore(request: Request, spring: Spring, bore: Length) -> Bool {
  steps = inches(bore).minus(clearance_at(request, bore)).times(whole(10_000)).floor()
  swells_within(request, spring, 100 * steps)
}

pub spec fn clears_rod(request: Request, spring: Spring, rod: Length) -> Bool {
  inside = inches(spring.mean_diameter).minus(inches(spring.wire_diameter))
  inches(rod).plus(clearance_at(request, rod)).is_at_most(inside)
}

pub spec fn clearance_at(request: Request, diameter: Length) -> Fraction {
  if request.clearance is some(given) {
    inches(given)
  } else {
    inches(diameter).times(fraction(5, 100))
  }
}

// Of the allowed mean diameters that clear the bore and the rod, this one comes nearest to the
// target rate. A tie goes to the smaller.
pub spec fn is_tuned(request: Request, spring: Spring) -> Bool {
  opaque

  claim if result { is_allowed_in_steps(spring) and clears(request, spring) }

  is_allowed_in_steps(spring) and clears(request, spring) and every other: Spring {
    if is_alternative(other, spring) and clears(request, other) {
      not is_nearer(request, other, spring)
        and if other.mean_diameter < spring.mean_diameter { is_nearer(request, spring, other) }
    }
  }
}

// `other` is an allowed spring with the same wire and coil count.
pub spec fn is_alternative(other: Spring, spring: Spring) -> Bool {
  is_allowed_in_steps(other)
    and other.wire_diameter == spring.wire_diameter
    and other.quarter_turns == spring.quarter_turns
}

pub spec fn is_nearer(request: Request, spring: Spring, other: Spring) -> Bool {
  opaque

  rate_miss(request, spring).is_below(rate_miss(request, other))
}

pub spec fn is_on_rate(request: Request, spring: Spring) -> Bool {
  opaque
  rate_miss(request, spring).is_at_most(allowed_miss(request))
}

pub spec fn is_below_allowable(request: Request, spring: Spring) -> Bool {
  opaque

  stress(request, spring).is_below(exact(request.allowable_stress))
}

// There's wire that's this many millionths of an inch off size, and it still gives the rate when
// it's wound to the spring's outside diameter.
pub spec fn is_on_rate_off_size(request: Request, spring: Spring, millionths: Int) -> Bool {
  wire = spring.wire_diameter.units + millionths
  mean = outside_units(spring) - wire
  1 <= wire <= 10.power(12) and 1 <= mean <= Int.max_value() and is_on_rate(request, Spring {
    ..spring,
    wire_diameter: Length.units(wire),
    mean_diameter: Inches.units(mean),
  })
}

// The maker could deliver this for `spring`: it has the same coils and outside diameter, but its
// wire is a thousandth off size.
pub spec fn is_wound_off_size(delivered: Spring, spring: Spring) -> Bool {
  delivered.quarter_turns == spring.quarter_turns
    and outside_units(delivered) == outside_units(spring)
    and (delivered.wire_diameter.units - spring.wire_diameter.units) is -1000 | 1000
}

pub spec fn outside_units(spring: Spring) -> Int {
  spring.mean_diameter.units + spring.wire_diameter.units
}

// The two springs' rates differ by more than a quarter of the tolerance.
pub spec fn are_rates_apart(request: Request, spring: Spring, other: Spring) -> Bool {
  opaque

  allowed_miss(request)
    .over(whole(4))
    .is_below(rate(request, spring).minus(rate(request, other)).abs())
}

// The stress grows in step with the deflection, until the spring is down to its solid height.
pub spec fn is_below_allowable_when_solid(request: Request, spring: Spring) -> Bool {
  opaque

  solid_height =
    fraction(spring.quarter_turns, 4).plus(whole(2)).times(inches(spring.wire_diameter))
  travel = inches(request.free_length).minus(solid_height)
  stress(request, spring)
    .times(travel.over(inches(request.deflection)))
    .is_below(exact(request.allowable_stress))
}

// What's left of the allowable stress or of the tolerance, whichever is less.
pub spec fn margin_units(request: Request, spring: Spring) -> Int {
  min(stress_left_units(request, spring), tolerance_left_units(request, spring))
}

pub spec fn stress_left_units(request: Request, spring: Spring) -> Int {
  opaque

  units_left(stress(request, spring).over(exact(request.allowable_stress)))
}

pub spec fn tolerance_left_units(request: Request, spring: Spring) -> Int {
  opaque

  units_left(rate_miss(request, spring).over(allowed_miss(request)))
}

// The share that isn't used, in units of its 18th decimal place, rounded down.
pub spec fn units_left(used: Fraction) -> Int {
  whole(1).minus(used).times(whole(10.power(18))).floor()
}

// How far the spring's rate is from the target, either way.
pub spec fn rate_miss(request: Request, spring: Spring) -> Fraction {
  opaque
  rate(request, spring).minus(exact(request.rate)).abs()
}

pub spec fn allowed_miss(request: Request) -> Fraction {
  exact(request.rate).times(exact(request.tolerance)).over(whole(100))
}

// k = G d^4 / (8 n D^3)
pub spec fn rate(request: Request, spring: Spring) -> Fraction {
  opaque

  wire = inches(spring.wire_diameter)
  mean = inches(spring.mean_diameter)
  coils = fraction(spring.quarter_turns, 4)
  exact(request.shear_modulus)
    .times(wire.cubed().times(wire))
    .over(whole(8).times(coils).times(mean.cubed()))
}

// stress = K 8 F D / (pi d^3), where F is the force at the working deflection
pub spec fn stress(request: Request, spring: Spring) -> Fraction {
  opaque

  wire = inches(spring.wire_diameter)
  mean = inches(spring.mean_diameter)
  force = rate(request, spring).times(inches(request.deflection))
  wahl_factor(mean.over(wire))
    .times(whole(8))
    .times(force)
    .times(mean)
    .over(pi().times(wire.cubed()))
}

// K = (4C - 1) / (4C - 4) + 0.615 / C
pub spec fn wahl_factor(index: Fraction) -> Fraction {
  opaque

  four_c = whole(4).times(index)
  four_c.minus(whole(1)).over(four_c.minus(whole(4))).plus(fraction(615, 1000).over(index))
}

// When the coils are pressed to this pitch, the spring is clear of the bore by the clearance.
pub spec fn is_inside_bore(
  request: Request,
  spring: Spring,
  pitch: Fraction,
  bore: Length,
) -> Bool {
  widest_mean = inches(bore).minus(clearance_at(request, bore)).minus(inches(spring.wire_diameter))
  widest_mean.numerator >= 0
    and pressed_mean_squared(request, spring, pitch).is_at_most(widest_mean.squared())
}

// When the coils are pressed to this pitch, the spring is clear of the rod by the clearance.
pub spec fn is_outside_rod(request: Request, spring: Spring, pitch: Fraction, rod: Length) -> Bool {
  narrowest_mean = inches(rod).plus(clearance_at(request, rod)).plus(inches(spring.wire_diameter))
  narrowest_mean.squared().is_at_most(pressed_mean_squared(request, spring, pitch))
}

// The swelled diameter is d + sqrt(D^2 + (p^2 - d^2) / pi^2), rounded up to a multiple of 0.0001
// in.
pub spec fn is_swelled_diameter(request: Request, spring: Spring, millionths: Int) -> Bool {
  millionths % 100 == 0
    and swells_within(request, spring, millionths)
    and not swells_within(request, spring, millionths - 100)
}

// The outside diameter at solid, before any rounding, is at most this many millionths of an inch.
pub spec fn swells_within(request: Request, spring: Spring, millionths: Int) -> Bool {
  opaque

  room = fraction(millionths - spring.wire_diameter.units, 1_000_000)
  room.numerator >= 0
    and pressed_mean_squared(request, spring, inches(spring.wire_diameter))
      .is_at_most(room.squared())
}

// The square of the mean diameter, when the coils have been pressed to this pitch. A coil's wire
// keeps its length, so it goes further around as it climbs less. At solid, the pitch is d.
pub spec fn pressed_mean_squared(request: Request, spring: Spring, pitch: Fraction) -> Fraction {
  opaque

  inches(spring.mean_diameter)
    .squared()
    .plus(free_pitch(request, spring).squared().minus(pitch.squared()).over(pi().squared()))
}

// p = (L - 2d) / n
pub spec fn free_pitch(request: Request, spring: Spring) -> Fraction {
  fraction(request.free_length.units - 2 * spring.wire_diameter.units, 1_000_000)
    .over(fraction(spring.quarter_turns, 4))
}

// This is a little less than pi, so a true stress or swelling is never more than the one here.
pub spec fn pi() -> Fraction { fraction(3_141_592_653_589_793_238, 10.power(18)) }

pub spec fn inches(length: Inches) -> Fraction { fraction(length.units, 1_000_000) }

pub spec fn exact(quantity: Quantity) -> Fraction {
  fraction(quantity.numerator, quantity.denominator)
}
