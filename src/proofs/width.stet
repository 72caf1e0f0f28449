// Shows that the comparisons in whole numbers are those of the textbook's formulas.
part of width

// (p^2 - d^2) / pi^2, in square millionths of an inch, is this over `swelling_denominator`.
spec fn swelling_numerator(request: Request, wire: Length, quarter_turns: Int) -> Int {
  opaque

  free = 4 * (request.free_length.units - 2 * wire.units)
  solid = wire.units * quarter_turns
  (free * free - solid * solid) * pi_denominator * pi_denominator
}

spec fn swelling_denominator(quarter_turns: Int) -> Int {
  opaque

  quarter_turns * pi_numerator * (quarter_turns * pi_numerator)
}

spec fn is_swelling(request: Request, wire: Length, quarter_turns: Int, swelling: Int) -> Bool {
  opaque

  denominator = swelling_denominator(quarter_turns)
  (swelling - 1) * denominator
    < swelling_numerator(request, wire, quarter_turns)
    <= swelling * denominator
}

proof fn within_by_swelling(request: Request, spring: Spring, swelling: Int, millionths: Int) {
  require spring.quarter_turns >= 1
  require is_swelling(request, spring.wire_diameter, spring.quarter_turns, swelling)

  spec mean = spring.mean_diameter.units
  spec room = millionths - spring.wire_diameter.units
  claim swells_within(request, spring, millionths)
    == (room >= 0 and mean * mean + swelling <= room * room)

  within_in_units(request, spring, millionths)
}

proof fn within_in_units(request: Request, spring: Spring, millionths: Int) {
  require spring.quarter_turns >= 1

  spec mean = spring.mean_diameter.units
  spec room = millionths - spring.wire_diameter.units
  spec numerator = swelling_numerator(request, spring.wire_diameter, spring.quarter_turns)
  spec denominator = swelling_denominator(spring.quarter_turns)
  claim denominator >= 1
  claim swells_within(request, spring, millionths)
    == (room >= 0 and numerator <= (room * room - mean * mean) * denominator)

  solid_mean_in_units(request, spring)
  at_most_square(solid_mean_squared(request, spring), mean, numerator, denominator, room)
}

spec fn solid_mean_squared(request: Request, spring: Spring) -> Fraction {
  pressed_mean_squared(request, spring, fraction(spring.wire_diameter.units, 1_000_000))
}

proof fn solid_mean_in_units(request: Request, spring: Spring) {
  spec mean = spring.mean_diameter.units
  spec numerator = swelling_numerator(request, spring.wire_diameter, spring.quarter_turns)
  spec denominator = swelling_denominator(spring.quarter_turns)
  claim solid_mean_squared(request, spring).numerator
    == 10.power(24) * (mean * mean * denominator + numerator)
  claim solid_mean_squared(request, spring).denominator == 10.power(36) * denominator
}

proof fn at_most_square(square: Fraction, mean: Int, numerator: Int, denominator: Int, room: Int) {
  require square.numerator == 10.power(24) * (mean * mean * denominator + numerator)
  require square.denominator == 10.power(36) * denominator

  claim square.is_at_most(fraction(room, 1_000_000).squared())
    == (numerator <= (room * room - mean * mean) * denominator)
}

proof fn least_within(request: Request, spring: Spring, swelling: Int, root: Int, millionths: Int) {
  spec mean = spring.mean_diameter.units

  require spring.quarter_turns >= 1
  require is_swelling(request, spring.wire_diameter, spring.quarter_turns, swelling)
  require root >= 0, root * root <= mean * mean + swelling - 1 < (root + 1) * (root + 1)

  spec room = millionths - spring.wire_diameter.units
  claim swells_within(request, spring, millionths) == (room > root)

  within_by_swelling(request, spring, swelling, millionths)
}

proof fn whole_steps_of_bore(request: Request, spring: Spring, bore: Length, steps: Int) {
  require steps == (100 * bore.units - clearance(request, bore).units).floor_div(10_000)
  claim clears_bore(request, spring, bore) == swells_within(request, spring, 100 * steps)
}

// A spring that's within some diameter is within any that's larger, and so is a narrower spring.
proof fn more_room(request: Request, spring: Spring, narrower: Spring, less: Int, more: Int) {
  require spring.quarter_turns >= 1, 0 <= narrower.mean_diameter <= spring.mean_diameter
  require narrower == Spring { ..spring, mean_diameter: narrower.mean_diameter }

  claim if less <= more and swells_within(request, spring, less) {
    swells_within(request, narrower, more)
  }

  within_in_units(request, spring, less)
  within_in_units(request, narrower, more)
  wire = spring.wire_diameter.units
  if wire <= less <= more {
    more_between_squares(
      spring.mean_diameter.units,
      narrower.mean_diameter.units,
      less - wire,
      more - wire,
      swelling_denominator(spring.quarter_turns),
    )
  }
}

proof fn more_between_squares(mean: Int, narrower: Int, less: Int, more: Int, factor: Int) {
  require 0 <= narrower <= mean, 0 <= less <= more, factor >= 1
  claim (less * less - mean * mean) * factor <= (more * more - narrower * narrower) * factor
}

proof fn between_free_and_solid(request: Request, spring: Spring, pitch: Fraction) {
  require spring.quarter_turns >= 1, pitch.denominator >= 1
  require inches(spring.wire_diameter).is_at_most(pitch),
    pitch.is_at_most(free_pitch(request, spring))

  claim is_between(request, spring, pressed_mean_squared(request, spring, pitch))

  free = free_pitch(request, spring)
  solid = inches(spring.wire_diameter)
  mean = inches(spring.mean_diameter)
  squares_in_order(solid, pitch)
  less_taken(free.squared(), solid.squared(), pitch.squared())
  more_added(
    mean.squared(),
    free.squared().minus(pitch.squared()),
    free.squared().minus(solid.squared()),
  )
}

spec fn is_between(request: Request, spring: Spring, square: Fraction) -> Bool {
  solid = solid_mean_squared(request, spring)
  square.denominator >= 1
    and solid.denominator >= 1
    and inches(spring.mean_diameter).squared().is_at_most(square)
    and square.is_at_most(solid)
}

proof fn inside_bore(request: Request, spring: Spring, pitch: Fraction, bore: Length) {
  require clears_bore(request, spring, bore)
  require is_between(request, spring, pressed_mean_squared(request, spring, pitch))

  claim is_inside_bore(request, spring, pitch, bore)

  steps = inches(bore).minus(clearance_at(request, bore)).times(fraction(10_000, 1)).floor()
  room = fraction(100 * steps - spring.wire_diameter.units, 1_000_000)
  widest = inches(bore).minus(clearance_at(request, bore)).minus(inches(spring.wire_diameter))
  square = pressed_mean_squared(request, spring, pitch)
  squares_in_order(room, widest)
  in_order(square, solid_mean_squared(request, spring), room.squared())
}

proof fn outside_rod(request: Request, spring: Spring, pitch: Fraction, rod: Length) {
  require clears_rod(request, spring, rod)
  require is_between(request, spring, pressed_mean_squared(request, spring, pitch))

  claim is_outside_rod(request, spring, pitch, rod)

  narrowest = inches(rod).plus(clearance_at(request, rod)).plus(inches(spring.wire_diameter))
  mean = inches(spring.mean_diameter)
  squares_in_order(narrowest, mean)

  // Pressing a spring only widens it, so the rod is nearest at the free length.
  in_order(narrowest.squared(), mean.squared(), pressed_mean_squared(request, spring, pitch))
}

proof fn squares_in_order(a: Fraction, b: Fraction) {
  require a.denominator >= 1, b.denominator >= 1, a.numerator >= 0, a.is_at_most(b)
  claim b.numerator >= 0 and a.squared().is_at_most(b.squared())
}

proof fn in_order(a: Fraction, b: Fraction, c: Fraction) {
  require a.denominator >= 1,
    b.denominator >= 1,
    c.denominator >= 1,
    a.is_at_most(b),
    b.is_at_most(c)
  claim a.is_at_most(c)
}

proof fn less_taken(from: Fraction, less: Fraction, more: Fraction) {
  require from.denominator >= 1, less.denominator >= 1, more.denominator >= 1
  require less.is_at_most(more), more.is_at_most(from)

  claim from.minus(more).numerator >= 0 and from.minus(more).is_at_most(from.minus(less))
}

proof fn more_added(to: Fraction, less: Fraction, more: Fraction) {
  require to.denominator >= 1, less.denominator >= 1, more.denominator >= 1
  require less.numerator >= 0, less.is_at_most(more)

  spec lower = to.plus(less.over(textbook.pi().squared()))
  spec higher = to.plus(more.over(textbook.pi().squared()))
  claim lower.denominator >= 1 and higher.denominator >= 1
  claim to.is_at_most(lower) and lower.is_at_most(higher)
}

pub proof fn rod_is_narrower(request: Request, spring: Spring) {
  require is_allowed_in_steps(spring), clears(request, spring)

  claim if request.rod is some(rod) and request.bore is some(bore) { rod < bore }

  if request.bore is some(bore) {
    steps = (100 * bore.units - clearance(request, bore).units).floor_div(10_000)
    whole_steps_of_bore(request, spring, bore, steps)
    within_in_units(request, spring, 100 * steps)
    wider_than_inside(request, spring, 100 * steps - spring.wire_diameter.units)
  }
}

// This holds even of coils that have no room to move, which the formula would shrink a little.
proof fn wider_than_inside(request: Request, spring: Spring, room: Int) {
  spec mean = spring.mean_diameter.units

  require is_allowed_in_steps(spring), room >= 0
  require swelling_numerator(request, spring.wire_diameter, spring.quarter_turns)
    <= (room * room - mean * mean) * swelling_denominator(spring.quarter_turns)

  claim room >= mean - spring.wire_diameter.units

  wire = spring.wire_diameter.units
  denominator = swelling_denominator(spring.quarter_turns)
  prove swelling_numerator(request, spring.wire_diameter, spring.quarter_turns)
    >= -wire * wire * denominator
}

// A spring clears any larger bore. If a narrower one clears that too, it clears the smaller bore.
pub proof fn clears_larger_bore(
  request: Request,
  smaller: Length,
  larger: Length,
  spring: Spring,
  other: Spring,
) {
  spec tight = Request { ..request, bore: smaller }
  spec roomy = Request { ..request, bore: larger }

  require smaller <= larger, is_allowed_in_steps(spring), clears(tight, spring)

  claim clears(roomy, spring)
  claim if textbook.is_alternative(other, spring)
      and other.mean_diameter <= spring.mean_diameter
      and clears(roomy, other) {
    clears(tight, other)
  }

  less = (100 * smaller.units - clearance(tight, smaller).units).floor_div(10_000)
  more = (100 * larger.units - clearance(roomy, larger).units).floor_div(10_000)
  whole_steps_of_bore(tight, spring, smaller, less)
  more_room(roomy, spring, spring, 100 * less, 100 * more)
}
