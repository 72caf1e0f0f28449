// Shows that the comparisons in whole numbers are those of the textbook's formulas.
part of width

// (p^2 - d^2) / pi^2, in square millionths of an inch, is this over `swelling_denominator`.
spec fn swelling_numerator(request: Request, wire: Length, quarter_turns: Int) -> Int {
  opaque

  free = 4 * (request.free_length.units - 2 * wire.units)
  solid = wire.units * quarter_turns
  (free * free - solid * solid) * pi_denominator * pi_denominator
}

spec fn swelling_denominator(quarter_turns: Int) -> Int {
  opaque

  quarter_turns * pi_numerator * (quarter_turns * pi_numerator)
}

spec fn is_swelling(request: Request, wire: Length, quarter_turns: Int, swelling: Int) -> Bool {
  opaque

  denominator = swelling_denominator(quarter_turns)
  (swelling - 1) * denominator
    < swelling_numerator(request, wire, quarter_turns)
    <= swelling * denominator
}

proof fn within_by_swelling(request: Request, spring: Spring, swelling: Int, millionths: Int) {
  require spring.quarter_turns >= 1
  require is_swelling(request, spring.wire_diameter, spring.quarter_turns, swelling)

  spec mean = spring.mean_diameter.units
  spec room = millionths - spring.wire_diameter.units
  claim swells_within(request, spring, millionths)
    == (room >= 0 and mean * mean + swelling <= room * room)

  within_in_units(request, spring, millionths)
  compare_with_ceiling(
    swelling,
    swelling_numerator(request, spring.wire_diameter, spring.quarter_turns),
    swelling_denominator(spring.quarter_turns),
    room * room - mean * mean,
  )
}

proof fn within_in_units(request: Request, spring: Spring, millionths: Int) {
  require spring.quarter_turns >= 1

  spec mean = spring.mean_diameter.units
  spec room = millionths - spring.wire_diameter.units
  spec numerator = swelling_numerator(request, spring.wire_diameter, spring.quarter_turns)
  spec denominator = swelling_denominator(spring.quarter_turns)
  claim denominator >= 1
  claim swells_within(request, spring, millionths)
    == (room >= 0 and numerator <= (room * room - mean * mean) * denominator)

  solid_mean_in_units(request, spring)
  at_most_square(solid_mean_squared(request, spring), mean, numerator, denominator, room)
}

spec fn solid_mean_squared(request: Request, spring: Spring) -> Fraction {
  textbook.pressed_mean_squared(request, spring, fraction(spring.wire_diameter.units, 1_000_000))
}

proof fn solid_mean_in_units(request: Request, spring: Spring) {
  spec mean = spring.mean_diameter.units
  spec numerator = swelling_numerator(request, spring.wire_diameter, spring.quarter_turns)
  spec denominator = swelling_denominator(spring.quarter_turns)
  claim solid_mean_squared(request, spring).numerator
    == 10.power(24) * (mean * mean * denominator + numerator)
  claim solid_mean_squared(request, spring).denominator == 10.power(36) * denominator
}

proof fn at_most_square(square: Fraction, mean: Int, numerator: Int, denominator: Int, room: Int) {
  require square.numerator == 10.power(24) * (mean * mean * denominator + numerator)
  require square.denominator == 10.power(36) * denominator

  claim square.is_at_most(fraction(room, 1_000_000).squared())
    == (numerator <= (room * room - mean * mean) * denominator)
}

proof fn compare_with_ceiling(ceiling: Int, numerator: Int, denominator: Int, number: Int) {
  require denominator >= 1, (ceiling - 1) * denominator < numerator <= ceiling * denominator
  claim (ceiling <= number) == (numerator <= number * denominator)
}

proof fn compare_with_root(root: Int, square: Int, number: Int) {
  require root >= 0, number >= 0, root * root <= square < (root + 1) * (root + 1)
  claim (number * number <= square) == (number <= root)
}

proof fn least_within(request: Request, spring: Spring, swelling: Int, root: Int, millionths: Int) {
  spec mean = spring.mean_diameter.units

  require spring.quarter_turns >= 1
  require is_swelling(request, spring.wire_diameter, spring.quarter_turns, swelling)
  require root >= 0, root * root <= mean * mean + swelling - 1 < (root + 1) * (root + 1)

  spec room = millionths - spring.wire_diameter.units
  claim swells_within(request, spring, millionths) == (room > root)

  within_by_swelling(request, spring, swelling, millionths)
  if room >= 0 { compare_with_root(root, mean * mean + swelling - 1, room) }
}

proof fn whole_steps_of_bore(request: Request, spring: Spring, bore: Length, steps: Int) {
  require steps == (100 * bore.units - clearance(request, bore).units).floor_div(10_000)
  claim clears_bore(request, spring, bore) == swells_within(request, spring, 100 * steps)
}
