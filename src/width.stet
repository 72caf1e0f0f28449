// Works out how wide a spring gets as it's pressed solid, and which mean diameters clear a bore or
// a rod. It counts in whole numbers, since a spring that's exactly on a limit fits.
part proofs/width

import big { Integer }
import ./fraction { Fraction, fraction }
import ./request { Request }
import ./spring { Spring }
import ./textbook {
  clearance_at, clears, clears_bore, clears_rod, free_pitch, has_allowed_index, inches,
  is_allowed_in_steps, is_in_steps, is_inside_bore, is_outside_rod, is_swelled_diameter,
  pressed_mean_squared, swells_within,
}
import ./trial { diameter_step, pi_denominator, pi_numerator }
import ./units { Inches, Length, PreciseInches, precise }

const default_clearance_percent = 5

// Returns the outside diameter at solid, rounded up to a multiple of 0.0001 in.
pub fn swelled_diameter(request: Request, spring: Spring) -> Inches {
  proved require has_allowed_index(spring)

  claim is_swelled_diameter(request, spring, result.units)

  mean = i128(spring.mean_diameter.units)
  gain = swelling(request, spring.wire_diameter, spring.quarter_turns)
  square = mean * mean + gain
  solid_mean = square_root(square - 1) + 1  // This rounds the root up.
  swelled = (spring.wire_diameter.units + solid_mean).round_up(diameter_step.units)
  proof least_within(request, spring, gain, solid_mean - 1, swelled)
  proof least_within(request, spring, gain, solid_mean - 1, swelled - 100)
  Inches.units(swelled)
}

// The mean diameter needn't be a whole number of steps.
pub fn clears_bore_and_rod(request: Request, spring: Spring) -> Bool {
  proved require has_allowed_index(spring)

  claim result == clears(request, spring)

  if request.bore is some(bore) {
    swelled = swelled_diameter(request, spring)
    proof clears_as_shown(request, spring, bore, swelled)
    if precise(swelled) + clearance(request, bore) > precise(bore) { return false }
  }

  rod = request.rod else return true
  precise(spring.inside_diameter()) >= precise(rod) + clearance(request, rod)
}

// Returns the most steps of mean diameter that clear the bore, which is 0 if none do.
pub fn most_steps_in_bore(request: Request, bore: Length, wire: Length, quarter_turns: Int) -> Int {
  require quarter_turns >= 1

  claim every spring: Spring {
    if spring.wire_diameter == wire
        and spring.quarter_turns == quarter_turns
        and is_in_steps(spring) {
      clears_bore(request, spring, bore) == (spring.mean_diameter.units <= 100 * result)
    }
  }

  swelled_steps =
    (precise(bore) - clearance(request, bore)).units.floor_div(precise(diameter_step).units)
  solid_mean = i128(swelled_steps * diameter_step.units - wire.units)
  gain = swelling(request, wire, quarter_turns)
  square = solid_mean * solid_mean - gain
  widest = if solid_mean < 0 or square < 0 { 0 } else { square_root(square) }
  prove every spring: Spring {
    if spring.wire_diameter == wire
        and spring.quarter_turns == quarter_turns
        and is_in_steps(spring) {
      clears_bore(request, spring, bore) == (spring.mean_diameter.units <= widest)
    }
  } by {
    whole_steps_of_bore(request, spring, bore, swelled_steps)
    within_by_swelling(request, spring, gain, 100 * swelled_steps)
  }

  widest / diameter_step.units
}

// Returns the fewest steps of mean diameter that clear the rod.
pub fn fewest_steps_over_rod(request: Request, rod: Length, wire: Length) -> Int {
  claim every spring: Spring {
    if spring.wire_diameter == wire and is_in_steps(spring) {
      clears_rod(request, spring, rod) == (spring.mean_diameter.units >= 100 * result)
    }
  }

  (precise(rod + wire) + clearance(request, rod)).units.ceil_div(precise(diameter_step).units)
}

// A spring that clears touches neither the bore nor the rod, anywhere from free length to solid.
pub proof fn clears_all_the_way(request: Request, spring: Spring, pitch: Fraction) {
  require has_allowed_index(spring), clears(request, spring), pitch.denominator >= 1
  require inches(spring.wire_diameter).is_at_most(pitch),
    pitch.is_at_most(free_pitch(request, spring))

  claim if request.bore is some(bore) { is_inside_bore(request, spring, pitch, bore) }
  claim if request.rod is some(rod) { is_outside_rod(request, spring, pitch, rod) }

  between_free_and_solid(request, spring, pitch)
  if request.bore is some(bore) { inside_bore(request, spring, pitch, bore) }
  if request.rod is some(rod) { outside_rod(request, spring, pitch, rod) }
}

// A spring clears a bore just when the swelled diameter that's shown, plus the clearance, is within
// it.
pub proof fn clears_as_shown(request: Request, spring: Spring, bore: Length, swelled: Inches) {
  require has_allowed_index(spring), is_swelled_diameter(request, spring, swelled.units)

  claim clears_bore(request, spring, bore)
    == inches(swelled).plus(clearance_at(request, bore)).is_at_most(inches(bore))

  steps = (100 * bore.units - clearance(request, bore).units).floor_div(10_000)
  more_room(request, spring, spring, swelled.units, 100 * steps)
}

// Returns the room to leave at a bore or a rod of this diameter.
fn clearance(request: Request, diameter: Length) -> PreciseInches {
  given =
    request.clearance else return PreciseInches.units(default_clearance_percent * diameter.units)
  precise(given)
}

// Returns (p^2 - d^2) / pi^2, which is what going solid adds to the square of the mean diameter.
// It's only compared with whole numbers, so rounding it up changes no answer.
fn swelling(request: Request, wire: Length, quarter_turns: Int) -> i128 {
  claim is_swelling(request, wire, quarter_turns, result)

  // These are the pitches when it's free and when it's solid, each times the quarter turns. For
  // a spring that's at most 1,000,000 in solid, their squares are below 1e26.
  free = 4 * i128(request.free_length.units - 2 * wire.units)
  solid = i128(wire.units) * quarter_turns

  dividend =
    Integer.from_i128(free * free - solid * solid).mul_int(pi_denominator).mul_int(pi_denominator)
  turns_by_pi = Integer.from_i128(i128(quarter_turns) * pi_numerator)
  quotient =
    dividend.div_rounded(turns_by_pi.mul(turns_by_pi), :ceiling) else panic("a spring has coils")
  quotient.to_i128() else panic("a pitch is at most 8,000,000 in")
}

// Rounds down. The float only says where to start.
fn square_root(square: i128) -> Int {
  require square >= 0

  claim result >= 0 and result * result <= square < (result + 1) * (result + 1)

  var root = i128(F64(square).sqrt().to_int_clamped(0, Int.max_value()))
  while root * root > square { root -= 1 }
  while (root + 1) * (root + 1) <= square { root += 1 }
  Int(root)
}
