// Works out how wide a spring gets as it's pressed solid, in whole millionths of an inch.
import big { Integer }
import ./request { Request }
import ./spring { Spring }
import ./textbook { is_allowed, is_swelled_diameter }
import ./trial { diameter_step, pi_denominator, pi_numerator }
import ./units { Inches, Length }

// Returns the outside diameter at solid, rounded up to a multiple of 0.0001 in.
pub fn swelled_diameter(request: Request, spring: Spring) -> Inches {
  proved require is_allowed(spring)

  claim is_swelled_diameter(request, spring, result.units)

  mean = i128(spring.mean_diameter.units)
  square = mean * mean + swelling(request, spring.wire_diameter, spring.quarter_turns)
  solid_mean = square_root(square - 1) + 1  // This rounds the root up.
  Inches.units((spring.wire_diameter.units + solid_mean).round_up(diameter_step.units))
}

// Returns (p^2 - d^2) / pi^2, which is what going solid adds to the square of the mean diameter.
// It's only compared with whole numbers, so rounding it up changes no answer.
fn swelling(request: Request, wire: Length, quarter_turns: Int) -> i128 {
  // These are the pitches when it's free and when it's solid, each times the quarter turns.
  free = 4 * i128(request.free_length.units - 2 * wire.units)
  solid = i128(wire.units) * quarter_turns

  dividend =
    Integer.from_i128(free * free - solid * solid).mul_int(pi_denominator).mul_int(pi_denominator)
  turns_by_pi = Integer.from_i128(i128(quarter_turns) * pi_numerator)
  quotient =
    dividend.div_rounded(turns_by_pi.mul(turns_by_pi), :ceiling) else panic("a spring has coils")
  quotient.to_i128() else panic("a pitch is at most 8,000,000 in")
}

// Rounds down. The float only says where to start.
fn square_root(square: i128) -> Int {
  require square >= 0

  claim result >= 0 and result * result <= square < (result + 1) * (result + 1)

  var root = i128(F64(square).sqrt().to_int_clamped(0, Int.max_value()))
  while root * root > square { root -= 1 }
  while (root + 1) * (root + 1) <= square { root += 1 }
  Int(root)
}
