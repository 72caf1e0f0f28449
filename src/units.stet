// The numbers that a designer gives. Lengths are exact decimals, so that a spring which just fills
// its pocket isn't refused, or let in, by a rounding error.

pub type Inches = Decimal(6)

// A quarter of a length, or 5% of one, needs two more places to be exact.
pub type PreciseInches = Decimal(8)

pub fn precise(length: Inches) -> PreciseInches { PreciseInches.units(100 * length.units) }

// A part of a whole, rounded down from its exact value, so that equal parts are always equal.
pub type Share = Decimal(18)

// These ranges are far wider than any spring. They only keep the arithmetic from overflowing.
pub type Length = Inches where 0 < it <= 1_000_000, "has to be above 0 and at most 1000000"
pub type Clearance = Inches where 0 <= it <= 1_000_000, "has to be from 0 to 1000000"
pub type Positive = F64 where 1e-15 <= it <= 1e15, "has to be from 1e-15 to 1e15"

// A number as the designer wrote it. A float can't hold 1.43, so decisions that may fall exactly on
// a limit or a tie use the fraction.
pub type Quantity {
  pub readonly float: Positive,
  pub readonly numerator: Int,
  pub readonly denominator: i128,
} where numerator >= 1 and denominator >= 1

// Takes the shortest decimal that reads as `float`. That's the one that was written, if it had at
// most 15 significant digits.
pub fn Quantity.new(float: Positive) -> Quantity {
  claim result.float == float

  var places = 0, denominator: i128 = 1
  while float.to_fixed(places).to_float() != float {
    places += 1
    denominator *= 10
  }

  digits = float.to_fixed(places).replace(".", "")
  numerator = digits.to_int() else panic("17 significant digits are enough for any float")
  Quantity { float, numerator, denominator }
}
