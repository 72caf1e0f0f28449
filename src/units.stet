// The numbers that a designer gives. Lengths are exact decimals, so that a spring which just fills
// its pocket isn't refused, or let in, by a rounding error.

pub type Inches = Decimal(6)

// These ranges are far wider than any spring. They only keep the arithmetic from overflowing.
pub type Length = Inches where 0 < it <= 1_000_000, "has to be above 0 and at most 1000000"
pub type Positive = F64 where 1e-15 <= it <= 1e15, "has to be from 1e-15 to 1e15"
