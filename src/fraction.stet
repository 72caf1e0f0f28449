// Exact arithmetic for claims. None of this is built, so nothing is reduced or made quick.

// The operations below are right for fractions whose denominators are above zero.
pub spec data Fraction { numerator: Int, denominator: Int }

pub spec fn fraction(numerator: Int, denominator: Int) -> Fraction {
  Fraction { numerator, denominator }
}

pub spec fn whole(number: Int) -> Fraction { fraction(number, 1) }

pub spec fn Fraction.plus(self, other: Fraction) -> Fraction {
  fraction(
    @numerator * other.denominator + other.numerator * @denominator,
    @denominator * other.denominator,
  )
}

pub spec fn Fraction.minus(self, other: Fraction) -> Fraction {
  fraction(
    @numerator * other.denominator - other.numerator * @denominator,
    @denominator * other.denominator,
  )
}

pub spec fn Fraction.times(self, other: Fraction) -> Fraction {
  fraction(@numerator * other.numerator, @denominator * other.denominator)
}

// Divides by a fraction that's above zero.
pub spec fn Fraction.over(self, other: Fraction) -> Fraction {
  fraction(@numerator * other.denominator, @denominator * other.numerator)
}

pub spec fn Fraction.squared(self) -> Fraction { @times(self) }

pub spec fn Fraction.cubed(self) -> Fraction { @times(self).times(self) }

pub spec fn Fraction.abs(self) -> Fraction { fraction(max(@numerator, -@numerator), @denominator) }

pub spec fn Fraction.is_below(self, other: Fraction) -> Bool {
  @numerator * other.denominator < other.numerator * @denominator
}

pub spec fn Fraction.is_at_most(self, other: Fraction) -> Bool { not other.is_below(self) }

pub spec fn Fraction.floor(self) -> Int {
  if @denominator > 0 { @numerator.floor_div(@denominator) } else { 0 }
}
