// Facts about whole numbers and fractions, which have nothing to do with springs.
part of trial

proof fn cancel(a: Int, b: Int, factor: Int) {
  require factor >= 1
  claim (a * factor <= b * factor) == (a <= b)
}

proof fn multiply_equals(a: Int, same_a: Int, b: Int, same_b: Int, factor: Int, product: Int) {
  require a == same_a, b == same_b, product == a * b * factor
  claim product == same_a * same_b * factor
}

proof fn products_in_order(a: Int, more_a: Int, b: Int, more_b: Int) {
  require 0 <= a <= more_a, 0 <= b <= more_b
  claim a * b <= more_a * more_b
}

proof fn cube_grows(a: Int, b: Int, factor: Int) {
  require 1 <= a < b, factor >= 1
  claim a * a * a * factor < b * b * b * factor
}

proof fn still_below(scale: Int, limit: Int, more: Fraction, less: Fraction) {
  require scale >= 0, more.denominator >= 1, less.denominator >= 1, less.is_at_most(more)
  require scale * more.numerator < limit * more.denominator

  claim scale * less.numerator < limit * less.denominator
}

proof fn still_at_most(scale: Int, limit: Int, more: Fraction, less: Fraction) {
  require scale >= 0, more.denominator >= 1, less.denominator >= 1, less.is_at_most(more)
  require scale * more.numerator <= limit * more.denominator

  claim scale * less.numerator <= limit * less.denominator
}

proof fn compare_with_quotient(times: Int, dividend: Int, divisor: Int, number: Int) {
  require is_quotient(times, dividend, divisor), dividend >= 0, 0 <= number <= i128.max_value()
  claim (number <= times) == (number * divisor <= dividend)
}

proof fn same_units_left(share: Fraction, used: Int, limit: Int, factor: Int) {
  require share.numerator == used * factor, share.denominator == limit * factor
  require limit >= 1, factor >= 1

  claim textbook.units_left(share) == textbook.units_left(fraction(used, limit))

  same_floor((limit - used) * 10.power(18), limit, factor)
}

proof fn same_floor(numerator: Int, denominator: Int, factor: Int) {
  require denominator >= 1, factor >= 1

  claim (numerator * factor).floor_div(denominator * factor) == numerator.floor_div(denominator)
}
