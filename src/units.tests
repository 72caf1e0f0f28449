fn fraction(float: Positive) -> Text {
  quantity = Quantity(float)
  "{quantity.numerator}/{quantity.denominator}"
}

test fraction {
  1.43                   => "143/100"
  11.5e6                 => "11500000/1"
  1e15                   => "1000000000000000/1"
  1e-15                  => "1/1000000000000000"
  999999999999999.9      => "9999999999999999/10"
  1.0000000000000003e-15 => "10000000000000003/10000000000000000000000000000000"
}

test "a number of up to 15 digits is kept as it was written" (seed: u64, shift: u8) {
  digits = Int(seed % 999_999_999_999_999) + 1
  places = Int(shift % 16)
  quantity = Quantity("{digits}e-{places}".to_float() else panic("this is a number"))
  expect i128(quantity.numerator) * 10.pow(places) == quantity.denominator * digits
}

test "any other number is within rounding of its fraction" (float: Positive) {
  quantity = Quantity(float)
  expect (F64(quantity.numerator) / F64(quantity.denominator) - float).abs() <= 1e-15 * float
}
