// Writes the counts, rates and lengths that the table and an order both have.
import ../request { Request }
import ../units { Inches }

pub fn how_many_pass(count: Int) -> Text {
  if count == 1 { "1 design passes" } else { "{count} designs pass" }
}

pub fn target_rate(request: Request) -> Text {
  "{request.rate.float} lbf/in +/- {request.tolerance.float}%"
}

// Rates get the places that give the target four significant digits, and at least one.
pub fn rate_places(request: Request) -> Int {
  places = request.rate.float.log10().floor().to_int() else panic("a rate is positive and finite")
  max(3 - places, 1)
}

// Writes a length in full, with at least three places and no spare zeros after those.
pub fn length_text(length: Inches) -> Text {
  claim is_same_number(result, fixed_point_text(length.units, 6)) and not has_spare_zero(result)

  without_spare_zeros([length.text()])[0]
}

// Lengths are never rounded. This only drops the last zeros that all of them have, down to three
// places. They have to come with the same number of places.
pub fn without_spare_zeros(lengths: [Text]) -> List<Text> {
  claim result.size == lengths.size
  claim every i in 0..lengths.size { is_same_number(result[i], lengths[i]) }
  claim result.is_empty() or result.any(length => not has_spare_zero(length))

  var shorter = copy lengths
  while not shorter.is_empty() and shorter.all(length => has_spare_zero(length)) {
    shorter = shorter.map(length => without_last_zero(length))
  }

  shorter
}

fn without_last_zero(length: Str) -> Text {
  claim if has_spare_zero(length) { result.has('.') and length == result + "0" }

  length.trim_suffix("0")
}

fn has_spare_zero(length: Str) -> Bool {
  length.cut('.') is (_, some(fraction)) and fraction.size > 3 and fraction.ends_with("0")
}

// The cell is the number, but for any zeros that end it after its decimal point.
pub spec fn is_same_number(cell: [u8], number: [u8]) -> Bool {
  cell.is_prefix_of(number)
    and (cell.size == number.size or cell.has('.'))
    and every at in cell.size..number.size { number[at] == '0' }
}
