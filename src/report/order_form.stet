// Writes the order for one spring, and what's said about it on standard error.
import ../request { Request }
import ../spring { Spring }
import ./wording { how_many_pass, length_text, rate_places, target_rate }

// Returns what to send to the spring maker.
pub fn text(request: Request, spring: Spring) -> Text {
  """
    Compression spring, closed and ground ends
    wire diameter: {length_text(spring.wire_diameter)} in
    outside diameter: {length_text(spring.outside_diameter())} in
    free length: {length_text(request.free_length)} in
    total coils: {spring.total_coils()}
    rate: {target_rate(request)}
    """
}

// Says why the outside diameter isn't the nearest thousandth.
pub fn diameter_note(nearest: Spring, ordered: Spring) -> Text {
  "the outside diameter is given as {length_text(ordered.outside_diameter())} in, since the "
    + "spring wouldn't pass at {length_text(nearest.outside_diameter())} in"
}

// Says how far rounding the outside diameter has moved the rate.
pub fn rate_note(request: Request, designed: Spring, ordered: Spring) -> Text {
  places = rate_places(request)
  from = designed.rate(request.shear_modulus.float).to_fixed(places)
  to = ordered.rate(request.shear_modulus.float).to_fixed(places)
  "rounding the outside diameter moves the rate from {from} to {to} lbf/in"
}

pub fn no_such_rank(rank: Int, count: Int) -> Text {
  "--order {rank} is past the end of the list: only {how_many_pass(count)}"
}
