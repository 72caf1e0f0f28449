// Says why nothing passed, so that the designer knows what to change.
import ../search { Refusals }
import ../smallest_bore { Bore }

pub fn text(refusals: Refusals, smallest_bore: Bore?) -> Text {
  if refusals == Refusals {} {
    return "no design passes: every wire is too thick for the solid height limit, or for the "
      + "free length less the deflection"
  }

  reasons = [
    (refusals.too_stiff, "too stiff at the nearest allowed diameter"),
    (refusals.too_soft, "too soft at the nearest allowed diameter"),
    (refusals.overstressed, "on rate, but overstressed"),
    (refusals.too_thin, "too fine for a mean diameter in steps of 0.0001 in"),
  ]

  var message = "no design passes. Of the wires and coil counts that fit:"
  for (count, reason) in reasons {
    if count > 0 {
      message.add("\n  {count} {if count == 1 { "is" } else { "are" }} {reason}")
    }
  }

  if refusals.would_pass > 0 {
    message.add("\n  {refusals.would_pass} would pass but for the bore or rod")
  }

  if smallest_bore is some(bore) { message.add("\nThe smallest bore that works is {bore} in.") }

  message
}
