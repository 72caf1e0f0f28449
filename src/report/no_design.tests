test "each reason for having no design has its own count" {
  refusals = Refusals { too_stiff: 1, too_soft: 2, overstressed: 3, too_thin: 4, would_pass: 5 }
  expect text(refusals, none) == """
    no design passes. Of the wires and coil counts that fit:
      1 is too stiff at the nearest allowed diameter
      2 are too soft at the nearest allowed diameter
      3 are on rate, but overstressed
      4 are too fine for a mean diameter in steps of 0.0001 in
      5 would pass but for the bore or rod
    """
}

test "the smallest bore comes last, and always has three places" {
  expect text(Refusals { would_pass: 1 }, 2) == """
    no design passes. Of the wires and coil counts that fit:
      1 would pass but for the bore or rod
    The smallest bore that works is 2.000 in.
    """
}
