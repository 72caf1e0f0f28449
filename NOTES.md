# Notes

## Open questions about the spec
- **Where is the stress checked?** The spec gives a working deflection, but also speaks of a spring
  that is fully compressed. The limit is applied at the working deflection. The stress at solid
  height is reported too, and a design that would be overstressed there is marked but still listed.
- **What is the tolerance on?** It's taken to be on the rate, in percent, either way.
- **Which units?** "Per thousandth" suggests inches, so everything is in inches, lbf and psi.
- **What makes one design rank above another?** The spec doesn't say. The most margin comes first.
- **May the mean diameter be moved off the rate to lower the stress?** The spec tunes it "to hit the
  rate", so it isn't. A wire and coil count that's overstressed at its nearest diameter is refused,
  even if a diameter elsewhere in the tolerance would pass. So README.md's example finds no design
  at 33,000 psi, though its best wire and coils, wound to 1.488 in, give 19.65 lbf/in at 32,784 psi.
- **Should the solid height allow for wire that's off size, or for a gap between the coils?** The
  spec uses the stocked diameter, so it doesn't. The example's best design is 0.899 in solid, and
  with wire a thousandth over it would be 0.906 in, in a pocket of 0.9. A spring may also go solid
  exactly at its working deflection. Neither is marked.
- **How few coils are too few?** The spec sets no minimum, so the search starts at a quarter turn.
  The rate formula is rough below three active coils, so such a design is marked. It can still rank
  first.
- **Should a tight tolerance show more digits of the rate?** The places are those that give the
  target four significant digits. So 100.04 lbf/in +/- 0.01% lists its designs as 100.0, which looks
  out of tolerance though they're within it.
- **Should a search be limited in size?** It isn't, and every design that passes is held in memory.
  With a tolerance of 100% and a pocket of 10,000 in, the example's table has 31 million, in 3.4 GB.

## Rules that must always hold
1. I'm only offered wire that's in my table.
2. The spring fits my pocket: its solid height, which is the active coils plus two, times the wire
   diameter, never exceeds my limit. Active coils come in quarter turns.
3. The spring index is from 4 to 12.
4. The corrected stress is below my allowable stress.
5. The spring that I'd order from the printed sizes has my rate, within my tolerance.
6. The spring can travel my working deflection before its coils close up.
7. No stocked wire or coil count that passes is overlooked, and the best design comes first.

## Other rules
- A mean diameter is a multiple of 0.0001 in. Of two that come equally near to the rate, the smaller
  is taken.
- If the target rate needs an index outside 4 to 12, the nearest allowed diameter is used, and the
  design passes if its rate is still within the tolerance.
- Designs with the same margin are listed by thinner wire, and then by fewer coils. Margins are
  compared to 18 decimal places, which are rounded down from their exact values.
- The sensitivity and the F mark are taken at a fixed mean diameter.
- A length has at most six decimal places and is at most 1,000,000 in. The other numbers are from
  1e-15 to 1e15. Anything else is refused, as is a deflection that isn't less than the free length.
- A rate that's exactly on the tolerance passes. For this the numbers are taken exactly as they were
  written, though one with more than 15 significant digits may be rounded after the 15th.
- A stress that's below the allowable stress by about one part in 1e15 may still be refused.
- In the wire table, a repeated size counts once, and blank rows and other columns are ignored. One
  bad size refuses the whole table. So does a second column named diameter, a row with more or fewer
  cells than the header, or anything else that isn't CSV, such as an inch mark in an unquoted cell.
- A quoted cell may span lines. So two ditto marks (") in a table that's typed by hand join the rows
  between them into one cell, and those sizes aren't read.
- Lengths are printed exactly, and stresses are rounded down to a whole psi.
