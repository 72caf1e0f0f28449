# Notes

## Open questions about the spec
- **Where is the stress checked?** The spec gives a working deflection, but also speaks of a spring
  that is fully compressed. The limit is applied at the working deflection. The stress at solid
  height is reported too, and a design that would be overstressed there is marked but still listed.
- **What is the tolerance on?** It's taken to be on the rate, in percent, either way.
- **Which units?** "Per thousandth" suggests inches, so everything is in inches, lbf and psi.
- **What makes one design rank above another?** The spec doesn't say. The most margin comes first.
- **How few coils are too few?** The spec sets no minimum, so the search starts at a quarter turn.
  The rate formula is rough below three active coils, so such a design is marked.

## Rules that must always hold
1. I'm only offered wire that's in my table.
2. The spring fits my pocket: its solid height, which is the active coils plus two, times the wire
   diameter, never exceeds my limit. Active coils come in quarter turns.
3. The spring index is from 4 to 12.
4. The corrected stress is below my allowable stress.
5. The spring that I'd order from the printed sizes has my rate, within my tolerance.
6. The spring can travel my working deflection before its coils close up.
7. No stocked wire or coil count that passes is overlooked, and the best design comes first.
