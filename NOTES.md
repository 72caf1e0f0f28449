# Notes

## Rules that must always hold
The first seven hold of every spring that I'm offered, at the sizes that are printed, both in the
table and on an order.

1. Its wire is in my table.
2. It fits my pocket: its solid height, which is the active coils plus two, times the wire diameter,
   never exceeds my limit, and it can travel my working deflection before its coils close up. Active
   coils come in quarter turns.
3. Its index is from 4 to 12.
4. Its corrected stress is below my allowable stress.
5. It has my rate, within my tolerance.
6. It clears my bore and my rod, by my clearance, from free length to solid.
7. If it has no F, it keeps my rate when wire that's a thousandth off size is wound to its outside
   diameter.
8. No stocked wire and coil count that passes at its nearest fitting diameter is overlooked, and the
   best design comes first.
9. An order has the wire and the coils of the design with that rank in the table, and I'm told of
   just the marks that the ordered spring earns.
10. If I'm told the smallest bore that works, that bore gives me a design, and a thousandth less
    doesn't.
11. Every size below my table's header is read, or the table is refused.

## Other rules
### Decided by the owner
- The solid height and the fit make no allowance for wire that's off size, which is what the
  clearance is for. Nor is a gap left between the coils, so a spring may go solid exactly at its
  working deflection. None of this is marked, and nor is a spring that would buckle.
- The search starts at a quarter turn, and isn't limited in size.
- A rod may happen to rescue an overstressed spring, by forcing it wider.
- Rates have the places that give the target four significant digits, however tight the tolerance,
  and always at least one. So 100.04 lbf/in +/- 0.01% lists its designs as 100.0.

### The options
- A length has at most six decimal places and is at most 1,000,000 in. It's above 0, though a
  clearance may be 0. The other numbers are from 1e-15 to 1e15. Anything else is bad input.
- So is a deflection that isn't less than the free length, a rod that isn't less than the bore, or a
  clearance with neither a bore nor a rod. A clearance that leaves no room isn't bad input: no
  design passes.
- A rate that's exactly on the tolerance passes. For this the numbers are taken exactly as they were
  written, though one with more than 15 significant digits may be rounded after the 15th.

### The wire table
- A repeated size counts once. Blank rows are ignored, and so is what other columns say.
- One bad size refuses the whole table. So does a second column named diameter, a row with more or
  fewer cells than the header, or anything else that isn't CSV, such as an inch mark in an unquoted
  cell.
- A cell spans lines if it has a line feed or a carriage return in it. A table that isn't CSV, as
  with a single ditto mark, is refused for that reason instead.

### The answers
- The table's lengths are printed exactly, and its stresses are rounded down to a whole psi.
- The smallest bore that works is a multiple of 0.001 in, and a default clearance is 5% of it.
- An ordered spring's mean diameter is the order's outside diameter less the wire, which needn't be
  a multiple of 0.0001 in.
- The note on an order's rate compares the exact rates, and not their printed digits. So with a very
  tight tolerance, its two figures can look the same.
- If no design passes, the answer is the same with `--order` as without it, whatever the rank.
