# Notes

## Open questions about the spec
None. The owner has settled the earlier ones, which are under "Decided by the owner" below.

## Rules that must always hold
1. I'm only offered wire that's in my table.
2. The spring fits my pocket: its solid height, which is the active coils plus two, times the wire
   diameter, never exceeds my limit. Active coils come in quarter turns.
3. The spring index is from 4 to 12.
4. The corrected stress is below my allowable stress.
5. The spring that I'd order from the printed sizes has my rate, within my tolerance.
6. The spring can travel my working deflection before its coils close up.
7. No stocked wire and coil count that passes at its nearest fitting diameter is overlooked, and the
   best design comes first.
8. Every spring that I'm offered clears my bore and my rod, by my clearance, from free length to
   solid. It still keeps every other rule, at its printed sizes.
9. If I'm told the smallest bore that works, that bore gives me a design, and a thousandth less
   doesn't.
10. An order has the wire and the coils of the design with that rank in the table.
11. A spring with no F, in the table or on an order, keeps my rate when wire that's a thousandth off
    size is wound to its outside diameter.
12. With an order, I'm told of just the marks that the ordered spring earns.
13. Every size below my table's header is read, or the table is refused.

## Other rules
### Decided by the owner
- Everything is in inches, lbf and psi. The tolerance is on the rate, in percent, either way.
- The stress limit applies at the working deflection. The stress at solid height is reported too,
  and a design that would be overstressed there is marked but still listed.
- The most margin comes first. A mark doesn't change a design's rank.
- The mean diameter moves off the rate only to fit, and never just to lower the stress. A wire and
  coil count that's overstressed at its nearest fitting diameter is refused, even if a diameter
  elsewhere in the tolerance would pass. A rod may happen to rescue it, by forcing it wider.
- The solid height uses the stocked diameter, with no allowance for wire that's off size or for a
  gap between the coils. A spring may go solid exactly at its working deflection. Neither is marked.
- The search starts at a quarter turn. A design with fewer than three active coils is marked.
- The fit uses the stocked wire size, with no mark. Off-size wire is what the clearance is for.
- Buckling isn't checked or marked.
- An order isn't refused when the nearest thousandth would break a rule. "The order" below says what
  it has instead.
- Rates have the places that give the target four significant digits, however tight the tolerance,
  and always at least one. So 100.04 lbf/in +/- 0.01% lists its designs as 100.0.
- A search isn't limited in size, and every design that passes is held in memory.

### The bore and the rod
- A spring fits the bore if its swelled diameter plus the clearance is at most the bore. It fits the
  rod if its inside diameter is at least the rod plus the clearance.
- Without `--clearance`, it's exactly 5% of the bore at the bore, and 5% of the rod at the rod.
- The swelled diameter takes π rounded down after 18 places, which can only overstate it.
- Each wire and coil count takes the allowed mean diameter that fits and comes nearest to the rate,
  and all of its figures and marks come from that diameter.
- A rod that isn't less than the bore is bad input, and so is a clearance with neither. A clearance
  is a length that may be 0. One that leaves no room isn't bad input: no design passes.
- When nothing passes, the reasons are counted as if there were no bore or rod, and the designs that
  would then pass are the last reason.
- The smallest bore that works is the least multiple of 0.001 in that gives a design with the same
  rod and options. A default clearance is 5% of that bore. It's only given if there was a `--bore`,
  and never above 1,000,000 in, which `--bore` would refuse.

### The order
- The spring that's ordered has a mean diameter of the order's outside diameter less the wire, which
  needn't be a multiple of 0.0001 in. Rules 1 to 6 and 8 hold of that spring.
- The outside diameter is the design's, rounded to the nearest 0.001 in, and a half goes up. If that
  spring would break a rule, it's rounded the other way. If that would too, it's given in full, as
  in the table. Either way, a line on standard error says so, and the exit code is still 0.
- The note on the rate compares the exact rates, and not their printed digits. So with a very tight
  tolerance, its two figures can look the same.
- A rank counts down the whole list, whatever `--top` is. One that's past the end is bad input,
  unless no design passes, which is answered as it is without `--order`.

### The rest
- A design's mean diameter is a multiple of 0.0001 in. Of two that come equally near to the rate,
  the smaller is taken.
- If the target rate needs an index outside 4 to 12, the nearest allowed diameter is used, and the
  design passes if its rate is still within the tolerance.
- Designs with the same margin are listed by thinner wire, and then by fewer coils. Margins are
  compared to 18 decimal places, which are rounded down from their exact values.
- A length has at most six decimal places and is at most 1,000,000 in. The other numbers are from
  1e-15 to 1e15. Anything else is refused, as is a deflection that isn't less than the free length.
- A rate that's exactly on the tolerance passes. For this the numbers are taken exactly as they were
  written, though one with more than 15 significant digits may be rounded after the 15th.
- A stress that's below the allowable stress by about one part in 1e15 may still be refused.
- In the wire table, a repeated size counts once, and blank rows and other columns are ignored. One
  bad size refuses the whole table. So does a second column named diameter, a row with more or fewer
  cells than the header, or anything else that isn't CSV, such as an inch mark in an unquoted cell.
- A cell spans lines if it has a line feed or a carriage return in it. A table that isn't CSV, as
  with a single ditto mark, is refused for that reason instead.
- The table's lengths are printed exactly, and its stresses are rounded down to a whole psi.
