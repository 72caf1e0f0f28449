# Compression Spring Designer

Chooses the wire, coil count and mean diameter of a compression spring with closed, ground ends. It
tries each stocked wire with each coil count that fits, tunes the mean diameter to the target rate,
checks the stress with Wahl's curvature correction, and ranks the designs that pass. It can also fit
the spring to a bore and a guide rod, and write out the order for one design. Everything is in
inches, lbf and psi.

## Running it
Build it with `stet build`, and then:

    tmp/main examples/music-wire.csv --rate 20 --tolerance 5 \
      --free-length 2 --max-solid-height 0.9 --deflection 0.75 \
      --shear-modulus 11.5e6 --allowable-stress 100000 --top 3

```
239 designs pass for 20 lbf/in +/- 5%. Showing the best 3.

rank   wire    mean  outside  index  active  total   solid    rate  stress  at solid  margin      per thou  notes
         in      in       in          coils  coils      in  lbf/in     psi       psi                lbf/in
   1  0.124  1.4792   1.6032  11.93    5.25   7.25  0.8990   20.00   33197     48733   66.8%  0.686 (3.4%)
   2  0.118  1.3633   1.4813  11.55    5.50   7.50  0.8850   20.00   35630     52971   64.4%  0.722 (3.6%)
   3  0.118  1.3846   1.5026  11.73    5.25   7.25  0.8555   20.00   36123     55123   63.9%  0.721 (3.6%)

margin: what's left of the allowable stress or the rate tolerance, whichever is less
per thou: how far the rate moves for each 0.001 in of wire diameter
```

- The wire table is CSV with a column named `diameter`. A `-` reads it from standard input.
- Below the header, a quoted cell may not span lines, even in a row that's otherwise blank. The
  table is refused, with the line where that row starts. So write a word out in place of a ditto
  mark ("). A cell in the header may span lines, and all that's between its quotes is part of the
  header, even a line that has a size on it.
- `--tolerance` is on the rate, in percent. `--top` is 10 unless you give it.
- `stress` is at the working deflection, and has to be below the allowable stress. `at solid` is the
  stress when the spring is fully compressed, which doesn't have to be.
- The maker holds the outside diameter, so thicker wire makes the mean diameter smaller, and thinner
  wire makes it larger. `per thou` is the rate's slope on those terms: rate × (4/d + 3/D) × 0.001.
- `notes` has F if wire that's a thousandth off size, wound to the same outside diameter, can put
  the rate out of tolerance, or would have no size left. It has S if the stress at solid reaches the
  allowable stress, and C if there are fewer than three active coils.
- It exits with 1 and says why if no design passes, with 2 for a bad option or table, and with 101
  if its output can't be written.

With wire diameter d, mean diameter D, index C = D / d, n active coils and shear modulus G, the rate
is G d⁴ / (8 n D³). The stress under a force F is 8 K F D / (π d³), where
K = (4C − 1) / (4C − 4) + 0.615 / C. Buckling and fatigue aren't checked.

## Fitting a bore and a rod
Add `--bore`, `--rod` or both. `--clearance` is the room to leave, on the diameter, at the bore and
again at the rod. Without it, that's 5% of the bore at the bore, and 5% of the rod at the rod.

- A spring grows wider as it's compressed. With free length L, its pitch is p = (L − 2d) / n, and
  its *swelled* diameter is d + √(D² + (p² − d²) / π²), rounded up to a multiple of 0.0001 in.
- It fits the bore if that, plus the clearance, is at most the bore. It fits the rod if its inside
  diameter, D − d, is at least the rod plus the clearance.
- A spring that's too wide or too narrow is wound to the diameter that fits and comes nearest to the
  rate, and is judged there. The table gains the columns `swelled` and `inside`.

If nothing passes, the reasons are counted as if there were no bore or rod. If you gave a bore and a
larger one would do, you're told the smallest. With `--bore 0.4`, the example above ends:

```
  239 would pass but for the bore or rod
The smallest bore that works is 0.483 in.
```

## Writing out an order
Add `--order RANK` to get the order for one design in place of the table. With `--order 1`, the
example at the top prints:

```
Compression spring, closed and ground ends
wire diameter: 0.124 in
outside diameter: 1.603 in
free length: 2.000 in
total coils: 7.25
rate: 20 lbf/in +/- 5%
```

- The rank counts down the same list as the table does, whatever `--top` is. One that's past the end
  exits with 2, and says how many designs pass.
- The outside diameter is rounded to the nearest 0.001 in, and a half goes up.
- Rounding changes the spring a little, so it's checked again at the order's sizes. If it would miss
  the rate, be overstressed, have an index outside 4 to 12 or not fit the bore or rod, the diameter
  is rounded the other way. If that fails too, it's given in full. You're told on standard error:

```
spring: the outside diameter is given as 0.4566 in, since the spring wouldn't pass at 0.457 in
```

If rounding moves the rate by more than a quarter of the tolerance, you're told that next:

```
spring: rounding the outside diameter moves the rate from 10.02 to 9.80 lbf/in
```

F, S and C are worked out again at the order's sizes, so they may differ from its row's. Each that
applies gets its line on standard error, after any other notes:

```
spring: S: reaches the allowable stress if it's pressed solid
```

These notes change neither the order's text nor its exit code.

## What's proved
These hold of every search that finishes, for the options and wire sizes as they were read. They use
the formulas above with no rounding, except that π is rounded down after 18 places. The formulas are
in src/textbook.stet. Apart from the F mark, they take the wire to be exactly its stocked size.

For every design that's found:
- Its wire is one of the stocked sizes, and its active coils are a whole number of quarter turns.
- Its active coils plus two, times the wire diameter, are within the solid height limit, and leave
  room for the working deflection. Its index is from 4 to 12.
- It fits the bore and the rod, and leaves the clearance at both all the way from free length to
  solid.
- No other mean diameter that fits them, in steps of 0.0001 in and with such an index, comes nearer
  to the rate. A tie goes to the smaller.
- Its rate is within the tolerance, and its corrected stress at the working deflection is below the
  allowable stress. The search checks these two on every candidate. The proof is that no spring that
  breaks either gets past those checks, even exactly on a limit.
- Its margin is what's left of the allowable stress or the tolerance, whichever is less, rounded
  down to 18 places.
- It earns an F, an S or a C just when the rule for `notes` says so, even exactly on a limit.
- If it earns no F, it keeps the rate when wire that's a thousandth off size is wound to its outside
  diameter.

Of the list:
- It has every stocked wire and coil count that passes at its nearest fitting diameter, just once.
  The stress gets a second check, in floating point, which can refuse a spring that's below the
  allowable stress by only a rounding error.
- A wire and coil count is never refused for its rate if some allowed diameter fits and is within
  the tolerance. But one that's overstressed at its nearest fitting diameter is refused, even if
  another diameter would pass.
- The most margin comes first. Ties go to the thinner wire, and then to fewer coils.

Of the table:
- It's made from the first `--top` designs of that list, and only if there's no `--order`.
- Each of those designs has a row, with its exact wire, mean and outside diameters, active and total
  coils, and solid height, each under its own title. With a bore or a rod, it has its swelled and
  inside diameters too. The proof stops where the rows go to the library that lines them up.
- "No design passes" is only said if the list is empty.

Of an order, up to where its sizes are put into their lines:
- It has the wire and the coils of the design with that rank in the list.
- The spring that's wound to its sizes has an index from 4 to 12, is within the rate's tolerance, is
  below the allowable stress at the working deflection, and clears the bore and the rod from free
  length to solid. A rounded spring is checked for these each time. The proof is that the check is
  right, even exactly on a limit, and that the design's own diameter always passes.
- Its outside diameter is the nearest thousandth whenever that spring passes. Otherwise it's the
  thousandth on the other side if that passes, and the design's own if not.
- The line for F, S or C is written to standard error just when the spring at the order's sizes
  earns that mark. With no F, it keeps the rate when wire that's a thousandth off size is wound to
  the order's outside diameter.
- The note on the rate is written just when the order's rate and its row's differ by more than a
  quarter of the tolerance, even exactly on that limit.
- Dropping a length's spare zeros never changes its value.

Of the smallest bore, up to where it's put into the message:
- It's above the rod and gives a design with the other options unchanged, and a thousandth less
  doesn't. If you gave a bore and there's no suggestion, a bore of 1,000,000 in gives no design.
- A wire and coil count that passes in one bore passes in every larger one, so no bore works that's
  smaller still. This proof leaves out the second check of the stress, so with that check it's only
  tested.

## What's only tested
- Reading the options and the wire table. That includes turning the rate, the tolerance, the modulus
  and the allowable stress into the exact fractions that the proofs start from.
- That a search finishes without a panic, which is tried at the ends of the inputs' ranges.
- The table's other columns: the rank, the index, the stress at solid, the sensitivity, putting the
  marks in `notes`, and the digits that are shown of the rate, the stress and the margin.
- The reasons when no design passes, the wording of the smallest bore, the exit codes, the order of
  the columns, and lining up and printing the table.
- The order's wording, which figure goes on which line and with how many places, and the refusal of a
  rank that's past the end.
- The note on an order's diameter. Also the wording, figures and order of its other notes, and that
  nothing else is written among them.

The whole search is also compared with a plain model that tries every diameter, and the smallest
bore and an order's diameter with trying each thousandth in turn. Scripts check 430,000 printed
designs against the rules, and 157,000 against a bore and a rod. That search, of 500 wires and a 100
in pocket, takes under a second and 50 MB, even if it has to find the smallest bore. Listing every
design takes two or three seconds and up to 650 MB. Time grows with the number of coil counts that
can come near the rate, and memory with the number of designs that pass.
