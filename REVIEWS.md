# Reviews

## 2027-01-07, after `--order` was added
**No bug was found.**

### What was tried
- 2,800 random jobs, with and without a bore, a rod and a clearance, against a separate model in
  exact fractions. Every cell of 64,972 rows matched, as did 4,955 orders, the reasons for 1,007
  jobs with no design, 490 smallest bores, and each refusal of a rank that's past the end.
- 12,000 jobs at the ends of the inputs' ranges. None panicked, took 5 s, or printed inf or NaN.
- 30 odd tables: a byte order mark, CR or CRLF, UTF-16, decimal commas, repeated sizes, the same
  table twice, stray quotes and bad bytes. Also a link, a folder, the program's own output as its
  table, a full output device, and badly written numbers and ranks. All but the ditto marks below
  were read rightly or refused with a reason. A table that's cut short inside its last size, as
  0.12 for 0.124, is read as it stands, since nothing shows the cut.
- README.md's examples, times and memory. A search with 6.3 million designs took 4 s and 680 MB.

### For the owner to decide
These break no written rule, but each could hurt a user. The options are added to the first example
in README.md, or replace its own.

1. **F can be missing from a spring that's fragile as it's ordered.** F holds the mean diameter
   fixed, as NOTES.md says. But an order gives the outside diameter, so thicker wire also makes the
   mean smaller. With `--bore 0.9`, rank 1 has no mark, and its order is 0.085 in wire, 0.846 in
   outside and 10.50 coils. Wound to that from 0.086 in wire, it gives 21.07 lbf/in, outside 20 +/-
   5%. Should F and `per thou` hold the outside diameter fixed?
2. **An order says nothing of marks, and its rounding can earn a new one.** `--bore 0.483 --order 1`
   doesn't warn that the spring reaches 138,622 psi at solid, against 100,000 allowed, though its
   row has an S. With `--allowable-stress 48740`, rank 1 has no S, at 48,733 psi, but the spring on
   its order reaches 48,747. Should the ordered spring's marks go to standard error?
3. **Ditto marks lose stocked sizes with no warning,** as NOTES.md says. This table has 0.124 in
   wire, but `--order 1` gives 0.080 in, and exits with 0. With `zinc` for each `"`, it gives 0.124
   in. Should a cell that spans lines be refused, or reported?

       diameter,finish
       0.063,zinc
       0.080,"
       0.124,"

4. **Buckling isn't checked,** as README.md says. `--rate 2 --free-length 10 --deflection 5
   --max-solid-height 2 --order 1` orders a spring that's 10 in long and 0.871 in wide, to be
   pressed to half its length with no bore or rod. It would buckle. Should such a spring be marked?

Two gaps that the owner has already accepted in NOTES.md are still there:
- With `--bore 1`, rank 1 is exactly 0.900 in solid. Wire that's a thousandth over would make it
  0.910 in, against a limit of 0.9, and it has no mark.
- `--allowable-stress 33000` finds no design, though one passes if it's wound wider, as adding
  `--rod 1.364 --clearance 0` shows.

NOTES.md's open question, on an order whose outside diameter can't be rounded to the nearest
thousandth, still stands. It came up in 1,172 of the 4,955 orders, many with very tight tolerances.

## 2027-01-07, a second look at the same program
**No bug was found.**

### What was tried
- 4,000 jobs that were built around a known spring, to put it on or just beside several limits at
  once: the tolerance, the index, the solid height, the travel, the stress, the bore and the rod.
  The tolerances went up to 150%. A separate model in exact fractions gave the same sizes, stresses,
  marks and ranks for 43,766 rows, and the same 5,396 orders and 315 smallest bores.
- 20,000 tables in three encodings, most of them with a stray or missing byte. Each was refused, or
  gave the same wires as Python's CSV reader does. No undamaged table was refused.
- A table from a slow pipe, a broken or looping link, or a file with an odd name. Closed standard
  streams, and options that are empty, repeated or huge. The last of a repeated option wins.
- 400 jobs with 1,000 wires, a bore, and free lengths of up to 60 in. The slowest took 3 s. A table
  of 2 million rows and 200,000 sizes took 2 s for an order, and 10 s for the smallest bore.

### For the owner to decide
The four questions above are still open. As there, the options go with README.md's first example.

5. **Rounding an order can use up nearly all of the tolerance, with no note.** With `--rate 10
   --tolerance 2 --free-length 0.75 --max-solid-height 0.5 --deflection 0.1 --bore 0.1`, rank 1
   shows 10.02 lbf/in and a margin of 41.4%. Its order rounds 0.0845 in up to 0.085 in, which gives
   9.804 lbf/in against a limit of 9.800. That passes, but leaves the maker almost no room. Should
   a small spring's order keep its fourth place, or say how far the rate moved?
6. **Off-size wire can bind on the rod.** The fit uses the stocked size, as NOTES.md says. With
   `--rod 1.364 --clearance 0`, rank 1 has no mark, and its order is 0.124 in wire and 1.612 in
   outside. Wound to that from 0.125 in wire, it's 1.362 in inside, and won't go over the rod. Any
   clearance below 0.002 in allows this. Should such a design be marked?

One more gap that the owner has accepted is still there. With `--deflection 1.101`, rank 1 goes
solid exactly at its working deflection, and has no mark.

One slip in NOTES.md does no harm. It gives rates four significant digits, but they always have at
least one decimal place, so `--rate 2000 --deflection 0.01` lists 1999.8.
