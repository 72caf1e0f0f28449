# Compression Spring Designer

This command is for a machine designer who needs a compression spring that gives a set rate and
still fits its pocket when it's fully compressed. You tell it what the spring has to do and which
wire you stock. It lists the springs that would work, with the best first. It can also fit them to a
bore and a guide rod, and write out the order for the one that you pick.

The springs have closed, ground ends, and everything is in inches, lbf and psi. Buckling and fatigue
aren't checked.

## Finding a spring
First you need a table of your wire sizes. It's a CSV file with a column named `diameter`, and it
may have other columns too. This project comes with one, examples/music-wire.csv, which begins:

    gauge,diameter
    6,0.016
    7,0.018

Name that file on the command line, or write `-` to read it from standard input. Then describe the
spring with these options. You have to give all of them but `--top`.

| Option | What it is |
|-|-|
| `--rate` | The spring rate that you want, in lbf/in |
| `--tolerance` | How far the rate may be off either way, in percent |
| `--free-length` | The spring's length with no load |
| `--max-solid-height` | The most that it may measure when it's fully compressed, or *solid* |
| `--deflection` | How far it's pressed in use, from its free length |
| `--shear-modulus` | The material's shear modulus |
| `--allowable-stress` | The material's allowable shear stress |
| `--top` | How many designs to list, which is 10 unless you give it |

From the project's folder, this builds the program and runs it:

    stet build
    tmp/main examples/music-wire.csv --rate 20 --tolerance 5 \
      --free-length 2 --max-solid-height 0.9 --deflection 0.75 \
      --shear-modulus 11.5e6 --allowable-stress 100000 --top 3

```
239 designs pass for 20 lbf/in +/- 5%. Showing the best 3.

rank   wire    mean  outside  index  active  total   solid    rate  stress  at solid  margin      per thou  notes
         in      in       in          coils  coils      in  lbf/in     psi       psi                lbf/in
   1  0.124  1.4792   1.6032  11.93    5.25   7.25  0.8990   20.00   33197     48733   66.8%  0.686 (3.4%)
   2  0.118  1.3633   1.4813  11.55    5.50   7.50  0.8850   20.00   35630     52971   64.4%  0.722 (3.6%)
   3  0.118  1.3846   1.5026  11.73    5.25   7.25  0.8555   20.00   36123     55123   63.9%  0.721 (3.6%)

margin: what's left of the allowable stress or the rate tolerance, whichever is less
per thou: how far the rate moves for each 0.001 in of wire diameter
```

The program exits with 1 and says why if no design passes. It exits with 2 for a bad option or wire
table, and with 101 if its output can't be written.

### Reading the results
- `wire`, `mean` and `outside` are the diameters of the wire and of the coils. The `index` is the
  mean diameter divided by the wire's.
- The `active` coils are those that flex, and `total` adds two for the ends. `solid` is the solid
  height, which is the total coils times the wire diameter.
- `rate` is the spring's own rate. `stress` is at the working deflection, and has to be below the
  allowable stress. `at solid` is the stress when it's fully compressed, which doesn't have to be.
- `margin` sets the rank, with the most first. Ties go to the thinner wire, and then to fewer coils.
- `per thou` shows how much the rate depends on the wire's size. The maker holds the outside
  diameter, so it allows for thicker wire making the mean diameter smaller.
- `notes` has a mark for each of these risks. A marked design is still listed, at the same rank.
  - F means that it's fragile. Wire that's a thousandth off size, wound to the same outside
    diameter, can put the rate out of tolerance, or would have no size left.
  - S means that the stress at solid reaches the allowable stress.
  - C means that it has fewer than three active coils, so its real rate may differ.

### How the designs are found
The program tries each stocked wire with each coil count that fits, in quarter turns. For each, it
takes the mean diameter that comes nearest to your rate, in steps of 0.0001 in and with an index
from 4 to 12. A tie goes to the smaller. The design passes if that gives a rate within the tolerance
and a stress below the allowable stress. The diameter is never moved just to lower the stress, so an
overstressed spring is refused even if another diameter would pass.

With wire diameter d, mean diameter D, index C = D / d, n active coils and shear modulus G, the rate
is G d⁴ / (8 n D³), and `per thou` is the rate × (4/d + 3/D) × 0.001. The stress under a force F is
8 K F D / (π d³), where Wahl's curvature correction is K = (4C − 1) / (4C − 4) + 0.615 / C.

A search of 500 wires and a 100 in pocket takes under a second and 50 MB, even if it has to find the
smallest bore. Listing all 430,000 of its designs takes two or three seconds and up to 650 MB. Time
grows with the number of coil counts that can come near the rate, and memory with the number of
designs that pass.

### Quotes in the wire table
Write a word out in place of a ditto mark ("), since CSV reads two of those as one quoted cell that
spans lines. Below the header, such a cell refuses the table, even in a row that's otherwise blank,
and you're told the line where its row starts. A cell in the header may span lines. All that's
between its quotes is then part of the header, even a line that has a size on it.

## Fitting a bore and a rod
Add `--bore` with the pocket's diameter, `--rod` with the guide rod's, or both. `--clearance` is the
room to leave, on the diameter, at the bore and again at the rod. Without it, that's 5% of the bore
at the bore, and 5% of the rod at the rod. The results gain two columns:

- `swelled` is the outside diameter at solid, since a spring grows wider as it's compressed. With
  free length L and pitch p = (L − 2d) / n, it's d + √(D² + (p² − d²) / π²), rounded up to a
  multiple of 0.0001 in. The spring fits the bore if that, plus the clearance, is at most the bore.
- `inside` is the inside diameter, D − d. The spring fits the rod if that's at least the rod plus
  the clearance.

A spring that's too wide or too narrow is wound to the diameter that fits and comes nearest to the
rate. It's judged there, and all of its figures and marks come from that diameter.

If nothing passes, the reasons are counted as if there were no bore or rod. If you gave a bore and a
larger one would do, you're told the smallest. With `--bore 0.4` added, the first example ends:

```
  239 would pass but for the bore or rod
The smallest bore that works is 0.483 in.
```

## Writing out an order
Add `--order RANK` to get the order for one design in place of the list. The rank counts down the
whole list, whatever `--top` is. One that's past the end exits with 2, and says how many designs
pass. With `--order 1` added, the first example prints:

```
Compression spring, closed and ground ends
wire diameter: 0.124 in
outside diameter: 1.603 in
free length: 2.000 in
total coils: 7.25
rate: 20 lbf/in +/- 5%
```

The outside diameter is rounded to the nearest 0.001 in, and a half goes up. That changes the spring
a little, so it's checked again at the order's sizes. If it would miss the rate, be overstressed,
have an index outside 4 to 12 or not fit the bore or rod, the diameter is rounded the other way. If
that fails too, it's given in full.

An order may come with three kinds of note on standard error, which change neither its text nor its
exit code. They come in this order:

1. You're told if the outside diameter isn't the nearest thousandth.
2. You're told if rounding moves the rate by more than a quarter of the tolerance.
3. You get a line for each of F, S and C that applies. They're worked out again at the order's
   sizes, so they may differ from its row's.

Here is one of each, from different orders:

```
spring: the outside diameter is given as 0.4566 in, since the spring wouldn't pass at 0.457 in
spring: rounding the outside diameter moves the rate from 10.02 to 9.80 lbf/in
spring: S: reaches the allowable stress if it's pressed solid
```

## What's proved
The proofs hold of every search that finishes, for the options and wire sizes as they were read.
They use the formulas above, which are in src/textbook.stet, with no rounding except that π is
rounded down after 18 places. Apart from the F mark, they take the wire to be exactly its stocked
size.

**Every design keeps your limits.** It has stocked wire, whole quarter turns and an index from 4 to
12. It's within the solid height limit, has room for the working deflection, and leaves the
clearance at the bore and the rod from free length to solid. No other allowed diameter that fits
comes nearer to the rate. Its rate and stress are checked as the program runs, and the proof is that
those checks are right, even exactly on a limit. Its margin is right to 18 places, rounded down, and
it earns just the marks described above.

**No design is overlooked.** Each wire and coil count that passes at its nearest fitting diameter is
listed once, and ranked by those margins as described above. You're only told that no design passes
if the list is empty. There are two limits to this. Another diameter might pass where the nearest is
overstressed, though never where it misses the rate. And the stress gets a second check in floating
point, which can refuse a spring that's below the allowable stress by about one part in 1e15.

**The results show the best designs' exact sizes.** Each of the first `--top` designs has a row,
with its diameters, coils and solid height under their own titles. The proof stops where the rows go
to the library that lines them up.

**An order is for the design that you picked, and still keeps your limits.** Its diameter is chosen
as described above. A rounded spring is checked each time, and the proof is that the check is right
and that the design's own diameter always passes. The notes on its rate and its marks are written
just when they apply. The proof stops where the sizes are put into their lines, though dropping a
length's spare zeros is proved to keep its value.

**The smallest bore works, and a thousandth less doesn't.** If you gave a bore and none is
suggested, even 1,000,000 in gives no design. The proof stops where the bore is put into the
message. A larger bore is also proved never to lose a design, so nothing smaller still can work. But
that proof leaves out the second check of the stress, so with that check it's only tested.

## What's only tested
- Reading the options and the wire table is only tested. That includes turning the rate, the
  tolerance, the modulus and the allowable stress into the exact fractions that the proofs use.
- A search isn't proved to finish without a panic. That's tried at the ends of the inputs' ranges.
- In the results, the proofs don't cover the rank, the index, the stress at solid, `per thou`,
  putting the marks in `notes`, or the digits that are shown of the rate, the stress and the margin.
  Nor do they cover the order of the columns, or lining up and printing them.
- On an order, they don't cover the wording, which figure goes on which line and with how many
  places, or the note on its diameter. Nor do they cover the wording, figures and order of its other
  notes, or that nothing else is written among them.
- The reasons when no design passes, the wording of the smallest bore, the refusal of a rank that's
  past the end and the exit codes are only tested.

The tests also compare the whole search with a plain model that tries every diameter, and the
smallest bore and an order's diameter with trying each thousandth in turn. Scripts check 430,000
printed designs against the rules, and 157,000 against a bore and a rod. To run the proofs and the
tests, use `stet prove --thorough` and `stet test --thorough --scripts`.
