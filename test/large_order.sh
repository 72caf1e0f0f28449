#!/bin/sh
# Asks the built program for orders from all down a long list, on 500 wire sizes with a bore and a
# rod. It checks each against its row of the table, and against the rules and its notes at the
# order's own sizes.
set -eu
. "$(dirname "$0")/helpers.sh"

write_wires 1016 6
spring() { run_large_job --tolerance 0.1 --bore 3 --rod 1 "$@"; }

spring --top 1000000 > table
passing=$(awk 'NR == 1 { print $1 }' table)
[ "$passing" -gt 100000 ]

for rank in 1 $(seq 20000 20000 "$passing") $((passing - 1)) "$passing"; do
  spring --order "$rank" > order 2> notes
  cat notes >> all_notes
  marks=$(sed -n 's/^spring: \([FSC]\): .*/\1/p' notes | tr -d '\n')
  rates=$(sed -n 's/^spring: rounding .* from \(.*\) lbf\/in$/\1/p' notes)
  check_with_awk '
    NR == FNR { figure[$1] = $3; next }
    $1 == rank && FNR > 1 { row_wire = $2; row_outside = $4; row_coils = $9; row_rate = $11 }

    END {
      subject = "rank " rank
      d = figure["wire"]; D = figure["outside"] - d; n = figure["total"] - 2
      rate = rate_of(d, D, n); stress = stress_of(d, D, n)
      swelled = swelled_of(d, D, n, figure["free"])
      moved = units(figure["outside"]) - units(row_outside)

      check(d == row_wire && n + 2 == row_coils, "the wire and coils of its row")
      check(-1000 < moved && moved < 1000, "the outside diameter of its row")
      check(has_allowed_index(d, D), "index")
      check(swelled <= 2.85 + 1e-12 && units(D - d) >= 1050000, "it clears the bore and the rod")
      check(2.997 - 1e-12 <= rate && rate <= 3.003 + 1e-12 && stress < 90000, "rate and stress")

      fragile = wound_rate(d + 0.001, D + d, n) > 3.003 || wound_rate(d - 0.001, D + d, n) < 2.997
      at_solid = stress * (130 - (n + 2) * d) / 25
      earned = (fragile ? "F" : "") (at_solid >= 90000 ? "S" : "") (n < 3 ? "C" : "")
      check(marks == earned, "marks")
      is_apart = (rate - wound_rate(d, row_outside, n)) ^ 2 > (0.003 / 4) ^ 2
      check(rates == (is_apart ? sprintf("%s to %.3f", row_rate, rate) : ""), "note on the rate")
    }
  ' rank="$rank" marks="$marks" rates="$rates" order table
done

# Some of those orders couldn't have the nearest thousandth, and some had their rate moved.
grep -q "the outside diameter is given as" all_notes
grep -q "moves the rate" all_notes

spring --order $((passing + 1)) > order 2> err && code=0 || code=$?
[ "$code" = 2 ]
[ ! -s order ]
grep -q -e "--order.* $passing designs pass" err
