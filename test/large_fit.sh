#!/bin/sh
# Runs the built program on 500 wire sizes with a bore and a rod, and checks every listed design
# using only the sizes that were printed. Then it follows the advice on a bore in the longest pocket.
set -eu
. "$(dirname "$0")/helpers.sh"

write_wires 1000 3
run_large_job --tolerance 2 --bore 3 --rod 1 --top 1000000 > out

check_with_awk '
  NR == 1 { passing = $1; next }
  $1 ~ /^[0-9]+$/ {
    subject = $0
    d = $2; D = $3; n = $8
    rate = rate_of(d, D, n); stress = stress_of(d, D, n); swelled = swelled_of(d, D, n, 130)

    check($1 == ++listed, "ranks count up")
    check(swelled - 1e-12 <= $5 && $5 < swelled + 0.0001 + 1e-12, "swelled diameter")
    check(units($6) == units(D) - units(d), "inside diameter")
    check(units($5) <= 2850000 && units($6) >= 1050000, "it clears the bore and the rod")
    check((n + 2) * units(d) <= units(100), "solid height")
    check(has_allowed_index(d, D), "index")
    check(2.94 - 1e-12 <= rate && rate <= 3.06 + 1e-12 && stress < 90000, "rate and stress")
    at_bore += units($5) == 2850000
    at_rod += units($6) == 1050000
  }

  END {
    if (broken) exit 1
    if (listed != passing || listed < 100000) { print "listed " listed " of " passing; exit 1 }
    if (at_bore < 100 || at_rod < 100) { print "too few designs are on a limit"; exit 1 }
  }
' out

exit_code_in_bore() {
  "$PROGRAM" wires.csv --rate 20 --tolerance 5 --free-length 1000000 --max-solid-height 1000000 \
    --deflection 0.75 --shear-modulus 11.5e6 --allowable-stress 100000 --bore "$1" > out 2> err \
    && echo 0 || echo $?
}

[ "$(exit_code_in_bore 1)" = 1 ]
smallest=$(sed -n 's/^The smallest bore that works is \(.*\) in\.$/\1/p' err)
[ "$(exit_code_in_bore "$smallest")" = 0 ]
[ "$(exit_code_in_bore "$(awk "BEGIN { printf \"%.3f\", $smallest - 0.001 }")")" = 1 ]
