#!/bin/sh
# Runs the built program on 500 wire sizes and a 100 in pocket, which is 2.7 million candidates.
# Then it checks every listed design against the rules, using only the sizes that were printed.
set -eu
. "$(dirname "$0")/helpers.sh"

write_wires 1000 3
run_large_job --tolerance 2 --top 1000000 > out

check_with_awk '
  function near(a, b, by) { return a - b <= by && b - a <= by }
  function worst_miss(d, outside, n,    over, under) {
    over = wound_rate(d + 0.001, outside, n) - 3; under = 3 - wound_rate(d - 0.001, outside, n)
    return over > under ? over : under
  }

  NR == FNR { stocked[units($1)] = 1; next }
  FNR == 1 { passing = $1; next }
  $1 ~ /^[0-9]+$/ {
    subject = $0
    d = $2; D = $3; n = $6
    rate = rate_of(d, D, n); stress = stress_of(d, D, n)

    check($1 == ++listed, "ranks count up")
    check(units(d) in stocked, "the wire is stocked")
    check(n > 0 && n * 4 == int(n * 4) && $7 == n + 2, "quarter turns, plus two")
    check(units($4) == units(D) + units(d), "outside diameter")
    check(!seen[d, n]++, "each wire and coil count is listed once")
    check(units($8) == $7 * units(d) && $8 <= 100, "solid height")
    check(has_allowed_index(d, D), "index")
    check(near(rate, 3, 0.06 + 1e-12) && near($9, rate, 0.00051), "rate")
    check(stress < 90000 && near($10, stress - 0.5, 0.501), "stress")
    check(near($13, rate * (4 / d + 3 / D) * 0.001, 0.000051), "sensitivity")
    miss = worst_miss(d, $4, n)
    check($15 ~ /F/ ? miss > 0.06 - 1e-12 : miss <= 0.06 + 1e-12, "an F just when it is fragile")
    sturdy += $15 !~ /F/
    check(listed == 1 || $12 + 0 <= margin, "the most margin comes first")
    margin = $12 + 0

    # At an index of 12, the same wire per coil gives the same rate. Where the rate sets the margin,
    # that is a tie.
    rate_used = (rate > 3 ? rate - 3 : 3 - rate) / 0.06
    if (units(D) == 12 * units(d) && rate_used > stress / 90000) {
      per_coil = sprintf("%.17g", units(d) / n)
      if (per_coil in last_rank) {
        check(d + 0 > last_wire[per_coil] && $1 == last_rank[per_coil] + 1, "ties go by wire")
        ties++
      }
      last_wire[per_coil] = d + 0; last_rank[per_coil] = $1
    }
  }

  END {
    if (broken) exit 1
    if (listed != passing || listed < 100000) { print "listed " listed " of " passing; exit 1 }
    if (sturdy < 1000) { print "only " sturdy + 0 " designs have no F"; exit 1 }
    if (ties < 100) { print "only " ties + 0 " ties were checked"; exit 1 }
  }
' wires.csv out
