# A plain model of a spring in floats, for the job that run_large_job runs. The wire diameter is d,
# the mean diameter is D, and there are n active coils.

BEGIN { pi = 3.141592653589793 }

# Stops at the first rule that's broken, and names the `subject` that broke it. An END block still
# runs after that, so it has to look at `broken`.
function check(holds, rule) {
  if (!holds) { print "broken: " rule ": " subject; broken = 1; exit 1 }
}

function units(inches) { return int(inches * 1e6 + 0.5) }

function has_allowed_index(d, D) { return 4 * units(d) <= units(D) && units(D) <= 12 * units(d) }

function rate_of(d, D, n) { return 11.5e6 * d / (8 * n * (D / d) ^ 3) }

# The maker holds the outside diameter, whatever size the wire is.
function wound_rate(d, outside, n) { return 11.5e6 * d ^ 4 / (8 * n * (outside - d) ^ 3) }

function stress_of(d, D, n,    C) {
  C = D / d
  return (1 + 0.75 / (C - 1) + 0.615 / C) * 8 * rate_of(d, D, n) * 25 * C / (pi * d * d)
}

function swelled_of(d, D, n, free_length,    pitch) {
  pitch = (free_length - 2 * d) / n
  return d + sqrt(D * D + (pitch * pitch - d * d) / (pi * pi))
}
