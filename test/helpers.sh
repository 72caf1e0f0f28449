# What the scripts in this folder share. It has no #! line, so it isn't run as a script itself.

# Writes wires.csv with 500 sizes. They're the multiples of 1/$1 in, to $2 decimal places.
write_wires() {
  awk -v per_inch="$1" -v format="%.$2f\n" \
    'BEGIN { print "diameter"; for (i = 1; i <= 500; i++) printf format, i / per_inch }' > wires.csv
}

# Runs the built program on a 100 in pocket, with these options added. They have to include a
# tolerance. The formulas in helpers.awk are for this job.
run_large_job() {
  "$PROGRAM" wires.csv --rate 3 --free-length 130 --max-solid-height 100 --deflection 25 \
    --shear-modulus 11.5e6 --allowable-stress 90000 "$@"
}

# Runs the awk program $1 with the functions of helpers.awk. The other arguments are its files, and
# any variables to set before them.
check_with_awk() {
  program=$1
  shift
  awk "$(cat "$(dirname "$0")/helpers.awk")$program" "$@"
}
