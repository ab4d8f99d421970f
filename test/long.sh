#!/bin/sh
# Runs the built program, $PROGRAM, on long, shallow seams. Each takes well under a second, but
# would take minutes if the time grew with the square of its length.
set -eu

# Leaves the figures for the file `seam` in `out`, or fails if either process is too slow.
dig_in_time() {
  (ulimit -t 10 && exec "$PROGRAM" --no-maps seam) > out
}

expect_total() {
  dig_in_time
  test "$(grep '^Total' out | tr -s ' ')" = "Total $1"
}

# Writes a cross-section of ore under a level of waste. Its last ore block has a value of its own.
write_section() {
  awk -v waste="$1" -v ore="$2" -v last_ore="$3" 'BEGIN {
    columns = 200000
    print "size", columns, 1, 2
    print "slope three"
    for (column = 0; column < columns; column++) printf "%s ", waste
    printf "\n0 "
    for (column = 3; column < columns; column++) printf "%s ", ore
    print last_ore, 0
  }' > seam
}

# Each cone pays only after the one to its right has been dug.
write_section -1 1.5 4
expect_total '399,998 99,999.50 399,998 99,999.50 0 0 0.00'
