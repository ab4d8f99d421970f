#!/bin/sh
# Runs the built program, $PROGRAM, on deep models that the old method has to go round many times,
# since each cone only pays once a later one has been dug.
set -eu

# Leaves the figures for the file `model` in `out`, or fails if either process takes this many seconds.
dig_within() {
  (ulimit -t "$1" && exec "$PROGRAM" --no-maps model) > out
}

expect_total() {
  dig_within 20
  test "$(grep '^Total' out | tr -s ' ')" = "Total $1"
}

# A seam lies under low-grade ore, and the digging can only start in the south-east.
awk 'BEGIN {
  print "size 200 200 50"
  print "slope nine"
  for (level = 1; level <= 50; level++) for (row = 1; row <= 200; row++) {
    for (column = 1; column <= 200; column++) {
      seam = row == 151 && column == 151 ? 200000 : 2000
      printf "%d ", (level == 50 ? seam : (level + row + column) % 4 ? -1 : 1)
    }
    print ""
  }
}' > model
expect_total '1,181,700 20,420,352.00 1,181,700 20,420,352.00 0 0 0.00'

# In this cross-section it starts in the east, and gets one column farther in each round.
awk 'BEGIN {
  print "size 2000 1 500"
  print "block 10 10 10"
  print "slope 45"
  for (level = 1; level <= 500; level++) {
    for (column = 1; column <= 2000; column++) {
      seam = column == 1500 ? 300000 : 500
      printf "%d ", (level == 500 ? seam : (level + column) % 4 ? -1 : 1)
    }
    print ""
  }
}' > model
expect_total '750,500 426,000.00 750,500 426,000.00 0 0 0.00'
