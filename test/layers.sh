#!/bin/sh
# Runs the built program, $PROGRAM, on thick layers of ore and waste, where the minimum cut has to
# move a lot of money a long way.
set -eu

# Leaves the figures for the file `model` in `out`, or fails if either process takes this many seconds.
dig_within() {
  (ulimit -t "$1" && exec "$PROGRAM" --no-maps model) > out
}

expect_total() {
  test "$(grep '^Total' out | tr -s ' ')" = "Total $1"
}

# Takes the size, the slope, how many levels of air and of waste there are, and the ore below them.
write_layers() {
  awk -v size="$1" -v slope="$2" -v air="$3" -v waste="$4" -v ore="$5" 'BEGIN {
    split(size, extent)
    print "size", size
    print "block 10 10 10"
    print "slope", slope
    for (level = 0; level < extent[3]; level++) {
      line = ""
      block = level < air ? "~" : level < air + waste ? -1 : ore
      for (column = 0; column < extent[1]; column++) line = line " " block
      for (row = 0; row < extent[2]; row++) print line
    }
  }' > model
}

write_layers '2000 1 700' three 0 699 2100
dig_within 10
expect_total '0 0.00 910,700 354,102.00 910,700 0 +354,102.00'

write_layers '200 200 50' '35\nslope 50 42 48 45 from 5' 0 25 2
dig_within 20
expect_total '0 0.00 1,103,222 60,424.00 1,103,222 0 +60,424.00'
