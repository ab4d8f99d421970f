#!/bin/sh
# Runs the built program, $PROGRAM, on two million blocks with angles, in models whose best pit is
# known.
set -eu
. "$(dirname "$0")/helpers.sh"

# One rich block lies under 49 levels of waste, and another too near the side. At 45 degrees on
# cubes, the cone has the 126,634 points that are within n of the middle, for each n up to 49.
awk 'BEGIN {
  print "size 200 200 50"
  print "block 10 10 10"
  print "slope 45"
  for (line = 0; line < 200 * 50; line++) {
    for (column = 0; column < 200; column++) {
      printf "%s ", (line == 200 * 49 + 100 && (column == 48 || column == 100) ? 200000 : -1)
    }
    print ""
  }
}' > model
dig_within 90
expect_total '126,634 73,367.00 126,634 73,367.00 0 0 0.00'
expect_unreached '1 ore block, worth 200,000.00'

# A flat seam lies under tall blocks. The setback is 34,641 millimetres, so each ore block requires
# 949 others. The 17 blocks along each side can't be reached, and the rock above those is free. So
# the pit has 966 by 966 ore blocks, under all of the surface but 69 blocks in each corner.
awk 'BEGIN {
  print "size 1000 1000 2"
  print "block 2 2 20"
  print "slope 30"
  for (column = 0; column < 1000; column++) {
    free = free " 0"
    waste = waste (column < 17 || column >= 983 ? " 0" : " -1")
    ore = ore " 4.8"
  }
  for (row = 0; row < 1000; row++) print (row < 17 || row >= 983 ? free : waste)
  for (row = 0; row < 1000; row++) print ore
}' > model
dig_within 90
expect_total '0 0.00 1,932,880 3,545,992.80 1,932,880 0 +3,545,992.80'
expect_unreached '66,844 ore blocks, worth 320,851.20'

# With air in place of the free rock, the pit is worth the same, but has just 966 by 966 blocks on
# each level.
sed 's/ 0/ ~/g' model > with_air
mv with_air model
dig_within 90
expect_total '0 0.00 1,866,312 3,545,992.80 1,866,312 0 +3,545,992.80'
expect_unreached '66,844 ore blocks, worth 320,851.20'
