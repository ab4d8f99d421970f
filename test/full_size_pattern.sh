#!/bin/sh
# Runs the built program, $PROGRAM, on two million blocks whose best pit is known.
#
# A flat seam worth 120 a block lies under 49 levels of waste that costs 1 a block. No cone comes
# near to paying by itself. The widest pit that fits has a floor of 102 by 102 blocks, which is worth
# 1,248,480, under 1,171,296 blocks of waste. Any narrower pit loses more ore than it saves.
# The rest of the seam, 29,596 blocks, is too near a side to be reached.
set -eu
. "$(dirname "$0")/helpers.sh"

awk 'BEGIN {
  print "size 200 200 50"
  print "slope nine"
  for (column = 0; column < 200; column++) { waste = waste " -1"; ore = ore " 120" }
  for (row = 0; row < 200 * 50; row++) print (row < 200 * 49 ? waste : ore)
}' > model

"$PROGRAM" model > out
expect_total '0 0.00 1,181,700 77,184.00 1,181,700 0 +77,184.00'
expect_unreached '29,596 ore blocks, worth 3,551,520.00'

# Now the top ten levels are air. The seam is as deep, so the same ore is within reach, but the pit
# loses the squares of 200, 198 and so on down to 182 blocks a side, which come to 365,140.
sed '3,2002s/-1/~/g' model > with_air
mv with_air model
"$PROGRAM" model > out
expect_total '0 0.00 816,560 442,324.00 816,560 0 +442,324.00'
expect_unreached '29,596 ore blocks, worth 3,551,520.00'
