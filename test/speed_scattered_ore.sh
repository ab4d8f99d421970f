#!/bin/sh
# Runs the built program, $PROGRAM, on two million blocks of scattered ore on many thin levels. The
# ore only just pays for the waste around it, so neither side of the minimum cut is plainly smaller.
set -eu
. "$(dirname "$0")/helpers.sh"

# Takes the size, the block and the slope.
write_scattered_ore() {
  awk -v size="$1" -v block="$2" -v slope="$3" 'BEGIN {
    split(size, extent)
    print "size", size
    print "block", block
    print "slope", slope
    number = 1
    for (line = 0; line < extent[2] * extent[3]; line++) {
      for (column = 0; column < extent[1]; column++) {
        number = number * 48271 % 2147483647
        printf "%d ", (number % 10 ? -5 : 1 + number / 10 % 90)
      }
      print ""
    }
  }' > model
}

write_scattered_ore '32 32 2000' '25 25 1' 85
dig_within 25
expect_total '210,211 262,931.00 786,938 313,956.00 576,853 126 +51,025.00'

write_scattered_ore '45 45 1000' '25 25 1' 70
dig_within 25
expect_total '90,496 235,140.00 442,057 283,723.00 351,584 23 +48,583.00'

write_scattered_ore '64 64 500' '20 20 2' 70
dig_within 25
expect_total '76,853 294,045.00 389,575 346,609.00 312,749 27 +52,564.00'

write_scattered_ore '100 100 200' '10 10 2.5' 55
dig_within 25
expect_total '46,458 290,829.00 262,103 331,403.00 215,686 41 +40,574.00'
