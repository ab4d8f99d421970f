#!/bin/sh
# Runs the built program, $PROGRAM, on thick layers of ore and waste, where the minimum cut has to
# move a lot of money a long way.
set -eu
. "$(dirname "$0")/helpers.sh"

# Takes the size, the slope, how many levels of air and of waste there are, and the ore below them.
write_layers() {
  awk -v size="$1" -v slope="$2" -v air="$3" -v waste="$4" -v ore="$5" 'BEGIN {
    split(size, extent)
    print "size", size
    print "block 10 10 10"
    print "slope", slope
    for (level = 0; level < extent[3]; level++) {
      line = ""
      block = level < air ? "~" : level < air + waste ? -1 : ore
      for (column = 0; column < extent[1]; column++) line = line " " block
      for (row = 0; row < extent[2]; row++) print line
    }
  }' > model
}

write_layers '2000 1 700' three 0 699 2100
dig_within 10
expect_total '0 0.00 910,700 354,102.00 910,700 0 +354,102.00'

write_layers '200 200 50' '35\nslope 50 42 48 45 from 5' 0 25 2
dig_within 20
expect_total '0 0.00 1,103,222 60,424.00 1,103,222 0 +60,424.00'

# Draws a deep model with or without air, whose ore is thin or thick, and pays for its cover from
# just once to four times over.
draw_layers() {
  awk -v state="$1" "$awk_random"'
    BEGIN {
      split("three 45 nine five", slopes)
      slope = slopes[1 + state % 4]
      is_section = state % 4 < 2
      below(1)  # The first number from a small seed is not random.
      levels = is_section ? 700 + below(300) : 40 + below(10)
      columns = is_section ? 2000 : 200
      air = below(2) * below(int(levels / 2))
      waste = 1 + below(levels - air - 1)
      for (level = air; level < levels; level++) {
        dug = (columns - 2 * level) ^ (is_section ? 1 : 2)
        if (level < air + waste) cost += dug; else ore_blocks += dug
      }
      ore = int(cost / ore_blocks * (101 + below(300))) / 100 + 0.01
      print columns, (is_section ? 1 : columns), levels, slope, air, waste, ore
    }'
}

for seed in $(seq 8); do
  set -- $(draw_layers "$seed")
  echo "seed $seed: $*"
  write_layers "$1 $2 $3" "$4" "$5" "$6" "$7"
  dig_within 10
  grep -q '^The new pit is worth' out
done
