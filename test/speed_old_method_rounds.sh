#!/bin/sh
# Runs the built program, $PROGRAM, on deep models that the old method has to go round many times,
# since each cone only pays once a later one has been dug.
set -eu
. "$(dirname "$0")/helpers.sh"

# A seam lies under low-grade ore, and the digging can only start in the south-east.
awk 'BEGIN {
  print "size 200 200 50"
  print "slope nine"
  for (level = 1; level <= 50; level++) for (row = 1; row <= 200; row++) {
    for (column = 1; column <= 200; column++) {
      seam = row == 151 && column == 151 ? 200000 : 2000
      printf "%d ", (level == 50 ? seam : (level + row + column) % 4 ? -1 : 1)
    }
    print ""
  }
}' > model
dig_within 20
expect_total '1,181,700 20,420,352.00 1,181,700 20,420,352.00 0 0 0.00'

# In this cross-section it starts in the east, and gets one column farther in each round.
awk 'BEGIN {
  print "size 2000 1 500"
  print "block 10 10 10"
  print "slope 45"
  for (level = 1; level <= 500; level++) {
    for (column = 1; column <= 2000; column++) {
      seam = column == 1500 ? 300000 : 500
      printf "%d ", (level == 500 ? seam : (level + column) % 4 ? -1 : 1)
    }
    print ""
  }
}' > model
dig_within 20
expect_total '750,500 426,000.00 750,500 426,000.00 0 0 0.00'

# Writes a seam whose blocks each pay for the edge of a cone, and one of which, near a corner, pays
# for a whole cone. The seed picks the shape, the slope and the ore above. If `is_turned` is 1, it's
# the same ground from the opposite corner.
write_seam() {
  awk -v state="$1" -v is_turned="$2" "$awk_random"'
    BEGIN {
      split("nine five 45 three 48", slopes)
      slope = slopes[1 + state % 5]
      is_section = state % 5 >= 3
      levels = is_section ? 300 + below(60) : 32 + below(6)
      columns = 4 * levels
      rows = is_section ? 1 : columns
      seam = is_section ? 1.2 * levels : 1.3 * levels * levels
      ore_percent = 15 + below(15)
      for (block = 0; block < (levels - 1) * rows * columns; block++) {
        value[block] = below(100) < ore_percent ? (1 + below(200)) / 100 : -1
      }
      for (spot = 0; spot < rows * columns; spot++) value[block + spot] = int(seam)
      value[block + (is_section ? 0 : levels + below(5)) * columns + levels + below(5)] = 1000000

      print "size", columns, rows, levels
      print "block 10 10 10"
      print "slope", slope
      for (level = 0; level < levels; level++) for (spot = 0; spot < rows * columns; spot++) {
        source = is_turned ? rows * columns - 1 - spot : spot
        printf "%s%s", value[level * rows * columns + source], ((spot + 1) % columns ? " " : "\n")
      }
    }' > model
}

# Wherever the old method starts, it has to finish in time. The best pit is worth the same.
for seed in $(seq 5); do
  for is_turned in 0 1; do
    write_seam "$seed" "$is_turned"
    echo "seed $seed, turned $is_turned:" $(head -n 3 model)
    dig_within 6
    awk '/^Total/ { print $4, $5 }' out > "best$is_turned"
  done
  test -s best0
  cmp best0 best1
done
