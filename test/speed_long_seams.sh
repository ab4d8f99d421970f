#!/bin/sh
# Runs the built program, $PROGRAM, on long, shallow seams. Each takes well under a second, but
# would take minutes if the time grew with the square of its length.
set -eu
. "$(dirname "$0")/helpers.sh"

# Writes a cross-section of ore under a level of waste. Its last ore block has a value of its own.
write_section() {
  awk -v waste="$1" -v ore="$2" -v last_ore="$3" 'BEGIN {
    columns = 200000
    print "size", columns, 1, 2
    print "slope three"
    for (column = 0; column < columns; column++) printf "%s ", waste
    printf "\n0 "
    for (column = 3; column < columns; column++) printf "%s ", ore
    print last_ore, 0
  }' > model
}

# Each cone pays only after the one to its right has been dug.
write_section -1 1.5 4
dig_within 10
expect_total '399,998 99,999.50 399,998 99,999.50 0 0 0.00'

# Each ore block has a cent to spare, and the minimum cut has to carry them all to the two ends.
write_section -10000 10000.01 10000.01
dig_within 10
expect_total '0 0.00 0 0.00 0 0 0.00'

# Writes a strip with room for one line of ore, which pays for its cover if the cone beside it has
# been dug. The digging can only start from one or two rich blocks. The seed picks their places, the
# slope, the depth, and whether the strip runs along the rows or the columns.
write_strip() {
  awk -v state="$1" "$awk_random"'
    BEGIN {
      split("three five nine", slopes)
      slope = slopes[1 + state % 3]
      levels = 2 + below(4)
      width = slope == "three" ? 1 : 2 * levels - 1
      span = int(600000 / levels / width)
      is_turned = width > 1 && below(2)
      columns = is_turned ? width : span
      rows = is_turned ? span : width
      cover = width == 1 ? levels - 1 : levels * levels - 1
      for (rich = below(2); rich < 2; rich++) is_rich[levels + below(span - 2 * levels)] = 1

      print "size", columns, rows, levels
      print "slope", slope
      for (line = 0; line < levels * rows; line++) {
        for (column = 0; column < columns; column++) {
          ore = (is_turned ? line % rows : column) in is_rich ? 999 : cover + 0.5
          printf "%s ", (line < (levels - 1) * rows ? -1 : ore)
        }
        print ""
      }
    }' > model
}

# Wherever the old method starts, it has to dig the whole seam in time, as the new one does.
for seed in $(seq 24); do
  write_strip "$seed"
  echo "seed $seed:" $(head -n 2 model)
  dig_within 10
  grep -q 'which is the same as the old pit' out
done
