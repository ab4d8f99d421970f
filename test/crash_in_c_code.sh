#!/bin/sh
# Shows what the user of the built program, $PROGRAM, gets if the C code dies partway through.
#
# The C code needs about twice as much memory for this row as its process is given, so it aborts.
set -eu

awk 'BEGIN {
  columns = 8000000
  print "size", columns, 1, 1
  print "slope three"
  for (column = 0; column < columns; column++) printf "1 "
}' > row

code=0
STET_FOREIGN_MB=256 "$PROGRAM" row > out 2> err || code=$?
cat err

test "$code" = 101
test ! -s out
grep -qF "src/old_module: dig_cones failed: the library's process ended" err
