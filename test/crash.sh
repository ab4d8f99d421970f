#!/bin/sh
# Shows what the user of the built program, $PROGRAM, gets if the C code dies partway through.
#
# Each cone in this row pays only after the one to its right has been dug, so the C code needs a
# sweep for each, and minutes in all. A limit on processor time kills its process long before that.
set -eu

awk 'BEGIN {
  columns = 200000
  print "size", columns, 1, 2
  print "slope three"
  for (column = 0; column < columns; column++) printf "-1 "
  printf "\n0 "
  for (column = 3; column < columns; column++) printf "1.5 "
  print "4 0"
}' > chain

code=0
(ulimit -t 2 && exec "$PROGRAM" chain) > out 2> err || code=$?
cat err

test "$code" = 101
test ! -s out
grep -qF "src/old_module: dig_cones failed: the library's process ended" err
