# A cross-section, with flatter walls in the weathered rock of the top level.
size 9 1 5
block 10 10 15  # metres from west to east, from north to south, and high
slope 35
slope 65 from 2

-1 -1 -1 -1 -1 -1 -1 -1 -1
-1 -1 -1 -1 -1 -1 -1 -1 -1
-1 -1 -1 -1 -1 -1 -1 -1 -1
-1 -1  4 -1 -1 -1 -1 -1 -1
-1 -1 -1 -1 30 -1 -1 -1 -1
