# A cross-section. On the left, the old method digs too much. On the right, it digs nothing,
# because neither ore block pays for the rock above it alone.
size 12 1 3  # columns, rows, levels
slope three

-2 -2 -2 -2 -2  X -1 -1 -1 -1 -1 -1
-2  5  5 -1 -2  9 -1 -1  3  3 -1 -1
-3 -3  2 -3 -3 -3 -3 -3 -3 -3 -3 -3
