# A hillside that falls to the east. The air above it is never dug or counted.
size 9 1 4
slope three

-1 -1  ~  ~  ~  ~  ~  ~  ~
-1 -1 -1 -1 -1  ~  ~  ~  ~
-1 -1 -1 -1 -1 -1 -1 -1 -1
-2 -2 -2 -2  9 -2 -2 -2 -2
