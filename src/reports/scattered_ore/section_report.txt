Level  Old pit                         New pit                         Difference
    1  ~~~~~~##.##.##.#...#X.$#..$$##  ~~~~~~##.##.##.#...#X.$#..$$##  ......==.==.==.=...=..==..====
    2  ~~~~####.##.##.#...$...#..####  ~~~~####.##.##.#...$...#..####  ....====.==.==.=...=...=..====
    3  ~~.#####.##.$#.#...$...$..##$#  ~~.#####.##.$#.#...$...$..##$#  ...=====.==.==.=...=...=..====
    4  #..####..##..#.$...#......####  #..####..##..#.$...#......####  =..====..==..=.=...=......====
    5  #..#$##..$$..#.#...$......$##$  #..#$##..$$..#.#...$......$##$  =..====..==..=.=...=......====
    6  #..####..##..$.#o..........###  #..####..##..$.#o..........###  =..====..==..=.=...........===
    7  #..####..#$..#.#...........###  #..####..#$..#.#...........###  =..====..==..=.=...........===
    8  $..#$##..$...#.$............$.  $..#$##..$...#.$............$.  =..====..=...=.=............=.
    9  ...$$#$......$..............#.  ...$$#$......$..............#.  ...====......=..............=.
   10  o...$##.....................$.  o...$##.....................$.  ....===.....................=.
   11  ....###.........o.o.........$.  ....###.........o.o.........$.  ....===.....................=.
   12  ....##.............o........#o  ....##.............o........#o  ....==......................=.
   13  ....$#...o............o..o..$o  ....$#...o............o..o..$o  ....==......................=.
   14  ..o..#........................  ..o..#........................  .....=........................
   15  o....#......o...o.............  o....#......o...o.............  .....=........................
   16  .....$............o...oo.o..o.  .....$............o...oo.o..o.  .....=........................

Pits:        $ ore dug   # waste dug   o ore left   . waste left   X protected   ~ air
Difference:  + new only  - old only    = both       . neither

Level  Old blocks  Old value  New blocks  New value  Added  Dropped  Difference
    1          14      37.00          14      37.00      0        0        0.00
    2          15     -13.00          15     -13.00      0        0        0.00
    3          16     170.00          16     170.00      0        0        0.00
    4          14       0.00          14       0.00      0        0        0.00
    5          14     173.00          14     173.00      0        0        0.00
    6          12     -11.00          12     -11.00      0        0        0.00
    7          12      30.00          12      30.00      0        0        0.00
    8           9     282.00           9     282.00      0        0        0.00
    9           6     176.00           6     176.00      0        0        0.00
   10           4      81.00           4      81.00      0        0        0.00
   11           4      14.00           4      14.00      0        0        0.00
   12           3     -15.00           3     -15.00      0        0        0.00
   13           3     127.00           3     127.00      0        0        0.00
   14           1      -5.00           1      -5.00      0        0        0.00
   15           1      -5.00           1      -5.00      0        0        0.00
   16           1      69.00           1      69.00      0        0        0.00
Total         129   1,110.00         129   1,110.00      0        0        0.00

The new pit is worth 1,110.00, which is the same as the old pit.
Warning: the model is too narrow to reach 5 ore blocks, worth 288.00.
