Level  Old blocks  Old value  New blocks  New value  Added  Dropped  Difference
    1          98     100.00         104      70.00      6        0      -30.00
    2          83     539.00          91     499.00      8        0      -40.00
    3          71     417.00          80     372.00      9        0      -45.00
    4          62     473.00          69     438.00      7        0      -35.00
    5          51     613.00          58     578.00      7        0      -35.00
    6          37     337.00          44     302.00      7        0      -35.00
    7          30     165.00          35     140.00      5        0      -25.00
    8          23     409.00          28     384.00      5        0      -25.00
    9          14     100.00          17      85.00      3        0      -15.00
   10          12     212.00          15     355.00      3        0     +143.00
   11           8     151.00          10     141.00      2        0      -10.00
   12           6     204.00           8     282.00      2        0      +78.00
   13           4     248.00           5     243.00      1        0       -5.00
   14           2     123.00           3     213.00      1        0      +90.00
Total         501   4,091.00         567   4,102.00     66        0      +11.00

The new pit is worth 4,102.00, which is 11.00 more than the old pit.
Warning: the model is too narrow to reach 34 ore blocks, worth 1,662.00.
