Level  Old blocks  Old value  New blocks  New value  Added  Dropped  Difference
    1          53     -96.00          53     -96.00      0        0        0.00
    2          52      84.00          52      84.00      0        0        0.00
    3          51     130.00          51     130.00      0        0        0.00
    4          47     298.00          47     298.00      0        0        0.00
    5          45      59.00          45      59.00      0        0        0.00
    6          43     140.00          43     140.00      0        0        0.00
    7          39     123.00          39     123.00      0        0        0.00
    8          38     250.00          38     250.00      0        0        0.00
    9          35      73.00          35      73.00      0        0        0.00
   10          34     141.00          34     141.00      0        0        0.00
   11          32     349.00          32     349.00      0        0        0.00
   12          30     -66.00          30     -66.00      0        0        0.00
   13          30     224.00          30     224.00      0        0        0.00
   14          27      59.00          27      59.00      0        0        0.00
   15          26      -5.00          26      -5.00      0        0        0.00
   16          25     109.00          25     109.00      0        0        0.00
   17          22     107.00          22     107.00      0        0        0.00
   18          21      67.00          21      67.00      0        0        0.00
   19          20     210.00          20     210.00      0        0        0.00
   20          19      48.00          19      48.00      0        0        0.00
   21          19      48.00          19      48.00      0        0        0.00
   22          18     192.00          18     192.00      0        0        0.00
   23          16      86.00          16      86.00      0        0        0.00
   24          15     298.00          15     298.00      0        0        0.00
   25          13      45.00          13      45.00      0        0        0.00
   26          13      22.00          13      22.00      0        0        0.00
   27          13     249.00          13     249.00      0        0        0.00
   28          11     284.00          11     284.00      0        0        0.00
   29           8     157.00           8     157.00      0        0        0.00
   30           8      35.00           8      35.00      0        0        0.00
   31           8      52.00           8      52.00      0        0        0.00
   32           7      52.00           7      52.00      0        0        0.00
   33           5     -25.00           5     -25.00      0        0        0.00
   34           5     203.00           5     203.00      0        0        0.00
   35           3     -15.00           3     -15.00      0        0        0.00
   36           3      71.00           3      71.00      0        0        0.00
   37           3      69.00           3      69.00      0        0        0.00
   38           2      71.00           2      71.00      0        0        0.00
   39           2      89.00           2      89.00      0        0        0.00
   40           0       0.00           0       0.00      0        0        0.00
Total         861   4,287.00         861   4,287.00      0        0        0.00

The new pit is worth 4,287.00, which is the same as the old pit.
Warning: the model is too narrow to reach 35 ore blocks, worth 1,685.00.
