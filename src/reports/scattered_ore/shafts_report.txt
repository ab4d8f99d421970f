Level  Old blocks  Old value  New blocks  New value  Added  Dropped  Difference
    1          24    -106.00          24    -106.00      0        0        0.00
    2          24      35.00          24      35.00      0        0        0.00
    3          22     -47.00          22     -47.00      0        0        0.00
    4          22      77.00          22      77.00      0        0        0.00
    5          22     -16.00          22     -16.00      0        0        0.00
    6          22     109.00          22     109.00      0        0        0.00
    7          21     -29.00          21     -29.00      0        0        0.00
    8          21     -15.00          21     -15.00      0        0        0.00
    9          20     111.00          20     111.00      0        0        0.00
   10          20     161.00          20     161.00      0        0        0.00
   11          20      74.00          20      74.00      0        0        0.00
   12          20     -24.00          20     -24.00      0        0        0.00
   13          19       0.00          19       0.00      0        0        0.00
   14          19      20.00          19      20.00      0        0        0.00
   15          19     119.00          19     119.00      0        0        0.00
   16          19     128.00          19     128.00      0        0        0.00
   17          18     -67.00          18     -67.00      0        0        0.00
   18          18     -18.00          18     -18.00      0        0        0.00
   19          18      86.00          18      86.00      0        0        0.00
   20          17      92.00          17      92.00      0        0        0.00
   21          16      90.00          16      90.00      0        0        0.00
   22          16       7.00          16       7.00      0        0        0.00
   23          16      -2.00          16      -2.00      0        0        0.00
   24          16      63.00          16      63.00      0        0        0.00
   25          16     -47.00          16     -47.00      0        0        0.00
   26          16     165.00          16     165.00      0        0        0.00
   27          15     -22.00          15     -22.00      0        0        0.00
   28          15     189.00          15     189.00      0        0        0.00
   29          13      -1.00          13      -1.00      0        0        0.00
   30          13     -65.00          13     -65.00      0        0        0.00
   31          13     -65.00          13     -65.00      0        0        0.00
   32          13      61.00          13      61.00      0        0        0.00
   33          13      14.00          13      14.00      0        0        0.00
   34          13     156.00          13     156.00      0        0        0.00
   35          11     -55.00          11     -55.00      0        0        0.00
   36          11      10.00          11      10.00      0        0        0.00
   37          11       7.00          11       7.00      0        0        0.00
   38          11      -4.00          11      -4.00      0        0        0.00
   39          11     -11.00          11     -11.00      0        0        0.00
   40          10       6.00          10       6.00      0        0        0.00
   41          10      52.00          10      52.00      0        0        0.00
   42          10      83.00          10      83.00      0        0        0.00
   43          10       3.00          10       3.00      0        0        0.00
   44          10     115.00          10     115.00      0        0        0.00
   45           9     -25.00           9     -25.00      0        0        0.00
   46           9     -45.00           9     -45.00      0        0        0.00
   47           9     130.00           9     130.00      0        0        0.00
   48           8     118.00           8     118.00      0        0        0.00
   49           8      14.00           8      14.00      0        0        0.00
   50           8      41.00           8      41.00      0        0        0.00
   51           8     -10.00           8     -10.00      0        0        0.00
   52           8      90.00           8      90.00      0        0        0.00
   53           8     -27.00           8     -27.00      0        0        0.00
   54           8     -40.00           8     -40.00      0        0        0.00
   55           8     124.00           8     124.00      0        0        0.00
   56           7     -35.00           7     -35.00      0        0        0.00
   57           7      62.00           7      62.00      0        0        0.00
   58           7     -23.00           7     -23.00      0        0        0.00
   59           7      34.00           7      34.00      0        0        0.00
   60           7      75.00           7      75.00      0        0        0.00
   61           6      33.00           6      33.00      0        0        0.00
   62           6     -30.00           6     -30.00      0        0        0.00
   63           6     -30.00           6     -30.00      0        0        0.00
   64           6     -30.00           6     -30.00      0        0        0.00
   65           6     -30.00           6     -30.00      0        0        0.00
   66           6     117.00           6     117.00      0        0        0.00
   67           5      62.00           5      62.00      0        0        0.00
   68           4      57.00           4      57.00      0        0        0.00
   69           4     123.00           4     123.00      0        0        0.00
   70           3     -15.00           3     -15.00      0        0        0.00
   71           3     -15.00           3     -15.00      0        0        0.00
   72           3      66.00           3      66.00      0        0        0.00
   73           2     -10.00           2     -10.00      0        0        0.00
   74           2      82.00           2      82.00      0        0        0.00
   75           2      61.00           2      61.00      0        0        0.00
   76           2     -10.00           2     -10.00      0        0        0.00
   77           2     140.00           2     140.00      0        0        0.00
   78           0       0.00           0       0.00      0        0        0.00
   79           0       0.00           0       0.00      0        0        0.00
   80           0       0.00           0       0.00      0        0        0.00
Total         908   2,493.00         908   2,493.00      0        0        0.00

The new pit is worth 2,493.00, which is the same as the old pit.
Warning: the model is too narrow to reach 18 ore blocks, worth 1,057.00.
