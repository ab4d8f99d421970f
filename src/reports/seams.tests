// Small versions of the seams that the scripts in test/ time.
import server/scenarios
import ../model { Shape }
import ./helpers { expect_report, heading, model_text }

test "a seam under low-grade ore is dug from its richest block in the south-east" with scenarios {
  shape = Shape { columns: 16, rows: 16, levels: 4 }
  model = model_text(shape, "slope nine", (level, row, column) => {
    if level < 4 {
      return if (level + row + column) % 4 == 0 { 1 } else { -1 }
    }

    if row == 13 and column == 13 { 200 } else { 12 }
  })

  expect_report("--no-maps", model, """
    {heading}
        1         256    -128.00         256    -128.00      0        0        0.00
        2         196     -98.00         196     -98.00      0        0        0.00
        3         144     -72.00         144     -72.00      0        0        0.00
        4         100   1,388.00         100   1,388.00      0        0        0.00
    Total         696   1,090.00         696   1,090.00      0        0        0.00

    The new pit is worth 1,090.00, which is the same as the old pit.
    Warning: the model is too narrow to reach 199 ore blocks, worth 1,915.00.

    """)
}

test "a cross-section's seam is dug from its richest block in the east" with scenarios {
  shape = Shape { columns: 40, rows: 1, levels: 10 }
  model = model_text(shape, "block 10 10 10\nslope 45", (level, _, column) => {
    if level < 10 {
      return if (level + column) % 4 == 0 { 1 } else { -1 }
    }

    if column == 30 { 120 } else { 10 }
  })

  expect_report("--no-maps", model, """
    {heading}
        1          40     -20.00          40     -20.00      0        0        0.00
        2          38     -18.00          38     -18.00      0        0        0.00
        3          36     -18.00          36     -18.00      0        0        0.00
        4          34     -16.00          34     -16.00      0        0        0.00
        5          32     -16.00          32     -16.00      0        0        0.00
        6          30     -14.00          30     -14.00      0        0        0.00
        7          28     -14.00          28     -14.00      0        0        0.00
        8          26     -12.00          26     -12.00      0        0        0.00
        9          24     -12.00          24     -12.00      0        0        0.00
       10          22     330.00          22     330.00      0        0        0.00
    Total         310     190.00         310     190.00      0        0        0.00

    The new pit is worth 190.00, which is the same as the old pit.
    Warning: the model is too narrow to reach 34 ore blocks, worth 196.00.

    """)
}

test "a thick seam pays under angles, though none of its cones does" with scenarios {
  shape = Shape { columns: 24, rows: 24, levels: 6 }
  slope = "block 10 10 10\nslope 35\nslope 50 42 48 45 from 3"
  model = model_text(shape, slope, (level, _, _) => if level <= 3 { -1 } else { 2 })
  expect_report("--no-maps", model, """
    {heading}
        1           0       0.00         542    -542.00    542        0     -542.00
        2           0       0.00         438    -438.00    438        0     -438.00
        3           0       0.00         330    -330.00    330        0     -330.00
        4           0       0.00         294     588.00    294        0     +588.00
        5           0       0.00         236     472.00    236        0     +472.00
        6           0       0.00         179     358.00    179        0     +358.00
    Total           0       0.00       2,019     108.00  2,019        0     +108.00

    The new pit is worth 108.00, which is 108.00 more than the old pit.
    Warning: the model is too narrow to reach 982 ore blocks, worth 1,964.00.

    """)
}

test "a deep seam pays in a cross-section, though none of its cones does" with scenarios {
  shape = Shape { columns: 40, rows: 1, levels: 14 }
  model = model_text(shape, "slope three", (level, _, _) => if level < 14 { -1 } else { 42 })
  expect_report("--no-maps", model, """
    {heading}
        1           0       0.00          40     -40.00     40        0      -40.00
        2           0       0.00          38     -38.00     38        0      -38.00
        3           0       0.00          36     -36.00     36        0      -36.00
        4           0       0.00          34     -34.00     34        0      -34.00
        5           0       0.00          32     -32.00     32        0      -32.00
        6           0       0.00          30     -30.00     30        0      -30.00
        7           0       0.00          28     -28.00     28        0      -28.00
        8           0       0.00          26     -26.00     26        0      -26.00
        9           0       0.00          24     -24.00     24        0      -24.00
       10           0       0.00          22     -22.00     22        0      -22.00
       11           0       0.00          20     -20.00     20        0      -20.00
       12           0       0.00          18     -18.00     18        0      -18.00
       13           0       0.00          16     -16.00     16        0      -16.00
       14           0       0.00          14     588.00     14        0     +588.00
    Total           0       0.00         378     224.00    378        0     +224.00

    The new pit is worth 224.00, which is 224.00 more than the old pit.
    Warning: the model is too narrow to reach 26 ore blocks, worth 1,092.00.

    """)
}
