// The warnings that the model is too narrow, and that its walls can be vertical.
import server/scenarios
import ./helpers { expect_report, figures_for, heading, legend, with_tool }

test "the warning follows \"No pit is worth digging.\"" with scenarios {
  model = "size 5 1 2\nslope five\n-1 -1 -1 -1 -1\n-1 900 900 900 -1\n"
  expect_report("", model, """
    Level  Old pit  New pit  Difference
        1  .....    .....    .....
        2  .ooo.    .ooo.    .....

    {legend}

    {heading}
        1           0       0.00           0       0.00      0        0        0.00
        2           0       0.00           0       0.00      0        0        0.00
    Total           0       0.00           0       0.00      0        0        0.00

    No pit is worth digging.
    Warning: the model is too narrow to reach 3 ore blocks, worth 2,700.00.

    """)
}

test "a cross-section with room for its ore gets no warning under `slope three`" with scenarios {
  model = "size 5 1 2\nslope three\n-1 -1 -1 -1 -1\n-1 900 900 900 -1\n"
  expect_report("--no-maps", model, """
    {heading}
        1           5      -5.00           5      -5.00      0        0        0.00
        2           3   2,700.00           3   2,700.00      0        0        0.00
    Total           8   2,695.00           8   2,695.00      0        0        0.00

    The new pit is worth 2,695.00, which is the same as the old pit.

    """)
}

test "one ore block is warned of, though it wouldn't pay for its cover" with scenarios {
  model = "size 6 1 3\nslope three\n4 -1 -1 -1 -1 -1\n0 -1 -1 8 -1 -1\n-1 2.50 -1 -1 -1 0\n"
  expect_report("", model, """
    Level  Old pit  New pit  Difference
        1  $.###.   $.###.   =.===.
        2  ...$..   ...$..   ...=..
        3  .o....   .o....   ......

    {legend}

    {heading}
        1           4       1.00           4       1.00      0        0        0.00
        2           1       8.00           1       8.00      0        0        0.00
        3           0       0.00           0       0.00      0        0        0.00
    Total           5       9.00           5       9.00      0        0        0.00

    The new pit is worth 9.00, which is the same as the old pit.
    Warning: the model is too narrow to reach 1 ore block, worth 2.50.

    """)
}

test "ore that protected ground holds back isn't warned of" with scenarios {
  model = "size 7 1 3\nslope three\n-1 -1 X -1 -1 -1 -1\n3 -1 -1 -1 -1 -1 X\n50 20 -1 -1 -1 -1 -1\n"
  expect_report("", model, """
    Level  Old pit  New pit  Difference
        1  ..X....  ..X....  .......
        2  o.....X  o.....X  .......
        3  oo.....  oo.....  .......

    {legend}

    {heading}
        1           0       0.00           0       0.00      0        0        0.00
        2           0       0.00           0       0.00      0        0        0.00
        3           0       0.00           0       0.00      0        0        0.00
    Total           0       0.00           0       0.00      0        0        0.00

    No pit is worth digging.
    Warning: the model is too narrow to reach 1 ore block, worth 3.00.

    """)
}

test "under `slope five`, protected ground holds back the ore below its sides" with scenarios {
  model = "size 3 3 2\nslope five\nX -1 -1\n-1 -1 -1\n-1 -1 -1\n\n1 2 4\n8 16 32\n64 128 256\n"
  expect_report("--no-maps", model, """
    {heading}
        1           5      -5.00           5      -5.00      0        0        0.00
        2           1      16.00           1      16.00      0        0        0.00
    Total           6      11.00           6      11.00      0        0        0.00

    The new pit is worth 11.00, which is the same as the old pit.
    Warning: the model is too narrow to reach 5 ore blocks, worth 484.00.

    """)
}

test "under `slope nine`, protected ground holds back the ore below its corners too"
    with scenarios {
  model = "size 3 3 2\nslope nine\nX -1 -1\n-1 -1 -1\n-1 -1 -1\n\n1 2 4\n8 16 32\n64 128 256\n"
  expect_report("--no-maps", model, """
    {heading}
        1           0       0.00           0       0.00      0        0        0.00
        2           0       0.00           0       0.00      0        0        0.00
    Total           0       0.00           0       0.00      0        0        0.00

    No pit is worth digging.
    Warning: the model is too narrow to reach 5 ore blocks, worth 484.00.

    """)
}

test "the warning's count and amount are written as in the table" with scenarios {
  with_tool(() => {
    (waste, ore) = ("-1 ".repeat(1204), "2.25 ".repeat(1204))
    expect figures_for("size 1204 1 2\nslope five\n{waste}\n{ore}").last()
      == "Warning: the model is too narrow to reach 1,204 ore blocks, worth 2,709.00."
    expect figures_for("size 2 1 2\nslope three\n0 0\n92233720368547758.06 0.01").last()
      == "Warning: the model is too narrow to reach 2 ore blocks, worth 92,233,720,368,547,758.07."
  })
}

test "under `slope three`, only the ends of a row are out of reach" with scenarios {
  model = "size 3 2 2\nslope three\n-1 -1 -1\n-1 -1 -1\n\n-1 5 -1\n-1 2 0.01\n"
  expect_report("--no-maps", model, """
    {heading}
        1           3      -3.00           3      -3.00      0        0        0.00
        2           1       5.00           1       5.00      0        0        0.00
    Total           4       2.00           4       2.00      0        0        0.00

    The new pit is worth 2.00, which is the same as the old pit.
    Warning: slope three is for one row, so the north and south walls here can be vertical.
    Warning: the model is too narrow to reach 1 ore block, worth 0.01.

    """)
}

test "`slope three` on several rows warns of vertical walls" with scenarios {
  model = "size 3 3 2\nslope three\nX X X\n-1 -1 -1\nX X X\nX X X\n-1 9 -1\nX X X\n"
  expect_report("", model, """
    Level  Old pit  New pit  Difference
        1  XXX      XXX      ...
           ###      ###      ===
           XXX      XXX      ...

        2  XXX      XXX      ...
           .$.      .$.      .=.
           XXX      XXX      ...

    {legend}

    {heading}
        1           3      -3.00           3      -3.00      0        0        0.00
        2           1       9.00           1       9.00      0        0        0.00
    Total           4       6.00           4       6.00      0        0        0.00

    The new pit is worth 6.00, which is the same as the old pit.
    Warning: slope three is for one row, so the north and south walls here can be vertical.

    """)
}

test "vertical walls are warned of even if nothing is dug" with scenarios {
  model = "size 3 2 1\nblock 10 10 10\nslope three\n-1 -1 -1\n-1 ~ -1\n"
  expect_report("--no-maps", model, """
    {heading}
        1           0       0.00           0       0.00      0        0        0.00
    Total           0       0.00           0       0.00      0        0        0.00

    No pit is worth digging.
    Warning: slope three is for one row, so the north and south walls here can be vertical.

    """)
}

test "vertical walls are warned of before a model that's too narrow" with scenarios {
  model = "size 4 2 2\nslope three\n-1 -1 -1 -1\n-1 -1 -1 -1\n7 2 2 -1\n-1 5 -1 -1\n"
  expect_report("--no-maps", model, """
    {heading}
        1           3      -3.00           3      -3.00      0        0        0.00
        2           1       5.00           1       5.00      0        0        0.00
    Total           4       2.00           4       2.00      0        0        0.00

    The new pit is worth 2.00, which is the same as the old pit.
    Warning: slope three is for one row, so the north and south walls here can be vertical.
    Warning: the model is too narrow to reach 1 ore block, worth 7.00.

    """)
}
