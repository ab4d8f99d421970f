// Where the old method's pit differs from the new one.
import server/scenarios
import ./helpers { expect_report, heading, legend }

test "the old method's order can make mirrored ground come out differently" with scenarios {
  model = """
    # The right half mirrors the left, but the old method goes from left to right in both.
    size 12 1 3
    slope three
    -2 -3 -1 -1 -1 -3 -3 -1 -1 -1 -3 -2
    -3 6 6 -2 -2 -3 -3 -2 -2 6 6 -3
    -1 -2 1 2 -3 -1 -1 -3 2 1 -2 -1
    """

  expect_report("", model, """
    Level  Old pit       New pit       Difference
        1  #####...####  ####....####  ====-...====
        2  .$$#.....$$.  .$$......$$.  .==-.....==.
        3  ..$o....oo..  ..oo....oo..  ..-.........

    {legend}

    {heading}
        1           9     -15.00           8     -14.00      0        1       +1.00
        2           5      22.00           4      24.00      0        1       +2.00
        3           1       1.00           0       0.00      0        1       -1.00
    Total          15       8.00          12      10.00      0        3       +2.00

    The new pit is worth 10.00, which is 2.00 more than the old pit.

    """)
}

test "the new pit drops blocks that gain nothing, though the pits then tie" with scenarios {
  model = """
    # The old pit has two blocks that gain nothing together.
    size 7 1 3
    slope three
    -1 -3 -1 -2 -1 -1 -2
    -1 -2 6 4 -1 5 -3
    -1 -3 -2 1 -3 -2 -2
    """

  expect_report("", model, """
    Level  Old pit  New pit  Difference
        1  .######  .######  .======
        2  ..$$#$.  ..$$.$.  ..==-=.
        3  ...$...  ...o...  ...-...

    {legend}

    {heading}
        1           6     -10.00           6     -10.00      0        0        0.00
        2           4      14.00           3      15.00      0        1       +1.00
        3           1       1.00           0       0.00      0        1       -1.00
    Total          11       5.00           9       5.00      0        2        0.00

    The new pit is worth 5.00, which is the same as the old pit.

    """)
}
