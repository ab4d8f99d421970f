// Models that have air.
import server/scenarios { CommandResult, run_command }
import ./helpers { expect_report, heading, legend_with_air, with_tool }

test "a hillside's air is drawn as `~`, and isn't counted" with scenarios {
  model = """
    # A hillside that falls to the east.
    size 9 1 4
    slope three
    -1 -1  ~  ~  ~  ~  ~  ~  ~
    -1 -1 -1 -1 -1  ~  ~  ~  ~
    -1 -1 -1 -1 -1 -1 -1 -1 -1
    -2 -2 -2 -2  9 -2 -2 -2 -2
    """

  expect_report("", model, """
    Level  Old pit    New pit    Difference
        1  .#~~~~~~~  .#~~~~~~~  .=.......
        2  ..###~~~~  ..###~~~~  ..===....
        3  ...###...  ...###...  ...===...
        4  ....$....  ....$....  ....=....

    {legend_with_air}

    {heading}
        1           1      -1.00           1      -1.00      0        0        0.00
        2           3      -3.00           3      -3.00      0        0        0.00
        3           3      -3.00           3      -3.00      0        0        0.00
        4           1       9.00           1       9.00      0        0        0.00
    Total           8       2.00           8       2.00      0        0        0.00

    The new pit is worth 2.00, which is the same as the old pit.

    """)
}

test "`0` beside air is still rock, and is counted when it's dug" with scenarios {
  model = """
    size 7 1 3
    slope three
     ~  ~  0  0  ~  ~  ~
    -1 -1  4 -1 -1 -1 -1
    -1 -1 -1 -1 -1 -1 -1
    """

  expect_report("", model, """
    Level  Old pit  New pit  Difference
        1  ~~##~~~  ~~##~~~  ..==...
        2  ..$....  ..$....  ..=....
        3  .......  .......  .......

    {legend_with_air}

    {heading}
        1           2       0.00           2       0.00      0        0        0.00
        2           1       4.00           1       4.00      0        0        0.00
        3           0       0.00           0       0.00      0        0        0.00
    Total           3       4.00           3       4.00      0        0        0.00

    The new pit is worth 4.00, which is the same as the old pit.

    """)
}

test "a level that's all air keeps its maps and its figures" with scenarios {
  model = """
    size 8 1 4
    slope three
     ~  ~  ~  ~  ~  ~  ~  ~
     ~  ~  ~  ~  ~  ~  ~  ~
    -2 -2 -2 -2 -2 -2 -2  X
    -3 -3 -3  5  5 -3 -3 -3
    """

  expect_report("", model, """
    Level  Old pit   New pit   Difference
        1  ~~~~~~~~  ~~~~~~~~  ........
        2  ~~~~~~~~  ~~~~~~~~  ........
        3  .......X  ..####.X  ..++++..
        4  ...oo...  ...$$...  ...++...

    {legend_with_air}

    {heading}
        1           0       0.00           0       0.00      0        0        0.00
        2           0       0.00           0       0.00      0        0        0.00
        3           0       0.00           4      -8.00      4        0       -8.00
        4           0       0.00           2      10.00      2        0      +10.00
    Total           0       0.00           6       2.00      6        0       +2.00

    The new pit is worth 2.00, which is 2.00 more than the old pit.

    """)
}

test "air is drawn in a model of several rows" with scenarios {
  model = """
    size 5 3 2
    slope five
    ~ ~ -1 -1 -1
    ~ ~ -1 -1 X
    ~ ~ -1 -1 -1

    -1 -1 -1 -1 -1
    -1 2.50 -1 9 -1
    -1 -1 -1 -1 -1
    """

  expect_report("", model, """
    Level  Old pit  New pit  Difference
        1  ~~...    ~~...    .....
           ~~#.X    ~~#.X    ..=..
           ~~...    ~~...    .....

        2  .....    .....    .....
           .$.o.    .$.o.    .=...
           .....    .....    .....

    {legend_with_air}

    {heading}
        1           1      -1.00           1      -1.00      0        0        0.00
        2           1       2.50           1       2.50      0        0        0.00
    Total           2       1.50           2       1.50      0        0        0.00

    The new pit is worth 1.50, which is the same as the old pit.

    """)
}

test "air isn't counted with angles either" with scenarios {
  model = """
    size 9 1 3
    block 10 10 10
    slope 26.5
    ~ ~ ~ ~ ~ ~ ~ -1 -1
    -1 -1 -1 -1 -1 -1 -1 -1 -1
    -1 -1 -1 -1 12.25 -1 -1 -1 7
    """

  expect_report("--no-maps", model, """
    {heading}
        1           2      -2.00           2      -2.00      0        0        0.00
        2           5      -5.00           5      -5.00      0        0        0.00
        3           1      12.25           1      12.25      0        0        0.00
    Total           8       5.25           8       5.25      0        0        0.00

    The new pit is worth 5.25, which is the same as the old pit.
    Warning: the model is too narrow to reach 1 ore block, worth 7.00.

    """)
}

test "a model that's all air has no pit" with scenarios {
  model = """
    size 3 1 1
    slope three
    ~ ~ ~
    """

  expect_report("", model, """
    Level  Old pit  New pit  Difference
        1  ~~~      ~~~      ...

    {legend_with_air}

    {heading}
        1           0       0.00           0       0.00      0        0        0.00
    Total           0       0.00           0       0.00      0        0        0.00

    No pit is worth digging.

    """)
}

test "a cone carries on through air, to a cliff that has to come off" with scenarios {
  model = "size 5 1 3\nslope three\n-10 ~ ~ ~ ~\n-10 ~ ~ ~ ~\n-1 -1 9 -1 -1\n"
  expect_report("", model, """
    Level  Old pit  New pit  Difference
        1  .~~~~    .~~~~    .....
        2  .~~~~    .~~~~    .....
        3  ..o..    ..o..    .....

    {legend_with_air}

    {heading}
        1           0       0.00           0       0.00      0        0        0.00
        2           0       0.00           0       0.00      0        0        0.00
        3           0       0.00           0       0.00      0        0        0.00
    Total           0       0.00           0       0.00      0        0        0.00

    No pit is worth digging.

    """)
}

test "a word such as `~5` exits with 1, and gives its line" with scenarios {
  with_tool(() => {
    expect run_command("--no-maps", input: "size 3 1 2\nslope three\n~ ~ ~\n-1 ~5 -1\n")
      == CommandResult {
        exit_code: 1,
        stderr: "pit: line 4: block 2 should be X, ~ for air, or an amount with at most two decimal places\n",
      }
  })
}
