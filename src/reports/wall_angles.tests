// Pits whose walls are given by angles.
import server/scenarios { CommandResult, run_command }
import ./helpers { expect_report, figures_for, heading, legend, with_tool }

test "at 45 degrees, a cone of cubes is round" with scenarios {
  waste = "-1 -1 -1 -1 -1 -1 -1\n"
  model = "size 7 7 4\nblock 10 10 10\nslope 45\nX -1 -1 -1 -1 -1 -1\n"
    + "{waste.repeat(23)}-1 -1 -1 100 -1 -1 -1\n{waste.repeat(3)}"

  expect_report("", model, """
    Level  Old pit  New pit  Difference
        1  X..#...  X..#...  ...=...
           .#####.  .#####.  .=====.
           .#####.  .#####.  .=====.
           #######  #######  =======
           .#####.  .#####.  .=====.
           .#####.  .#####.  .=====.
           ...#...  ...#...  ...=...

        2  .......  .......  .......
           ...#...  ...#...  ...=...
           ..###..  ..###..  ..===..
           .#####.  .#####.  .=====.
           ..###..  ..###..  ..===..
           ...#...  ...#...  ...=...
           .......  .......  .......

        3  .......  .......  .......
           .......  .......  .......
           ...#...  ...#...  ...=...
           ..###..  ..###..  ..===..
           ...#...  ...#...  ...=...
           .......  .......  .......
           .......  .......  .......

        4  .......  .......  .......
           .......  .......  .......
           .......  .......  .......
           ...$...  ...$...  ...=...
           .......  .......  .......
           .......  .......  .......
           .......  .......  .......

    {legend}

    {heading}
        1          29     -29.00          29     -29.00      0        0        0.00
        2          13     -13.00          13     -13.00      0        0        0.00
        3           5      -5.00           5      -5.00      0        0        0.00
        4           1     100.00           1     100.00      0        0        0.00
    Total          48      53.00          48      53.00      0        0        0.00

    The new pit is worth 53.00, which is the same as the old pit.

    """)
}

test "a cross-section's walls are flatter in the weathered rock" with scenarios {
  model = """
    size 9 1 5
    block 10 10 15
    slope 35  # weathered
    slope 65 from 2
    -1 -1 -1 -1 -1 -1 -1 -1 -1
    -1 -1 -1 -1 -1 -1 -1 -1 -1
    -1 -1 -1 -1 -1 -1 -1 -1 -1
    -1 -1 4 -1 -1 -1 -1 -1 -1
    -1 -1 -1 -1 30 -1 -1 -1 -1
    """

  expect_report("", model, """
    Level  Old pit    New pit    Difference
        1  #########  #########  =========
        2  ..#####..  ..#####..  ..=====..
        3  ...###...  ...###...  ...===...
        4  ..o.#....  ..o.#....  ....=....
        5  ....$....  ....$....  ....=....

    {legend}

    {heading}
        1           9      -9.00           9      -9.00      0        0        0.00
        2           5      -5.00           5      -5.00      0        0        0.00
        3           3      -3.00           3      -3.00      0        0        0.00
        4           1      -1.00           1      -1.00      0        0        0.00
        5           1      30.00           1      30.00      0        0        0.00
    Total          19      12.00          19      12.00      0        0        0.00

    The new pit is worth 12.00, which is the same as the old pit.
    Warning: the model is too narrow to reach 1 ore block, worth 4.00.

    """)
}

test "each side has its own angle, on blocks that aren't cubes" with scenarios {
  model = """
    size 7 5 3
    block 10 12.5 10
    slope 38.6 30 60 45
    slope 50 30 55 70 from 2
    -1 -1 -1 -1 -1 -1 X
    -1 -1 -1 -1 -1 -1 -1
    -1 -1 -1 -1 -1 -1 -1
    -1 -1 -1 -1 -1 -1 -1
    -1 -1 -1 -1 -1 -1 -1

    -1 -1 -1 7.25 -1 -1 -1
    -1 -1 -1 -1 -1 -1 9
    -1 -1 -1 -1 -1 -1 -1
    -1 -1 -1 -1 -1 -1 -1
    2 -1 -1 -1 -1 -1 -1

    -1 -1 -1 -1 -1 -1 -1
    -1 -1 -1 -1 -1 -1 -1
    -1 -1 40 -1 -1 -1 -1
    -1 -1 -1 -1 -1 -1 -1
    -1 -1 -1 -1 -1 -1 -1
    """

  expect_report("", model, """
    Level  Old pit  New pit  Difference
        1  ......X  ......X  .......
           .####..  .####..  .====..
           .#####.  .#####.  .=====.
           ..#....  ..#....  ..=....
           .......  .......  .......

        2  ...o...  ...o...  .......
           ......o  ......o  .......
           ..##...  ..##...  ..==...
           .......  .......  .......
           o......  o......  .......

        3  .......  .......  .......
           .......  .......  .......
           ..$....  ..$....  ..=....
           .......  .......  .......
           .......  .......  .......

    {legend}

    {heading}
        1          10     -10.00          10     -10.00      0        0        0.00
        2           2      -2.00           2      -2.00      0        0        0.00
        3           1      40.00           1      40.00      0        0        0.00
    Total          13      28.00          13      28.00      0        0        0.00

    The new pit is worth 28.00, which is the same as the old pit.
    Warning: the model is too narrow to reach 2 ore blocks, worth 9.25.

    """)
}

test "a block exactly on the outline is required, once the setback is rounded" with scenarios {
  model = """
    size 10 1 3
    block 5.774 10 10
    slope 60
    -1 -1 -1 -1 -1 -1 -1 -1 -1 X
    -1 -1 -1 -1 -1 -1 -1 -1 -1 -1
    -1 -1 6 6 -1 -1 -1 50 -1 -1
    """

  expect_report("", model, """
    Level  Old pit     New pit     Difference
        1  .........X  ######...X  ++++++....
        2  ..........  .####.....  .++++.....
        3  ..oo...o..  ..$$...o..  ..++......

    {legend}

    {heading}
        1           0       0.00           6      -6.00      6        0       -6.00
        2           0       0.00           4      -4.00      4        0       -4.00
        3           0       0.00           2      12.00      2        0      +12.00
    Total           0       0.00          12       2.00     12        0       +2.00

    The new pit is worth 2.00, which is 2.00 more than the old pit.

    """)
}

test "a cone takes in what its blocks require, beyond its own outline" with scenarios {
  model = """
    size 3 3 3
    block 10 10 10
    slope 45 70 45 70
    slope 70 45 70 45 from 2
    -1 -1 -1
    -1 -1 -1
    -1 -1 -1

    -1 -1 -1
    -1 -1 -1
    -1 -1 -1

    -1 -1 -1
    -1 20 -1
    -1 -1 -1
    """

  expect_report("", model, """
    Level  Old pit  New pit  Difference
        1  ###      ###      ===
           ###      ###      ===
           ###      ###      ===

        2  ...      ...      ...
           ###      ###      ===
           ...      ...      ...

        3  ...      ...      ...
           .$.      .$.      .=.
           ...      ...      ...

    {legend}

    {heading}
        1           9      -9.00           9      -9.00      0        0        0.00
        2           3      -3.00           3      -3.00      0        0        0.00
        3           1      20.00           1      20.00      0        0        0.00
    Total          13       8.00          13       8.00      0        0        0.00

    The new pit is worth 8.00, which is the same as the old pit.

    """)
}

// The deepest reaches are over 4,000 kilometres, so the test of an ellipse needs more than 128
// bits.
test "a very deep model with the flattest walls is still judged exactly" with scenarios {
  with_tool(() => {
    waste = "-1 -1\n".repeat(2 * 7998)
    figures = figures_for("size 2 2 8000\nblock 1 1 100\nslope 10\n5 -1\n-1 -1\n{waste}7 -1\n-1 -1")
    expect figures.last_items(2) == [
      "The new pit is worth 5.00, which is the same as the old pit.",
      "Warning: the model is too narrow to reach 1 ore block, worth 7.00.",
    ]
  })
}

test "`block` changes nothing under a pattern" with scenarios {
  model = """
    size 5 1 2
    block 10 10 15
    slope three
    -1 -1 -1 -1 -1
    -1 -1 8 -1 -1
    """

  expect_report("--no-maps", model, """
    {heading}
        1           3      -3.00           3      -3.00      0        0        0.00
        2           1       8.00           1       8.00      0        0        0.00
    Total           4       5.00           4       5.00      0        0        0.00

    The new pit is worth 5.00, which is the same as the old pit.

    """)
}

test "a mistake in the angles exits with 1, and gives its line" with scenarios {
  with_tool(() => {
    expect run_command("", input: "size 3 1 2\nslope 45\n-1 -1 -1\n-1 8 -1\n") == CommandResult {
      exit_code: 1,
      stderr: "pit: line 2: angles need a `block` line directly after `size`\n",
    }

    slopes = "slope 40\nslope 50 from 3\nslope 45 from 2"
    run = run_command(
      "",
      input: "size 3 1 3\nblock 10 10 10\n{slopes}\n-1 -1 -1\n-1 8 -1\n-1 -1 -1\n",
    )
    expect run.exit_code == 1 and run.stdout == "" and run.stderr.starts_with("pit: line 5: ")
  })
}
