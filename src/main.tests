// These tests run the real main, and the real C code, on a simulated machine.
import server/scenarios { CommandResult, run_command, start_command, write_file }
import ./min_cut
import ./model { Model, Shape }
import ./old_module
import ./samples {
  Kind, at_the_limit, marginal_model, medium_model, random_model, with_air, written,
}
import ./surveyor { PrintedPits }

const shared_cost = "size 5 1 2\nslope three\n-1000 -1000 -1000 -1000 0.5\n0 2500 2500 0 X\n"

const shared_cost_maps = """
  Level  Old pit  New pit  Difference
      1  ....$    ####$    ++++=
      2  .oo.X    .$$.X    .++..

  Pits:        $ ore dug   # waste dug   o ore left   . waste left   X protected
  Difference:  + new only  - old only    = both       . neither

  """

const shared_cost_figures = """
  Level  Old blocks  Old value  New blocks  New value  Added  Dropped  Difference
      1           1       0.50           5  -3,999.50      4        0   -4,000.00
      2           0       0.00           2   5,000.00      2        0   +5,000.00
  Total           1       0.50           7   1,000.50      6        0   +1,000.00

  The new pit is worth 1,000.50, which is 1,000.00 more than the old pit.

  """

fn with_tool(scene: fn()) {
  scenarios.run(main, autostart: false, files: [("mine", shared_cost)], scene)
}

test "a model is read from a file or from standard input" with scenarios {
  with_tool(() => {
    expected = CommandResult { stdout: "{shared_cost_maps}\n{shared_cost_figures}" }
    expect run_command("mine") == expected
    expect run_command("", input: shared_cost) == expected
    expect run_command("-", input: shared_cost) == expected
  })
}

test "--no-maps leaves only the figures" with scenarios {
  with_tool(() => {
    expect run_command("--no-maps mine") == CommandResult { stdout: shared_cost_figures }
  })
}

test "the last line says when there's nothing to gain" with scenarios {
  with_tool(() => {
    expect run_command("", input: "size 1 1 1\nslope nine\n7").stdout
      .ends_with("The new pit is worth 7.00, which is the same as the old pit.\n")
    expect run_command("", input: "size 1 1 1\nslope nine\n-7").stdout
      .ends_with("No pit is worth digging.\n")
  })
}

// The figures that a model gives, without the spaces that line them up.
fn figures_for(model: Str) -> List<Text> {
  run_command("--no-maps", input: model).stdout.lines().map(line => line.words().list().join(" "))
}

test "amounts at the limit on money are printed to the cent" with scenarios {
  with_tool(() => {
    most = "92,233,720,368,547,758.07"
    expect figures_for("size 1 1 1\nslope three\n92233720368547758.07")[1..] == [
      "1 1 {most} 1 {most} 0 0 0.00",
      "Total 1 {most} 1 {most} 0 0 0.00",
      "",
      "The new pit is worth {most}, which is the same as the old pit.",
    ]

    // Two ore blocks share a cost of just under half of the limit.
    waste = "0 -46116860184273879.03 0 0"
    ore = "0 23058430092136939.52 23058430092136939.52 0"
    expect figures_for("size 4 1 2\nslope three\n{waste}\n{ore}")[1..] == [
      "1 0 0.00 4 -46,116,860,184,273,879.03 4 0 -46,116,860,184,273,879.03",
      "2 0 0.00 2 46,116,860,184,273,879.04 2 0 +46,116,860,184,273,879.04",
      "Total 0 0.00 6 0.01 6 0 +0.01",
      "",
      "The new pit is worth 0.01, which is 0.01 more than the old pit.",
    ]
  })
}

fn expect_report(options: Str, model: Str, stdout: Str) {
  with_tool(() => {
    expect run_command(options, input: model) == CommandResult { stdout }
  })
}

test "the warning follows \"No pit is worth digging.\"" with scenarios {
  model = "size 5 1 2\nslope five\n-1 -1 -1 -1 -1\n-1 900 900 900 -1\n"
  expect_report("", model, """
    Level  Old pit  New pit  Difference
        1  .....    .....    .....
        2  .ooo.    .ooo.    .....

    Pits:        $ ore dug   # waste dug   o ore left   . waste left   X protected
    Difference:  + new only  - old only    = both       . neither

    Level  Old blocks  Old value  New blocks  New value  Added  Dropped  Difference
        1           0       0.00           0       0.00      0        0        0.00
        2           0       0.00           0       0.00      0        0        0.00
    Total           0       0.00           0       0.00      0        0        0.00

    No pit is worth digging.
    Warning: the model is too narrow to reach 3 ore blocks, worth 2,700.00.

    """)
}

test "a cross-section with room for its ore gets no warning under `slope three`" with scenarios {
  model = "size 5 1 2\nslope three\n-1 -1 -1 -1 -1\n-1 900 900 900 -1\n"
  expect_report("--no-maps", model, """
    Level  Old blocks  Old value  New blocks  New value  Added  Dropped  Difference
        1           5      -5.00           5      -5.00      0        0        0.00
        2           3   2,700.00           3   2,700.00      0        0        0.00
    Total           8   2,695.00           8   2,695.00      0        0        0.00

    The new pit is worth 2,695.00, which is the same as the old pit.

    """)
}

test "one ore block is warned of, though it wouldn't pay for its cover" with scenarios {
  model = "size 6 1 3\nslope three\n4 -1 -1 -1 -1 -1\n0 -1 -1 8 -1 -1\n-1 2.50 -1 -1 -1 0\n"
  expect_report("", model, """
    Level  Old pit  New pit  Difference
        1  $.###.   $.###.   =.===.
        2  ...$..   ...$..   ...=..
        3  .o....   .o....   ......

    Pits:        $ ore dug   # waste dug   o ore left   . waste left   X protected
    Difference:  + new only  - old only    = both       . neither

    Level  Old blocks  Old value  New blocks  New value  Added  Dropped  Difference
        1           4       1.00           4       1.00      0        0        0.00
        2           1       8.00           1       8.00      0        0        0.00
        3           0       0.00           0       0.00      0        0        0.00
    Total           5       9.00           5       9.00      0        0        0.00

    The new pit is worth 9.00, which is the same as the old pit.
    Warning: the model is too narrow to reach 1 ore block, worth 2.50.

    """)
}

test "ore that protected ground holds back isn't warned of" with scenarios {
  model = "size 7 1 3\nslope three\n-1 -1 X -1 -1 -1 -1\n3 -1 -1 -1 -1 -1 X\n50 20 -1 -1 -1 -1 -1\n"
  expect_report("", model, """
    Level  Old pit  New pit  Difference
        1  ..X....  ..X....  .......
        2  o.....X  o.....X  .......
        3  oo.....  oo.....  .......

    Pits:        $ ore dug   # waste dug   o ore left   . waste left   X protected
    Difference:  + new only  - old only    = both       . neither

    Level  Old blocks  Old value  New blocks  New value  Added  Dropped  Difference
        1           0       0.00           0       0.00      0        0        0.00
        2           0       0.00           0       0.00      0        0        0.00
        3           0       0.00           0       0.00      0        0        0.00
    Total           0       0.00           0       0.00      0        0        0.00

    No pit is worth digging.
    Warning: the model is too narrow to reach 1 ore block, worth 3.00.

    """)
}

test "under `slope five`, protected ground holds back the ore below its sides" with scenarios {
  model = "size 3 3 2\nslope five\nX -1 -1\n-1 -1 -1\n-1 -1 -1\n\n1 2 4\n8 16 32\n64 128 256\n"
  expect_report("--no-maps", model, """
    Level  Old blocks  Old value  New blocks  New value  Added  Dropped  Difference
        1           5      -5.00           5      -5.00      0        0        0.00
        2           1      16.00           1      16.00      0        0        0.00
    Total           6      11.00           6      11.00      0        0        0.00

    The new pit is worth 11.00, which is the same as the old pit.
    Warning: the model is too narrow to reach 5 ore blocks, worth 484.00.

    """)
}

test "under `slope nine`, protected ground holds back the ore below its corners too"
    with scenarios {
  model = "size 3 3 2\nslope nine\nX -1 -1\n-1 -1 -1\n-1 -1 -1\n\n1 2 4\n8 16 32\n64 128 256\n"
  expect_report("--no-maps", model, """
    Level  Old blocks  Old value  New blocks  New value  Added  Dropped  Difference
        1           0       0.00           0       0.00      0        0        0.00
        2           0       0.00           0       0.00      0        0        0.00
    Total           0       0.00           0       0.00      0        0        0.00

    No pit is worth digging.
    Warning: the model is too narrow to reach 5 ore blocks, worth 484.00.

    """)
}

test "under `slope three`, only the ends of a row are out of reach" with scenarios {
  model = "size 3 2 2\nslope three\n-1 -1 -1\n-1 -1 -1\n\n-1 5 -1\n-1 2 0.01\n"
  expect_report("--no-maps", model, """
    Level  Old blocks  Old value  New blocks  New value  Added  Dropped  Difference
        1           3      -3.00           3      -3.00      0        0        0.00
        2           1       5.00           1       5.00      0        0        0.00
    Total           4       2.00           4       2.00      0        0        0.00

    The new pit is worth 2.00, which is the same as the old pit.
    Warning: slope three is for one row, so the north and south walls here can be vertical.
    Warning: the model is too narrow to reach 1 ore block, worth 0.01.

    """)
}

test "the warning's count and amount are written as in the table" with scenarios {
  with_tool(() => {
    (waste, ore) = ("-1 ".repeat(1204), "2.25 ".repeat(1204))
    expect figures_for("size 1204 1 2\nslope five\n{waste}\n{ore}").last()
      == "Warning: the model is too narrow to reach 1,204 ore blocks, worth 2,709.00."
    expect figures_for("size 2 1 2\nslope three\n0 0\n92233720368547758.06 0.01").last()
      == "Warning: the model is too narrow to reach 2 ore blocks, worth 92,233,720,368,547,758.07."
  })
}

test "`slope three` on several rows warns of vertical walls" with scenarios {
  model = "size 3 3 2\nslope three\nX X X\n-1 -1 -1\nX X X\nX X X\n-1 9 -1\nX X X\n"
  expect_report("", model, """
    Level  Old pit  New pit  Difference
        1  XXX      XXX      ...
           ###      ###      ===
           XXX      XXX      ...

        2  XXX      XXX      ...
           .$.      .$.      .=.
           XXX      XXX      ...

    Pits:        $ ore dug   # waste dug   o ore left   . waste left   X protected
    Difference:  + new only  - old only    = both       . neither

    Level  Old blocks  Old value  New blocks  New value  Added  Dropped  Difference
        1           3      -3.00           3      -3.00      0        0        0.00
        2           1       9.00           1       9.00      0        0        0.00
    Total           4       6.00           4       6.00      0        0        0.00

    The new pit is worth 6.00, which is the same as the old pit.
    Warning: slope three is for one row, so the north and south walls here can be vertical.

    """)
}

test "vertical walls are warned of even if nothing is dug" with scenarios {
  model = "size 3 2 1\nblock 10 10 10\nslope three\n-1 -1 -1\n-1 ~ -1\n"
  expect_report("--no-maps", model, """
    Level  Old blocks  Old value  New blocks  New value  Added  Dropped  Difference
        1           0       0.00           0       0.00      0        0        0.00
    Total           0       0.00           0       0.00      0        0        0.00

    No pit is worth digging.
    Warning: slope three is for one row, so the north and south walls here can be vertical.

    """)
}

test "vertical walls are warned of before a model that's too narrow" with scenarios {
  model = "size 4 2 2\nslope three\n-1 -1 -1 -1\n-1 -1 -1 -1\n7 2 2 -1\n-1 5 -1 -1\n"
  expect_report("--no-maps", model, """
    Level  Old blocks  Old value  New blocks  New value  Added  Dropped  Difference
        1           3      -3.00           3      -3.00      0        0        0.00
        2           1       5.00           1       5.00      0        0        0.00
    Total           4       2.00           4       2.00      0        0        0.00

    The new pit is worth 2.00, which is the same as the old pit.
    Warning: slope three is for one row, so the north and south walls here can be vertical.
    Warning: the model is too narrow to reach 1 ore block, worth 7.00.

    """)
}

test "at 45 degrees, a cone of cubes is round" with scenarios {
  waste = "-1 -1 -1 -1 -1 -1 -1\n"
  model = "size 7 7 4\nblock 10 10 10\nslope 45\nX -1 -1 -1 -1 -1 -1\n"
    + "{waste.repeat(23)}-1 -1 -1 100 -1 -1 -1\n{waste.repeat(3)}"

  expect_report("", model, """
    Level  Old pit  New pit  Difference
        1  X..#...  X..#...  ...=...
           .#####.  .#####.  .=====.
           .#####.  .#####.  .=====.
           #######  #######  =======
           .#####.  .#####.  .=====.
           .#####.  .#####.  .=====.
           ...#...  ...#...  ...=...

        2  .......  .......  .......
           ...#...  ...#...  ...=...
           ..###..  ..###..  ..===..
           .#####.  .#####.  .=====.
           ..###..  ..###..  ..===..
           ...#...  ...#...  ...=...
           .......  .......  .......

        3  .......  .......  .......
           .......  .......  .......
           ...#...  ...#...  ...=...
           ..###..  ..###..  ..===..
           ...#...  ...#...  ...=...
           .......  .......  .......
           .......  .......  .......

        4  .......  .......  .......
           .......  .......  .......
           .......  .......  .......
           ...$...  ...$...  ...=...
           .......  .......  .......
           .......  .......  .......
           .......  .......  .......

    Pits:        $ ore dug   # waste dug   o ore left   . waste left   X protected
    Difference:  + new only  - old only    = both       . neither

    Level  Old blocks  Old value  New blocks  New value  Added  Dropped  Difference
        1          29     -29.00          29     -29.00      0        0        0.00
        2          13     -13.00          13     -13.00      0        0        0.00
        3           5      -5.00           5      -5.00      0        0        0.00
        4           1     100.00           1     100.00      0        0        0.00
    Total          48      53.00          48      53.00      0        0        0.00

    The new pit is worth 53.00, which is the same as the old pit.

    """)
}

test "a cross-section's walls are flatter in the weathered rock" with scenarios {
  model = """
    size 9 1 5
    block 10 10 15
    slope 35  # weathered
    slope 65 from 2
    -1 -1 -1 -1 -1 -1 -1 -1 -1
    -1 -1 -1 -1 -1 -1 -1 -1 -1
    -1 -1 -1 -1 -1 -1 -1 -1 -1
    -1 -1 4 -1 -1 -1 -1 -1 -1
    -1 -1 -1 -1 30 -1 -1 -1 -1
    """

  expect_report("", model, """
    Level  Old pit    New pit    Difference
        1  #########  #########  =========
        2  ..#####..  ..#####..  ..=====..
        3  ...###...  ...###...  ...===...
        4  ..o.#....  ..o.#....  ....=....
        5  ....$....  ....$....  ....=....

    Pits:        $ ore dug   # waste dug   o ore left   . waste left   X protected
    Difference:  + new only  - old only    = both       . neither

    Level  Old blocks  Old value  New blocks  New value  Added  Dropped  Difference
        1           9      -9.00           9      -9.00      0        0        0.00
        2           5      -5.00           5      -5.00      0        0        0.00
        3           3      -3.00           3      -3.00      0        0        0.00
        4           1      -1.00           1      -1.00      0        0        0.00
        5           1      30.00           1      30.00      0        0        0.00
    Total          19      12.00          19      12.00      0        0        0.00

    The new pit is worth 12.00, which is the same as the old pit.
    Warning: the model is too narrow to reach 1 ore block, worth 4.00.

    """)
}

test "each side has its own angle, on blocks that aren't cubes" with scenarios {
  model = """
    size 7 5 3
    block 10 12.5 10
    slope 38.6 30 60 45
    slope 50 30 55 70 from 2
    -1 -1 -1 -1 -1 -1 X
    -1 -1 -1 -1 -1 -1 -1
    -1 -1 -1 -1 -1 -1 -1
    -1 -1 -1 -1 -1 -1 -1
    -1 -1 -1 -1 -1 -1 -1

    -1 -1 -1 7.25 -1 -1 -1
    -1 -1 -1 -1 -1 -1 9
    -1 -1 -1 -1 -1 -1 -1
    -1 -1 -1 -1 -1 -1 -1
    2 -1 -1 -1 -1 -1 -1

    -1 -1 -1 -1 -1 -1 -1
    -1 -1 -1 -1 -1 -1 -1
    -1 -1 40 -1 -1 -1 -1
    -1 -1 -1 -1 -1 -1 -1
    -1 -1 -1 -1 -1 -1 -1
    """

  expect_report("", model, """
    Level  Old pit  New pit  Difference
        1  ......X  ......X  .......
           .####..  .####..  .====..
           .#####.  .#####.  .=====.
           ..#....  ..#....  ..=....
           .......  .......  .......

        2  ...o...  ...o...  .......
           ......o  ......o  .......
           ..##...  ..##...  ..==...
           .......  .......  .......
           o......  o......  .......

        3  .......  .......  .......
           .......  .......  .......
           ..$....  ..$....  ..=....
           .......  .......  .......
           .......  .......  .......

    Pits:        $ ore dug   # waste dug   o ore left   . waste left   X protected
    Difference:  + new only  - old only    = both       . neither

    Level  Old blocks  Old value  New blocks  New value  Added  Dropped  Difference
        1          10     -10.00          10     -10.00      0        0        0.00
        2           2      -2.00           2      -2.00      0        0        0.00
        3           1      40.00           1      40.00      0        0        0.00
    Total          13      28.00          13      28.00      0        0        0.00

    The new pit is worth 28.00, which is the same as the old pit.
    Warning: the model is too narrow to reach 2 ore blocks, worth 9.25.

    """)
}

test "a block exactly on the outline is required, once the setback is rounded" with scenarios {
  model = """
    size 10 1 3
    block 5.774 10 10
    slope 60
    -1 -1 -1 -1 -1 -1 -1 -1 -1 X
    -1 -1 -1 -1 -1 -1 -1 -1 -1 -1
    -1 -1 6 6 -1 -1 -1 50 -1 -1
    """

  expect_report("", model, """
    Level  Old pit     New pit     Difference
        1  .........X  ######...X  ++++++....
        2  ..........  .####.....  .++++.....
        3  ..oo...o..  ..$$...o..  ..++......

    Pits:        $ ore dug   # waste dug   o ore left   . waste left   X protected
    Difference:  + new only  - old only    = both       . neither

    Level  Old blocks  Old value  New blocks  New value  Added  Dropped  Difference
        1           0       0.00           6      -6.00      6        0       -6.00
        2           0       0.00           4      -4.00      4        0       -4.00
        3           0       0.00           2      12.00      2        0      +12.00
    Total           0       0.00          12       2.00     12        0       +2.00

    The new pit is worth 2.00, which is 2.00 more than the old pit.

    """)
}

test "a cone takes in what its blocks require, beyond its own outline" with scenarios {
  model = """
    size 3 3 3
    block 10 10 10
    slope 45 70 45 70
    slope 70 45 70 45 from 2
    -1 -1 -1
    -1 -1 -1
    -1 -1 -1

    -1 -1 -1
    -1 -1 -1
    -1 -1 -1

    -1 -1 -1
    -1 20 -1
    -1 -1 -1
    """

  expect_report("", model, """
    Level  Old pit  New pit  Difference
        1  ###      ###      ===
           ###      ###      ===
           ###      ###      ===

        2  ...      ...      ...
           ###      ###      ===
           ...      ...      ...

        3  ...      ...      ...
           .$.      .$.      .=.
           ...      ...      ...

    Pits:        $ ore dug   # waste dug   o ore left   . waste left   X protected
    Difference:  + new only  - old only    = both       . neither

    Level  Old blocks  Old value  New blocks  New value  Added  Dropped  Difference
        1           9      -9.00           9      -9.00      0        0        0.00
        2           3      -3.00           3      -3.00      0        0        0.00
        3           1      20.00           1      20.00      0        0        0.00
    Total          13       8.00          13       8.00      0        0        0.00

    The new pit is worth 8.00, which is the same as the old pit.

    """)
}

test "`block` changes nothing under a pattern" with scenarios {
  model = """
    size 5 1 2
    block 10 10 15
    slope three
    -1 -1 -1 -1 -1
    -1 -1 8 -1 -1
    """

  expect_report("--no-maps", model, """
    Level  Old blocks  Old value  New blocks  New value  Added  Dropped  Difference
        1           3      -3.00           3      -3.00      0        0        0.00
        2           1       8.00           1       8.00      0        0        0.00
    Total           4       5.00           4       5.00      0        0        0.00

    The new pit is worth 5.00, which is the same as the old pit.

    """)
}

test "a mistake in the angles exits with 1, and gives its line" with scenarios {
  with_tool(() => {
    expect run_command("", input: "size 3 1 2\nslope 45\n-1 -1 -1\n-1 8 -1\n") == CommandResult {
      exit_code: 1,
      stderr: "pit: line 2: angles need a `block` line directly after `size`\n",
    }

    slopes = "slope 40\nslope 50 from 3\nslope 45 from 2"
    run = run_command(
      "",
      input: "size 3 1 3\nblock 10 10 10\n{slopes}\n-1 -1 -1\n-1 8 -1\n-1 -1 -1\n",
    )
    expect run.exit_code == 1 and run.stdout == "" and run.stderr.starts_with("pit: line 5: ")
  })
}

test "a hillside's air is drawn as `~`, and isn't counted" with scenarios {
  model = """
    # A hillside that falls to the east.
    size 9 1 4
    slope three
    -1 -1  ~  ~  ~  ~  ~  ~  ~
    -1 -1 -1 -1 -1  ~  ~  ~  ~
    -1 -1 -1 -1 -1 -1 -1 -1 -1
    -2 -2 -2 -2  9 -2 -2 -2 -2
    """

  expect_report("", model, """
    Level  Old pit    New pit    Difference
        1  .#~~~~~~~  .#~~~~~~~  .=.......
        2  ..###~~~~  ..###~~~~  ..===....
        3  ...###...  ...###...  ...===...
        4  ....$....  ....$....  ....=....

    Pits:        $ ore dug   # waste dug   o ore left   . waste left   X protected   ~ air
    Difference:  + new only  - old only    = both       . neither

    Level  Old blocks  Old value  New blocks  New value  Added  Dropped  Difference
        1           1      -1.00           1      -1.00      0        0        0.00
        2           3      -3.00           3      -3.00      0        0        0.00
        3           3      -3.00           3      -3.00      0        0        0.00
        4           1       9.00           1       9.00      0        0        0.00
    Total           8       2.00           8       2.00      0        0        0.00

    The new pit is worth 2.00, which is the same as the old pit.

    """)
}

test "`0` beside air is still rock, and is counted when it's dug" with scenarios {
  model = """
    size 7 1 3
    slope three
     ~  ~  0  0  ~  ~  ~
    -1 -1  4 -1 -1 -1 -1
    -1 -1 -1 -1 -1 -1 -1
    """

  expect_report("", model, """
    Level  Old pit  New pit  Difference
        1  ~~##~~~  ~~##~~~  ..==...
        2  ..$....  ..$....  ..=....
        3  .......  .......  .......

    Pits:        $ ore dug   # waste dug   o ore left   . waste left   X protected   ~ air
    Difference:  + new only  - old only    = both       . neither

    Level  Old blocks  Old value  New blocks  New value  Added  Dropped  Difference
        1           2       0.00           2       0.00      0        0        0.00
        2           1       4.00           1       4.00      0        0        0.00
        3           0       0.00           0       0.00      0        0        0.00
    Total           3       4.00           3       4.00      0        0        0.00

    The new pit is worth 4.00, which is the same as the old pit.

    """)
}

test "a level that's all air keeps its maps and its figures" with scenarios {
  model = """
    size 8 1 4
    slope three
     ~  ~  ~  ~  ~  ~  ~  ~
     ~  ~  ~  ~  ~  ~  ~  ~
    -2 -2 -2 -2 -2 -2 -2  X
    -3 -3 -3  5  5 -3 -3 -3
    """

  expect_report("", model, """
    Level  Old pit   New pit   Difference
        1  ~~~~~~~~  ~~~~~~~~  ........
        2  ~~~~~~~~  ~~~~~~~~  ........
        3  .......X  ..####.X  ..++++..
        4  ...oo...  ...$$...  ...++...

    Pits:        $ ore dug   # waste dug   o ore left   . waste left   X protected   ~ air
    Difference:  + new only  - old only    = both       . neither

    Level  Old blocks  Old value  New blocks  New value  Added  Dropped  Difference
        1           0       0.00           0       0.00      0        0        0.00
        2           0       0.00           0       0.00      0        0        0.00
        3           0       0.00           4      -8.00      4        0       -8.00
        4           0       0.00           2      10.00      2        0      +10.00
    Total           0       0.00           6       2.00      6        0       +2.00

    The new pit is worth 2.00, which is 2.00 more than the old pit.

    """)
}

test "air is drawn in a model of several rows" with scenarios {
  model = """
    size 5 3 2
    slope five
    ~ ~ -1 -1 -1
    ~ ~ -1 -1 X
    ~ ~ -1 -1 -1

    -1 -1 -1 -1 -1
    -1 2.50 -1 9 -1
    -1 -1 -1 -1 -1
    """

  expect_report("", model, """
    Level  Old pit  New pit  Difference
        1  ~~...    ~~...    .....
           ~~#.X    ~~#.X    ..=..
           ~~...    ~~...    .....

        2  .....    .....    .....
           .$.o.    .$.o.    .=...
           .....    .....    .....

    Pits:        $ ore dug   # waste dug   o ore left   . waste left   X protected   ~ air
    Difference:  + new only  - old only    = both       . neither

    Level  Old blocks  Old value  New blocks  New value  Added  Dropped  Difference
        1           1      -1.00           1      -1.00      0        0        0.00
        2           1       2.50           1       2.50      0        0        0.00
    Total           2       1.50           2       1.50      0        0        0.00

    The new pit is worth 1.50, which is the same as the old pit.

    """)
}

test "air isn't counted with angles either" with scenarios {
  model = """
    size 9 1 3
    block 10 10 10
    slope 26.5
    ~ ~ ~ ~ ~ ~ ~ -1 -1
    -1 -1 -1 -1 -1 -1 -1 -1 -1
    -1 -1 -1 -1 12.25 -1 -1 -1 7
    """

  expect_report("--no-maps", model, """
    Level  Old blocks  Old value  New blocks  New value  Added  Dropped  Difference
        1           2      -2.00           2      -2.00      0        0        0.00
        2           5      -5.00           5      -5.00      0        0        0.00
        3           1      12.25           1      12.25      0        0        0.00
    Total           8       5.25           8       5.25      0        0        0.00

    The new pit is worth 5.25, which is the same as the old pit.
    Warning: the model is too narrow to reach 1 ore block, worth 7.00.

    """)
}

test "a model that's all air has no pit" with scenarios {
  model = """
    size 3 1 1
    slope three
    ~ ~ ~
    """

  expect_report("", model, """
    Level  Old pit  New pit  Difference
        1  ~~~      ~~~      ...

    Pits:        $ ore dug   # waste dug   o ore left   . waste left   X protected   ~ air
    Difference:  + new only  - old only    = both       . neither

    Level  Old blocks  Old value  New blocks  New value  Added  Dropped  Difference
        1           0       0.00           0       0.00      0        0        0.00
    Total           0       0.00           0       0.00      0        0        0.00

    No pit is worth digging.

    """)
}

test "a cone carries on through air, to a cliff that has to come off" with scenarios {
  model = "size 5 1 3\nslope three\n-10 ~ ~ ~ ~\n-10 ~ ~ ~ ~\n-1 -1 9 -1 -1\n"
  expect_report("", model, """
    Level  Old pit  New pit  Difference
        1  .~~~~    .~~~~    .....
        2  .~~~~    .~~~~    .....
        3  ..o..    ..o..    .....

    Pits:        $ ore dug   # waste dug   o ore left   . waste left   X protected   ~ air
    Difference:  + new only  - old only    = both       . neither

    Level  Old blocks  Old value  New blocks  New value  Added  Dropped  Difference
        1           0       0.00           0       0.00      0        0        0.00
        2           0       0.00           0       0.00      0        0        0.00
        3           0       0.00           0       0.00      0        0        0.00
    Total           0       0.00           0       0.00      0        0        0.00

    No pit is worth digging.

    """)
}

test "a word such as `~5` exits with 1, and gives its line" with scenarios {
  with_tool(() => {
    expect run_command("--no-maps", input: "size 3 1 2\nslope three\n~ ~ ~\n-1 ~5 -1\n")
      == CommandResult {
        exit_code: 1,
        stderr: "pit: line 4: block 2 should be X, ~ for air, or an amount with at most two decimal places\n",
      }
  })
}

// A model's file. The function is given each block's level, row and column, which count from 1.
fn model_of(shape: Shape, slope: Str, value: fn(Int, Int, Int) -> Int) -> Text {
  var text = "size {shape.columns} {shape.rows} {shape.levels}\n{slope}\n"
  for level in 1..=shape.levels {
    for row in 1..=shape.rows {
      for column in 1..=shape.columns { text.add("{value(level, row, column)} ") }
      text.add("\n")
    }
  }

  text
}

test "a seam under low-grade ore is dug from its richest block in the south-east" with scenarios {
  shape = Shape { columns: 16, rows: 16, levels: 4 }
  model = model_of(shape, "slope nine", (level, row, column) => {
    if level < 4 {
      return if (level + row + column) % 4 == 0 { 1 } else { -1 }
    }

    if row == 13 and column == 13 { 200 } else { 12 }
  })

  expect_report("--no-maps", model, """
    Level  Old blocks  Old value  New blocks  New value  Added  Dropped  Difference
        1         256    -128.00         256    -128.00      0        0        0.00
        2         196     -98.00         196     -98.00      0        0        0.00
        3         144     -72.00         144     -72.00      0        0        0.00
        4         100   1,388.00         100   1,388.00      0        0        0.00
    Total         696   1,090.00         696   1,090.00      0        0        0.00

    The new pit is worth 1,090.00, which is the same as the old pit.
    Warning: the model is too narrow to reach 199 ore blocks, worth 1,915.00.

    """)
}

test "a cross-section's seam is dug from its richest block in the east" with scenarios {
  shape = Shape { columns: 40, rows: 1, levels: 10 }
  model = model_of(shape, "block 10 10 10\nslope 45", (level, _, column) => {
    if level < 10 {
      return if (level + column) % 4 == 0 { 1 } else { -1 }
    }

    if column == 30 { 120 } else { 10 }
  })

  expect_report("--no-maps", model, """
    Level  Old blocks  Old value  New blocks  New value  Added  Dropped  Difference
        1          40     -20.00          40     -20.00      0        0        0.00
        2          38     -18.00          38     -18.00      0        0        0.00
        3          36     -18.00          36     -18.00      0        0        0.00
        4          34     -16.00          34     -16.00      0        0        0.00
        5          32     -16.00          32     -16.00      0        0        0.00
        6          30     -14.00          30     -14.00      0        0        0.00
        7          28     -14.00          28     -14.00      0        0        0.00
        8          26     -12.00          26     -12.00      0        0        0.00
        9          24     -12.00          24     -12.00      0        0        0.00
       10          22     330.00          22     330.00      0        0        0.00
    Total         310     190.00         310     190.00      0        0        0.00

    The new pit is worth 190.00, which is the same as the old pit.
    Warning: the model is too narrow to reach 34 ore blocks, worth 196.00.

    """)
}

test "a thick seam pays under angles, though none of its cones does" with scenarios {
  shape = Shape { columns: 24, rows: 24, levels: 6 }
  slope = "block 10 10 10\nslope 35\nslope 50 42 48 45 from 3"
  model = model_of(shape, slope, (level, _, _) => if level <= 3 { -1 } else { 2 })
  expect_report("--no-maps", model, """
    Level  Old blocks  Old value  New blocks  New value  Added  Dropped  Difference
        1           0       0.00         542    -542.00    542        0     -542.00
        2           0       0.00         438    -438.00    438        0     -438.00
        3           0       0.00         330    -330.00    330        0     -330.00
        4           0       0.00         294     588.00    294        0     +588.00
        5           0       0.00         236     472.00    236        0     +472.00
        6           0       0.00         179     358.00    179        0     +358.00
    Total           0       0.00       2,019     108.00  2,019        0     +108.00

    The new pit is worth 108.00, which is 108.00 more than the old pit.
    Warning: the model is too narrow to reach 982 ore blocks, worth 1,964.00.

    """)
}

test "a deep seam pays in a cross-section, though none of its cones does" with scenarios {
  shape = Shape { columns: 40, rows: 1, levels: 14 }
  model = model_of(shape, "slope three", (level, _, _) => if level < 14 { -1 } else { 42 })
  expect_report("--no-maps", model, """
    Level  Old blocks  Old value  New blocks  New value  Added  Dropped  Difference
        1           0       0.00          40     -40.00     40        0      -40.00
        2           0       0.00          38     -38.00     38        0      -38.00
        3           0       0.00          36     -36.00     36        0      -36.00
        4           0       0.00          34     -34.00     34        0      -34.00
        5           0       0.00          32     -32.00     32        0      -32.00
        6           0       0.00          30     -30.00     30        0      -30.00
        7           0       0.00          28     -28.00     28        0      -28.00
        8           0       0.00          26     -26.00     26        0      -26.00
        9           0       0.00          24     -24.00     24        0      -24.00
       10           0       0.00          22     -22.00     22        0      -22.00
       11           0       0.00          20     -20.00     20        0      -20.00
       12           0       0.00          18     -18.00     18        0      -18.00
       13           0       0.00          16     -16.00     16        0      -16.00
       14           0       0.00          14     588.00     14        0     +588.00
    Total           0       0.00         378     224.00    378        0     +224.00

    The new pit is worth 224.00, which is 224.00 more than the old pit.
    Warning: the model is too narrow to reach 26 ore blocks, worth 1,092.00.

    """)
}

// The deepest reaches are over 4,000 kilometres, so the test of an ellipse needs more than 128
// bits.
test "a very deep model with the flattest walls is still judged exactly" with scenarios {
  with_tool(() => {
    waste = "-1 -1\n".repeat(2 * 7998)
    figures = figures_for("size 2 2 8000\nblock 1 1 100\nslope 10\n5 -1\n-1 -1\n{waste}7 -1\n-1 -1")
    expect figures.last_items(2) == [
      "The new pit is worth 5.00, which is the same as the old pit.",
      "Warning: the model is too narrow to reach 1 ore block, worth 7.00.",
    ]
  })
}

// Takes a model from its file to the printed page, which has to show each method's own pit.
fn audited_pits(model: Model, seed: u64) -> PrintedPits {
  run = run_command("", input: written(model, seed))
  expect run.exit_code == 0 and run.stderr == ""

  pits = surveyor.audit(model, run.stdout)
  expect pits.old_pit == old_module.propose_pit(model) and pits.new_pit == min_cut.solve(model).dug
  pits
}

test "the printed pits are safe, and add up to the printed figures" (kind: Kind, seed: u64)
    with scenarios {
  with_tool(() => {
    marginal = marginal_model(kind, seed)
    for model in [medium_model(kind, seed), marginal, at_the_limit(marginal, seed)] {
      _ = audited_pits(model, seed)
    }
  })
}

test "air is never printed as dug, or counted" (kind: Kind, seed: u64) with scenarios {
  with_tool(() => {
    marginal = with_air(marginal_model(kind, seed), seed)
    for model in [
      with_air(medium_model(kind, seed), seed),
      marginal,
      at_the_limit(marginal, seed),
    ] {
      _ = audited_pits(model, seed)
    }
  })
}

test "a deep mine is printed in full, with blocks added and dropped" with scenarios {
  with_tool(() => {
    model = random_model(Shape { columns: 30, rows: 22, levels: 11 }, each(Kind.all), 4)
    PrintedPits { old_pit, new_pit } = audited_pits(model, 0)
    blocks = List.filled_by(model.blocks.size, block => block)
    expect blocks.any(block => new_pit[block] and not old_pit[block])
    expect blocks.any(block => old_pit[block] and not new_pit[block])
  })
}

test "a comment may be in any encoding" with scenarios {
  with_tool(() => {
    write_file("latin", concat(["# In ", [0xa3], "\n", shared_cost]))
    expect run_command("latin") == run_command("mine")
  })
}

test "a bad model exits with 1, and a bad command line with 2" with scenarios {
  with_tool(() => {
    expect run_command("", input: "size 2 1 1\nslope five\n7") == CommandResult {
      exit_code: 1,
      stderr: "pit: line 3: the row has 1 block, but the size calls for 2\n",
    }

    expect run_command("x")
      == CommandResult { exit_code: 2, stderr: "pit: \"x\": no such file or folder\n" }
    expect run_command("--deeper mine").exit_code == 2
    expect run_command("--help").stdout.contains("usage")
  })
}

test "lost output exits with 3" with scenarios {
  with_tool(() => {
    process = start_command("mine")
    process.close_output()
    expect process.wait_for_exit(1m) == 3
  })
}

test "an unsafe old pit exits with 4, and isn't printed" with scenarios {
  old_module.OldModule.dig_cones.answer_next(List.filled(10, true))
  with_tool(() => {
    expect run_command("mine") == CommandResult {
      exit_code: 4,
      stderr: "pit: the old module's pit isn't safe, so it can't be compared\n",
    }
  })
}
