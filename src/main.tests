// The command line, the input and the exit codes. These tests run the real main, and the real C
// code, on a simulated machine. Those of the report itself are in reports/, by feature.
import server/scenarios { CommandResult, run_command, start_command, write_file }
import ./old_module
import ./reports/helpers { expect_report, heading, legend }

const shared_cost = "size 5 1 2\nslope three\n-1000 -1000 -1000 -1000 0.5\n0 2500 2500 0 X\n"

const shared_cost_maps = """
  Level  Old pit  New pit  Difference
      1  ....$    ####$    ++++=
      2  .oo.X    .$$.X    .++..

  {legend}

  """

const shared_cost_figures = """
  {heading}
      1           1       0.50           5  -3,999.50      4        0   -4,000.00
      2           0       0.00           2   5,000.00      2        0   +5,000.00
  Total           1       0.50           7   1,000.50      6        0   +1,000.00

  The new pit is worth 1,000.50, which is 1,000.00 more than the old pit.

  """

// The machine has one model, in the file `mine`.
fn with_mine(scene: fn()) {
  scenarios.run(main, autostart: false, files: [("mine", shared_cost)], scene)
}

test "a model is read from a file or from standard input" with scenarios {
  with_mine(() => {
    expected = CommandResult { stdout: "{shared_cost_maps}\n{shared_cost_figures}" }
    expect run_command("mine") == expected
    expect run_command("", input: shared_cost) == expected
    expect run_command("-", input: shared_cost) == expected
  })
}

test "README.md's first example is read from its file" with scenarios {
  model = """
    # A cross-section. On the left, the old method digs too much. On the right, it digs nothing,
    # because neither ore block pays for the rock above it alone.
    size 12 1 3  # columns, rows, levels
    slope three

    -2 -2 -2 -2 -2  X -1 -1 -1 -1 -1 -1
    -2  5  5 -1 -2  9 -1 -1  3  3 -1 -1
    -3 -3  2 -3 -3 -3 -3 -3 -3 -3 -3 -3
    """

  stdout = """
    Level  Old pit       New pit       Difference
        1  #####X......  ####.X.####.  ====-..++++.
        2  .$$#.o..oo..  .$$..o..$$..  .==-....++..
        3  ..$.........  ..o.........  ..-.........

    {legend}

    {heading}
        1           5     -10.00           8     -12.00      4        1       -2.00
        2           3       9.00           4      16.00      2        1       +7.00
        3           1       2.00           0       0.00      0        1       -2.00
    Total           9       1.00          12       4.00      6        3       +3.00

    The new pit is worth 4.00, which is 3.00 more than the old pit.

    """

  with_mine(() => {
    write_file("section.txt", model + "\n")
    expect run_command("section.txt") == CommandResult { stdout }
  })
}

test "an untidy file is read through `-`" with scenarios {
  model = "\u{feff}size 7 1 2\r\nblock 1e1 +10 10.000\r\n"
    + "slope 45.00\r\nslope 10 from 2  # changes nothing\r\n\r\n"
    + "-1.500\t-1\t+5\t-2\t-1\t-1\tx\r\n0\t1.5e3\t-1\t-1\t-1\t12.000\t0"

  expect_report("-", model, """
    Level  Old pit  New pit  Difference
        1  ##$...X  ##$...X  ===....
        2  .$...o.  .$...o.  .=.....

    {legend}

    {heading}
        1           3       2.50           3       2.50      0        0        0.00
        2           1   1,500.00           1   1,500.00      0        0        0.00
    Total           4   1,502.50           4   1,502.50      0        0        0.00

    The new pit is worth 1,502.50, which is the same as the old pit.

    """)
}

test "a comment may be in any encoding" with scenarios {
  with_mine(() => {
    write_file("latin", concat(["# In ", [0xa3], "\n", shared_cost]))
    expect run_command("latin") == run_command("mine")
  })
}

test "--no-maps leaves only the figures" with scenarios {
  with_mine(() => {
    expect run_command("--no-maps mine") == CommandResult { stdout: shared_cost_figures }
  })
}

test "a bad model exits with 1, and a bad command line with 2" with scenarios {
  with_mine(() => {
    expect run_command("", input: "size 2 1 1\nslope five\n7") == CommandResult {
      exit_code: 1,
      stderr: "pit: line 3: the row has 1 block, but the size calls for 2\n",
    }

    expect run_command("x")
      == CommandResult { exit_code: 2, stderr: "pit: \"x\": no such file or folder\n" }
    expect run_command("--deeper mine").exit_code == 2
    expect run_command("--help").stdout.contains("usage")
  })
}

test "exit code 2 comes with the name of the missing file or the wrong option" with scenarios {
  (argument, input) = each(("nothing.txt", ""), ("--deeper", "size 1 1 1\nslope three\n7\n"))
  with_mine(() => {
    refusal = run_command(argument, input: input)
    expect refusal.exit_code == 2 and refusal.stdout == "" and refusal.stderr.contains(argument)
  })
}

test "lost output exits with 3" with scenarios {
  with_mine(() => {
    process = start_command("mine")
    process.close_output()
    expect process.wait_for_exit(1m) == 3
  })
}

test "an unsafe old pit exits with 4, and isn't printed" with scenarios {
  old_module.OldModule.dig_cones.answer_next(List.filled(10, true))
  with_mine(() => {
    expect run_command("mine") == CommandResult {
      exit_code: 4,
      stderr: "pit: the old module's pit isn't safe, so it can't be compared\n",
    }
  })
}
