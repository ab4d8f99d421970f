// The command line, the input and the exit codes. These tests run the real main, and the real C
// code, on a simulated machine. Those of the report itself are in reports/, by feature.
import server/scenarios { CommandResult, run_command, start_command, write_file }
import ./old_module
import ./reports/helpers { heading, legend }

const shared_cost = "size 5 1 2\nslope three\n-1000 -1000 -1000 -1000 0.5\n0 2500 2500 0 X\n"

const shared_cost_maps = """
  Level  Old pit  New pit  Difference
      1  ....$    ####$    ++++=
      2  .oo.X    .$$.X    .++..

  {legend}

  """

const shared_cost_figures = """
  {heading}
      1           1       0.50           5  -3,999.50      4        0   -4,000.00
      2           0       0.00           2   5,000.00      2        0   +5,000.00
  Total           1       0.50           7   1,000.50      6        0   +1,000.00

  The new pit is worth 1,000.50, which is 1,000.00 more than the old pit.

  """

// The machine has one model, in the file `mine`.
fn with_mine(scene: fn()) {
  scenarios.run(main, autostart: false, files: [("mine", shared_cost)], scene)
}

test "a model is read from a file or from standard input" with scenarios {
  with_mine(() => {
    expected = CommandResult { stdout: "{shared_cost_maps}\n{shared_cost_figures}" }
    expect run_command("mine") == expected
    expect run_command("", input: shared_cost) == expected
    expect run_command("-", input: shared_cost) == expected
  })
}

test "--no-maps leaves only the figures" with scenarios {
  with_mine(() => {
    expect run_command("--no-maps mine") == CommandResult { stdout: shared_cost_figures }
  })
}

test "a comment may be in any encoding" with scenarios {
  with_mine(() => {
    write_file("latin", concat(["# In ", [0xa3], "\n", shared_cost]))
    expect run_command("latin") == run_command("mine")
  })
}

test "a bad model exits with 1, and a bad command line with 2" with scenarios {
  with_mine(() => {
    expect run_command("", input: "size 2 1 1\nslope five\n7") == CommandResult {
      exit_code: 1,
      stderr: "pit: line 3: the row has 1 block, but the size calls for 2\n",
    }

    expect run_command("x")
      == CommandResult { exit_code: 2, stderr: "pit: \"x\": no such file or folder\n" }
    expect run_command("--deeper mine").exit_code == 2
    expect run_command("--help").stdout.contains("usage")
  })
}

test "lost output exits with 3" with scenarios {
  with_mine(() => {
    process = start_command("mine")
    process.close_output()
    expect process.wait_for_exit(1m) == 3
  })
}

test "an unsafe old pit exits with 4, and isn't printed" with scenarios {
  old_module.OldModule.dig_cones.answer_next(List.filled(10, true))
  with_mine(() => {
    expect run_command("mine") == CommandResult {
      exit_code: 4,
      stderr: "pit: the old module's pit isn't safe, so it can't be compared\n",
    }
  })
}
