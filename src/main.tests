// These tests run the real main, and the real C code, on a simulated machine.
import server/scenarios { CommandResult, run_command, start_command, write_file }
import ./min_cut
import ./model { Model, Shape }
import ./old_module
import ./reports/helpers { figures_for, heading, legend }
import ./samples {
  Kind, at_the_limit, marginal_model, medium_model, random_model, with_air, written,
}
import ./surveyor { PrintedPits }

const shared_cost = "size 5 1 2\nslope three\n-1000 -1000 -1000 -1000 0.5\n0 2500 2500 0 X\n"

const shared_cost_maps = """
  Level  Old pit  New pit  Difference
      1  ....$    ####$    ++++=
      2  .oo.X    .$$.X    .++..

  {legend}

  """

const shared_cost_figures = """
  {heading}
      1           1       0.50           5  -3,999.50      4        0   -4,000.00
      2           0       0.00           2   5,000.00      2        0   +5,000.00
  Total           1       0.50           7   1,000.50      6        0   +1,000.00

  The new pit is worth 1,000.50, which is 1,000.00 more than the old pit.

  """

fn with_tool(scene: fn()) {
  scenarios.run(main, autostart: false, files: [("mine", shared_cost)], scene)
}

test "a model is read from a file or from standard input" with scenarios {
  with_tool(() => {
    expected = CommandResult { stdout: "{shared_cost_maps}\n{shared_cost_figures}" }
    expect run_command("mine") == expected
    expect run_command("", input: shared_cost) == expected
    expect run_command("-", input: shared_cost) == expected
  })
}

test "--no-maps leaves only the figures" with scenarios {
  with_tool(() => {
    expect run_command("--no-maps mine") == CommandResult { stdout: shared_cost_figures }
  })
}

test "the last line says when there's nothing to gain" with scenarios {
  with_tool(() => {
    expect run_command("", input: "size 1 1 1\nslope nine\n7").stdout
      .ends_with("The new pit is worth 7.00, which is the same as the old pit.\n")
    expect run_command("", input: "size 1 1 1\nslope nine\n-7").stdout
      .ends_with("No pit is worth digging.\n")
  })
}

test "amounts at the limit on money are printed to the cent" with scenarios {
  with_tool(() => {
    most = "92,233,720,368,547,758.07"
    expect figures_for("size 1 1 1\nslope three\n92233720368547758.07")[1..] == [
      "1 1 {most} 1 {most} 0 0 0.00",
      "Total 1 {most} 1 {most} 0 0 0.00",
      "",
      "The new pit is worth {most}, which is the same as the old pit.",
    ]

    // Two ore blocks share a cost of just under half of the limit.
    waste = "0 -46116860184273879.03 0 0"
    ore = "0 23058430092136939.52 23058430092136939.52 0"
    expect figures_for("size 4 1 2\nslope three\n{waste}\n{ore}")[1..] == [
      "1 0 0.00 4 -46,116,860,184,273,879.03 4 0 -46,116,860,184,273,879.03",
      "2 0 0.00 2 46,116,860,184,273,879.04 2 0 +46,116,860,184,273,879.04",
      "Total 0 0.00 6 0.01 6 0 +0.01",
      "",
      "The new pit is worth 0.01, which is 0.01 more than the old pit.",
    ]
  })
}

// Takes a model from its file to the printed page, which has to show each method's own pit.
fn audited_pits(model: Model, seed: u64) -> PrintedPits {
  run = run_command("", input: written(model, seed))
  expect run.exit_code == 0 and run.stderr == ""

  pits = surveyor.audit(model, run.stdout)
  expect pits.old_pit == old_module.propose_pit(model) and pits.new_pit == min_cut.solve(model).dug
  pits
}

test "the printed pits are safe, and add up to the printed figures" (kind: Kind, seed: u64)
    with scenarios {
  with_tool(() => {
    marginal = marginal_model(kind, seed)
    for model in [medium_model(kind, seed), marginal, at_the_limit(marginal, seed)] {
      _ = audited_pits(model, seed)
    }
  })
}

test "air is never printed as dug, or counted" (kind: Kind, seed: u64) with scenarios {
  with_tool(() => {
    marginal = with_air(marginal_model(kind, seed), seed)
    for model in [
      with_air(medium_model(kind, seed), seed),
      marginal,
      at_the_limit(marginal, seed),
    ] {
      _ = audited_pits(model, seed)
    }
  })
}

test "a deep mine is printed in full, with blocks added and dropped" with scenarios {
  with_tool(() => {
    model = random_model(Shape { columns: 30, rows: 22, levels: 11 }, each(Kind.all), 4)
    PrintedPits { old_pit, new_pit } = audited_pits(model, 0)
    blocks = List.filled_by(model.blocks.size, block => block)
    expect blocks.any(block => new_pit[block] and not old_pit[block])
    expect blocks.any(block => old_pit[block] and not new_pit[block])
  })
}

test "a comment may be in any encoding" with scenarios {
  with_tool(() => {
    write_file("latin", concat(["# In ", [0xa3], "\n", shared_cost]))
    expect run_command("latin") == run_command("mine")
  })
}

test "a bad model exits with 1, and a bad command line with 2" with scenarios {
  with_tool(() => {
    expect run_command("", input: "size 2 1 1\nslope five\n7") == CommandResult {
      exit_code: 1,
      stderr: "pit: line 3: the row has 1 block, but the size calls for 2\n",
    }

    expect run_command("x")
      == CommandResult { exit_code: 2, stderr: "pit: \"x\": no such file or folder\n" }
    expect run_command("--deeper mine").exit_code == 2
    expect run_command("--help").stdout.contains("usage")
  })
}

test "lost output exits with 3" with scenarios {
  with_tool(() => {
    process = start_command("mine")
    process.close_output()
    expect process.wait_for_exit(1m) == 3
  })
}

test "an unsafe old pit exits with 4, and isn't printed" with scenarios {
  old_module.OldModule.dig_cones.answer_next(List.filled(10, true))
  with_tool(() => {
    expect run_command("mine") == CommandResult {
      exit_code: 4,
      stderr: "pit: the old module's pit isn't safe, so it can't be compared\n",
    }
  })
}
