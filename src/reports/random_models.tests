// The reports for random models, which are read back and judged by surveyor.tests.
import server/scenarios { run_command }
import ../min_cut
import ../model { Model, Shape }
import ../old_module
import ../samples { Kind, at_the_limit, marginal_model, medium_model, random_model, with_air }
import ../surveyor { PrintedPits }
import ../untidy_file { written }
import ./helpers { with_tool }

// Takes a model from its file to the printed page, which has to show each method's own pit.
fn audited_pits(model: Model, seed: u64) -> PrintedPits {
  run = run_command("", input: written(model, seed))
  expect run.exit_code == 0 and run.stderr == ""

  pits = surveyor.audit(model, run.stdout)
  expect pits.old_pit == old_module.propose_pit(model) and pits.new_pit == min_cut.solve(model).dug
  pits
}

test "the printed pits are safe, and add up to the printed figures, with or without air" (
  kind: Kind,
  seed: u64,
) with scenarios {
  with_tool(() => {
    (medium, marginal) = (medium_model(kind, seed), marginal_model(kind, seed))
    for solid in [medium, marginal] {
      for model in [solid, with_air(solid, seed)] { _ = audited_pits(model, seed) }
    }

    for model in [marginal, with_air(marginal, seed)] {
      _ = audited_pits(at_the_limit(model, seed), seed)
    }
  })
}

test "a deep mine is printed in full, with blocks added and dropped" with scenarios {
  with_tool(() => {
    model = random_model(Shape { columns: 30, rows: 22, levels: 11 }, each(Kind.all), 4)
    PrintedPits { old_pit, new_pit } = audited_pits(model, 0)
    blocks = List.filled_by(model.blocks.size, block => block)
    expect blocks.any(block => new_pit[block] and not old_pit[block])
    expect blocks.any(block => old_pit[block] and not new_pit[block])
  })
}
