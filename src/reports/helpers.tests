// The tests in this folder run the real main, and the real C code, on a simulated machine, and
// check the report that it prints. None of the text that they expect comes from the program's code.
import server/scenarios { CommandResult, run_command }
import ../main
import ../model { Shape }

pub const legend = """
  Pits:        $ ore dug   # waste dug   o ore left   . waste left   X protected
  Difference:  + new only  - old only    = both       . neither
  """

pub const legend_with_air = """
  Pits:        $ ore dug   # waste dug   o ore left   . waste left   X protected   ~ air
  Difference:  + new only  - old only    = both       . neither
  """

// The table's heading, when no figure is wider than its column's name.
pub const heading =
  "Level  Old blocks  Old value  New blocks  New value  Added  Dropped  Difference"

pub fn with_tool(scene: fn()) { scenarios.run(main.main, autostart: false, scene) }

pub fn expect_report(options: Str, model: Str, stdout: Str) {
  with_tool(() => {
    expect run_command(options, input: model) == CommandResult { stdout }
  })
}

// The figures that a model gives, without the spaces that line them up.
pub fn figures_for(model: Str) -> List<Text> {
  run_command("--no-maps", input: model).stdout.lines().map(line => line.words().list().join(" "))
}

// A model's file. The function is given each block's level, row and column, which count from 1.
pub fn model_text(shape: Shape, slope: Str, value: fn(Int, Int, Int) -> Int) -> Text {
  var text = "size {shape.columns} {shape.rows} {shape.levels}\n{slope}\n"
  for level in 1..=shape.levels {
    for row in 1..=shape.rows {
      for column in 1..=shape.columns { text.add("{value(level, row, column)} ") }
      text.add("\n")
    }
  }

  text
}
