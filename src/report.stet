// Lays out a comparison for the surveyors to read.
import unicode
import ./comparison { Comparison, Tally }
import ./model { Model, Money }
import ./unreached_ore { UnreachedOre, is_unreached }

const headings: List<Text> = [
  "Level", "Old blocks", "Old value", "New blocks", "New value", "Added", "Dropped", "Difference",
]

const vertical_walls =
  "Warning: slope three is for one row, so the north and south walls here can be vertical.\n"

fn amount(value: Money) -> Text { value.text().with_commas() }

fn change(value: Money) -> Text {
  if value > 0 { "+{amount(value)}" } else { amount(value) }
}

fn figures_row(label: Str, tally: Tally) -> List<Text> {
  [
    label,
    tally.old_blocks.with_commas(),
    amount(tally.old_value),
    tally.new_blocks.with_commas(),
    amount(tally.new_value),
    tally.added.with_commas(),
    tally.dropped.with_commas(),
    change(tally.new_value - tally.old_value),
  ]
}

fn verdict(comparison: Comparison) -> Text {
  (old_value, new_value) = (comparison.old_pit.value, comparison.new_pit.value)
  if new_value == 0 { return "No pit is worth digging." }

  gain = new_value - old_value
  margin = if gain == 0 { "the same as" } else { "{amount(gain)} more than" }
  "The new pit is worth {amount(new_value)}, which is {margin} the old pit."
}

// A whole line, or nothing if the slope holds between rows as well as along them.
fn wall_warning(model: Model) -> Text {
  if model.slope is :pattern(:three) and model.shape.rows > 1 { vertical_walls } else { "" }
}

// A whole line, or nothing if the model is wide enough.
fn narrow_warning(model: Model) -> Text {
  claim (result != "") == any block in 0..model.blocks.size { is_unreached(model, block) }
  claim result == "" or any ore: UnreachedOre {
    (count, sum) = (ore.blocks.with_noun("ore block"), ore.value.text().with_commas())
    ore.describes(model, model.blocks.size)
      and result == "Warning: the model is too narrow to reach {count}, worth {sum}.\n"
  }

  ore = unreached_ore.find(model)
  if ore.blocks == 0 { return "" }

  blocks = ore.blocks.with_noun("ore block")
  "Warning: the model is too narrow to reach {blocks}, worth {amount(ore.value)}.\n"
}

// Each level's blocks and values, and then the totals, the verdict and any warnings.
pub fn figures(comparison: Comparison) -> Text {
  spec model = comparison.model
  spec walls = if model.slope is :pattern(:three) and model.shape.rows > 1 {
    vertical_walls
  } else {
    ""
  }

  claim result.ends_with("\n{verdict(comparison)}\n{walls}{narrow_warning(model)}")

  // Unless the report warns of it, no pattern lets a pit go straight down beside another row.
  claim if model.slope is :pattern(_) and model.shape.rows > 1 {
    result.ends_with("\n{vertical_walls}{narrow_warning(model)}")
      or every level in 1..model.shape.levels {
        model.requires_at(level, level - 1, -1, 0) and model.requires_at(level, level - 1, 1, 0)
      }
  }

  var rows: List<List<Text>> = [headings]
  for level in 0..comparison.model.shape.levels {
    rows.push(figures_row("{level + 1}", comparison.on_level(level)))
  }

  rows.push(figures_row("Total", comparison.total()))
  grid = unicode.format_table(rows, List.filled(headings.size, unicode.Align.right))
  "{grid}\n{verdict(comparison)}\n{wall_warning(comparison.model)}{narrow_warning(comparison.model)}"
}
