// The links from each block up to enough of the blocks that it requires to lead to all the rest.
// They're the same for every block on a level, so they're only stored once.
import ./cones
import ./model { Model }

// Links to `size` blocks in a row, of which the first is `back` blocks earlier in the model.
pub data Run { back: Int, size: Int }

// The last level's runs stand for any deeper levels too.
pub type Links { by_level: List<List<Run>>, level_size: Size }

fn run_at(model: Model, rise: Int, row: Int, first: Int, last: Int) -> Run {
  Run {
    back: rise * model.blocks_per_level() - row * model.shape.columns - first,
    size: last - first + 1,
  }
}

pub fn Links.of(model: Model) -> Links {
  var by_level = List<List<Run>>()
  match model.slope {
    :pattern(pattern) => {
      by_level.push([])
      by_level.push(
        pattern.steps().map(step => run_at(model, 1, step.rows, step.columns, step.columns))
      )
    }
    :angles(_) => for level, cone in cones.by_level(model) {
      by_level.push(
        cone.steps.map(step => run_at(model, level - step.level, step.row, step.first, step.last))
      )
    }
  }

  Links { by_level, level_size: model.blocks_per_level() }
}

// This is only for a block that isn't off limits.
pub fn Links.above(self, block: Size) -> [Run] {
  last = @by_level.size - 1
  @by_level[if block >= last * @level_size { last } else { block / @level_size }]
}
