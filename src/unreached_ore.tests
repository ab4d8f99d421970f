import random
import ./best_pit
import ./model { Block, Pattern, Shape }
import ./model_file
import ./plain_rules { unreached_amounts }
import ./samples { Kind, at_the_limit, medium_model, model_of, section, with_air }

test "ore counts if its cone leaves the model on any level" {
  expect find(section(["1 2 4 8 16", "0 0 0 0 0", "0 0 0 0 0"])) == UnreachedOre {}
  expect find(section(["0 0 0 0 0", "1 2 4 8 16", "0 0 0 0 0"]))
    == UnreachedOre { blocks: 2, value: 17 }
  expect find(section(["0 0 0 0 0", "0 0 0 0 0", "1 2 4 8 16"]))
    == UnreachedOre { blocks: 4, value: 27 }
}

test "ore counts even if it wouldn't pay, but air and waste don't" {
  expect find(section(["-9 -9", "0 -1", "0.01 X"])) == UnreachedOre { blocks: 1, value: 0.01 }
  expect find(section(["-9 -9", "~ -1", "0.01 X"])) == UnreachedOre { blocks: 1, value: 0.01 }
}

test "a cone carries on through air, to the side or to protected ground" {
  expect find(section(["~ ~ ~", "~ ~ ~", "0 5 0"])) == UnreachedOre { blocks: 1, value: 5 }
  expect find(section(["X ~ ~", "~ ~ ~", "0 5 0"])) == UnreachedOre {}
}

test "ore doesn't count if there's protected ground anywhere in its cone" {
  expect find(section(["0 0 0 X 0", "0 0 0 0 0", "1 2 4 8 16"]))
    == UnreachedOre { blocks: 1, value: 1 }

  // The blocks between the X and the ore are themselves out of reach.
  expect find(section(["X", "0", "0", "5"])) == UnreachedOre {}
}

test "the end of one row isn't beside the start of the next" {
  pattern = each(Pattern.all)
  model = model_file.parse("size 3 2 2\nslope {pattern.name}\n0 0 X\n0 0 0\n0 0 0\n7 0 0")
  expect find(model) == UnreachedOre { blocks: 1, value: 7 }
}

test "it finds the same ore as following every cone does" (kind: Kind, seed: u64) {
  drawn = medium_model(kind, seed)
  for model in [drawn, at_the_limit(drawn, seed), with_air(drawn, seed)] {
    amounts = unreached_amounts(model)
    expect find(model) == UnreachedOre { blocks: amounts.size, value: Money.units(amounts.sum()) }
  }
}

// Adds up to `levels` blocks on each side, which may be enough for every cone. The new ground is
// waste that costs a cent or nothing, so that it frees as much of the ore as it can.
fn widened(model: Model, seed: u64) -> Model {
  Shape { columns, rows, levels } = model.shape
  var rng = random.new(seed), blocks = List<Block>()
  margins = List.filled_by(4, _ => Int(rng.below(levels + 1)))
  max_cost = rng.below(2)
  for level in 0..levels {
    for row in -margins[0]..rows + margins[1] {
      for column in -margins[2]..columns + margins[3] {
        place = Place { level, row, column }
        waste = Block.rock(Money.units(-Int(rng.below(max_cost + 1))))
        blocks.push(if model.contains(place) { model.blocks[model.index_of(place)] } else { waste })
      }
    }
  }

  shape = Shape {
    rows: margins[0] + rows + margins[1],
    columns: margins[2] + columns + margins[3],
    levels,
  }

  model_of(shape, model.slope, blocks)
}

test "widening with waste gains no more than the unreached ore" (kind: Kind, seed: u64) {
  solid = medium_model(kind, seed)
  model = each(solid, with_air(solid, seed))
  wide = widened(model, seed)
  gain = best_pit.find(wide).value - best_pit.find(model).value
  expect gain <= find(model).value

  gains_north_and_south = kind is :angles and model.shape.rows == 1 and wide.shape.rows > 1
  expect gain >= 0 or gains_north_and_south
}

test "with angles, a cross-section that's given more rows needs cover to the north and south" {
  (header, air) = ("block 10 10 10\nslope 45", each("0 0 0", "~ ~ ~"))
  one_row = model_file.parse("size 3 1 2\n{header}\n{air}\n0 5 0")
  expect best_pit.find(one_row).value == 5 and find(one_row) == UnreachedOre {}

  two_rows = model_file.parse("size 3 2 2\n{header}\n{air}\n{air}\n0 5 0\n{air}")
  expect best_pit.find(two_rows).value == 0
    and find(two_rows) == UnreachedOre { blocks: 1, value: 5 }
}

test "widening with air can gain all of the unreached ore" {
  narrow = section(["0 0", "3 4"])
  expect best_pit.find(narrow).value == 0 and find(narrow).value == 7

  wide = section(each(["0 0 0 0", "0 3 4 0"], ["~ 0 0 ~", "~ 3 4 ~"]))
  expect best_pit.find(wide).value == 7 and find(wide) == UnreachedOre {}
}
