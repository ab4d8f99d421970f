import ./model { Slope }
import ./model_file
import ./samples { at_the_limit, medium_model, section, unreached_amounts }

test "ore counts if its cone leaves the model on any level" {
  expect find(section(["1 2 4 8 16", "0 0 0 0 0", "0 0 0 0 0"])) == UnreachedOre {}
  expect find(section(["0 0 0 0 0", "1 2 4 8 16", "0 0 0 0 0"]))
    == UnreachedOre { blocks: 2, value: 17 }
  expect find(section(["0 0 0 0 0", "0 0 0 0 0", "1 2 4 8 16"]))
    == UnreachedOre { blocks: 4, value: 27 }
}

test "ore counts even if it wouldn't pay, but air and waste don't" {
  expect find(section(["-9 -9", "0 -1", "0.01 X"])) == UnreachedOre { blocks: 1, value: 0.01 }
}

test "ore doesn't count if there's protected ground anywhere in its cone" {
  expect find(section(["0 0 0 X 0", "0 0 0 0 0", "1 2 4 8 16"]))
    == UnreachedOre { blocks: 1, value: 1 }

  // The blocks between the X and the ore are themselves out of reach.
  expect find(section(["X", "0", "0", "5"])) == UnreachedOre {}
}

test "the end of one row isn't beside the start of the next" {
  slope = each(Slope.all)
  model = model_file.parse("size 3 2 2\nslope {slope.name}\n0 0 X\n0 0 0\n0 0 0\n7 0 0")
  expect find(model) == UnreachedOre { blocks: 1, value: 7 }
}

test "it finds the same ore as following every cone does" (slope: Slope, seed: u64) {
  drawn = medium_model(slope, seed)
  for model in [drawn, at_the_limit(drawn, seed)] {
    amounts = unreached_amounts(model)
    expect find(model) == UnreachedOre { blocks: amounts.size, value: Money.units(amounts.sum()) }
  }
}
