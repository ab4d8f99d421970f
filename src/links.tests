import ./model { reaches_outside }
import ./samples { Kind, medium_model, tall_model }

// Each link that's found by going one way, as its lower block and its upper one.
fn pairs(model: Model, way: Way) -> List<(Int, Int)> {
  links = Links.of(model)
  fits =
    List.filled_by(model.blocks.size, block => not reaches_outside(model, model.place_of(block)))
  var found = List<(Int, Int)>()
  for block in 0..fits.size {
    if not fits[block] { continue }
    fan = links.from(block, way)
    for run in fan.runs {
      (first, end) = fan.ends(run)
      for other in first..end {
        if fits[other] { found.push((max(block, other), min(block, other))) }
      }
    }
  }

  found.sorted()
}

test "the links down are the links up, between blocks whose cones fit" (kind: Kind, seed: u64) {
  model = each(medium_model(kind, seed), tall_model(seed))
  expect pairs(model, :down) == pairs(model, :up)
}
