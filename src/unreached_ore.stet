// Finds the ore that the sides of the model keep out of reach.
import ./model { Model, Money, Place }

pub data UnreachedOre { blocks: Int = 0, value: Money = 0 }

// A cone is widest at the surface, where it has spread by a step for each level that it has risen.
fn reaches_outside(model: Model, place: Place) -> Bool {
  model.slope.steps().any(step => not model.contains(Place {
    level: 0,
    row: place.row + step.rows * place.level,
    column: place.column + step.columns * place.level,
  }))
}

// Whether each block is protected or requires one that is, directly or through others. The ground
// outside the model can be skipped, since it leads to no block that those inside don't lead to.
fn held_back_blocks(model: Model) -> List<Bool> {
  var is_held_back = List<Bool>()
  for block in 0..model.blocks.size {
    place = model.place_of(block)
    is_held = model.blocks[block] is :protected or model.slope.steps().any(step => {
      upper = place.up(step)
      model.contains(upper) and is_held_back[model.index_of(upper)]
    })

    is_held_back.push(is_held)
  }

  is_held_back
}

pub fn find(model: Model) -> UnreachedOre {
  is_held_back = held_back_blocks(model)
  var ore = UnreachedOre {}
  for block in 0..model.blocks.size {
    cents = model.blocks[block].cents()
    if cents > 0 and not is_held_back[block] and reaches_outside(model, model.place_of(block)) {
      ore.blocks += 1
      ore.value += Money.units(cents)
    }
  }

  ore
}
