// Finds the ore that the sides of the model keep out of reach.
part lemmas/unreached_ore

import ./model { Model, Money, Place, Step, places_are_distinct }

// A block's cone is the block and all the ground that it requires, directly or through other
// blocks, in the model or outside it.
pub spec fn is_in_cone(model: Model, tip: Place, upper: Place) -> Bool {
  decreases tip.level

  upper == tip or any middle: Place {
    model.requires(tip, middle) and is_in_cone(model, middle, upper)
  }
}

pub spec fn needs_outside_ground(model: Model, tip: Place) -> Bool {
  any upper: Place { is_in_cone(model, tip, upper) and not model.contains(upper) }
}

pub spec fn needs_protected_ground(model: Model, tip: Place) -> Bool {
  any upper: Place {
    is_in_cone(model, tip, upper)
      and model.contains(upper)
      and model.blocks[model.index_of(upper)] is :protected
  }
}

// **A block counts if it's ore, and some of its cone is outside the model, and none is protected.**
pub spec fn is_unreached(model: Model, block: Int) -> Bool {
  require 0 <= block < model.blocks.size

  model.blocks[block] is :rock(value)
    and value > 0
    and needs_outside_ground(model, model.place_of(block))
    and not needs_protected_ground(model, model.place_of(block))
}

pub spec fn unreached_cents(model: Model, block: Int) -> Int {
  require 0 <= block < model.blocks.size

  if is_unreached(model, block) and model.blocks[block] is :rock(value) { value.units } else { 0 }
}

pub data UnreachedOre { blocks: Int = 0, value: Money = 0 }

// Whether these are the exact count and sum of the blocks before `end` that count.
pub spec fn UnreachedOre.describes(self, model: Model, end: Int) -> Bool {
  require 0 <= end <= model.blocks.size

  @blocks == range_list(0, end).count(block => is_unreached(model, block))
    and @value.units == range_list(0, end).sum(block => unreached_cents(model, block))
}

// A cone is widest at the surface, where it has spread by a step for each level that it has risen.
fn rim(tip: Place, step: Step) -> Place {
  Place {
    level: 0,
    row: tip.row + step.rows * tip.level,
    column: tip.column + step.columns * tip.level,
  }
}

fn reaches_outside(model: Model, tip: Place) -> Bool {
  require model.contains(tip)
  claim result == needs_outside_ground(model, tip)

  prove every step in model.slope.steps() { is_in_cone(model, tip, rim(tip, step)) }
  model.slope.steps().any(step => not model.contains(rim(tip, step)))
}

// Whether each block is protected or requires one that is, directly or through others. The ground
// outside the model can be skipped, since it leads to no block that those inside don't lead to.
fn held_back_blocks(model: Model) -> List<Bool> {
  claim result.size == model.blocks.size and every block, is_held in result {
    is_held == needs_protected_ground(model, model.place_of(block))
  }

  var is_held_back = List<Bool>()
  for block in 0..model.blocks.size {
    invariant is_held_back.size == block and every earlier in 0..block {
      is_held_back[earlier] == needs_protected_ground(model, model.place_of(earlier))
    }

    place = model.place_of(block)
    prove every step in model.slope.steps() {
      if model.contains(place.up(step)) {
        model.index_of(place.up(step)) < block
          and model.place_of(model.index_of(place.up(step))) == place.up(step)
      }
    } by {
      places_are_distinct(model, place.up(step))
    }

    is_held = model.blocks[block] is :protected or model.slope.steps().any(step => {
      upper = place.up(step)
      model.contains(upper) and is_held_back[model.index_of(upper)]
    })

    proof protection_passes_down(model, place)
    is_held_back.push(is_held)
  }

  is_held_back
}

pub fn find(model: Model) -> UnreachedOre {
  claim result.describes(model, model.blocks.size)

  is_held_back = held_back_blocks(model)
  var ore = UnreachedOre {}
  for block in 0..model.blocks.size {
    cents = model.blocks[block].cents()
    if cents > 0 and not is_held_back[block] and reaches_outside(model, model.place_of(block)) {
      ore.blocks += 1
      ore.value += Money.units(cents)
    }
  }

  ore
}
