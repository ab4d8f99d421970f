// Finds the ore that the sides of the model keep out of reach.
import ./model { Model, Money, Place, is_in_cone, needs_outside_ground, reaches_outside }
import ./shadow

pub spec fn needs_protected_ground(model: Model, tip: Place) -> Bool {
  any upper: Place {
    is_in_cone(model, tip, upper)
      and model.contains(upper)
      and model.blocks[model.index_of(upper)] is :protected
  }
}

// **A block counts if it's ore, and some of its cone is outside the model, and none is protected.**
pub spec fn is_unreached(model: Model, block: Int) -> Bool {
  require 0 <= block < model.blocks.size

  model.blocks[block] is :rock(value)
    and value > 0
    and needs_outside_ground(model, model.place_of(block))
    and not needs_protected_ground(model, model.place_of(block))
}

pub spec fn unreached_cents(model: Model, block: Int) -> Int {
  require 0 <= block < model.blocks.size

  if is_unreached(model, block) and model.blocks[block] is :rock(value) { value.units } else { 0 }
}

pub data UnreachedOre { blocks: Int = 0, value: Money = 0 }

// Whether these are the exact count and sum of the blocks before `end` that count.
pub spec fn UnreachedOre.describes(self, model: Model, end: Int) -> Bool {
  require 0 <= end <= model.blocks.size

  @blocks == range_list(0, end).count(block => is_unreached(model, block))
    and @value.units == range_list(0, end).sum(block => unreached_cents(model, block))
}

pub fn find(model: Model) -> UnreachedOre {
  claim result.describes(model, model.blocks.size)

  is_held_back = shadow.cast(model, model.blocks.map(block => block is :protected))
  var ore = UnreachedOre {}
  for block in 0..model.blocks.size {
    cents = model.blocks[block].cents()
    if cents > 0 and not is_held_back[block] and reaches_outside(model, model.place_of(block)) {
      ore.blocks += 1
      ore.value += Money.units(cents)
    }
  }

  ore
}
