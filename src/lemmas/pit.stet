// Why a pit is safe just when none of it lies under the ground that it leaves.
part of pit

proof fn shadow_decides(model: Model, dug: [Bool], is_left: [Bool], block: Size) {
  require dug.size == model.blocks.size, block < dug.size, is_left.size == dug.size
  require every other in 0..dug.size {
    is_left[other] == (not dug[other] and model.blocks[other] is not :air)
  }

  spec tip = model.place_of(block)
  claim is_uncovered(model, dug, block)
    == not (is_under(model, is_left, tip) or needs_outside_ground(model, tip))
}

// All that an uncovered block requires is uncovered too, whether it's rock or air.
pub proof fn cover_is_uncovered(model: Model, dug: [Bool], block: Int, upper: Place) {
  require dug.size == model.blocks.size, 0 <= block < dug.size, is_uncovered(model, dug, block)
  require model.requires(model.place_of(block), upper)
  claim model.contains(upper) and is_uncovered(model, dug, model.index_of(upper))

  prove every higher: Place {
    if is_in_cone(model, upper, higher) { is_in_cone(model, model.place_of(block), higher) }
  }

  prove is_in_cone(model, upper, upper)

  places_are_distinct(model, upper)
}

proof fn stack_is_in_cone(model: Model, tip: Place, level: Int) {
  require 0 <= level <= tip.level
  claim is_in_cone(model, tip, Place { ..tip, level })
  decreases tip.level

  if level < tip.level {
    stack_is_in_cone(model, Place { ..tip, level: tip.level - 1 }, level)
  }
}
