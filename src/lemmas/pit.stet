// The facts about cones that the proofs about safe pits use.
part of pit

// All that an uncovered block requires is uncovered too, whether it's rock or air.
pub proof fn cover_is_uncovered(model: Model, dug: [Bool], block: Int, upper: Place) {
  require dug.size == model.blocks.size, 0 <= block < dug.size, is_uncovered(model, dug, block)
  require model.requires(model.place_of(block), upper)
  claim model.contains(upper) and is_uncovered(model, dug, model.index_of(upper))

  places_are_distinct(model, upper)
}

proof fn stack_is_in_cone(model: Model, tip: Place, level: Int) {
  require 0 <= level <= tip.level
  claim is_in_cone(model, tip, Place { ..tip, level })
  decreases tip.level

  if level < tip.level {
    stack_is_in_cone(model, Place { ..tip, level: tip.level - 1 }, level)
  }
}
