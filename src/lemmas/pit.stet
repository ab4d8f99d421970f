// Why a pit is safe just when none of it lies under the ground that it leaves.
part of pit

proof fn cone_is_dug(model: Model, dug: [Bool], tip: Place, upper: Place) {
  require is_safe(model, dug), model.contains(tip), dug[model.index_of(tip)]
  require is_in_cone(model, tip, upper)
  claim model.contains(upper) and dug[model.index_of(upper)]
  decreases tip.level

  if upper != tip {
    places_are_distinct(model, tip)
    prove every middle: Place {
      if model.requires(tip, middle) and is_in_cone(model, middle, upper) {
        model.contains(upper) and dug[model.index_of(upper)]
      }
    } by {
      cone_is_dug(model, dug, middle, upper)
    }
  }
}

proof fn shadow_decides(model: Model, dug: [Bool], is_left: [Bool], block: Size) {
  require dug.size == model.blocks.size, block < dug.size, dug[block]
  require is_left.size == dug.size, every other in 0..dug.size { is_left[other] == not dug[other] }

  spec tip = model.place_of(block)
  spec is_refused = is_under(model, is_left, tip) or model.is_off_limits(block)
  claim if is_safe(model, dug) { not is_refused }
  claim is_refused or (model.blocks[block] is not :protected and is_uncovered(model, dug, block))

  prove every upper: Place {
    if model.requires(tip, upper) { is_in_cone(model, tip, upper) }
  }

  prove every upper: Place {
    if is_safe(model, dug) and is_in_cone(model, tip, upper) {
      model.contains(upper) and dug[model.index_of(upper)]
    }
  } by {
    cone_is_dug(model, dug, tip, upper)
  }
}
