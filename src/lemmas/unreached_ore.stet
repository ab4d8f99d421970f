// The facts about cones that unreached_ore.stet's proofs use.
part of unreached_ore

proof fn protection_passes_down(model: Model, tip: Place) {
  require model.contains(tip)
  claim needs_protected_ground(model, tip)
    == (model.blocks[model.index_of(tip)] is :protected or any step in model.slope.steps() {
      model.contains(tip.up(step)) and needs_protected_ground(model, tip.up(step))
    })
}
