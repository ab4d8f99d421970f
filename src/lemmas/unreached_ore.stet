// The facts about cones that unreached_ore.stet's proofs use.
part of unreached_ore

// The first step on a way from a cone's tip to another of its places. It never goes past that
// place.
spec fn step_toward(slope: Slope, tip: Place, upper: Place) -> Step {
  rows = (upper.row - tip.row).clamp(-1, 1)
  columns = (upper.column - tip.column).clamp(-1, 1)
  Step { rows, columns: if slope is :five and rows != 0 { 0 } else { columns } }
}

proof fn protection_passes_down(model: Model, tip: Place) {
  require model.contains(tip)
  claim needs_protected_ground(model, tip)
    == (model.blocks[model.index_of(tip)] is :protected or any step in model.slope.steps() {
      model.contains(tip.up(step)) and needs_protected_ground(model, tip.up(step))
    })
}
