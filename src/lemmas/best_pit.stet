// The facts about sums that best_pit.stet's proofs use.
part of best_pit

proof fn one_balance_changes(dug: [Bool], before: [Int], after: [Int], changed: Int) {
  require before.size == dug.size, after.size == dug.size, 0 <= changed < dug.size
  require every block in 0..dug.size { block == changed or before[block] == after[block] }
  claim held_by(dug, after) - held_by(dug, before)
    == if dug[changed] { after[changed] - before[changed] } else { 0 }

  sum_differs_at(
    range_list(0, dug.size),
    changed,
    block => if dug[block] { before[block] } else { 0 },
    block => if dug[block] { after[block] } else { 0 },
  )
}

spec fn spare_in(model: Model, balances: [Int], block: Int) -> Int {
  require balances.size == model.blocks.size, 0 <= block < balances.size

  if model.is_off_limits(block) { 0 } else { max(balances[block], 0) }
}

proof fn no_pit_holds_more(model: Model, balances: [Int], dug: [Bool]) {
  require balances.size == model.blocks.size, is_safe(model, dug)
  claim held_by(dug, balances)
    <= range_list(0, dug.size).sum(block => spare_in(model, balances, block))

  prove every block in 0..dug.size {
    if dug[block] { not model.is_off_limits(block) }
  } by {
    if dug[block] { dug_is_within_limits(model, dug, block) }
  }
}

proof fn dug_is_within_limits(model: Model, dug: [Bool], block: Int) {
  require is_safe(model, dug), 0 <= block < dug.size, dug[block]
  claim not model.is_off_limits(block)

  place = model.place_of(block)
  prove every step in model.slope.steps() {
    if place.level > 0 { model.slope.requires(place, place.up(step)) }
  }
}
