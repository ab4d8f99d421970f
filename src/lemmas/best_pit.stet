// The facts about sums and essential blocks that best_pit.stet's proofs use.
part of best_pit

proof fn one_balance_changes(dug: [Bool], before: [Int], after: [Int], changed: Int) {
  require before.size == dug.size, after.size == dug.size, 0 <= changed < dug.size
  require every block in 0..dug.size { block == changed or before[block] == after[block] }
  claim held_by(dug, after) - held_by(dug, before)
    == if dug[changed] { after[changed] - before[changed] } else { 0 }

  sum_differs_at(
    range_list(0, dug.size),
    changed,
    block => if dug[block] { before[block] } else { 0 },
    block => if dug[block] { after[block] } else { 0 },
  )
}

proof fn no_pit_holds_more(model: Model, balances: [Int], dug: [Bool]) {
  require balances.size == model.blocks.size, is_safe(model, dug)
  claim held_by(dug, balances) <= all_spare(model, balances)
}

proof fn spare_money_is_a_ceiling(model: Model, balances: [Int]) {
  require covers_every_pit(model, balances)
  claim is_ceiling(model, all_spare(model, balances))

  prove every dug: [Bool] {
    if is_safe(model, dug) { held_by(dug, balances) <= all_spare(model, balances) }
  }
}

proof fn leaving_spare_money_loses_it(model: Model, balances: [Int], dug: [Bool], left: Int) {
  require balances.size == model.blocks.size, is_safe(model, dug), 0 <= left < dug.size
  require not dug[left]
  claim held_by(dug, balances) <= all_spare(model, balances) - spare_in(model, balances, left)

  spec emptied = balances.with_item_at(left, 0)
  no_pit_holds_more(model, emptied, dug)
  sum_differs_at(
    range_list(0, dug.size),
    left,
    block => spare_in(model, balances, block),
    block => spare_in(model, emptied, block),
  )
}

proof fn spare_money_is_essential(model: Model, balances: [Int], block: Int) {
  require covers_every_pit(model, balances), 0 <= block < balances.size
  require spare_in(model, balances, block) > 0
  claim is_essential(model, all_spare(model, balances), block)

  prove every dug: [Bool] {
    if is_safe(model, dug) and not dug[block] {
      held_by(dug, balances) < all_spare(model, balances)
    }
  } by {
    if is_safe(model, dug) and not dug[block] {
      leaving_spare_money_loses_it(model, balances, dug, block)
    }
  }
}

proof fn cover_is_essential(model: Model, cents: Int, block: Int, upper: Place) {
  require is_essential(model, cents, block), model.contains(upper)
  require model.requires(model.place_of(block), upper)
  claim is_essential(model, cents, model.index_of(upper))
}

proof fn payer_is_essential(model: Model, balances: [Int], payments: [Payment], at: Int) {
  require shows_outside_payers(model, balances, payments), 0 <= at < payments.size
  require payments[at].cents > 0, payments[at].payer < balances.size
  require is_essential(model, all_spare(model, balances), payments[at].payee)
  claim is_essential(model, all_spare(model, balances), payments[at].payer)

  prove every dug: [Bool] {
    if is_safe(model, dug) { held_by(dug, balances) <= all_spare(model, balances) }
  } by {
    if is_safe(model, dug) { no_pit_holds_more(model, balances, dug) }
  }
}
