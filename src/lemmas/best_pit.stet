// The facts about sums and essential blocks that best_pit.stet's proofs use.
part of best_pit

proof fn one_balance_changes(has: [Bool], before: [Int], after: [Int], changed: Int) {
  require before.size == has.size, after.size == has.size, 0 <= changed < has.size
  require every block in 0..has.size { block == changed or before[block] == after[block] }
  claim held_by(has, after) - held_by(has, before)
    == if has[changed] { after[changed] - before[changed] } else { 0 }

  sum_differs_at(
    range_list(0, has.size),
    changed,
    block => if has[block] { before[block] } else { 0 },
    block => if has[block] { after[block] } else { 0 },
  )
}

// A safe pit has just the rock that it digs, and nothing that's off limits.
proof fn uncovered_rock_is_dug(model: Model, dug: [Bool], block: Int) {
  require is_safe(model, dug), 0 <= block < dug.size
  claim dug[block] == (is_uncovered(model, dug, block) and model.blocks[block] is not :air)
  claim if is_uncovered(model, dug, block) { not model.is_off_limits(block) }
}

proof fn extent_adds_only_air(model: Model, dug: [Bool]) {
  require is_safe(model, dug)
  claim every block, has_it in extent(model, dug) {
    dug[block] == (has_it and model.blocks[block] is not :air)
      and if has_it { not model.is_off_limits(block) }
  } by {
    uncovered_rock_is_dug(model, dug, block)
  }
}

proof fn values_cover_every_pit(model: Model, balances: [Int]) {
  require balances == model.blocks.map(block => block.cents())
  claim covers_every_pit(model, balances)

  prove every dug: [Bool] {
    if is_safe(model, dug) { worth(model, dug) <= held_by(extent(model, dug), balances) }
  } by {
    extent_adds_only_air(model, dug)
  }
}

proof fn no_pit_holds_more(model: Model, balances: [Int], dug: [Bool]) {
  require balances.size == model.blocks.size, is_safe(model, dug)
  claim held_by(extent(model, dug), balances) <= all_spare(model, balances)

  extent_adds_only_air(model, dug)
}

proof fn spare_money_is_a_ceiling(model: Model, balances: [Int]) {
  require covers_every_pit(model, balances)
  claim is_ceiling(model, all_spare(model, balances))

  prove every dug: [Bool] {
    if is_safe(model, dug) {
      held_by(extent(model, dug), balances) <= all_spare(model, balances)
    }
  } by {
    no_pit_holds_more(model, balances, dug)
  }
}

proof fn leaving_spare_money_loses_it(model: Model, balances: [Int], dug: [Bool], left: Int) {
  require balances.size == model.blocks.size, is_safe(model, dug), 0 <= left < dug.size
  require not is_uncovered(model, dug, left)
  claim held_by(extent(model, dug), balances)
    <= all_spare(model, balances) - spare_in(model, balances, left)

  spec emptied = balances.with_item_at(left, 0)
  no_pit_holds_more(model, emptied, dug)
  sum_differs_at(
    range_list(0, dug.size),
    left,
    block => spare_in(model, balances, block),
    block => spare_in(model, emptied, block),
  )
}

proof fn spare_money_is_essential(model: Model, balances: [Int], block: Int) {
  require covers_every_pit(model, balances), 0 <= block < balances.size
  require spare_in(model, balances, block) > 0
  claim is_essential(model, all_spare(model, balances), block)

  prove every dug: [Bool] {
    if is_safe(model, dug) and not is_uncovered(model, dug, block) {
      held_by(extent(model, dug), balances) < all_spare(model, balances)
    }
  } by {
    if is_safe(model, dug) and not is_uncovered(model, dug, block) {
      leaving_spare_money_loses_it(model, balances, dug, block)
    }
  }
}

proof fn cover_is_essential(model: Model, cents: Int, block: Int, upper: Place) {
  require is_essential(model, cents, block), model.contains(upper)
  require model.requires(model.place_of(block), upper)
  claim is_essential(model, cents, model.index_of(upper))

  prove every dug: [Bool] {
    if is_safe(model, dug) and is_uncovered(model, dug, block) {
      is_uncovered(model, dug, model.index_of(upper))
    }
  } by {
    cover_is_uncovered(model, dug, block, upper)
  }
}

proof fn payer_is_essential(model: Model, balances: [Int], payments: [Payment], at: Int) {
  require shows_outside_payers(model, balances, payments), 0 <= at < payments.size
  require payments[at].cents > 0, payments[at].payer < balances.size
  require is_essential(model, all_spare(model, balances), payments[at].payee)
  claim is_essential(model, all_spare(model, balances), payments[at].payer)

  prove every dug: [Bool] {
    if is_safe(model, dug) {
      held_by(extent(model, dug), balances) <= all_spare(model, balances)
    }
  } by {
    if is_safe(model, dug) { no_pit_holds_more(model, balances, dug) }
  }
}
