// Checks that a cut really is the best pit, so that nothing in min_cut.stet has to be trusted.
//
// Move money from a block to one that it requires, and no safe pit loses by it: a pit that has the
// payer has the payee too. After any number of such payments, no pit is worth more than all the
// positive balances together. So a safe pit that's worth that much is the best there is.
//
// To be worth that much, a pit has to hold every positive balance, and can't be paid by a block
// that it leaves. So some blocks are in every best pit, and a best pit that has no others is the
// smallest.
//
// Money passes through air, so here a pit also has any air with no ground left in its cone.
part essential_blocks, lemmas/best_pit

import ./links { Links }
import ./min_cut { Cut }
import ./min_cut/forest { Payment }
import ./model { Model, Place }
import ./pit { Pit, cover_is_uncovered, is_safe, is_uncovered, worth }
import ./skips { Skips }

// **No safe pit is worth more than this.**
pub spec fn is_ceiling(model: Model, cents: Int) -> Bool {
  every dug: [Bool] {
    if is_safe(model, dug) { worth(model, dug) <= cents }
  }
}

// No safe pit is worth this much without uncovering the block, which for rock means digging it.
pub spec fn is_essential(model: Model, cents: Int, block: Int) -> Bool {
  0 <= block < model.blocks.size and every dug: [Bool] {
    if is_safe(model, dug) and worth(model, dug) >= cents { is_uncovered(model, dug, block) }
  }
}

// **Nothing is dug for no gain.**
pub spec fn is_smallest(model: Model, pit: Pit) -> Bool {
  every block in 0..pit.dug.size {
    if pit.dug[block] {
      block < model.blocks.size and every dug: [Bool] {
        if is_safe(model, dug) and worth(model, dug) >= pit.value.units { dug[block] }
      }
    }
  }
}

// Whether a safe pit has each block: the rock that it digs, and the air that it leaves uncovered.
spec fn extent(model: Model, dug: [Bool]) -> [Bool] {
  opaque

  require is_safe(model, dug)
  claim result.size == dug.size
    and every block, has_it in result { has_it == is_uncovered(model, dug, block) }

  range_list(0, dug.size).map(block => is_uncovered(model, dug, block))
}

spec fn held_by(has: [Bool], balances: [Int]) -> Int {
  range_list(0, has.size).sum(block => if has[block] { balances[block] } else { 0 })
}

spec fn covers_every_pit(model: Model, balances: [Int]) -> Bool {
  balances.size == model.blocks.size and every dug: [Bool] {
    if is_safe(model, dug) { worth(model, dug) <= held_by(extent(model, dug), balances) }
  }
}

// What a payment brings into a pit from a block that the pit leaves.
spec fn brought_in(has: [Bool], payment: Payment) -> Int {
  if has.get(payment.payee) == true and has.get(payment.payer) != true { payment.cents } else { 0 }
}

// A pit that's paid by a block that it leaves is worth less than the balances that it holds.
spec fn shows_outside_payers(model: Model, balances: [Int], payments: [Payment]) -> Bool {
  balances.size == model.blocks.size and every dug: [Bool] {
    if is_safe(model, dug) and worth(model, dug) >= held_by(extent(model, dug), balances) {
      every payment in payments { brought_in(extent(model, dug), payment) == 0 }
    }
  }
}

fn is_required(model: Model, block: Size, other: Size) -> Bool {
  require block < model.blocks.size, other < model.blocks.size
  claim result == model.requires(model.place_of(block), model.place_of(other))

  (lower, upper) = (model.place_of(block), model.place_of(other))
  model.is_required(lower.level, upper.level, upper.row - lower.row, upper.column - lower.column)
}

fn is_allowed(model: Model, payment: Payment) -> Bool {
  claim result
    == (payment.cents >= 0
      and payment.payer < model.blocks.size
      and payment.payee < model.blocks.size
      and model.requires(model.place_of(payment.payer), model.place_of(payment.payee)))

  if payment.cents < 0 or max(payment.payer, payment.payee) >= model.blocks.size { return false }
  is_required(model, payment.payer, payment.payee)
}

fn pay(model: Model, edit balances: List<Int>, payment: Payment) {
  proved require balances.size == model.blocks.size, is_allowed(model, payment)
  claim balances.size == model.blocks.size
  claim every dug: [Bool] {
    if is_safe(model, dug) {
      held_by(extent(model, dug), balances)
        == held_by(extent(model, dug), old balances) + brought_in(extent(model, dug), payment)
    }
  }

  spec before = balances
  balances[payment.payer] -= payment.cents
  spec between = balances
  balances[payment.payee] += payment.cents

  prove every dug: [Bool] {
    if is_safe(model, dug) {
      held_by(extent(model, dug), balances)
        == held_by(extent(model, dug), before) + brought_in(extent(model, dug), payment)
    }
  } by {
    if is_safe(model, dug) {
      // This is why a payment can't leave a safe pit.
      prove if extent(model, dug)[payment.payer] { extent(model, dug)[payment.payee] } by {
        cover_is_uncovered(model, dug, payment.payer, model.place_of(payment.payee))
      }

      one_balance_changes(extent(model, dug), before, between, payment.payer)
      one_balance_changes(extent(model, dug), between, balances, payment.payee)
    }
  }
}

// What each block holds after some payments, or none if one of them isn't allowed.
fn balances_after(model: Model, payments: [Payment]) -> List<Int>? {
  claim if result is some(balances) {
    covers_every_pit(model, balances) and shows_outside_payers(model, balances, payments)
  }

  var balances = model.blocks.map(block => block.cents())
  proof values_cover_every_pit(model, balances)
  for at, payment in payments {
    // No payment takes money out of a safe pit, and one from outside it brings some in.
    invariant covers_every_pit(model, balances)
    invariant shows_outside_payers(model, balances, payments[..at])

    if not is_allowed(model, payment) { return none }
    pay(model, edit balances, payment)
  }

  balances
}

spec fn spare_in(model: Model, balances: [Int], block: Int) -> Int {
  require balances.size == model.blocks.size, 0 <= block < balances.size

  if model.is_off_limits(block) { 0 } else { max(balances[block], 0) }
}

spec fn all_spare(model: Model, balances: [Int]) -> Int {
  require balances.size == model.blocks.size

  range_list(0, balances.size).sum(block => spare_in(model, balances, block))
}

fn has_spare(model: Model, balances: [Int], block: Size) -> Bool {
  require balances.size == model.blocks.size, block < balances.size

  balances[block] > 0 and not model.is_off_limits(block)
}

fn spare_cents(model: Model, balances: [Int]) -> Int {
  proved require balances.size == model.blocks.size
  claim result == all_spare(model, balances)

  var cents = 0
  for block, balance in balances {
    invariant cents == range_list(0, block).sum(earlier => spare_in(model, balances, earlier))

    if has_spare(model, balances, block) { cents += balance }
  }

  cents
}

// Returns none unless the cut is a safe pit, and its payments show that it's the smallest of the
// best.
fn certified(model: Model, cut: Cut) -> Pit? {
  claim if result is some(pit) {
    pit.is_sound(model) and is_ceiling(model, pit.value.units) and is_smallest(model, pit)
  }

  pit = try Pit.checked(model, cut.dug)
  balances = try balances_after(model, cut.payments)
  if spare_cents(model, balances) != pit.value.units { return none }
  proof spare_money_is_a_ceiling(model, balances)
  if model.without_air(essential_blocks(model, balances, cut.payments)) != pit.dug { return none }
  pit
}

pub fn find(model: Model) -> Pit {
  claim result.is_sound(model) and is_ceiling(model, result.value.units)
  claim is_smallest(model, result)

  certified(model, min_cut.solve(model)) else panic("the minimum cut didn't pass its check")
}
