// Checks that a cut really is the best pit, so that nothing in min_cut.stet has to be trusted.
//
// Move money from a block to one that it requires, and no safe pit loses by it: a pit that has the
// payer has the payee too. After any number of such payments, no pit is worth more than all the
// positive balances together. So a safe pit that's worth that much is the best there is.
part lemmas/best_pit

import ./min_cut { Cut, Payment }
import ./model { Model }
import ./pit { Pit, is_safe, worth }

// **No safe pit is worth more than this.**
pub spec fn is_ceiling(model: Model, cents: Int) -> Bool {
  every dug: [Bool] {
    if is_safe(model, dug) { worth(model, dug) <= cents }
  }
}

spec fn held_by(dug: [Bool], balances: [Int]) -> Int {
  range_list(0, dug.size).sum(block => if dug[block] { balances[block] } else { 0 })
}

spec fn covers_every_pit(model: Model, balances: [Int]) -> Bool {
  balances.size == model.blocks.size and every dug: [Bool] {
    if is_safe(model, dug) { worth(model, dug) <= held_by(dug, balances) }
  }
}

fn is_allowed(model: Model, payment: Payment) -> Bool {
  claim result
    == (payment.cents >= 0
      and payment.payer < model.blocks.size
      and payment.payee < model.blocks.size
      and model.slope.requires(model.place_of(payment.payer), model.place_of(payment.payee)))

  if payment.cents < 0 or max(payment.payer, payment.payee) >= model.blocks.size { return false }
  lower = model.place_of(payment.payer)
  upper = model.place_of(payment.payee)
  model.slope.steps().any(step => lower.up(step) == upper)
}

fn pay(model: Model, edit balances: List<Int>, payment: Payment) {
  proved require covers_every_pit(model, balances), is_allowed(model, payment)
  claim covers_every_pit(model, balances)

  spec before = balances
  balances[payment.payer] -= payment.cents
  spec between = balances
  balances[payment.payee] += payment.cents

  prove every dug: [Bool] {
    if is_safe(model, dug) { held_by(dug, before) <= held_by(dug, balances) }
  } by {
    if is_safe(model, dug) {
      // This is why a payment can't leave a safe pit.
      prove if dug[payment.payer] { dug[payment.payee] }
      one_balance_changes(dug, before, between, payment.payer)
      one_balance_changes(dug, between, balances, payment.payee)
    }
  }
}

fn spare_cents(model: Model, balances: [Int]) -> Int {
  proved require covers_every_pit(model, balances)
  claim is_ceiling(model, result)

  var cents = 0
  for block, balance in balances {
    invariant cents == range_list(0, block).sum(earlier => spare_in(model, balances, earlier))

    if balance > 0 and not model.is_off_limits(block) { cents += balance }
  }

  prove every dug: [Bool] {
    if is_safe(model, dug) { held_by(dug, balances) <= cents }
  } by {
    if is_safe(model, dug) { no_pit_holds_more(model, balances, dug) }
  }

  cents
}

// The ceiling that some payments show, or none if one of them isn't allowed.
fn ceiling(model: Model, payments: [Payment]) -> Int? {
  claim if result is some(cents) { is_ceiling(model, cents) }

  var balances = model.blocks.map(block => block.cents())
  for payment in payments {
    invariant covers_every_pit(model, balances)

    if not is_allowed(model, payment) { return none }
    pay(model, edit balances, payment)
  }

  spare_cents(model, balances)
}

// Returns none unless the cut is a safe pit, and its payments show that it's the best.
fn certified(model: Model, cut: Cut) -> Pit? {
  claim if result is some(pit) { pit.is_sound(model) and is_ceiling(model, pit.value.units) }

  pit = try Pit.checked(model, cut.dug)
  if ceiling(model, cut.payments) == pit.value.units { pit } else { none }
}

pub fn find(model: Model) -> Pit {
  claim result.is_sound(model) and is_ceiling(model, result.value.units)

  certified(model, min_cut.solve(model)) else panic("the minimum cut didn't pass its check")
}
