// Finds the blocks that no best pit can do without.
part of best_pit

type Search { is_found: List<Bool>, waiting: List<Size> }

fn Search.add(edit self, block: Size) {
  if not replace(edit @is_found[block], true) { @waiting.push(block) }
}

spec fn Search.has_only_essentials(self, model: Model, cents: Int) -> Bool {
  @is_found.size == model.blocks.size
    and (every block in @waiting { is_essential(model, cents, block) })
    and every block in 0..@is_found.size {
      if @is_found[block] { is_essential(model, cents, block) }
    }
}

// A pit that's worth all of the spare money needs the blocks that hold it, and any that one of its
// blocks requires or is paid by. Call this only once there's known to be such a pit, since
// otherwise the search may run past the side of the model.
fn essential_blocks(model: Model, balances: [Int], payments: [Payment]) -> List<Bool> {
  proved require covers_every_pit(model, balances), shows_outside_payers(model, balances, payments)
  spec cents = all_spare(model, balances)
  claim every block in 0..result.size {
    if result[block] { is_essential(model, cents, block) }
  }

  // Each block's incoming payments form a linked list, from the latest back.
  var latest = List<Size?>.filled(balances.size, none), earlier = List<Size?>()
  for at, payment in payments { earlier.push(replace(edit latest[payment.payee], at)) }

  var search = Search { is_found: List.filled(balances.size, false), waiting: [] }
  for block in 0..balances.size {
    if has_spare(model, balances, block) {
      search.add(block)
      proof spare_money_is_essential(model, balances, block)
    }
  }

  links = Links.of(model)
  var skips = Skips.new(balances.size)
  while search.waiting.pop() is some(block) {
    invariant search.has_only_essentials(model, cents)

    for run in links.above(block) {
      first = block - run.back
      while skips.find_below(search.is_found, first, first + run.size, true) is some(upper) {
        // Nothing is proved about the links, so this tests that the block is required.
        if not is_required(model, block, upper) { break }
        search.add(upper)
        proof cover_is_essential(model, cents, block, model.place_of(upper))
      }
    }

    var incoming = latest[block]
    while incoming is some(at) {
      // Nothing is proved about these lists, so this tests the payee again.
      payment = payments[at]
      if payment.payee == block and payment.cents > 0 {
        search.add(payment.payer)
        proof payer_is_essential(model, balances, payments, at)
      }

      incoming = earlier[at]
    }
  }

  search.is_found
}
