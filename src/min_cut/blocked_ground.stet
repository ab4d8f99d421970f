// Ground is blocked if its cone has protected ground, or ground outside the model. It's left out of
// the search, or its ore would pay for rock that other ore needs.
import ../links { Links }
import ../model { Model, reaches_outside }
import ../shadow
import ./forest { Forest }

// Whether each block is blocked.
pub fn find(model: Model) -> List<Bool> {
  var is_blocked = shadow.cast(model, model.blocks.map(block => block is :protected))
  for block, edit blocked in is_blocked {
    blocked = blocked or reaches_outside(model, model.place_of(block))
  }

  is_blocked
}

fn blocker_of(links: Links, is_blocked: [Bool], block: Size) -> Size {
  for run in links.above(block) {
    first = block - run.back
    if is_blocked[first..first + run.size].find(true) is some(at) { return first + at }
  }

  panic("a blocked block is off limits, or is linked to another")
}

// Passes the blocked ore's money up to blocks that are off limits, where the check doesn't count
// it. No blocked block is left with a balance.
pub fn write_off(edit forest: Forest, model: Model, links: Links, is_blocked: [Bool]) {
  for block, blocked in reverse is_blocked {
    if not blocked { continue }
    if forest.nodes[block].balance > 0 and not model.is_off_limits(block) {
      forest.pay_all(block, blocker_of(links, is_blocked, block))
    } else {
      forest.clear_balance(block)
    }
  }
}
