// Finds the maximum closure as a minimum cut, by Hochbaum's pseudoflow algorithm.
//
// The flow is money. A block pays its profit towards the blocks that it requires, which may pass it
// on upwards, and a payment can be taken back and sent elsewhere. When no spare money can reach an
// unpaid cost, the blocks that it can still reach are the best pit.
//
// min_cut/search.stet has the algorithm, and min_cut/turning.stet the rule of thumb that steers it.
import ./min_cut/forest { Payment }
import ./min_cut/search { Search }
import ./min_cut/turning
import ./model { Model }

// The payments are the evidence that no pit is better than this one.
pub data Cut { dug: List<Bool>, payments: List<Payment> }

// Call this once the flow is at its maximum. Every best pit has the blocks that spare money can
// still reach, so the pit that has no others is the smallest.
fn cut_of(model: Model, edit search: Search) -> Cut {
  is_reached = search.follow_spare_money()
  Cut { dug: model.without_air(is_reached), payments: search.forest.payments() }
}

// Proposes the smallest of the most valuable pits.
pub fn solve(model: Model) -> Cut {
  var search = Search.new(model)
  turning.run_to_end(edit search)
  cut_of(model, edit search)
}
