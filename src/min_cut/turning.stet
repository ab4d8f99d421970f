// The rule of thumb for when the search restarts, and which way it then goes. It only affects the
// time, since the pit is the same whatever it chooses. Its numbers were found by timing.
//
// Most of the work is in trees that search and find nothing, so it matters which side searches. If
// most blocks are in trees with money that they won't be able to spend, it's quicker to turn round
// and let the unpaid costs look for money.
import ../links { Way }
import ./search { Search }

// Most models need a few rises for each block, so the first round allows this many. With few links,
// rises are cheap enough to allow more: as many as it takes to try `extra_links_per_block` links.
const first_rises_per_block = 2
const extra_links_per_block = 18

// A round has stalled if it took more rises than this for each block that it stranded. Scattered
// ore takes 10 to 60, and a thick seam strands almost nothing.
const stalled_rises_per_strand = 250

// Exact labels leave no gaps to strand money at. So a stalled search that's going the right way
// only restarts after a round of this many rises for each block.
const long_round_rises_per_block = 8

// Spare money is in excess if it's more than the unpaid costs by one part in this many.
const excess_one_in = 7

// One very rich tree says nothing about the rest of the ground, so it counts for no more than one
// part in this many of the unpaid costs.
const richest_tree_one_in = 100

// The way in which fewer blocks would have to search.
fn cheaper_way(search: Search) -> Way {
  var rich_less_poor = 0, waiting = List<Size>()
  for root, node in search.forest.nodes {
    if node.balance == 0 or search.labels.is_stranded(root) { continue }
    waiting.push(root)
    while waiting.pop() is some(block) {
      rich_less_poor += node.balance.sign()
      search.forest.add_children(block, edit waiting)
    }
  }

  if rich_less_poor > 0 { search.forest.way.opposite() } else { search.forest.way }
}

// Whether there's plainly more spare money than the unpaid costs could take.
fn has_excess_money(search: Search) -> Bool {
  var unpaid = 0, spare = 0
  for root, node in search.forest.nodes {
    if not search.labels.is_stranded(root) { unpaid += max(-node.balance, 0) }
  }

  most_from_a_tree = unpaid.ceil_div(richest_tree_one_in)
  for root, node in search.forest.nodes {
    if not search.labels.is_stranded(root) { spare += node.balance.clamp(0, most_from_a_tree) }
  }

  spare - unpaid > unpaid / excess_one_in
}

// The way to restart in after a round, or none to carry on.
//
// A search that keeps stranding blocks is usually best left alone. Rich trees grow as they search,
// so where the ore only just pays, the other way looks cheaper than it is.
fn restart_way(search: Search, is_stalled: Bool, is_long_round: Bool) -> Way? {
  if not is_stalled and not has_excess_money(search) { return none }

  way = cheaper_way(search)
  if way != search.forest.way or (is_stalled and is_long_round) { way } else { none }
}

// Searches in rounds until the flow is at its maximum. Each later round doubles the work so far, so
// restarts are a small part of a long search.
pub fn run_to_end(edit search: Search) {
  blocks = search.labels.unstranded_count()
  extra_rises_per_block = extra_links_per_block / max(search.links.most(), 1)
  var allowance = (first_rises_per_block + extra_rises_per_block) * blocks
  loop {
    unstranded_before = search.labels.unstranded_count()
    if search.advance(allowance) { return }

    stranded = unstranded_before - search.labels.unstranded_count()
    is_stalled = stranded < allowance / stalled_rises_per_strand
    is_long_round = allowance >= long_round_rises_per_block * blocks
    if restart_way(search, is_stalled, is_long_round) is some(way) { search.restart(way) }
    allowance = search.rises
  }
}
