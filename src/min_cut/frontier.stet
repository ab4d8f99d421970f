// A breadth-first search over the moves that money can make.
import ../links { Fan, Links }
import ../skips { Skips }
import ./forest { Forest }

// The blocks that have just been found.
type Frontier { blocks: List<Size> = [], is_seen: List<Bool>, skips: Skips }

fn Frontier.add(edit self, block: Size) {
  if not replace(edit @is_seen[block], true) { @blocks.push(block) }
}

inline fn Frontier.add_linked(edit self, fan: Fan) {
  var next = 0
  while fan.next_run(next, fan.runs.size, block => not @is_seen[block]) is some(at) {
    (first, end) = fan.ends(fan.runs[at])
    while @skips.find_below(@is_seen, first, end, true) is some(block) { @add(block) }
    next = at + 1
  }
}

// Where a search starts. It goes with the money from spare money, and against it from unpaid costs.
pub type Start = spare_money | unpaid_costs

// Visits the blocks that it finds, a move at a time, and never enters one that's left out. Every
// link of the forest has to carry a payment, since each is followed both ways.
pub fn spread(
  forest: Forest,
  links: Links,
  start: Start,
  take is_left_out: List<Bool>,
  visit: fn([Size]),
) {
  (sign, way) = match start {
    :spare_money => (1, forest.way)
    :unpaid_costs => (-1, forest.way.opposite())
  }

  var frontier = Frontier { is_seen: is_left_out, skips: Skips.new(forest.nodes.size) }
  for block, node in forest.nodes {
    if node.balance.sign() == sign { frontier.add(block) }
  }

  loop {
    // A parent's label can't be above its child's, so it's taken at once.
    var passed = 0
    while frontier.blocks.get(passed) is some(block) {
      if forest.nodes[block].parent is some(parent) { frontier.add(parent) }
      passed += 1
    }

    visit(frontier.blocks)
    var children = List<Size>()
    for block in replace(edit frontier.blocks, []) {
      frontier.add_linked(links.from(block, way))
      forest.add_children(block, edit children)
    }

    for child in children { frontier.add(child) }
    if frontier.blocks.is_empty() { return }
  }
}
