// Finds the maximum closure as a minimum cut, by Hochbaum's pseudoflow algorithm.
//
// The flow is money. A block pays its profit towards the blocks that it requires, which may pass it
// on upwards, and a payment can be taken back and sent elsewhere. When no spare money can reach an
// unpaid cost, the blocks that it can still reach are the best pit.
//
// Most of the work is in trees that search and find nothing, so it matters which side searches. If
// most blocks are in trees with money that they won't be able to spend, the unpaid costs look
// downward for money instead. That's the same algorithm upside down, with every balance negated.
// The names and comments here describe it the right way up.
import ./links { Links, Way }
import ./min_cut/blocked_ground
import ./min_cut/forest { Forest, Payment }
import ./min_cut/frontier
import ./min_cut/labels { Label, Labels }
import ./min_cut/payee { FirstRun }
import ./min_cut/rich_roots { RichRoots }
import ./model { Model }

// The payments are the evidence that no pit is better than this one.
pub data Cut { dug: List<Bool>, payments: List<Payment> }

type Search {
  forest: Forest,
  links: Links,
  first_run: FirstRun,
  is_blocked: List<Bool>,
  // No block's label is below its parent's.
  labels: Labels,
  rich_roots: RichRoots,
  // How many times a label has risen by one, which measures the work that's been done.
  rises: Int = 0,
}

fn Search.new(model: Model) -> Search {
  (is_blocked, links) = (blocked_ground.find(model), Links.of(model))
  var search = Search {
    forest: Forest.new(model),
    first_run: FirstRun.best_for(model),
    labels: Labels.new(is_blocked),
    rich_roots: RichRoots.new(),
    is_blocked,
    links,
  }

  blocked_ground.write_off(edit search.forest, model, search.links, search.is_blocked)
  search.enqueue_all()
  search
}

fn Search.enqueue(edit self, root: Size) { @rich_roots.push(root, @labels.at(root)) }

fn Search.enqueue_all(edit self) {
  @rich_roots = RichRoots.new()
  for block in 0..@forest.nodes.size {
    if @forest.nodes[block].balance > 0 and not @labels.is_stranded(block) { @enqueue(block) }
  }
}

// Returns none when the flow is at its maximum.
fn Search.next_rich_root(edit self) -> Size? {
  loop {
    root = try @rich_roots.pop()
    if not @labels.has_gap_below(@labels.at(root)) { return root }
    @strand(root)
  }
}

// Takes a whole tree out of the search. Its root keeps its money.
fn Search.strand(edit self, root: Size) {
  var waiting: List<Size> = [root]
  while waiting.pop() is some(block) {
    @labels.strand(block)
    @forest.add_children(block, edit waiting)
  }
}

fn Search.raise_label(edit self, block: Size) {
  @labels.raise(block)
  @forest.runs_ruled_out(block) = 0
  @rises += 1
}

fn Search.find_payee(edit self, block: Size) -> Size? {
  fan = @links.from(block, @forest.way)
  payee.find(edit @labels, block, fan, @first_run, edit @forest.runs_ruled_out(block))
}

fn Search.first_with_label(self, siblings: Size?, label: Label) -> Size? {
  var block = try siblings
  while @labels.at(block) != label { block = try @forest.nodes[block].next_sibling }
  block
}

// Searches the blocks that share the root's label, depth first, for one that can pay into another
// tree. A block's label rises once neither it nor any block under it can.
fn Search.spend(edit self, root: Size) {
  label = @labels.at(root)
  var block = root
  loop {
    if @find_payee(block) is some(payee) {
      @forest.merge(block, payee)
      @forest.send_to_root(root, rich => @rich_roots.push(rich, @labels.at(rich)))
      return
    }

    var next = @first_with_label(@forest.nodes[block].first_child, label)
    while next is none {
      @raise_label(block)
      parent = @forest.nodes[block].parent else return @enqueue(root)
      next = @first_with_label(@forest.nodes[block].next_sibling, label)
      block = parent
    }

    block = next else panic("the search ended with a block")
  }
}

// Returns whether the flow reached its maximum before about this many more labels had risen.
fn Search.advance(edit self, allowance: Int) -> Bool {
  limit = @rises + allowance
  while @rises <= limit {
    root = @next_rich_root() else return true
    @spend(root)
  }

  false
}

// The way in which fewer blocks would have to search.
fn Search.cheaper_way(self) -> Way {
  var rich_less_poor = 0, waiting = List<Size>()
  for root, node in @forest.nodes {
    if node.balance == 0 or @labels.is_stranded(root) { continue }
    waiting.push(root)
    while waiting.pop() is some(block) {
      rich_less_poor += node.balance.sign()
      @forest.add_children(block, edit waiting)
    }
  }

  if rich_less_poor > 0 { @forest.way.opposite() } else { @forest.way }
}

// Whether there's plainly more spare money than the unpaid costs could take.
fn Search.has_excess_money(self) -> Bool {
  var unpaid = 0, spare = 0
  for root, node in @forest.nodes {
    if not @labels.is_stranded(root) { unpaid += max(-node.balance, 0) }
  }

  // One very rich tree says nothing about the rest of the ground, so it counts for little.
  for root, node in @forest.nodes {
    if not @labels.is_stranded(root) { spare += node.balance.clamp(0, unpaid.ceil_div(100)) }
  }

  spare - unpaid > unpaid / 7
}

// Starts the search again from the payments so far, with every label as high as it can be.
fn Search.restart(edit self, way: Way) {
  @forest.face(way)
  @relabel()
  @enqueue_all()
}

// Gives out the labels a move at a time. Any block that's never reached is stranded. One that's
// stranded already stays so, since its side of the cut is settled, whichever way the search goes.
fn Search.relabel(edit self) {
  is_settled = List.filled_by(@forest.nodes.size, block => @labels.is_stranded(block))
  @labels.clear()
  frontier.spread(@forest, @links, :unpaid_costs, is_settled, blocks => @labels.give_next(blocks))
}

// Searches until the flow is at its maximum.
//
// A search that keeps stranding blocks is usually best left alone. Rich trees grow as they search,
// so where the ore only just pays, the other way looks cheaper than it is. And exact labels leave
// no gaps to strand money at.
fn Search.finish(edit self) {
  blocks = @labels.unstranded_count()

  // Most models need a few rises for each block. With few links, rises are cheap enough to allow
  // more. Each later allowance doubles the total, so restarts are a small part of a long search.
  var allowance = (2 + 18 / max(@links.most(), 1)) * blocks
  loop {
    unsettled = @labels.unstranded_count()
    if @advance(allowance) { return }

    // Scattered ore strands a block for every 10 to 60 rises, and a thick seam strands almost none.
    is_stalled = unsettled - @labels.unstranded_count() < allowance / 250
    way = if is_stalled or @has_excess_money() { @cheaper_way() } else { @forest.way }
    if way != @forest.way or (is_stalled and allowance >= 8 * blocks) { @restart(way) }
    allowance = @rises
  }
}

// Call this once the flow is at its maximum. Every best pit has the blocks that spare money can
// still reach, by a payment or a refund, so those are the smallest one.
fn Search.cut(edit self, model: Model) -> Cut {
  @forest.face(:up)
  var is_reached = List.filled(model.blocks.size, false)
  frontier.spread(@forest, @links, :spare_money, @is_blocked, blocks => {
    for block in blocks { is_reached[block] = true }
  })

  Cut { dug: model.without_air(is_reached), payments: @forest.payments() }
}

// Proposes the smallest of the most valuable pits.
pub fn solve(model: Model) -> Cut {
  var search = Search.new(model)
  search.finish()
  search.cut(model)
}
