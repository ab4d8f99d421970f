// Finds the maximum closure as a minimum cut, by Hochbaum's pseudoflow algorithm.
//
// The flow is money. A block pays its profit towards the blocks that it requires, which may pass it
// on upwards, and a payment can be taken back and sent elsewhere. When no spare money can reach an
// unpaid cost, the blocks that it can still reach are the best pit.
//
// Payments are only made along the links of a forest, so each block stores just one, and the
// slope's edges are never stored at all. Only the root of a tree has money to spare or a cost left
// to pay.
//
// Most of the work is in trees that search and find nothing, so it matters which side searches. If
// most blocks are in trees with money that they won't be able to spend, the unpaid costs look
// downward for money instead. That's the same algorithm upside down, with every balance negated.
// The names and comments here describe it the right way up.
import ./links { Fan, Links, Way }
import ./min_cut/labels { Label, Labels }
import ./min_cut/payee { FirstRun }
import ./min_cut/rich_roots { RichRoots }
import ./model { Model }
import ./shadow
import ./skips { Skips }
import ./unreached_ore { reaches_outside }

pub data Payment { payer: Size, payee: Size, cents: Int }

// The payments are the evidence that no pit is better than this one.
pub data Cut { dug: List<Bool>, payments: List<Payment> }

type Node {
  balance: Int,
  // What the lower of this block and its parent pays the upper.
  payment: Int = 0,
  parent: Size? = none,
  first_child: Size? = none,
  previous_sibling: Size? = none,
  next_sibling: Size? = none,
  // How far the search for a payee has got. In a list of its own, this would cost a cache miss.
  runs_ruled_out: Size = 0,
}

type Forest {
  nodes: List<Node>,
  links: Links,
  first_run: FirstRun,
  // Blocked ground is left out of the search, or its ore would pay for rock that other ore needs.
  is_blocked: List<Bool>,
  way: Way = :up,
  // No block's label is below its parent's.
  labels: Labels,
  rich_roots: RichRoots,
  // How many times a label has risen by one, which measures the work that's been done.
  rises: Int = 0,
}

// Whether each block's cone has protected ground, or ground outside the model.
fn blocked_ground(model: Model) -> List<Bool> {
  var is_blocked = shadow.cast(model, model.blocks.map(block => block is :protected))
  for block, edit blocked in is_blocked {
    blocked = blocked or reaches_outside(model, model.place_of(block))
  }

  is_blocked
}

fn Forest.new(model: Model) -> Forest {
  (is_blocked, links) = (blocked_ground(model), Links.of(model))
  var forest = Forest {
    nodes: model.blocks.map(block => Node { balance: block.cents() }),
    first_run: FirstRun.best_for(model),
    labels: Labels.new(is_blocked),
    rich_roots: RichRoots.new(),
    is_blocked,
    links,
  }

  forest.write_off_blocked(model)
  for block in 0..model.blocks.size {
    if forest.nodes[block].balance > 0 { forest.enqueue(block) }
  }

  forest
}

// Passes the blocked ore's money up to blocks that are off limits, where the check doesn't count
// it.
fn Forest.write_off_blocked(edit self, model: Model) {
  for block in reverse 0..@nodes.size {
    if not @is_blocked[block] { continue }
    cents = replace(edit @nodes[block].balance, 0)
    if cents <= 0 or model.is_off_limits(block) { continue }

    payee = @blocker_of(block)
    @attach(block, payee, cents)
    @nodes[payee].balance += cents
  }
}

fn Forest.blocker_of(self, block: Size) -> Size {
  for run in @links.above(block) {
    first = block - run.back
    if @is_blocked[first..first + run.size].find(true) is some(at) { return first + at }
  }

  panic("a blocked block is off limits, or is linked to another")
}

fn Forest.enqueue(edit self, root: Size) { @rich_roots.push(root, @labels.at(root)) }

// Returns none when the flow is at its maximum.
fn Forest.next_rich_root(edit self) -> Size? {
  loop {
    root = try @rich_roots.pop()
    if not @labels.has_gap_below(@labels.at(root)) { return root }
    @strand(root)
  }
}

fn Forest.add_children(self, block: Size, edit list: List<Size>) {
  var children = @nodes[block].first_child
  while children is some(child) {
    list.push(child)
    children = @nodes[child].next_sibling
  }
}

// Takes a whole tree out of the search. Its root keeps its money.
fn Forest.strand(edit self, root: Size) {
  var waiting: List<Size> = [root]
  while waiting.pop() is some(block) {
    @labels.strand(block)
    @add_children(block, edit waiting)
  }
}

fn Forest.raise_label(edit self, block: Size) {
  @labels.raise(block)
  @nodes[block].runs_ruled_out = 0
  @rises += 1
}

fn Forest.attach(edit self, child: Size, parent: Size, payment: Int) {
  sibling = @nodes[parent].first_child
  if sibling is some(next) { @nodes[next].previous_sibling = child }
  @nodes[parent].first_child = child

  edit node = @nodes[child]
  node.parent = parent
  node.payment = payment
  node.previous_sibling = none
  node.next_sibling = sibling
}

fn Forest.detach(edit self, child: Size, parent: Size) {
  previous = @nodes[child].previous_sibling
  next = @nodes[child].next_sibling
  match previous {
    some(sibling) => @nodes[sibling].next_sibling = next
    none => @nodes[parent].first_child = next
  }

  if next is some(sibling) { @nodes[sibling].previous_sibling = previous }
  @nodes[child].parent = none
}

// Hangs the payer's tree from the payee, by reversing the links from the payer to its old root.
fn Forest.merge(edit self, payer: Size, payee: Size) {
  var block = payer, new_parent = payee, payment = 0
  while @nodes[block].parent is some(old_parent) {
    old_payment = @nodes[block].payment
    @detach(block, old_parent)
    @attach(block, new_parent, payment)
    (block, new_parent, payment) = (old_parent, block, old_payment)
  }

  @attach(block, new_parent, payment)
}

// Sends a block's money towards its root. Any amount can go up a level, but only a refund can go
// down. Where that's too little, the tree splits, and the rest stays with the new root.
fn Forest.send_to_root(edit self, start: Size) {
  var block = start, cents = replace(edit @nodes[start].balance, 0)
  while @nodes[block].parent is some(parent) {
    payment = @nodes[block].payment
    if (parent < block) == (@way is :up) {
      @nodes[block].payment += cents
    } else if cents <= payment {
      @nodes[block].payment -= cents
    } else {
      @detach(block, parent)
      @nodes[block].balance = cents - payment
      @enqueue(block)
      cents = payment
      if cents == 0 { return }
    }

    block = parent
  }

  was_rich = @nodes[block].balance > 0
  @nodes[block].balance += cents
  if @nodes[block].balance > 0 and not was_rich { @enqueue(block) }
}

fn Forest.find_payee(edit self, block: Size) -> Size? {
  fan = @links.from(block, @way)
  payee.find(edit @labels, block, fan, @first_run, edit @nodes[block].runs_ruled_out)
}

fn Forest.first_with_label(self, siblings: Size?, label: Label) -> Size? {
  var block = try siblings
  while @labels.at(block) != label { block = try @nodes[block].next_sibling }
  block
}

// Searches the blocks that share the root's label, depth first, for one that can pay into another
// tree. A block's label rises once neither it nor any block under it can.
fn Forest.spend(edit self, root: Size) {
  label = @labels.at(root)
  var block = root
  loop {
    if @find_payee(block) is some(payee) {
      @merge(block, payee)
      @send_to_root(root)
      return
    }

    var next = @first_with_label(@nodes[block].first_child, label)
    while next is none {
      @raise_label(block)
      parent = @nodes[block].parent else return @enqueue(root)
      next = @first_with_label(@nodes[block].next_sibling, label)
      block = parent
    }

    block = next else panic("the search ended with a block")
  }
}

fn Forest.payment_at(self, block: Size) -> Payment? {
  parent = try @nodes[block].parent
  cents = @nodes[block].payment
  if cents == 0 { return none }
  Payment { payer: max(block, parent), payee: min(block, parent), cents }
}

// Returns whether the flow reached its maximum before about this many more labels had risen.
fn Forest.search(edit self, allowance: Int) -> Bool {
  limit = @rises + allowance
  while @rises <= limit {
    root = @next_rich_root() else return true
    @spend(root)
  }

  false
}

// The way in which fewer blocks would have to search.
fn Forest.cheaper_way(self) -> Way {
  var rich_less_poor = 0, waiting = List<Size>()
  for root, node in @nodes {
    if node.balance == 0 or @labels.is_stranded(root) { continue }
    waiting.push(root)
    while waiting.pop() is some(block) {
      rich_less_poor += node.balance.sign()
      @add_children(block, edit waiting)
    }
  }

  if rich_less_poor > 0 { @way.opposite() } else { @way }
}

// Whether there's plainly more spare money than the unpaid costs could take.
fn Forest.has_excess_money(self) -> Bool {
  var unpaid = 0, spare = 0
  for root, node in @nodes {
    if not @labels.is_stranded(root) { unpaid += max(-node.balance, 0) }
  }

  // One very rich tree says nothing about the rest of the ground, so it counts for little.
  for root, node in @nodes {
    if not @labels.is_stranded(root) { spare += node.balance.clamp(0, unpaid.ceil_div(100)) }
  }

  spare - unpaid > unpaid / 7
}

// Starts the search again from the payments so far, with every label as high as it can be.
fn Forest.restart(edit self, way: Way) {
  for block in 0..@nodes.size {
    if way != @way { @nodes[block].balance = -@nodes[block].balance }
    @nodes[block].runs_ruled_out = 0

    // Without these links, money can move both ways along each link of a tree.
    if @nodes[block].payment == 0 and @nodes[block].parent is some(parent) {
      @detach(block, parent)
    }
  }

  @way = way
  @relabel()
  @rich_roots = RichRoots.new()
  for block in 0..@nodes.size {
    if @nodes[block].balance > 0 and not @labels.is_stranded(block) { @enqueue(block) }
  }
}

// A search outward from the unpaid costs, and the blocks that it has just found.
type Frontier { blocks: List<Size> = [], is_seen: List<Bool>, skips: Skips }

fn Frontier.add(edit self, block: Size) {
  if not replace(edit @is_seen[block], true) { @blocks.push(block) }
}

fn Frontier.add_linked(edit self, fan: Fan) {
  var next = 0
  while fan.next_run(next, fan.runs.size, block => not @is_seen[block]) is some(at) {
    (first, end) = fan.ends(fan.runs[at])
    while @skips.find_below(@is_seen, first, end, true) is some(block) { @add(block) }
    next = at + 1
  }
}

// Gives out the labels a move at a time. Any block that's never reached is stranded. One that's
// stranded already stays so, since its side of the cut is settled, whichever way the search goes.
fn Forest.relabel(edit self) {
  is_seen = List.filled_by(@nodes.size, block => @labels.is_stranded(block))
  var frontier = Frontier { is_seen, skips: Skips.new(@nodes.size) }
  for block, node in @nodes {
    if node.balance < 0 { frontier.add(block) }
  }

  @labels.clear()
  loop {
    // A parent's label can't be above its child's, so it's taken at once.
    var passed = 0
    while frontier.blocks.get(passed) is some(block) {
      if @nodes[block].parent is some(parent) { frontier.add(parent) }
      passed += 1
    }

    @labels.give_next(frontier.blocks)
    var children = List<Size>()
    for block in replace(edit frontier.blocks, []) {
      frontier.add_linked(@links.from(block, @way.opposite()))
      @add_children(block, edit children)
    }

    for child in children { frontier.add(child) }
    if frontier.blocks.is_empty() { return }
  }
}

// Searches until the flow is at its maximum.
//
// A search that keeps stranding blocks is usually best left alone. Rich trees grow as they search,
// so where the ore only just pays, the other way looks cheaper than it is. And exact labels leave
// no gaps to strand money at.
fn Forest.finish(edit self) {
  blocks = @labels.unstranded_count()

  // Most models need a few rises for each block. With few links, rises are cheap enough to allow
  // more. Each later allowance doubles the total, so restarts are a small part of a long search.
  var allowance = (2 + 18 / max(@links.most(), 1)) * blocks
  loop {
    unsettled = @labels.unstranded_count()
    if @search(allowance) { return }

    // Scattered ore strands a block for every 10 to 60 rises, and a thick seam strands almost none.
    is_stalled = unsettled - @labels.unstranded_count() < allowance / 250
    way = if is_stalled or @has_excess_money() { @cheaper_way() } else { @way }
    if way != @way or (is_stalled and allowance >= 8 * blocks) { @restart(way) }
    allowance = @rises
  }
}

// Call this once the flow is at its maximum.
fn Forest.cut(edit self, model: Model) -> Cut {
  // Every best pit has the blocks that spare money can reach, by a payment or a refund. Upside
  // down, those are the blocks that a search of all the ground doesn't leave stranded.
  @labels = Labels.new(@is_blocked)
  @restart(:down)
  dug = model.without_air(List.filled_by(@nodes.size, block => not @labels.is_stranded(block)))

  var payments = List<Payment>()
  for block in 0..@nodes.size {
    if @payment_at(block) is some(payment) { payments.push(payment) }
  }

  Cut { dug, payments }
}

// Proposes the smallest of the most valuable pits.
pub fn solve(model: Model) -> Cut {
  var forest = Forest.new(model)
  forest.finish()
  forest.cut(model)
}
