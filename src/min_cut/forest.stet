// The payments that have been made so far.
//
// They're only made along the links of a forest, so each block stores just one, and the slope's
// edges are never stored at all. Only the root of a tree has money to spare or a cost left to pay.
import ../links { Way }
import ../model { Model }

pub data Payment { payer: Size, payee: Size, cents: Int }

pub data Node {
  balance: Int,
  // What the lower of this block and its parent pays the upper.
  payment: Int = 0,
  parent: Size? = none,
  first_child: Size? = none,
  previous_sibling: Size? = none,
  next_sibling: Size? = none,
  // How far the search for a payee has got. In a list of its own, this would cost a cache miss.
  runs_ruled_out: Size = 0,
}

pub type Forest {
  pub readonly nodes: List<Node>,
  // The way in which money looks for costs. Going down, every balance is negated.
  pub readonly way: Way = :up,
}

// Each block starts as a tree of its own.
pub fn Forest.new(model: Model) -> Forest {
  Forest { nodes: model.blocks.map(block => Node { balance: block.cents() }) }
}

pub inline fn Forest.runs_ruled_out(self, block: Size) -> edit Size { @nodes[block].runs_ruled_out }

pub fn Forest.add_children(self, block: Size, edit list: List<Size>) {
  var children = @nodes[block].first_child
  while children is some(child) {
    list.push(child)
    children = @nodes[child].next_sibling
  }
}

fn Forest.attach(edit self, child: Size, parent: Size, payment: Int) {
  sibling = @nodes[parent].first_child
  if sibling is some(next) { @nodes[next].previous_sibling = child }
  @nodes[parent].first_child = child

  edit node = @nodes[child]
  node.parent = parent
  node.payment = payment
  node.previous_sibling = none
  node.next_sibling = sibling
}

fn Forest.detach(edit self, child: Size, parent: Size) {
  previous = @nodes[child].previous_sibling
  next = @nodes[child].next_sibling
  match previous {
    some(sibling) => @nodes[sibling].next_sibling = next
    none => @nodes[parent].first_child = next
  }

  if next is some(sibling) { @nodes[sibling].previous_sibling = previous }
  @nodes[child].parent = none
}

// Hangs the payer's tree from the payee, by reversing the links from the payer to its old root.
pub fn Forest.merge(edit self, payer: Size, payee: Size) {
  var block = payer, new_parent = payee, payment = 0
  while @nodes[block].parent is some(old_parent) {
    old_payment = @nodes[block].payment
    @detach(block, old_parent)
    @attach(block, new_parent, payment)
    (block, new_parent, payment) = (old_parent, block, old_payment)
  }

  @attach(block, new_parent, payment)
}

// Sends a block's money towards its root. Any amount can go up a level, but only a refund can go
// down. Where that's too little, the tree splits, and the rest stays with the new root.
pub inline fn Forest.send_to_root(edit self, start: Size, on_new_rich_root: fn(Size)) {
  var block = start, cents = replace(edit @nodes[start].balance, 0)
  while @nodes[block].parent is some(parent) {
    payment = @nodes[block].payment
    if (parent < block) == (@way is :up) {
      @nodes[block].payment += cents
    } else if cents <= payment {
      @nodes[block].payment -= cents
    } else {
      @detach(block, parent)
      @nodes[block].balance = cents - payment
      on_new_rich_root(block)
      cents = payment
      if cents == 0 { return }
    }

    block = parent
  }

  was_rich = @nodes[block].balance > 0
  @nodes[block].balance += cents
  if @nodes[block].balance > 0 and not was_rich { on_new_rich_root(block) }
}

// Has a root pay all of its money to a block that it requires.
pub fn Forest.pay_all(edit self, root: Size, payee: Size) {
  cents = replace(edit @nodes[root].balance, 0)
  @attach(root, payee, cents)
  @nodes[payee].balance += cents
}

pub fn Forest.clear_balance(edit self, root: Size) { @nodes[root].balance = 0 }

// Gets ready for a new search in this direction. It drops the links that carry no payment, so that
// money can move both ways along each link of a tree.
pub fn Forest.face(edit self, way: Way) {
  for block in 0..@nodes.size {
    if way != @way { @nodes[block].balance = -@nodes[block].balance }
    @nodes[block].runs_ruled_out = 0
    if @nodes[block].payment == 0 and @nodes[block].parent is some(parent) {
      @detach(block, parent)
    }
  }

  @way = way
}

pub fn Forest.payments(self) -> List<Payment> {
  var payments = List<Payment>()
  for block, node in @nodes {
    if node.payment != 0 and node.parent is some(parent) {
      (payer, payee) = (max(block, parent), min(block, parent))
      payments.push(Payment { payer, payee, cents: node.payment })
    }
  }

  payments
}
