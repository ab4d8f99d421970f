// The algorithm itself. Each rich tree looks for a block of another tree to pay, and its labels
// rise when it finds none.
//
// It can also run upside down, with every balance negated, so that the unpaid costs look downward
// for money. The names and comments in this folder describe it the right way up.
import ../links { Links, Way }
import ../model { Model }
import ./blocked_ground
import ./forest { Forest }
import ./frontier
import ./labels { Label, Labels }
import ./payee { FirstRun }
import ./rich_roots { RichRoots }

pub type Search {
  pub readonly forest: Forest,
  pub readonly links: Links,
  first_run: FirstRun,
  is_blocked: List<Bool>,
  // No block's label is below its parent's.
  pub readonly labels: Labels,
  rich_roots: RichRoots,
  // How many times a label has risen by one, which measures the work that's been done.
  pub readonly rises: Int = 0,
}

pub fn Search.new(model: Model) -> Search {
  (is_blocked, links) = (blocked_ground.find(model), Links.of(model))
  var search = Search {
    forest: Forest.new(model),
    first_run: FirstRun.best_for(model),
    labels: Labels.new(is_blocked),
    rich_roots: RichRoots.new(),
    is_blocked,
    links,
  }

  blocked_ground.write_off(edit search.forest, model, search.links, search.is_blocked)
  search.enqueue_all()
  search
}

fn Search.enqueue(edit self, root: Size) { @rich_roots.push(root, @labels.at(root)) }

fn Search.enqueue_all(edit self) {
  @rich_roots = RichRoots.new()
  for block in 0..@forest.nodes.size {
    if @forest.nodes[block].balance > 0 and not @labels.is_stranded(block) { @enqueue(block) }
  }
}

// Returns none when the flow is at its maximum.
fn Search.next_rich_root(edit self) -> Size? {
  loop {
    root = try @rich_roots.pop()
    if not @labels.has_gap_below(@labels.at(root)) { return root }
    @strand(root)
  }
}

// Takes a whole tree out of the search. Its root keeps its money.
fn Search.strand(edit self, root: Size) {
  var waiting: List<Size> = [root]
  while waiting.pop() is some(block) {
    @labels.strand(block)
    @forest.add_children(block, edit waiting)
  }
}

fn Search.raise_label(edit self, block: Size) {
  @labels.raise(block)
  @forest.runs_ruled_out(block) = 0
  @rises += 1
}

fn Search.find_payee(edit self, block: Size) -> Size? {
  fan = @links.from(block, @forest.way)
  payee.find(edit @labels, block, fan, @first_run, edit @forest.runs_ruled_out(block))
}

fn Search.first_with_label(self, siblings: Size?, label: Label) -> Size? {
  var block = try siblings
  while @labels.at(block) != label { block = try @forest.nodes[block].next_sibling }
  block
}

// Searches the blocks that share the root's label, depth first, for one that can pay into another
// tree. A block's label rises once neither it nor any block under it can.
fn Search.spend(edit self, root: Size) {
  label = @labels.at(root)
  var block = root
  loop {
    if @find_payee(block) is some(payee) {
      @forest.merge(block, payee)
      @forest.send_to_root(root, rich => @rich_roots.push(rich, @labels.at(rich)))
      return
    }

    var next = @first_with_label(@forest.nodes[block].first_child, label)
    while next is none {
      @raise_label(block)
      parent = @forest.nodes[block].parent else return @enqueue(root)
      next = @first_with_label(@forest.nodes[block].next_sibling, label)
      block = parent
    }

    block = next else panic("the search ended with a block")
  }
}

// Returns whether the flow reached its maximum before about this many more labels had risen.
pub fn Search.advance(edit self, allowance: Int) -> Bool {
  limit = @rises + allowance
  while @rises <= limit {
    root = @next_rich_root() else return true
    @spend(root)
  }

  false
}

// Starts the search again from the payments so far, with every label as high as it can be.
pub fn Search.restart(edit self, way: Way) {
  @forest.face(way)
  @relabel()
  @enqueue_all()
}

// Gives out the labels a move at a time. Any block that's never reached is stranded. One that's
// stranded already stays so, since its side of the cut is settled, whichever way the search goes.
fn Search.relabel(edit self) {
  is_settled = List.filled_by(@forest.nodes.size, block => @labels.is_stranded(block))
  @labels.clear()
  frontier.spread(@forest, @links, :unpaid_costs, is_settled, blocks => @labels.give_next(blocks))
}

// Turns the right way up, and returns whether spare money can reach each block, by payments and
// refunds. The search can't go on after this.
pub fn Search.follow_spare_money(edit self) -> List<Bool> {
  @forest.face(:up)
  var is_reached = List.filled(@forest.nodes.size, false)
  frontier.spread(@forest, @links, :spare_money, @is_blocked, blocks => {
    for block in blocks { is_reached[block] = true }
  })

  is_reached
}
