// Each block's label, which is a lower bound on how many moves its money needs to get to an unpaid
// cost. A block whose money can't reach any is stranded.
import ../skips { Skips }

// Labels are read at random, so it matters how many of them fit in the cache.
pub type Label = u32

// No other label comes near this one.
const stranded = u32.max_value()

pub type Labels {
  by_block: List<Label>,
  // How many blocks have each label, leaving out those that are stranded.
  counts: List<Size>,
  skips: Skips,
}

// Every block that isn't stranded starts at 0.
pub fn Labels.new(is_stranded: [Bool]) -> Labels {
  Labels {
    by_block: is_stranded.map(is_out => if is_out { stranded } else { 0 }),
    counts: [is_stranded.count(is_out => not is_out)],
    skips: Skips.new(is_stranded.size),
  }
}

pub inline fn Labels.at(self, block: Int) -> Label { @by_block[block] }

pub fn Labels.is_stranded(self, block: Size) -> Bool { @by_block[block] == stranded }

pub fn Labels.unstranded_count(self) -> Int { @counts.sum() }

// A move lowers a label by at most 1, and unpaid costs are at 0, so no money gets past a label that
// no block has.
pub fn Labels.has_gap_below(self, label: Label) -> Bool { label > 0 and @counts[label - 1] == 0 }

// The first block from `start` up to `end` that has a lower label than this.
pub inline fn Labels.find_below(edit self, start: Int, end: Int, label: Label) -> Size? {
  @skips.find_below(@by_block, start, end, label)
}

pub fn Labels.raise(edit self, block: Size) {
  label = @by_block[block] + 1
  if label == @counts.size { @counts.push(0) }
  @counts[label - 1] -= 1
  @counts[label] += 1
  @by_block[block] = label
  @skips.forget(block)
}

pub fn Labels.strand(edit self, block: Size) {
  @counts[@by_block[block]] -= 1
  @by_block[block] = stranded
  @skips.forget(block)
}

// Strands every block, so that `give_next` can give out the labels afresh, starting with 0.
pub fn Labels.clear(edit self) {
  @by_block.fill(stranded)
  @counts.clear()
  @skips = Skips.new(@by_block.size)
}

pub fn Labels.give_next(edit self, blocks: [Size]) {
  for block in blocks { @by_block[block] = u32(@counts.size) }
  @counts.push(blocks.size)
}
