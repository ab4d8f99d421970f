// The survey office's old module. old_module.c answers the port.
import ./model { Model, max_stake, total_stake }

// A model as the C code takes it. Both lists have an item for each block, in reading order.
pub data Ground {
  columns: Int,
  rows: Int,
  levels: Int,
  blocks_required: Int,
  cents: List<Int>,
  is_protected: List<Bool>,
}

// What the C code takes for granted. It checks none of its indexes or sums.
spec fn Ground.is_fit_for_c(self) -> Bool {
  @columns >= 1
    and @rows >= 1
    and @levels >= 1
    and @blocks_required is 3 | 5 | 9
    and @cents.size == @levels * @rows * @columns
    and @is_protected.size == @cents.size
    and total_stake(@cents) <= max_stake
}

pub port OldModule {
  // Digs every cone that pays by itself, and returns whether each block was dug.
  dig_cones(ground: Ground) readonly -> List<Bool>
}

// Nothing is known about this answer until it has been checked.
pub fn propose_pit(model: Model) -> List<Bool> {
  claim before OldModule.dig_cones(ground) { ground.is_fit_for_c() }

  OldModule.dig_cones(Ground {
    columns: model.shape.columns,
    rows: model.shape.rows,
    levels: model.shape.levels,
    blocks_required: model.slope.block_count,
    cents: model.blocks.map(block => block.cents()),
    is_protected: model.blocks.map(block => block is :protected),
  })
}
