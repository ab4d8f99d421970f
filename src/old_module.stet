// The survey office's old module. old_module.c answers the port.
import ./model { Model }

// A model as the C code takes it. Both lists have an item for each block, in reading order.
pub data Ground {
  columns: Int,
  rows: Int,
  levels: Int,
  blocks_required: Int,  // 3, 5 or 9
  cents: List<Int>,
  is_protected: List<Bool>,
}

pub port OldModule {
  // Digs every cone that pays by itself, and returns whether each block was dug.
  dig_cones(ground: Ground) readonly -> List<Bool>
}

// Nothing is known about this answer until it has been checked.
pub fn propose_pit(model: Model) -> List<Bool> {
  OldModule.dig_cones(Ground {
    columns: model.shape.columns,
    rows: model.shape.rows,
    levels: model.shape.levels,
    blocks_required: model.slope.block_count,
    cents: model.blocks.map(block => block.cents()),
    is_protected: model.blocks.map(block => block is :protected),
  })
}
