// The survey office's old module. old_module.c answers the port.
import ./cones { Strip }
import ./model { Model, Pattern, max_stake, total_stake }

// The C code works out a pattern's cones for itself. With angles, it's given the floor of each
// level's cone, down to the last level that can be dug.
pub type Cones = pattern(Pattern) | floors(List<List<Strip>>)

// A model as the C code takes it. Both lists have an item for each block, in reading order.
pub data Ground {
  columns: Int,
  rows: Int,
  levels: Int,
  cones: Cones,
  cents: List<Int>,
  is_protected: List<Bool>,
}

// What the C code takes for granted. It checks none of its indexes or sums.
spec fn Ground.is_fit_for_c(self) -> Bool {
  @columns >= 1
    and @rows >= 1
    and @levels >= 1
    and (if @cones is :floors(floors) { floors.size >= 1 })
    and @cents.size == @levels * @rows * @columns
    and @is_protected.size == @cents.size
    and total_stake(@cents) <= max_stake
}

// Whether the C code is told the truth about the model.
spec fn Ground.describes(self, model: Model) -> Bool {
  (@columns, @rows, @levels) == (model.shape.columns, model.shape.rows, model.shape.levels)
    and match model.slope {
      :pattern(pattern) => @cones == :pattern(pattern)
      :angles(_) => @cones == :floors(cones.floors(model))
    }
    and @cents.size == model.blocks.size
    and @is_protected.size == model.blocks.size
    and every index, block in model.blocks {
      match block {
        :rock(value) => not @is_protected[index] and @cents[index] == value.units
        :protected => @is_protected[index]
        :air => not @is_protected[index] and @cents[index] == 0
      }
    }
}

pub port OldModule {
  // Digs every cone that pays by itself, and returns whether each block was dug.
  dig_cones(ground: Ground) readonly -> List<Bool>
    proved require ground.is_fit_for_c()
}

// Nothing is known about this answer until it has been checked.
pub fn propose_pit(model: Model) -> List<Bool> {
  claim any OldModule.dig_cones(ground) returned dug {
    ground.describes(model) and result == model.without_air(dug)
  }

  dug = OldModule.dig_cones(Ground {
    columns: model.shape.columns,
    rows: model.shape.rows,
    levels: model.shape.levels,
    cones: match model.slope {
      :pattern(pattern) => :pattern(pattern)
      :angles(_) => :floors(cones.floors(model))
    },
    cents: model.blocks.map(block => block.cents()),
    is_protected: model.blocks.map(block => block is :protected),
  })

  model.without_air(dug)
}
