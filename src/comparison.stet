// Both methods' pits for one model. The report is made from this alone, so it can't show a pit that
// breaks the rules.
import ./best_pit { is_ceiling, is_smallest }
import ./model { Model, Money }
import ./old_module
import ./pit { Pit, digging_nothing_is_safe, is_safe, worth_between }

pub type Comparison {
  pub readonly model: Model,
  pub readonly old_pit: Pit,
  pub readonly new_pit: Pit,
}
  // Both pits are safe, and each one's value is the exact sum of its blocks.
  claim @old_pit.is_sound(@model) and @new_pit.is_sound(@model)
  // Neither pit digs air, so it's never counted or drawn as dug.
  claim every index, block in @model.blocks {
    if block is :air { not @old_pit.dug[index] and not @new_pit.dug[index] }
  }
  // No safe pit is worth more than the new one.
  claim is_ceiling(@model, @new_pit.value.units)
  // Every other pit that's worth as much digs all of the new one, and more.
  claim is_smallest(@model, @new_pit)
  // The mine is never worse off for having changed methods, or for having dug at all.
  claim @new_pit.value >= @old_pit.value and @new_pit.value >= 0
  // "No pit is worth digging" is never printed under a pit.
  claim if @new_pit.value == 0 { not @new_pit.dug.has(true) }

pub data UnsafeOldPit {}

pub fn Comparison.of(take model: Model) -> Comparison {
  claim if succeeds { result.model == old model }

  // The old pit is the C code's own answer, less any air, and is refused only if it's unsafe.
  claim any old_module.propose_pit(asked) returned dug {
    asked == old model
      and succeeds == is_safe(asked, dug)
      and if succeeds { result.old_pit.dug == dug }
  }

  old_pit = Pit.checked(model, old_module.propose_pit(model)) else fail UnsafeOldPit {}
  new_pit = best_pit.find(model)
  proof digging_nothing_is_safe(model)
  Comparison { model, old_pit, new_pit }
}

// The figures for a part of the mine.
pub data Tally {
  old_blocks: Int = 0,
  old_value: Money = 0,
  new_blocks: Int = 0,
  new_value: Money = 0,
  added: Int = 0,    // The blocks that only the new pit digs.
  dropped: Int = 0,  // The blocks that only the old pit digs.
}

// Whether these are the figures for exactly the blocks from `start` up to `end`.
pub spec fn Tally.describes(self, comparison: Comparison, start: Int, end: Int) -> Bool {
  require 0 <= start <= end <= comparison.model.blocks.size

  blocks = range_list(start, end)
  (in_old, in_new) = (comparison.old_pit.dug, comparison.new_pit.dug)
  @old_value.units == worth_between(comparison.model, in_old, start, end)
    and @new_value.units == worth_between(comparison.model, in_new, start, end)
    and @old_blocks == blocks.count(block => in_old[block])
    and @new_blocks == blocks.count(block => in_new[block])
    and @added == blocks.count(block => in_new[block] and not in_old[block])
    and @dropped == blocks.count(block => in_old[block] and not in_new[block])
}

fn Comparison.tally(self, start: Size, end: Size) -> Tally {
  require start <= end <= @model.blocks.size
  claim result.describes(self, start, end)
  claim result.old_blocks + result.added - result.dropped == result.new_blocks

  var tally = Tally {}
  for block in start..end {
    value = Money.units(@model.blocks[block].cents())
    (in_old, in_new) = (@old_pit.dug[block], @new_pit.dug[block])
    if in_old {
      tally.old_blocks += 1
      tally.old_value += value
    }

    if in_new {
      tally.new_blocks += 1
      tally.new_value += value
    }

    if in_new and not in_old { tally.added += 1 }
    if in_old and not in_new { tally.dropped += 1 }
  }

  tally
}

pub fn Comparison.on_level(self, level: Size) -> Tally {
  require level < @model.shape.levels
  claim result.describes(self, @model.level_start(level), @model.level_start(level + 1))
  claim result.old_blocks + result.added - result.dropped == result.new_blocks

  level_size = @model.blocks_per_level()
  @tally(level * level_size, (level + 1) * level_size)
}

pub fn Comparison.total(self) -> Tally {
  claim result.describes(self, 0, @model.blocks.size)
  claim result.old_value == @old_pit.value and result.new_value == @new_pit.value
  claim result.old_blocks + result.added - result.dropped == result.new_blocks

  @tally(0, @model.blocks.size)
}
