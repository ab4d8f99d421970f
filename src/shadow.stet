// Finds all the blocks that some standing ground keeps from being dug.
//
// With angles a block may require thousands of others, so this works downward from the standing
// ground instead, and shades a whole row of an outline at once.
import ./model { Model, Place }
import ./outline { Span }

// A block's cone is the block and all the ground that it requires, directly or through other
// blocks, in the model or outside it.
pub spec fn is_in_cone(model: Model, tip: Place, upper: Place) -> Bool {
  decreases tip.level

  upper == tip or any middle: Place {
    model.requires(tip, middle) and is_in_cone(model, middle, upper)
  }
}

pub spec fn is_under(model: Model, is_standing: [Bool], tip: Place) -> Bool {
  require is_standing.size == model.blocks.size

  any upper: Place {
    is_in_cone(model, tip, upper) and model.contains(upper) and is_standing[model.index_of(upper)]
  }
}

// Shades the blocks of one level that require a caster. For each block, `ends` says where the
// longest shaded run that starts there ends.
fn shade_runs(model: Model, edit ends: List<Int>, caster: Place, spans: [Span]) {
  columns = model.shape.columns
  for span in spans {
    row = caster.row - span.row
    if not (0 <= row < model.shape.rows) { continue }
    start = row * columns + max(caster.column - span.last, 0)
    ends[start] = max(ends[start], row * columns + min(caster.column - span.first + 1, columns))
  }
}

// Whether each block of a level requires one of the casters, which are on the levels above.
fn under_casters(model: Model, level: Size, casters: [Size]) -> List<Bool> {
  var ends = List.filled(model.blocks_per_level(), 0)
  var spans = List<Span>(), spans_level = level
  for block in casters {
    caster = model.place_of(block)
    if caster.level != spans_level {
      spans_level = caster.level
      spans = outline.of(model, level, spans_level)
    }

    shade_runs(model, edit ends, caster, spans)
  }

  var is_shaded = List<Bool>(), end = 0
  for spot, run_end in ends {
    end = max(end, run_end)
    is_shaded.push(spot < end)
  }

  is_shaded
}

// Whether each block is standing or requires one that is, directly or through others. The ground
// outside the model can be skipped, since it leads to no block that those inside don't lead to.
pub fn cast(model: Model, is_standing: [Bool]) -> List<Bool> {
  require is_standing.size == model.blocks.size
  claim result.size == model.blocks.size and every block, is_shaded in result {
    is_shaded == is_under(model, is_standing, model.place_of(block))
  }

  level_size = model.blocks_per_level()
  var is_shaded = copy is_standing[..level_size], casters = List<Size>()
  for level in 1..model.shape.levels {
    above = is_shaded.size - level_size
    if is_shaded[above..].all(shaded => shaded) {
      is_shaded.grow_by(level_size, true)
      continue
    }

    // A pattern only reaches one level up. With angles, a shaded block shades all that the one
    // beneath it does, so only the top of each stack is needed.
    if model.slope is :pattern(_) { casters.clear() }
    for block in above..is_shaded.size {
      is_covered =
        model.slope is :angles(_) and block >= level_size and is_shaded[block - level_size]
      if is_shaded[block] and not is_covered { casters.push(block) }
    }

    for is_under_caster in under_casters(model, level, casters) {
      is_shaded.push(is_under_caster or is_standing[is_shaded.size])
    }
  }

  is_shaded
}
