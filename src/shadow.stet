// Finds all the blocks that some standing ground keeps from being dug.
//
// With angles a block may require thousands of others, so this works downward from the standing
// ground instead, and shades a whole row of an outline at once.
part lemmas/shadow

import ./model {
  Model, Place, is_in_cone, levels_are_runs, outlines_grow, places_are_distinct, pulled_in,
  pulling_in_keeps_a_cone, pulling_in_keeps_a_requirement,
}
import ./outline { Span, is_outline }

pub spec fn is_under(model: Model, is_standing: [Bool], tip: Place) -> Bool {
  require is_standing.size == model.blocks.size

  any upper: Place {
    is_in_cone(model, tip, upper) and model.contains(upper) and is_standing[model.index_of(upper)]
  }
}

// A spot is a block's position within its level.
spec fn place_at(model: Model, level: Int, spot: Int) -> Place {
  require 0 <= level < model.shape.levels, 0 <= spot < model.shape.rows * model.shape.columns
  claim model.contains(result) and result.row * model.shape.columns + result.column == spot

  Place { level, row: spot / model.shape.columns, column: spot % model.shape.columns }
}

// For each spot, `ends` says where the longest shaded run that starts there ends.
spec fn is_in_a_run(ends: [Int], spot: Int) -> Bool {
  any start, end in ends { start <= spot < end }
}

fn add_run(edit ends: List<Int>, start: Int, end: Int) {
  claim ends.size == (old ends).size and every spot in 0..ends.size {
    is_in_a_run(ends, spot) == (is_in_a_run(old ends, spot) or start <= spot < end)
  }

  ends[start] = max(ends[start], end)
}

// Shades the blocks of a level that require the caster, given their outline on its level.
fn shade(model: Model, level: Size, edit ends: List<Int>, caster: Place, spans: [Span]) {
  proved require level < model.shape.levels, ends.size == model.shape.rows * model.shape.columns
  proved require model.contains(caster), is_outline(model, level, caster.level, spans)
  claim ends.size == (old ends).size and every spot in 0..ends.size {
    is_in_a_run(ends, spot)
      == (is_in_a_run(old ends, spot) or model.requires(place_at(model, level, spot), caster))
  }

  columns = model.shape.columns
  for at, span in spans {
    invariant ends.size == (old ends).size and every spot in 0..ends.size {
      place = place_at(model, level, spot)
      is_in_a_run(ends, spot)
        == (is_in_a_run(old ends, spot) or any done in 0..at {
          spans[done].has(caster.row - place.row, caster.column - place.column)
        })
    }

    row = caster.row - span.row
    if not (0 <= row < model.shape.rows) { continue }
    (first, end) = (max(caster.column - span.last, 0), min(caster.column - span.first + 1, columns))
    prove every spot in 0..ends.size {
      place = place_at(model, level, spot)
      (row * columns + first <= spot < row * columns + end)
        == span.has(caster.row - place.row, caster.column - place.column)
    }

    add_run(edit ends, row * columns + first, row * columns + end)
  }
}

fn spots_in_runs(ends: [Int]) -> List<Bool> {
  claim result.size == ends.size
    and every spot, is_in in result { is_in == is_in_a_run(ends, spot) }

  var is_in = List<Bool>(), farthest = 0
  for spot, end in ends {
    invariant every start in 0..spot { ends[start] <= farthest }
    invariant farthest == 0 or any start in 0..spot { ends[start] == farthest }

    farthest = max(farthest, end)
    is_in.push(spot < farthest)
  }

  is_in
}

// Whether each block of a level requires one of the casters, which are on the levels above.
fn under_casters(model: Model, level: Size, casters: [Size]) -> List<Bool> {
  proved require level < model.shape.levels, every block in casters { block < model.blocks.size }
  claim result.size == model.shape.rows * model.shape.columns and every spot, is_shaded in result {
    is_shaded == any block in casters {
      model.requires(place_at(model, level, spot), model.place_of(block))
    }
  }

  var ends = List.filled(model.blocks_per_level(), 0)
  var spans = List<Span>(), spans_level = level
  for at, block in casters {
    invariant ends.size == model.shape.rows * model.shape.columns and every spot in 0..ends.size {
      is_in_a_run(ends, spot) == any done in 0..at {
        model.requires(place_at(model, level, spot), model.place_of(casters[done]))
      }
    }

    caster = model.place_of(block)
    if caster.level != spans_level {
      spans_level = caster.level
      spans = outline.of(model, level, spans_level)
    }

    shade(model, level, edit ends, caster, spans)
  }

  spots_in_runs(ends)
}

// Adds the blocks of the latest level that cast shade on the next. A pattern only reaches one level
// up. With angles, a shaded block shades all that the one beneath it does, so only the top of each
// stack is needed.
fn update_casters(model: Model, is_shaded: [Bool], edit casters: List<Size>) {
  spec size = model.shape.rows * model.shape.columns
  spec has_angles = model.slope is :angles(_)
  proved require size <= is_shaded.size <= model.blocks.size
  proved require every block in casters { block < model.blocks.size }
  claim every block in casters { block < model.blocks.size }
  claim every block in 0..model.blocks.size {
    casters.has(block)
      == ((has_angles and (old casters).has(block))
        or (is_shaded.size - size <= block < is_shaded.size
          and is_shaded[block]
          and not (has_angles and block >= size and is_shaded[block - size])))
  }

  level_size = model.blocks_per_level()
  if model.slope is :pattern(_) { casters.clear() }
  for block in is_shaded.size - level_size..is_shaded.size {
    is_covered = model.slope is :angles(_) and block >= level_size and is_shaded[block - level_size]
    if is_shaded[block] and not is_covered { casters.push(block) }
  }
}

// Whether each block is standing or requires one that is, directly or through others. The ground
// outside the model can be skipped, since it leads to no block that those inside don't lead to.
pub fn cast(model: Model, is_standing: [Bool]) -> List<Bool> {
  require is_standing.size == model.blocks.size
  claim result.size == model.blocks.size and every block, is_shaded in result {
    is_shaded == is_under(model, is_standing, model.place_of(block))
  }

  level_size = model.blocks_per_level()
  var is_shaded = copy is_standing[..level_size], casters = List<Size>()
  proof surface_has_no_cover(model, is_standing)
  for level in 1..model.shape.levels {
    // The levels above this one are done.
    invariant is_shaded.size == model.level_start(level)
      and is_shadow(model, is_standing, is_shaded)
    invariant are_casters(model, is_standing, level - 1, casters)

    start = is_shaded.size
    if is_shaded[start - level_size..].all(shaded => shaded) {
      proof shaded_level_shades_the_rest(model, is_standing, is_shaded, level)
      is_shaded.grow_to(model.blocks.size, true)
      return is_shaded
    }

    update_casters(model, is_shaded, edit casters)
    prove every block in 0..model.blocks.size {
      casters.has(block) == is_caster(model, is_standing, level, model.place_of(block))
    } by {
      casters_change(model, is_standing, is_shaded, level, block)
    }

    for spot, is_under_caster in under_casters(model, level, casters) {
      invariant is_shaded.size == start + spot and is_shadow(model, is_standing, is_shaded)

      proof shade_of_block(model, is_standing, level, casters, spot)
      is_shaded.push(is_under_caster or is_standing[start + spot])
    }
  }

  is_shaded
}
