// Shows that flatter walls never make a pit worth more. None of this is run.
//
// A flatter wall has a longer setback, so each block requires all that it did. A pit that's safe
// under the flatter walls was therefore safe under the steeper ones, and no better than their best.
import ./angles {
  Angles, Direction, flatter_is_set_back_farther, larger_ellipse_has_the_point, setback,
}
import ./comparison { Comparison }
import ./model { Model, Place, is_in_cone }
import ./pit { is_safe, is_uncovered, worth }

// The ground is the same, and no wall on any level is steeper than it was.
pub spec fn is_flattened(steep: Model, flat: Model) -> Bool {
  steep.shape == flat.shape
    and steep.blocks == flat.blocks
    and steep.slope is :angles(before)
    and flat.slope is :angles(after)
    and before.block == after.block
    and every level in 0..steep.shape.levels {
      every direction: Direction {
        after.on_level(level).toward(direction) <= before.on_level(level).toward(direction)
      }
    }
}

// **Flattening an angle never raises the new pit's value.**
pub proof fn flattening_gains_nothing(before: Comparison, after: Comparison) {
  require is_flattened(before.model, after.model)
  claim after.new_pit.value <= before.new_pit.value

  flat_pit_was_safe(before.model, after.model, after.new_pit.dug)
}

proof fn reach_grows(steep: Angles, flat: Angles, direction: Direction, upper: Int, lower: Int) {
  require steep.block == flat.block
  require every level in upper..lower {
    flat.on_level(level).toward(direction) <= steep.on_level(level).toward(direction)
  }

  claim steep.reach(direction, upper, lower) <= flat.reach(direction, upper, lower)

  height = steep.block.height
  prove every level in upper..lower {
    setback(height, steep.on_level(level).toward(direction))
      <= setback(height, flat.on_level(level).toward(direction))
  } by {
    // Rounding can make two setbacks equal, but never reverses them.
    flatter_is_set_back_farther(
      height,
      steep.on_level(level).toward(direction),
      flat.on_level(level).toward(direction),
    )
  }
}

proof fn requirement_stays(steep: Model, flat: Model, lower: Place, upper: Place) {
  require is_flattened(steep, flat), lower.level < steep.shape.levels, steep.requires(lower, upper)
  claim flat.requires(lower, upper)

  if steep.slope is :angles(before) and flat.slope is :angles(after) {
    (rows, columns) = (upper.row - lower.row, upper.column - lower.column)
    across: Direction = if columns < 0 { :west } else { :east }
    along: Direction = if rows < 0 { :north } else { :south }
    reach_grows(before, after, across, upper.level, lower.level)
    reach_grows(before, after, along, upper.level, lower.level)
    larger_ellipse_has_the_point(
      max(columns, -columns) * before.block.west_to_east.units,
      max(rows, -rows) * before.block.north_to_south.units,
      before.reach(across, upper.level, lower.level),
      before.reach(along, upper.level, lower.level),
      after.reach(across, upper.level, lower.level),
      after.reach(along, upper.level, lower.level),
    )
  }
}

proof fn cone_stays(steep: Model, flat: Model, tip: Place, upper: Place) {
  require is_flattened(steep, flat), tip.level < steep.shape.levels, is_in_cone(steep, tip, upper)
  claim is_in_cone(flat, tip, upper)
  decreases tip.level

  prove every middle: Place {
    if steep.requires(tip, middle) and is_in_cone(steep, middle, upper) {
      is_in_cone(flat, tip, upper)
    }
  } by {
    requirement_stays(steep, flat, tip, middle)
    cone_stays(steep, flat, middle, upper)
  }
}

proof fn flat_pit_was_safe(steep: Model, flat: Model, dug: [Bool]) {
  require is_flattened(steep, flat), is_safe(flat, dug)
  claim is_safe(steep, dug)

  prove every block in 0..dug.size {
    if dug[block] { is_uncovered(steep, dug, block) }
  } by {
    tip = steep.place_of(block)
    prove every upper: Place {
      if is_in_cone(steep, tip, upper) { is_in_cone(flat, tip, upper) }
    } by {
      cone_stays(steep, flat, tip, upper)
    }
  }
}
