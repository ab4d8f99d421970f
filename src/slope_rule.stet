// What a block requires above it, directly and through other blocks, and whether that's all within
// the model.
part of model

// **The slope rule,** as the claims state it: whether a block on the `lower` level requires the
// place on the `upper` one that's this many rows to its south, and columns to its east.
pub spec fn Model.requires_at(self, lower: Int, upper: Int, rows: Int, columns: Int) -> Bool {
  opaque

  claim if result { 0 <= upper < lower }

  (rows_apart, columns_apart) = (max(rows, -rows), max(columns, -columns))
  0 <= upper < lower and match @slope {
    :pattern(:three) => upper == lower - 1 and rows_apart == 0 and columns_apart <= 1
    :pattern(:five) => upper == lower - 1 and rows_apart + columns_apart <= 1
    :pattern(:nine) => upper == lower - 1 and rows_apart <= 1 and columns_apart <= 1
    :angles(angles) => (@shape.rows > 1 or rows == 0)
      and is_in_ellipse(
        columns_apart * angles.block.west_to_east.units,
        rows_apart * angles.block.north_to_south.units,
        angles.reach(if columns < 0 { :west } else { :east }, upper, lower),
        angles.reach(if rows < 0 { :north } else { :south }, upper, lower),
      )
  }
}

pub spec fn Model.requires(self, lower: Place, upper: Place) -> Bool {
  @requires_at(lower.level, upper.level, upper.row - lower.row, upper.column - lower.column)
}

// The slope rule, as the code works it out.
pub fn Model.is_required(self, lower: Int, upper: Int, rows: Int, columns: Int) -> Bool {
  require lower < @shape.levels
  claim result == @requires_at(lower, upper, rows, columns)

  if not (0 <= upper < lower) { return false }
  match @slope {
    :pattern(pattern) => upper == lower - 1 and pattern.steps().has(Step { rows, columns })
    :angles(angles) => {
      proof reaches_add_up(angles, 0, upper, lower)
      (far, near) = (@reaches[lower], @reaches[upper])
      (@shape.rows > 1 or rows == 0)
        and fits_ellipse(
          columns.abs() * angles.block.west_to_east.units,
          rows.abs() * angles.block.north_to_south.units,
          if columns < 0 { far.west - near.west } else { far.east - near.east },
          if rows < 0 { far.north - near.north } else { far.south - near.south },
        )
    }
  }
}

// Whether a block requires ground that lies outside the model.
pub fn Model.runs_past_side(self, place: Place) -> Bool {
  require @contains(place)
  claim result == any upper: Place { @requires(place, upper) and not @contains(upper) }

  if place.level == 0 { return false }
  proof ways_past_the_side(self, place)
  match @slope {
    :pattern(pattern) => pattern.steps().any(step => not @contains(place.up(step)))
    // A block reaches farthest on the surface, along its own row and column.
    :angles(_) => @is_required(place.level, 0, -1 - place.row, 0)
      or @is_required(place.level, 0, @shape.rows - place.row, 0)
      or @is_required(place.level, 0, 0, -1 - place.column)
      or @is_required(place.level, 0, 0, @shape.columns - place.column)
  }
}

// Whether no pit can reach a block, whatever else is dug.
pub fn Model.is_off_limits(self, block: Size) -> Bool {
  require block < @blocks.size

  @blocks[block] is :protected or @runs_past_side(@place_of(block))
}

// A block's cone is the block and all the ground that it requires, directly or through other
// blocks, in the model or outside it.
pub spec fn is_in_cone(model: Model, tip: Place, upper: Place) -> Bool {
  decreases tip.level

  upper == tip or any middle: Place {
    model.requires(tip, middle) and is_in_cone(model, middle, upper)
  }
}

pub spec fn needs_outside_ground(model: Model, tip: Place) -> Bool {
  any upper: Place { is_in_cone(model, tip, upper) and not model.contains(upper) }
}

// A pattern's cone is widest at the surface, where it has spread by a step for each level that it
// has risen.
fn rim(tip: Place, step: Step) -> Place {
  Place {
    level: 0,
    row: tip.row + step.rows * tip.level,
    column: tip.column + step.columns * tip.level,
  }
}

// Whether some of a block's cone is outside the model.
pub fn reaches_outside(model: Model, tip: Place) -> Bool {
  require model.contains(tip)
  claim result == needs_outside_ground(model, tip)

  match model.slope {
    :pattern(pattern) => {
      proof rim_decides(model, pattern, tip)
      pattern.steps().any(step => not model.contains(rim(tip, step)))
    }
    // Setbacks add up, so no way through other blocks leads farther than the block's own reach.
    :angles(_) => {
      proof own_reach_decides(model, tip)
      model.runs_past_side(tip)
    }
  }
}
