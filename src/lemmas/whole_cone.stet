// The facts about a block's whole cone that the proofs use.
part of model

// The nearest place that's between the sides of the model.
pub spec fn pulled_in(model: Model, place: Place) -> Place {
  Place {
    level: place.level,
    row: max(0, min(place.row, model.shape.rows - 1)),
    column: max(0, min(place.column, model.shape.columns - 1)),
  }
}

pub proof fn pulling_in_keeps_a_requirement(model: Model, lower: Place, upper: Place) {
  require model.requires(lower, upper)
  claim model.requires(pulled_in(model, lower), pulled_in(model, upper))

  (near_lower, near_upper) = (pulled_in(model, lower), pulled_in(model, upper))
  nearer_ground_is_required(
    model,
    lower.level,
    upper.level,
    upper.row - lower.row,
    upper.column - lower.column,
    near_upper.row - near_lower.row,
    near_upper.column - near_lower.column,
  )
}

pub proof fn pulling_in_keeps_a_cone(model: Model, tip: Place, upper: Place) {
  require is_in_cone(model, tip, upper), model.contains(upper)
  claim is_in_cone(model, pulled_in(model, tip), upper)
  decreases tip.level

  prove every middle: Place {
    if model.requires(tip, middle) and is_in_cone(model, middle, upper) {
      is_in_cone(model, pulled_in(model, tip), upper)
    }
  } by {
    pulling_in_keeps_a_cone(model, middle, upper)
    pulling_in_keeps_a_requirement(model, tip, middle)
  }
}

// Whether a place is no farther from a tip, along the rows and along the columns, than the slope
// carries it over the levels between them.
spec fn is_within_spread(model: Model, tip: Place, upper: Place) -> Bool {
  (rows, columns) = (upper.row - tip.row, upper.column - tip.column)
  rise = tip.level - upper.level
  rise >= 0 and upper.level >= 0 and match model.slope {
    :pattern(:three) => rows == 0 and -rise <= columns <= rise
    :pattern(_) => -rise <= rows <= rise and -rise <= columns <= rise
    :angles(angles) => {
      (x, y) = (columns * angles.block.west_to_east.units, rows * angles.block.north_to_south.units)
      (model.shape.rows > 1 or rows == 0)
        and -angles.reach(:west, upper.level, tip.level)
          <= x
          <= angles.reach(:east, upper.level, tip.level)
        and -angles.reach(:north, upper.level, tip.level)
          <= y
          <= angles.reach(:south, upper.level, tip.level)
    }
  }
}

// With angles, that's just what a tip requires in its own row and its own column.
proof fn axes_show_the_spread(model: Model, tip: Place, upper: Place) {
  require model.slope is :angles(_), 0 <= upper.level < tip.level
  claim if model.requires(tip, upper) { is_within_spread(model, tip, upper) }
  claim if is_within_spread(model, tip, upper)
      and (upper.row == tip.row or upper.column == tip.column) {
    model.requires(tip, upper)
  }

  if model.slope is :angles(angles) {
    (rows, columns) = (upper.row - tip.row, upper.column - tip.column)
    ellipse_is_in_its_box(
      max(columns, -columns) * angles.block.west_to_east.units,
      max(rows, -rows) * angles.block.north_to_south.units,
      angles.reach(if columns < 0 { :west } else { :east }, upper.level, tip.level),
      angles.reach(if rows < 0 { :north } else { :south }, upper.level, tip.level),
    )
  }
}

proof fn spreads_add_up(model: Model, tip: Place, middle: Place, upper: Place) {
  require model.requires(tip, middle), is_within_spread(model, middle, upper)
  claim is_within_spread(model, tip, upper)

  if model.slope is :angles(angles) {
    axes_show_the_spread(model, tip, middle)
    reaches_add_up(angles, upper.level, middle.level, tip.level)
  }
}

proof fn cone_is_within_spread(model: Model, tip: Place, upper: Place) {
  require tip.level >= 0, is_in_cone(model, tip, upper)
  claim is_within_spread(model, tip, upper)
  decreases tip.level

  prove every middle: Place {
    if model.requires(tip, middle) and is_in_cone(model, middle, upper) {
      is_within_spread(model, tip, upper)
    }
  } by {
    cone_is_within_spread(model, middle, upper)
    spreads_add_up(model, tip, middle, upper)
  }
}

proof fn rim_is_in_cone(model: Model, tip: Place, step: Step, rim: Place) {
  require model.slope is :pattern(pattern) and pattern.steps().has(step)
  require tip.level >= 0, rim.level == 0
  require rim.row == tip.row + step.rows * tip.level,
    rim.column == tip.column + step.columns * tip.level
  claim is_in_cone(model, tip, rim)
  decreases tip.level

  if tip.level > 0 { rim_is_in_cone(model, tip.up(step), step, rim) }
}

proof fn rim_decides(model: Model, pattern: Pattern, tip: Place) {
  require model.slope == :pattern(pattern), model.contains(tip)
  claim needs_outside_ground(model, tip)
    == any step in pattern.steps() { not model.contains(rim(tip, step)) }

  prove every step in pattern.steps() { is_in_cone(model, tip, rim(tip, step)) } by {
    rim_is_in_cone(model, tip, step, rim(tip, step))
  }

  prove every upper: Place {
    if is_in_cone(model, tip, upper) { is_within_spread(model, tip, upper) }
  } by {
    cone_is_within_spread(model, tip, upper)
  }
}

spec fn requires_outside_ground(model: Model, tip: Place) -> Bool {
  any upper: Place { model.requires(tip, upper) and not model.contains(upper) }
}

proof fn own_reach_decides(model: Model, tip: Place) {
  require model.slope is :angles(_), model.contains(tip)
  claim needs_outside_ground(model, tip) == requires_outside_ground(model, tip)

  prove every upper: Place {
    if is_in_cone(model, tip, upper) and not model.contains(upper) {
      requires_outside_ground(model, tip)
    }
  } by {
    cone_is_within_spread(model, tip, upper)
    on_axis = if 0 <= upper.row < model.shape.rows {
      Place { ..upper, row: tip.row }
    } else {
      Place { ..upper, column: tip.column }
    }

    axes_show_the_spread(model, tip, on_axis)
  }
}
