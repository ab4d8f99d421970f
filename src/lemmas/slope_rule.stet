// The facts about the slope rule that the proofs use.
part of model

// Whether a number lies between 0 and another, on whichever side that is.
pub spec fn is_nearer(near: Int, far: Int) -> Bool { min(far, 0) <= near <= max(far, 0) }

pub proof fn nearer_ground_is_required(
  model: Model,
  lower: Int,
  upper: Int,
  rows: Int,
  columns: Int,
  near_rows: Int,
  near_columns: Int,
) {
  require is_nearer(near_rows, rows), is_nearer(near_columns, columns)
  claim if model.requires_at(lower, upper, rows, columns) {
    model.requires_at(lower, upper, near_rows, near_columns)
  }

  if model.slope is :angles(angles) and model.requires_at(lower, upper, rows, columns) {
    (length, width) = (angles.block.west_to_east.units, angles.block.north_to_south.units)
    (x, y) = (max(near_columns, -near_columns) * length, max(near_rows, -near_rows) * width)
    a = angles.reach(if columns < 0 { :west } else { :east }, upper, lower)
    b = angles.reach(if rows < 0 { :north } else { :south }, upper, lower)
    ellipse_has_nearer_points(max(columns, -columns) * length, max(rows, -rows) * width, a, b, x, y)

    // A point on an axis may have changed quarters.
    ellipse_is_in_its_box(x, y, a, b)
    ellipse_is_in_its_box(
      x,
      y,
      angles.reach(if near_columns < 0 { :west } else { :east }, upper, lower),
      angles.reach(if near_rows < 0 { :north } else { :south }, upper, lower),
    )
  }
}

// With angles, an outline only grows as its two levels move apart.
pub proof fn outlines_grow(
  model: Model,
  lower: Int,
  upper: Int,
  rows: Int,
  columns: Int,
  deeper: Int,
  higher: Int,
) {
  require model.slope is :angles(_), deeper >= lower, 0 <= higher <= upper
  claim if model.requires_at(lower, upper, rows, columns) {
    model.requires_at(deeper, higher, rows, columns)
  }

  if model.slope is :angles(angles) and model.requires_at(lower, upper, rows, columns) {
    across: Direction = if columns < 0 { :west } else { :east }
    along: Direction = if rows < 0 { :north } else { :south }
    reaches_add_up(angles, higher, upper, lower)
    reaches_add_up(angles, higher, lower, deeper)
    larger_ellipse_has_the_point(
      max(columns, -columns) * angles.block.west_to_east.units,
      max(rows, -rows) * angles.block.north_to_south.units,
      angles.reach(across, upper, lower),
      angles.reach(along, upper, lower),
      angles.reach(across, higher, deeper),
      angles.reach(along, higher, deeper),
    )
  }
}

spec fn reaches_past_a_side(model: Model, place: Place) -> Bool {
  model.requires_at(place.level, 0, -1 - place.row, 0)
    or model.requires_at(place.level, 0, model.shape.rows - place.row, 0)
    or model.requires_at(place.level, 0, 0, -1 - place.column)
    or model.requires_at(place.level, 0, 0, model.shape.columns - place.column)
}

// If a block requires a place outside the model, it requires the surface just past that side.
proof fn side_is_passed_on_the_surface(model: Model, place: Place, upper: Place) {
  require model.slope is :angles(_), model.contains(place)
  require model.requires(place, upper), not model.contains(upper)
  claim reaches_past_a_side(model, place)

  (rows, columns) = (upper.row - place.row, upper.column - place.column)
  outlines_grow(model, place.level, upper.level, rows, columns, place.level, 0)
  if upper.row < 0 {
    nearer_ground_is_required(model, place.level, 0, rows, columns, -1 - place.row, 0)
  } else if upper.row >= model.shape.rows {
    nearer_ground_is_required(model, place.level, 0, rows, columns, model.shape.rows - place.row, 0)
  } else if upper.column < 0 {
    nearer_ground_is_required(model, place.level, 0, rows, columns, 0, -1 - place.column)
  } else {
    nearer_ground_is_required(
      model,
      place.level,
      0,
      rows,
      columns,
      0,
      model.shape.columns - place.column,
    )
  }
}

proof fn ways_past_the_side(model: Model, place: Place) {
  require model.contains(place), place.level > 0
  claim (any upper: Place { model.requires(place, upper) and not model.contains(upper) })
    == match model.slope {
      :pattern(pattern) => any step in pattern.steps() { not model.contains(place.up(step)) }
      :angles(_) => reaches_past_a_side(model, place)
    }

  match model.slope {
    :pattern(pattern) => {
      prove every step in pattern.steps() { model.requires(place, place.up(step)) }
    }
    :angles(_) => {
      top = Place { ..place, level: 0 }
      prove model.requires(place, Place { ..top, row: -1 })
        == model.requires_at(place.level, 0, -1 - place.row, 0)
      prove model.requires(place, Place { ..top, row: model.shape.rows })
        == model.requires_at(place.level, 0, model.shape.rows - place.row, 0)
      prove model.requires(place, Place { ..top, column: -1 })
        == model.requires_at(place.level, 0, 0, -1 - place.column)
      prove model.requires(place, Place { ..top, column: model.shape.columns })
        == model.requires_at(place.level, 0, 0, model.shape.columns - place.column)
      prove every upper: Place {
        if model.requires(place, upper) and not model.contains(upper) {
          reaches_past_a_side(model, place)
        }
      } by {
        side_is_passed_on_the_surface(model, place, upper)
      }
    }
  }
}
