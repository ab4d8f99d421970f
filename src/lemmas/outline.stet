// Why finding the ends of an outline's rows is enough.
part of outline

spec fn is_required_at(
  model: Model,
  lower: Int,
  upper: Int,
  row: Int,
  direction: Direction,
  distance: Int,
) -> Bool {
  match direction {
    :north => model.requires_at(lower, upper, row - distance, 0)
    :east => model.requires_at(lower, upper, row, distance)
    :south => model.requires_at(lower, upper, row + distance, 0)
    :west => model.requires_at(lower, upper, row, -distance)
  }
}

spec fn Span.is_exact(self, model: Model, lower: Int, upper: Int) -> Bool {
  every columns in 1 - model.shape.columns..model.shape.columns {
    model.requires_at(lower, upper, @row, columns) == (@first <= columns <= @last)
  }
}

proof fn ends_decide_a_row(
  model: Model,
  lower: Int,
  upper: Int,
  north: Int,
  south: Int,
  span: Span,
) {
  require north >= 0, model.requires_at(lower, upper, -north, 0)
  require south >= 0, model.requires_at(lower, upper, south, 0)
  require -north <= span.row <= south, span.first <= 0 <= span.last
  require span.first == 0 or model.requires_at(lower, upper, span.row, span.first)
  require span.last == 0 or model.requires_at(lower, upper, span.row, span.last)
  require span.first == 1 - model.shape.columns
    or not model.requires_at(lower, upper, span.row, span.first - 1)
  require span.last == model.shape.columns - 1
    or not model.requires_at(lower, upper, span.row, span.last + 1)
  claim span.is_exact(model, lower, upper)

  row = span.row
  nearer_ground_is_required(model, lower, upper, if row < 0 { -north } else { south }, 0, row, 0)
  prove every columns in 1 - model.shape.columns..model.shape.columns {
    model.requires_at(lower, upper, row, columns) == (span.first <= columns <= span.last)
  } by {
    if columns < span.first {
      nearer_ground_is_required(model, lower, upper, row, columns, row, span.first - 1)
    } else if columns > span.last {
      nearer_ground_is_required(model, lower, upper, row, columns, row, span.last + 1)
    } else {
      nearer_ground_is_required(
        model,
        lower,
        upper,
        row,
        if columns < 0 { span.first } else { span.last },
        row,
        columns,
      )
    }
  }
}

proof fn rows_make_an_outline(
  model: Model,
  lower: Int,
  upper: Int,
  north: Int,
  south: Int,
  spans: [Span],
) {
  require north >= 0,
    north == model.shape.rows - 1 or not model.requires_at(lower, upper, -1 - north, 0)
  require south >= 0,
    south == model.shape.rows - 1 or not model.requires_at(lower, upper, 1 + south, 0)
  require spans.size == north + south + 1
  require every at, span in spans {
    span.row == at - north and span.is_exact(model, lower, upper)
  }

  claim is_outline(model, lower, upper, spans)

  prove every rows in 1 - model.shape.rows..model.shape.rows {
    every columns in 1 - model.shape.columns..model.shape.columns {
      model.requires_at(lower, upper, rows, columns)
        == any span in spans { span.has(rows, columns) }
    }
  } by {
    if rows < -north {
      nearer_ground_is_required(model, lower, upper, rows, columns, -1 - north, 0)
    } else if rows > south {
      nearer_ground_is_required(model, lower, upper, rows, columns, 1 + south, 0)
    } else {
      prove model.requires_at(lower, upper, rows, columns) == spans[north + rows].has(rows, columns)
    }
  }
}
