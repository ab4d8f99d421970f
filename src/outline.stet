// What a block requires on one level above it, a row at a time.
part lemmas/outline

import ./angles { Direction }
import ./model { Model, nearer_ground_is_required }

// A row's required places. They're counted from the block, to the south and to the east.
pub data Span { row: Int, first: Int, last: Int }

pub spec fn Span.has(self, rows: Int, columns: Int) -> Bool {
  rows == @row and @first <= columns <= @last
}

// Whether the spans have just the required places, among those that are near enough to be in the
// model.
pub spec fn is_outline(model: Model, lower: Int, upper: Int, spans: [Span]) -> Bool {
  every rows in 1 - model.shape.rows..model.shape.rows {
    every columns in 1 - model.shape.columns..model.shape.columns {
      model.requires_at(lower, upper, rows, columns)
        == any span in spans { span.has(rows, columns) }
    }
  }
}

// The rows and columns from the block to a place that lies some way from the middle of a row.
fn offset(row: Int, direction: Direction, distance: Size) -> (Int, Int) {
  match direction {
    :north => (row - distance, 0)
    :east => (row, distance)
    :south => (row + distance, 0)
    :west => (row, -distance)
  }
}

// How far the outline goes from the middle of a row, as far as the model could. It's a binary
// search.
inline fn extent(model: Model, lower: Size, upper: Size, row: Int, direction: Direction) -> Size {
  size = if direction is :north | :south { model.shape.rows } else { model.shape.columns }
  var inside = 0, outside = Int(size)
  while outside - inside > 1 {
    invariant 0 <= inside < outside <= size
    invariant inside == 0 or is_required_at(model, lower, upper, row, direction, inside)
    invariant outside == size or not is_required_at(model, lower, upper, row, direction, outside)

    middle = (inside + outside) / 2
    (rows, columns) = offset(row, direction, middle)
    if model.is_required(lower, upper, rows, columns) { inside = middle } else { outside = middle }
  }

  inside
}

// The spans are in order from north to south. Each has the block's own column.
pub fn of(model: Model, lower: Size, upper: Size) -> List<Span> {
  require upper < lower < model.shape.levels
  claim is_outline(model, lower, upper, result)

  var spans = List<Span>()
  if not model.is_required(lower, upper, 0, 0) { return spans }

  north = extent(model, lower, upper, 0, :north)
  south = extent(model, lower, upper, 0, :south)
  for row in -north..south + 1 {
    invariant spans.size == north + row and every at, span in spans {
      span.row == at - north and span.is_exact(model, lower, upper)
    }

    west = extent(model, lower, upper, row, :west)
    east = extent(model, lower, upper, row, :east)
    proof ends_decide_a_row(model, lower, upper, north, south, Span {
      row,
      first: -west,
      last: east,
    })

    spans.push(Span { row, first: -west, last: east })
  }

  proof rows_make_an_outline(model, lower, upper, north, south, spans)
  spans
}
