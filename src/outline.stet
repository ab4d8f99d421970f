// What a block requires on one level above it, a row at a time.
import ./model { Model }

// A row's required places. They're counted from the block, to the south and to the east.
pub data Span { row: Int, first: Int, last: Int }

pub spec fn Span.has(self, rows: Int, columns: Int) -> Bool {
  rows == @row and @first <= columns <= @last
}

// Whether the spans have just the required places, among those that are near enough to be in the
// model.
pub spec fn is_outline(model: Model, lower: Int, upper: Int, spans: [Span]) -> Bool {
  every rows in 1 - model.shape.rows..model.shape.rows {
    every columns in 1 - model.shape.columns..model.shape.columns {
      model.requires_at(lower, upper, rows, columns)
        == any span in spans { span.has(rows, columns) }
    }
  }
}

// The spans are in order from north to south. Each has the block's own column.
pub fn of(model: Model, lower: Size, upper: Size) -> List<Span> {
  require upper < lower < model.shape.levels
  claim is_outline(model, lower, upper, result)

  var spans = List<Span>()
  if not model.is_required(lower, upper, 0, 0) { return spans }

  (rows, columns) = (model.shape.rows - 1, model.shape.columns - 1)
  north = rows.partition_point(passed => model.is_required(lower, upper, -1 - passed, 0))
  south = rows.partition_point(passed => model.is_required(lower, upper, 1 + passed, 0))
  for row in -north..south + 1 {
    west = columns.partition_point(passed => model.is_required(lower, upper, row, -1 - passed))
    east = columns.partition_point(passed => model.is_required(lower, upper, row, 1 + passed))
    spans.push(Span { row, first: -west, last: east })
  }

  spans
}
