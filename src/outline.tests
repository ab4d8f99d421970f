import ./plain_rules { plain_outline }
import ./samples { medium_model }

test "an outline has the places that the plain rule requires" (seed: u64) {
  model = medium_model(:angles, seed)
  for lower in 0..model.shape.levels {
    for upper in 0..lower {
      spans = of(model, lower, upper)
      expected = Set.of(plain_outline(model, lower, upper))
      for rows in 1 - model.shape.rows..model.shape.rows {
        for columns in 1 - model.shape.columns..model.shape.columns {
          expect spans.any(span => span.row == rows and span.first <= columns <= span.last)
            == expected.has((rows, columns))
        }
      }
    }
  }
}
