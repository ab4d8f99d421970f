// The shape of a block's cone under angles, which is the same for every block on a level.
//
// A cone is more than the block's own outlines. Where the walls change with depth, the blocks that
// it requires may require others outside them.
import ./model { Model, Place }
import ./outline { Span }

// Some places in a row on one level. The row and the columns are counted from the cone's tip.
pub data Strip { level: Int, row: Int, first: Int, last: Int }

pub data Cone {
  // The lowest block that the cone has in each stack, from the tip upward. It has all of those
  // above them too.
  floor: List<Strip>,
  // The fewest blocks that lead to all the others. The tip requires each of these directly.
  steps: List<Strip>,
}

// The columns that a cone has in one row. Unless it has none, they include the tip's column.
data Width { first: Int = 0, last: Int = -1 }

fn Width.widen(edit self, first: Int, last: Int) {
  @first = min(@first, first)
  @last = max(@last, max(last, 0))
}

// Adds the part of a span that lies outside a width.
fn add_excess(edit strips: List<Strip>, level: Int, span: Span, inner: Width) {
  Span { row, first, last } = span
  if inner == Width {} { return strips.push(Strip { level, row, first, last }) }
  if first < inner.first {
    strips.push(Strip { level, row, first, last: inner.first - 1 })
  }

  if last > inner.last {
    strips.push(Strip { level, row, first: inner.last + 1, last })
  }
}

// Works upward from the tip, given the cones of all the levels above it. No row of the cone lies
// outside the rim, which is the tip's outline on the surface.
fn next_cone(model: Model, above: [Cone], rim: [Span]) -> Cone {
  (tip, north, rows) = (above.size, -rim[0].row, rim.size)
  var cone = Cone { floor: [Strip { level: tip, row: 0, first: 0, last: 0 }], steps: [] }

  // The cone's widths on the last level, and what the steps so far lead to on each of the others.
  var widths = List.filled(rows, Width {}), implied = List.filled(tip * rows, Width {})
  widths[north].widen(0, 0)

  for level in reverse 0..tip {
    old_steps = cone.steps.size
    for span in outline.of(model, tip, level) {
      (below, at) = (widths[north + span.row], level * rows + north + span.row)
      if level < tip - 1 and below != Width {} { implied[at].widen(below.first, below.last) }
      add_excess(edit cone.steps, level, span, implied[at])
    }

    for step in cone.steps[old_steps..] {
      for strip in above[level].floor {
        implied[strip.level * rows + north + step.row + strip.row].widen(
          step.first + strip.first,
          step.last + strip.last,
        )
      }
    }

    for at, width in implied[level * rows..(level + 1) * rows] {
      if width == Width {} { continue }
      add_excess(
        edit cone.floor,
        level,
        Span { row: at - north, first: width.first, last: width.last },
        widths[at],
      )
      widths[at].widen(width.first, width.last)
    }
  }

  cone
}

// Each level's cone, down to the last one that fits between the sides of the model.
pub fn by_level(model: Model) -> List<Cone> {
  require model.slope is :angles(_)

  var cones: List<Cone> = [
    Cone { floor: [Strip { level: 0, row: 0, first: 0, last: 0 }], steps: [] },
  ]
  for level in 1..model.shape.levels {
    rim = outline.of(model, level, 0)
    (north, west) = (-rim[0].row, -rim[-rim[0].row].first)
    if model.runs_past_side(Place { level, row: north, column: west }) { break }
    cones.push(next_cone(model, cones, rim))
  }

  cones
}

pub fn floors(model: Model) -> List<List<Strip>> { by_level(model).map(cone => cone.floor) }
