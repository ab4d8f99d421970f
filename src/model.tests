import ./angles { BlockSize, Walls, Zone }
import ./samples { all_round, uniform_model }

fn waste(columns: Extent, rows: Extent, levels: Extent, slope: Slope) -> Model {
  uniform_model(Shape { columns, rows, levels }, slope, :rock(-1))
}

fn off_limits(model: Model) -> List<Int> {
  List.filled_by(model.blocks.size, block => block).filter(block => model.is_off_limits(block))
}

test "blocks are numbered in reading order" {
  model = waste(4, 3, 2, :pattern(:five))
  var block = 0
  for level in 0..2 {
    for row in 0..3 {
      for column in 0..4 {
        expect model.place_of(block) == Place { level, row, column }
        expect model.index_of(Place { level, row, column }) == block
        block += 1
      }
    }
  }
}

// The blocks that the middle of the second level requires, in a model that's three blocks square.
fn pattern(slope: Pattern) -> List<Int> {
  model = waste(3, 3, 2, :pattern(slope))
  middle = Place { level: 1, row: 1, column: 1 }
  slope.steps().map(step => Int(model.index_of(middle.up(step)))).sorted()
}

test "each slope requires its own pattern of blocks" {
  expect pattern(:three) == [3, 4, 5]
  expect pattern(:five) == [1, 3, 4, 5, 7]
  expect pattern(:nine) == [0, 1, 2, 3, 4, 5, 6, 7, 8]
}

test "below the surface, a block is off limits if it requires ground outside the model" {
  expect off_limits(waste(3, 3, 2, :pattern(:three))) == [9, 11, 12, 14, 15, 17]
  expect off_limits(waste(3, 3, 2, :pattern(each(:five, :nine)))) == [9, 10, 11, 12, 14, 15, 16, 17]
}

test "protected ground is off limits" {
  var model = waste(3, 1, 1, :pattern(:three))
  model.blocks[1] = :protected
  expect off_limits(model) == [1]
}

test "the blocks have to fill the shape" {
  blocks = List.filled(6, Block.protected)
  expect Model.of(Shape { columns: 3, rows: 1, levels: 2 }, :pattern(:three), blocks) is not none
  expect Model.of(Shape { columns: 3, rows: 1, levels: each(1, 3) }, :pattern(:three), blocks)
    is none
  expect Model.of(Shape { columns: 1 << 40, rows: 1 << 40, levels: 6 }, :pattern(:three), blocks)
    is none
}

test "the profits and costs together have to be within the limit" {
  shape = Shape { columns: 3, rows: 1, levels: 1 }
  almost_all = Block.rock(each(92233720368547758.06, -92233720368547758.06))
  expect Model.of(shape, :pattern(:three), [almost_all, :protected, :rock(each(0.01, -0.01))])
    is not none
  expect Model.of(shape, :pattern(:three), [almost_all, :protected, :rock(each(0.02, -0.02))])
    is none
  expect Model.of(shape, :pattern(:three), [almost_all, almost_all, almost_all]) is none
  expect Model.of(shape, :pattern(:three), [
    :rock(Money.units(Int.min_value())),
    :rock(0),
    :rock(0),
  ]) is none
}

// Draws what the middle of the bottom level requires on a level above, with a space between rows.
fn required_on(model: Model, level: Int) -> Text {
  Shape { columns, rows, levels } = model.shape
  List
    .filled_by(
      rows,
      row => List
        .filled_by(columns, column => {
          if model.is_required(levels - 1, level, row - rows / 2, column - columns / 2) {
            "#"
          } else {
            "."
          }
        })
        .join(""),
    )
    .join(" ")
}

const cube = BlockSize { west_to_east: 10, north_to_south: 10, height: 10 }
const lopsided = Walls { north: 45, east: 26.5, south: 85, west: 45 }

test "each quarter of an outline has its own two reaches" {
  model = waste(9, 5, 3, :angles(Angles { block: cube, top: lopsided }))
  expect required_on(model, 2) == "......... ......... ......... ......... ........."
  expect required_on(model, 1) == "......... ....#.... ...####.. ......... ........."
  expect required_on(model, 0) == "....#.... ...#####. ..####### ......... ........."
}

test "a reach adds up the setbacks of the levels above the block, and not its own" {
  steep = all_round(85)
  deeper: List<Zone> = [
    Zone { first_level: 1, walls: lopsided },
    Zone { first_level: 2, walls: steep },
  ]
  model = waste(7, 3, 3, :angles(Angles { block: cube, top: steep, deeper }))
  expect required_on(model, 1) == "...#... ..####. ......."
  expect required_on(model, 0) == "...#... ..####. ......."
}

test "with angles, a block is off limits if it reaches past a side, but one row has no north" {
  slope = Slope.angles(Angles { block: cube, top: lopsided })
  expect off_limits(waste(4, 2, 2, slope)) == [8, 9, 10, 11, 12, 14, 15]
  expect off_limits(waste(4, 1, 2, slope)) == [4, 6, 7]
}
