// The block model: what the ground holds, and which blocks lie on which.

pub type Money = Decimal(2)

// Rock has a profit if its value is positive, and a cost of removal if it's negative.
pub type Block = rock(Money) | protected

// Protected ground is never dug, so it adds nothing to any pit.
pub fn Block.cents(self) -> Int {
  match self {
    :rock(value) => value.units
    :protected => 0
  }
}

// The block's profit or cost, without its sign.
pub fn Block.stake(self) -> i128 { max(i128(@cents()), -i128(@cents())) }

// The most that a model's profits and costs may come to, in cents and without their signs.
pub const max_stake = Int.max_value()

pub spec fn total_stake(amounts: [Int]) -> Int { amounts.sum(cents => max(cents, -cents)) }

// Each coordinate counts from 0, and level 0 is the surface. A place may be outside the model.
pub data Place { level: Int, row: Int, column: Int }

// How many blocks of the level above have to come off before a block can be dug.
pub table Slope | block_count: Size {
  three         | 3
  five          | 5
  nine          | 9
}

// The slope rule, as the claims state it. The code works from `Slope.steps` instead.
pub spec fn Slope.requires(self, lower: Place, upper: Place) -> Bool {
  rows_apart = max(upper.row - lower.row, lower.row - upper.row)
  columns_apart = max(upper.column - lower.column, lower.column - upper.column)
  is_near = match self {
    :three => rows_apart == 0 and columns_apart <= 1
    :five => rows_apart + columns_apart <= 1
    :nine => rows_apart <= 1 and columns_apart <= 1
  }

  lower.level > 0 and upper.level == lower.level - 1 and is_near
}

// A move to the level above, and sideways by this many rows and columns.
pub data Step { rows: Int, columns: Int }

const steps_by_distance: [Step; 9] = [
  Step { rows: 0, columns: 0 },
  Step { rows: 0, columns: -1 },
  Step { rows: 0, columns: 1 },
  Step { rows: -1, columns: 0 },
  Step { rows: 1, columns: 0 },
  Step { rows: -1, columns: -1 },
  Step { rows: -1, columns: 1 },
  Step { rows: 1, columns: -1 },
  Step { rows: 1, columns: 1 },
]

// The steps from a block that's below the surface to each block that it requires.
pub fn Slope.steps(self) -> [Step] { steps_by_distance[..@block_count] }

pub fn Place.up(self, step: Step) -> Place {
  Place { level: @level - 1, row: @row + step.rows, column: @column + step.columns }
}

pub type Extent = Size where it >= 1
pub data Shape { columns: Extent, rows: Extent, levels: Extent }

// The blocks are in reading order: level by level from the top, and row by row within a level.
// Elsewhere, a block is named by its index in that list.
pub type Model {
  pub readonly shape: Shape,
  pub readonly slope: Slope,
  pub readonly blocks: List<Block>,
}
  claim @blocks.size == @shape.levels * @shape.rows * @shape.columns
  // No sum of blocks, and no amount that's moved between blocks, is more than this total. So the
  // later arithmetic fits in 64 bits, including the C code's, which has no guards.
  claim total_stake(@blocks.map(block => block.cents())) <= max_stake

// Returns none unless the blocks fill the shape exactly, and their amounts are within the limit.
pub fn Model.of(shape: Shape, slope: Slope, take blocks: List<Block>) -> Model? {
  spec given = old blocks
  claim (result is not none)
    == (given.size == shape.levels * shape.rows * shape.columns
      and total_stake(given.map(block => block.cents())) <= max_stake)
  claim if result is some(model) {
    model.shape == shape and model.slope == slope and model.blocks == given
  }

  lines = try shape.levels.checked_mul(shape.rows)
  if lines.checked_mul(shape.columns) != blocks.size { return none }
  if blocks.sum(block => block.stake()) > max_stake { return none }
  Model { shape, slope, blocks }
}

pub fn Model.blocks_per_level(self) -> Size { @shape.rows * @shape.columns }

pub fn Model.contains(self, place: Place) -> Bool {
  0 <= place.level < @shape.levels
    and 0 <= place.row < @shape.rows
    and 0 <= place.column < @shape.columns
}

pub fn Model.index_of(self, place: Place) -> Size {
  require @contains(place)
  claim result < @blocks.size

  (place.level * @shape.rows + place.row) * @shape.columns + place.column
}

pub fn Model.place_of(self, block: Size) -> Place {
  require block < @blocks.size
  claim @contains(result) and @index_of(result) == block

  line = block / @shape.columns
  Place { level: line / @shape.rows, row: line % @shape.rows, column: block % @shape.columns }
}

// No two places share a block.
pub proof fn places_are_distinct(model: Model, place: Place) {
  require model.contains(place)
  claim model.place_of(model.index_of(place)) == place
}

pub spec fn Model.level_start(self, level: Int) -> Int { level * @shape.rows * @shape.columns }

// The blocks from one level's start to the next one's are those on that level, and no others. So
// each block is counted on exactly one level.
pub proof fn levels_are_runs(model: Model, block: Size, level: Int) {
  require block < model.blocks.size
  claim (model.place_of(block).level == level)
    == (model.level_start(level) <= block < model.level_start(level + 1))
}

// Whether a block can't be dug whatever else is: it's protected, or it requires ground that lies
// outside the model.
pub fn Model.is_off_limits(self, block: Size) -> Bool {
  require block < @blocks.size

  place = @place_of(block)
  @blocks[block] is :protected
    or (place.level > 0 and @slope.steps().any(step => not @contains(place.up(step))))
}
