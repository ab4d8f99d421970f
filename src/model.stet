// The block model: what the ground holds, and where. slope_rule.stet says which blocks lie on
// which.
part slope_rule, lemmas/slope_rule, lemmas/whole_cone

import ./angles {
  Angles, Direction, reaches_add_up, ellipse_has_nearer_points, ellipse_is_in_its_box, fits_ellipse,
  is_in_ellipse, larger_ellipse_has_the_point, one_more_setback, setback,
}

pub type Money = Decimal(2)

// Rock has a profit if its value is positive, and a cost of removal if it's negative.
pub type Block = rock(Money) | protected | air

// Only rock is ever dug, so nothing else adds to a pit.
pub fn Block.cents(self) -> Int {
  match self {
    :rock(value) => value.units
    :protected | :air => 0
  }
}

// The block's profit or cost, without its sign.
pub fn Block.stake(self) -> i128 { max(i128(@cents()), -i128(@cents())) }

// The most that a model's profits and costs may come to, in cents and without their signs.
pub const max_stake = Int.max_value()

pub spec fn total_stake(amounts: [Int]) -> Int { amounts.sum(cents => max(cents, -cents)) }

// Each coordinate counts from 0, and level 0 is the surface. A place may be outside the model.
pub data Place { level: Int, row: Int, column: Int }

// How many blocks of the level above have to come off before a block can be dug.
pub table Pattern | block_count: Size {
  three           | 3
  five            | 5
  nine            | 9
}

pub type Slope = pattern(Pattern) | angles(Angles)

// A move to the level above, and sideways by this many rows and columns.
pub data Step { rows: Int, columns: Int }

const steps_by_distance: [Step; 9] = [
  Step { rows: 0, columns: 0 },
  Step { rows: 0, columns: -1 },
  Step { rows: 0, columns: 1 },
  Step { rows: -1, columns: 0 },
  Step { rows: 1, columns: 0 },
  Step { rows: -1, columns: -1 },
  Step { rows: -1, columns: 1 },
  Step { rows: 1, columns: -1 },
  Step { rows: 1, columns: 1 },
]

// The steps from a block that's below the surface to each block that it requires.
pub fn Pattern.steps(self) -> [Step] { steps_by_distance[..@block_count] }

pub fn Place.up(self, step: Step) -> Place {
  Place { level: @level - 1, row: @row + step.rows, column: @column + step.columns }
}

// How far a block reaches on some level above it, in millimetres.
data Reach { north: Int = 0, east: Int = 0, south: Int = 0, west: Int = 0 }

spec fn Reach.is_at_surface(self, angles: Angles, level: Int) -> Bool {
  @north == angles.reach(:north, 0, level)
    and @east == angles.reach(:east, 0, level)
    and @south == angles.reach(:south, 0, level)
    and @west == angles.reach(:west, 0, level)
}

spec fn are_surface_reaches(reaches: [Reach], slope: Slope, levels: Int) -> Bool {
  if slope is :angles(angles) {
    reaches.size == levels and every level, reach in reaches { reach.is_at_surface(angles, level) }
  }
}

fn surface_reaches(slope: Slope, levels: Size) -> List<Reach> {
  claim are_surface_reaches(result, slope, levels)

  :angles(angles) = slope else return []
  var reaches = List<Reach>(), reach = Reach {}
  for level in 0..levels {
    invariant reach.is_at_surface(angles, level) and are_surface_reaches(reaches, slope, level)

    reaches.push(reach)
    proof one_more_setback(angles, level)
    walls = angles.on_level(level)
    reach.north += setback(angles.block.height, walls.north)
    reach.east += setback(angles.block.height, walls.east)
    reach.south += setback(angles.block.height, walls.south)
    reach.west += setback(angles.block.height, walls.west)
  }

  reaches
}

pub type Extent = Size where it >= 1
pub data Shape { columns: Extent, rows: Extent, levels: Extent }

// The blocks are in reading order: level by level from the top, and row by row within a level.
// Elsewhere, a block is named by its index in that list.
pub type Model {
  pub readonly shape: Shape,
  pub readonly slope: Slope,
  pub readonly blocks: List<Block>,
  // With angles, how far each level's blocks reach on the surface.
  reaches: List<Reach>,
}
  claim are_surface_reaches(@reaches, @slope, @shape.levels)
  claim @blocks.size == @shape.levels * @shape.rows * @shape.columns
  // No sum of blocks, and no amount that's moved between blocks, is more than this total. So the
  // later arithmetic fits in 64 bits, including the C code's, which has no guards.
  claim total_stake(@blocks.map(block => block.cents())) <= max_stake

// Returns none unless the blocks fill the shape exactly, and their amounts are within the limit.
pub fn Model.of(shape: Shape, take slope: Slope, take blocks: List<Block>) -> Model? {
  spec given = old blocks
  claim (result is not none)
    == (given.size == shape.levels * shape.rows * shape.columns
      and total_stake(given.map(block => block.cents())) <= max_stake)
  claim if result is some(model) {
    model.shape == shape and model.slope == old slope and model.blocks == given
  }

  lines = try shape.levels.checked_mul(shape.rows)
  if lines.checked_mul(shape.columns) != blocks.size { return none }
  if blocks.sum(block => block.stake()) > max_stake { return none }
  reaches = surface_reaches(slope, shape.levels)
  Model { shape, slope, blocks, reaches }
}

pub fn Model.blocks_per_level(self) -> Size { @shape.rows * @shape.columns }

pub fn Model.contains(self, place: Place) -> Bool {
  0 <= place.level < @shape.levels
    and 0 <= place.row < @shape.rows
    and 0 <= place.column < @shape.columns
}

pub fn Model.index_of(self, place: Place) -> Size {
  require @contains(place)
  claim result < @blocks.size

  (place.level * @shape.rows + place.row) * @shape.columns + place.column
}

pub fn Model.place_of(self, block: Size) -> Place {
  require block < @blocks.size
  claim @contains(result) and @index_of(result) == block

  line = block / @shape.columns
  Place { level: line / @shape.rows, row: line % @shape.rows, column: block % @shape.columns }
}

// No two places share a block.
pub proof fn places_are_distinct(model: Model, place: Place) {
  require model.contains(place)
  claim model.place_of(model.index_of(place)) == place
}

pub spec fn Model.level_start(self, level: Int) -> Int { level * @shape.rows * @shape.columns }

// The blocks from one level's start to the next one's are those on that level, and no others. So
// each block is counted on exactly one level.
pub proof fn levels_are_runs(model: Model, block: Size, level: Int) {
  require block < model.blocks.size
  claim (model.place_of(block).level == level)
    == (model.level_start(level) <= block < model.level_start(level + 1))
}

// Both methods work through air as if it were rock that costs nothing. This leaves it out of what
// they'd dig.
pub fn Model.without_air(self, take dug: List<Bool>) -> List<Bool> {
  spec given = old dug
  claim result.size == given.size and every block, is_dug in result {
    is_dug == (given[block] and @blocks.get(block) is not some(:air))
  }

  for block, edit is_dug in dug {
    if @blocks.get(block) is some(:air) { is_dug = false }
  }

  dug
}
