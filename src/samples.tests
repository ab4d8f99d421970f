// Models for the tests to share.
import random
import ./angles { Angle, Angles, BlockSize, Length, Walls, Zone }
import ./model { Block, Extent, Model, Money, Place, Shape, Slope }
import ./model_file
import ./plain_rules { plain_cone }

pub fn model_of(shape: Shape, slope: Slope, take blocks: List<Block>) -> Model {
  Model.of(shape, slope, blocks) else panic("the blocks fill the shape, within the limit on money")
}

// A model in which every block is the same.
pub fn uniform_model(shape: Shape, slope: Slope, block: Block) -> Model {
  model_of(shape, slope, List.filled(shape.levels * shape.rows * shape.columns, block))
}

pub fn all_round(angle: Angle) -> Walls {
  Walls { north: angle, east: angle, south: angle, west: angle }
}

// A model with one row on each level, such as `section(["-1 -1 -1", "0 5 0"])`.
pub fn section(levels: [Str]) -> Model {
  columns = levels[0].words().count()
  model_file.parse("size {columns} 1 {levels.size}\nslope three\n{levels.join("\n")}")
}

// Half of the angles are round ones, since those put blocks exactly on an outline.
fn random_angle(edit rng: random.Rng) -> Angle {
  if rng.below(20) == 0 { return Angle.units(100 + rng.below(751)) }
  Angle.units(
    if rng.below(2) == 0 { [450, 450, 600, 850][rng.below(4)] } else { 300 + rng.below(551) }
  )
}

fn random_walls(edit rng: random.Rng) -> Walls {
  sides = List.filled_by(4, _ => random_angle(edit rng))
  if rng.below(3) == 0 { return all_round(sides[0]) }
  Walls { north: sides[0], east: sides[1], south: sides[2], west: sides[3] }
}

fn random_length(edit rng: random.Rng) -> Length {
  Length.units(if rng.below(2) == 0 { 10_000 } else { 5_000 + rng.below(15_000) })
}

fn random_angles(levels: Int, edit rng: random.Rng) -> Angles {
  block = BlockSize {
    west_to_east: random_length(edit rng),
    north_to_south: random_length(edit rng),
    height: random_length(edit rng),
  }

  var angles = Angles { block, top: random_walls(edit rng) }
  zones_in_four = rng.below(5)
  for first_level in 1..levels {
    if rng.below(4) < zones_in_four {
      angles.deeper.push(Zone { first_level, walls: random_walls(edit rng) })
    }
  }

  angles
}

// The slopes that random models are drawn with.
pub type Kind = three | five | nine | angles

fn Kind.slope(self, levels: Int, seed: u64) -> Slope {
  var rng = random.new(~seed)
  match self {
    :three => :pattern(:three)
    :five => :pattern(:five)
    :nine => :pattern(:nine)
    :angles => :angles(random_angles(levels, edit rng))
  }
}

// How many blocks the cone of a block on this level has, without the block itself.
fn cover_size(shape: Shape, slope: Slope, level: Int) -> Int {
  plain_cone(uniform_model(shape, slope, :rock(0)), level).size - 1
}

// The values are small, so that pits often tie, and the seed also decides how rich the ground is.
pub fn random_model(shape: Shape, kind: Kind, seed: u64) -> Model {
  var rng = random.new(seed), blocks = List<Block>()
  ore_percent = 5 + rng.below(45)
  top_grade = 2 + rng.below(40)
  protected_in_thousand = [0, 5, 40][rng.below(3)]
  for _ in 0..shape.levels * shape.rows * shape.columns {
    cents = if rng.below(100) < ore_percent { rng.below(top_grade) } else { -Int(rng.below(4)) }
    is_protected = rng.below(1000) < protected_in_thousand
    blocks.push(if is_protected { :protected } else { :rock(Money.units(cents)) })
  }

  model_of(shape, kind.slope(shape.levels, seed), blocks)
}

// A model of up to 14 by 14 by 7 blocks.
pub fn medium_model(kind: Kind, seed: u64) -> Model {
  var rng = random.new(seed)
  shape = Shape { columns: 1 + rng.below(14), rows: 1 + rng.below(14), levels: 1 + rng.below(7) }
  random_model(shape, kind, seed +% 1)
}

// A model whose ore is buried, and barely pays for its cover. The two methods seldom differ on a
// `medium_model`, but on these they often do.
pub fn marginal_model(kind: Kind, seed: u64) -> Model {
  var rng = random.new(seed), blocks = List<Block>()
  rows = if kind is :three { 2 + rng.below(3) } else { 9 + rng.below(3) }
  shape = Shape { columns: 12 + rng.below(5), rows, levels: 3 + rng.below(2) }
  slope = kind.slope(shape.levels, seed)
  top_grade = 6 + cover_size(shape, slope, 1)
  for level in 0..shape.levels {
    for _ in 0..shape.rows * shape.columns {
      is_ore = level > 0 and rng.below(100) < 45
      cents = if is_ore { 1 + rng.below(top_grade) } else { -1 - Int(rng.below(3)) }

      blocks.push(if rng.below(200) == 0 { :protected } else { :rock(Money.units(cents)) })
    }
  }

  model_of(shape, slope, blocks)
}

// A wide, shallow model with lone ore blocks, each of which nearly pays for its cone, or only just
// does. So a cone often pays once another has taken a single block off its edge.
pub fn sparse_model(kind: Kind, seed: u64) -> Model {
  var rng = random.new(seed), blocks = List<Block>(), cover = 0
  levels = 2 + rng.below(2)
  rows = if kind is :three { 1 + rng.below(3) } else { 12 + rng.below(12) }
  shape = Shape { columns: 12 + rng.below(12), rows, levels }
  max_shortfall = 3 + rng.below(10)
  slope = kind.slope(levels, seed)
  for level in 0..levels {
    layer = 1 + cover_size(shape, slope, level) - cover
    cover += layer
    for _ in 0..shape.rows * shape.columns {
      is_ore = level > 0 and rng.below(layer + 1) == 0
      cents = if is_ore { 2 * (cover - 1) + 1 - rng.below(max_shortfall) } else { -2 }
      blocks.push(:rock(Money.units(cents)))
    }
  }

  model_of(shape, slope, blocks)
}

// A model of tall blocks, whose cones are many columns wide and overlap by all but their edges. Its
// ore is as likely to pay for a whole cone as for an edge.
pub fn tall_model(seed: u64) -> Model {
  var rng = random.new(seed), blocks = List<Block>()
  shape = Shape {
    columns: 30 + rng.below(20),
    rows: [1, 5, 7][rng.below(3)],
    levels: 2 + rng.below(2),
  }

  block = BlockSize {
    west_to_east: Length.units(1_000 + rng.below(2_000)),
    north_to_south: 10,
    height: 10,
  }

  slope = Slope.angles(Angles { ..random_angles(shape.levels, edit rng), block })
  ore_percent = 10 + rng.below(80)
  for level in 0..shape.levels {
    top_grade = 3 + cover_size(shape, slope, level)
    for _ in 0..shape.rows * shape.columns {
      is_ore = level > 0 and rng.below(100) < ore_percent
      cents = if is_ore { rng.below([6, 6, 6, 2 * top_grade][rng.below(4)]) } else { -1 }
      blocks.push(if rng.below(150) == 0 { :protected } else { :rock(Money.units(cents)) })
    }
  }

  model_of(shape, slope, blocks)
}

// A seam under low-grade ore. Each of its blocks pays for about the edge of a cone, and a few pay
// for a whole one. So the old method spreads out from those, and takes many rounds to go north or
// west.
pub fn spreading_model(kind: Kind, seed: u64) -> Model {
  var rng = random.new(seed), blocks = List<Block>()
  is_section = kind is :three or (kind is :angles and rng.below(2) == 0)
  shape = if is_section {
    Shape { columns: 70 + rng.below(80), rows: 1, levels: 3 + rng.below(5) }
  } else {
    Shape { columns: 12 + rng.below(8), rows: 12 + rng.below(8), levels: 2 + rng.below(3) }
  }

  slope = kind.slope(shape.levels, seed)
  cover = cover_size(shape, slope, shape.levels - 1)
  (edge, spots) = (2 * cover / shape.levels + 2, shape.rows * shape.columns)
  for _ in 0..(shape.levels - 1) * spots {
    cents = if rng.below(4) == 0 { 1 + rng.below(6) } else { -2 }
    blocks.push(if rng.below(1500) == 0 { :protected } else { :rock(Money.units(cents)) })
  }

  for _ in 0..spots {
    cents = if rng.below(spots) < 4 { 2 * cover + 1 } else { edge + rng.below(edge) }
    blocks.push(:rock(Money.units(cents)))
  }

  model_of(shape, slope, blocks)
}

// Ore that's scattered through some 60,000 flat blocks, on hundreds of levels. On average it pays
// this percentage of the waste's cost. The seed picks the shape, the slope and how rare the ore is.
pub fn scattered_model(percent: Int, seed: u64) -> Model {
  var rng = random.new(seed), blocks = List<Block>()
  side = 12 + rng.below(5)
  shape = Shape { columns: side, rows: side, levels: 60_000 / (side * side) }
  slope = Slope.angles(Angles {
    block: BlockSize { west_to_east: 25, north_to_south: 25, height: 1 },
    top: all_round(Angle.units(780 + rng.below(71))),
  })

  one_in = [2, 3, 10, 20][rng.below(4)]
  for _ in 0..shape.levels * side * side {
    cents = if rng.below(one_in) == 0 { 1 + rng.below(2 * percent * (one_in - 1)) } else { -100 }
    blocks.push(:rock(Money.units(cents)))
  }

  model_of(shape, slope, blocks)
}

// The same ground, with one deep block that's worth more than all the rest.
pub fn with_nugget(model: Model) -> Model {
  Shape { columns, rows, levels } = model.shape
  var blocks = copy model.blocks
  nugget = model.index_of(Place { level: levels * 4 / 5, row: rows / 2, column: columns / 2 })
  blocks[nugget] = :rock(Money.units(1 + blocks.sum(block => block.cents().abs())))
  model_of(model.shape, model.slope, blocks)
}

// The same ground, with air above a rugged surface and in caves below it. Protected ground is kept,
// even where that leaves it with air underneath.
pub fn with_air(model: Model, seed: u64) -> Model {
  var rng = random.new(seed +% 2), blocks = copy model.blocks
  relief = 1 + rng.below(model.shape.levels + 1)
  cave_percent = [0, 5, 40][rng.below(3)]
  depths = List.filled_by(model.blocks_per_level(), _ => rng.below(relief))
  for index, edit block in blocks {
    is_sky = index / depths.size < depths[index % depths.size]
    if block is :rock(_) and (is_sky or rng.below(100) < cave_percent) { block = :air }
  }

  model_of(model.shape, model.slope, blocks)
}

// The same ground, scaled up until its profits and costs come to exactly the most that's allowed.
// The cents that are left over go to random blocks, so that the last digit decides former ties.
pub fn at_the_limit(model: Model, seed: u64) -> Model {
  total = model.blocks.sum(block => block.cents().abs())
  if total == 0 { return model }

  var amounts = model.blocks.map(block => block.cents() * (Int.max_value() / total))
  var rng = random.new(seed), left_over = Int.max_value() % total
  while left_over > 0 {
    edit cents = amounts[rng.below(amounts.size)]
    if cents == 0 { continue }
    cents += cents.sign()
    left_over -= 1
  }

  blocks = List.filled_by(amounts.size, index => match model.blocks[index] {
    :rock(_) => Block.rock(Money.units(amounts[index]))
    :protected => :protected
    :air => :air
  })

  model_of(model.shape, model.slope, blocks)
}
