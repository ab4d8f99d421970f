// Wall angles, and how far to the side they carry a block's requirements.
part lemmas/angles

import big

pub type Metres = Decimal(3)  // So its units are millimetres.
pub type Degrees = Decimal(1)

pub type Length = Metres where 1 <= it <= 100
pub type Angle = Degrees where 10 <= it <= 85  // Above the horizontal.

pub data BlockSize { west_to_east: Length, north_to_south: Length, height: Length }

pub type Direction = north | east | south | west
pub data Walls { north: Angle, east: Angle, south: Angle, west: Angle }

pub fn Walls.toward(self, direction: Direction) -> Angle {
  match direction {
    :north => @north
    :east => @east
    :south => @south
    :west => @west
  }
}

// The walls from one level down, until the next zone starts. The surface is level 0.
pub data Zone { first_level: Size, walls: Walls }

pub data Angles { block: BlockSize, top: Walls, deeper: List<Zone> = [] }

pub fn Angles.on_level(self, level: Int) -> Walls {
  claim if every zone in @deeper { level < zone.first_level } { result == @top }
  claim every at, zone in @deeper {
    if zone.first_level <= level
        and every later in @deeper[at + 1..] { level < later.first_level } {
      result == zone.walls
    }
  }

  @deeper.last_where(zone => zone.first_level <= level)?.walls else @top
}

// One over the tangent of each angle, from the flattest, in units of 2^-52. A test shows that this
// is fine enough to round every setback correctly.
const cotangent_unit = 1 << 52

type Cotangent = Int where cotangent_unit / 12 < it < 6 * cotangent_unit

type Falling = List<Cotangent>
  where it.size == 751 and every at in 1..it.size { it[at] <= it[at - 1] }

const cotangents: Falling = List.filled_by(751, tenths => {
  tangent = (F64(100 + tenths) / 10.0).to_radians().tan()
  (F64(cotangent_unit) / tangent).to_int() else panic("a cotangent is less than 6")
})

// The height over the angle's tangent, to the nearest millimetre.
pub fn setback(height: Length, angle: Angle) -> Int {
  claim result > 0

  Int((i128(height.units) * cotangents[angle.units - 100] + cotangent_unit / 2) / cotangent_unit)
}

// How far a block on the `lower` level reaches on the `upper` one, in millimetres.
pub spec fn Angles.reach(self, direction: Direction, upper: Int, lower: Int) -> Int {
  opaque

  claim result >= 0 and (result > 0) == (upper < lower)

  range_list(upper, lower).sum(level => setback(@block.height, @on_level(level).toward(direction)))
}

// Whether (x / a)² + (y / b)² ≤ 1.
pub spec fn is_in_ellipse(x: Int, y: Int, a: Int, b: Int) -> Bool {
  opaque

  (x * b) * (x * b) + (y * a) * (y * a) <= (a * b) * (a * b)
}

fn squared_product(a: Int, b: Int) -> big.Integer {
  claim result.value() == (a * b) * (a * b)

  product = big.Integer.from_i128(i128(a) * b)
  product.mul(product)
}

pub fn fits_ellipse(x: Int, y: Int, a: Int, b: Int) -> Bool {
  require x >= 0, y >= 0, a > 0, b > 0
  claim result == is_in_ellipse(x, y, a, b)

  if x > a or y > b { return false }

  // Only reaches of thousands of kilometres need more than 128 bits.
  area = a.checked_mul(b)
    else return squared_product(x, b).add(squared_product(y, a)).compare(squared_product(a, b)) <= 0
  i128(x * b) * (x * b) + i128(y * a) * (y * a) <= i128(area) * area
}
