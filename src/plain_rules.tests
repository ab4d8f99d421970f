// Slow, plain versions of the slope rule and of what follows from it, to judge the real code by.
// Keep them apart from that code, or one slip would change both.
import ./angles { Angles }
import ./model { Model, Place, Shape }

// The reaches to the north, east, south and west, in millimetres.
fn plain_reaches(angles: Angles, lower: Int, upper: Int) -> List<Int> {
  var reaches = List.filled(4, 0), walls = angles.top
  for level in 0..lower {
    for zone in angles.deeper {
      if zone.first_level == level { walls = zone.walls }
    }

    if level < upper { continue }
    for side, angle in [walls.north, walls.east, walls.south, walls.west] {
      setback = F64(angles.block.height.units) / (F64(angle.units) / 10.0).to_radians().tan()
      reaches[side] += setback.round().to_int() else panic("a setback is less than 600 metres")
    }
  }

  reaches
}

// Where the places that a block requires on a higher level are, in rows to its south and columns to
// its east. They may be outside the model.
pub fn plain_outline(model: Model, lower: Int, upper: Int) -> List<(Int, Int)> {
  var offsets = List<(Int, Int)>()
  match model.slope {
    :pattern(pattern) => for down in -1..=1 {
      for across in -1..=1 {
        if pattern is :three and down != 0 { continue }
        if pattern is :five and down != 0 and across != 0 { continue }
        if upper == lower - 1 { offsets.push((down, across)) }
      }
    }
    :angles(angles) => {
      [north, east, south, west] = plain_reaches(angles, lower, upper) else panic("there are four")
      (length, width) = (angles.block.west_to_east.units, angles.block.north_to_south.units)
      for down in -(north / width)..=south / width {
        for across in -(west / length)..=east / length {
          if model.shape.rows == 1 and down != 0 { continue }
          (x, a) = (i128(across * length), i128(if across > 0 { east } else { west }))
          (y, b) = (i128(down * width), i128(if down > 0 { south } else { north }))
          if x * x * b * b + y * y * a * a <= a * a * b * b { offsets.push((down, across)) }
        }
      }
    }
  }

  offsets
}

// The blocks that each block requires directly, or none if it's protected or too near a side.
fn directly_above(model: Model) -> List<List<Int>?> {
  Shape { columns, rows, levels } = model.shape
  var required = List<List<Int>?>()
  for level in 0..levels {
    outlines = List.filled_by(level, upper => plain_outline(model, level, upper))
    for spot in 0..rows * columns {
      var uppers = List<Int>(), is_allowed = model.blocks[required.size] is not :protected
      for upper, offsets in outlines {
        for (down, across) in offsets {
          (row, column) = (spot / columns + down, spot % columns + across)
          if not (0 <= row < rows and 0 <= column < columns) { is_allowed = false }
          if not is_allowed { break }
          uppers.push((upper * rows + row) * columns + column)
        }
      }

      required.push(if is_allowed { uppers } else { none })
    }
  }

  required
}

// Replaces any air among some blocks with what that air requires.
fn past_air(model: Model, required: [List<Int>?], uppers: [Int]) -> List<Int>? {
  var ground = Set<Int>()
  for upper in uppers {
    if model.blocks[upper] is :air { ground.extend(try required[upper]) } else { ground.add(upper) }
  }

  ground.keys()
}

// The ground that each block requires, directly or through air, or none for one that may never be
// dug. So the plain versions never dig air, even for a moment.
pub fn required_above(model: Model) -> List<List<Int>?> {
  var required = List<List<Int>?>()
  for direct in directly_above(model) {
    required.push(if direct is some(uppers) { past_air(model, required, uppers) } else { none })
  }

  for index, block in model.blocks {
    if block is :air { required[index] = none }
  }

  required
}

// Follows everything that a block on this level requires up to the surface, through the ground
// outside the model too. The block is at row 0 and column 0. To bound the work, ground that's
// farther than just outside the model, wherever the block is, isn't followed.
pub fn plain_cone(model: Model, level: Int) -> List<Place> {
  Shape { columns, rows, .. } = model.shape
  var layers = List.filled(level + 1, Set<(Int, Int)>()), cone = List<Place>()
  layers[level].add((0, 0))
  for lower in reverse 0..=level {
    layer = layers[lower].keys()
    cone.extend(layer.map(((row, column)) => Place { level: lower, row, column }))
    for upper in 0..lower {
      for (down, across) in plain_outline(model, lower, upper) {
        for (row, column) in layer {
          if (row + down).abs() <= rows and (column + across).abs() <= columns {
            layers[upper].add((row + down, column + across))
          }
        }
      }
    }
  }

  cone
}

// Whether some of a block's cone is outside the model, and none of it is protected.
fn is_blocked_only_by_the_side(model: Model, block: Int, cone: [Place]) -> Bool {
  Shape { columns, rows, .. } = model.shape
  var is_outside = false
  for offset in cone {
    (row, column) = (block / columns % rows + offset.row, block % columns + offset.column)
    if not (0 <= row < rows and 0 <= column < columns) {
      is_outside = true
    } else if model.blocks[(offset.level * rows + row) * columns + column] is :protected {
      return false
    }
  }

  is_outside
}

// The cents in each block that counts toward the warning that the model is too narrow.
pub fn unreached_amounts(model: Model) -> List<Int> {
  cones = List.filled_by(model.shape.levels, level => plain_cone(model, level))
  var amounts = List<Int>()
  for index, block in model.blocks {
    cone = cones[index / (model.shape.rows * model.shape.columns)]
    if block is :rock(value) and value > 0 and is_blocked_only_by_the_side(model, index, cone) {
      amounts.push(value.units)
    }
  }

  amounts
}

pub fn cents_of(model: Model, dug: [Bool]) -> Int {
  var cents = 0
  for index, block in model.blocks {
    if dug[index] and block is :rock(value) { cents += value.units }
  }

  cents
}
