// Writes a model out as its file, for tests to read back.
import random
import ./angles { Angles, Walls }
import ./model { Block, Model, Shape, Slope }

fn pick(edit rng: random.Rng, choices: [Str]) -> Text { choices[rng.below(choices.size)] }

fn written_block(block: Block, edit rng: random.Rng) -> Text {
  if block is :air { return "~" }
  :rock(value) = block else return pick(edit rng, ["X", "x"])
  cents = value.units.abs()
  sign = if value < 0 { "-" } else { pick(edit rng, ["", "", "+"]) }
  digits = "{cents / 100}.{(cents % 100).zero_pad(2)}"
  sign + pick(edit rng, [digits, digits.without_trailing_zeros()])
}

fn written_walls(walls: Walls, edit rng: random.Rng) -> Text {
  sides = [walls.north, walls.east, walls.south, walls.west].map(
    angle => angle.text().without_trailing_zeros()
  )
  if sides.all(side => side == sides[0]) and rng.below(4) > 0 { sides[0] } else { sides.join(" ") }
}

fn slope_lines(slope: Slope, edit rng: random.Rng) -> List<Text> {
  match slope {
    :pattern(pattern) if rng.below(4) == 0 => ["block 1 100 2.5", "slope {pattern.name}"]
    :pattern(pattern) => ["slope {pattern.name}"]
    :angles(Angles { block, top, deeper }) => {
      var lines: List<Text> = [
        "block {block.west_to_east} {block.north_to_south}\t{block.height}",
        " slope {written_walls(top, edit rng)}",
      ]
      for zone in deeper {
        lines.push("slope {written_walls(zone.walls, edit rng)}  from {zone.first_level + 1}")
      }

      lines
    }
  }
}

// A model's file, laid out as untidily as README.md allows. The comments look like blocks.
pub fn written(model: Model, seed: u64) -> Text {
  Shape { columns, rows, levels } = model.shape
  var rng = random.new(seed)
  var lines: List<Text> = ["size {columns} {rows} {levels}"]
  lines.append(slope_lines(model.slope, edit rng))
  for row in model.blocks.chunks(columns) {
    var line = pick(edit rng, ["", " ", "\t"])
    for column, block in row {
      if column > 0 { line.add(pick(edit rng, [" ", " ", "   ", "\t"])) }
      line.add(written_block(block, edit rng))
    }

    lines.push(line)
  }

  var text = ""
  for line in lines {
    text.add(pick(edit rng, ["", "", "\n", " \t\r\n", "# 9 X 9\n", "  # 9 # 9\n"]))
    text.add(line)
    text.add(pick(edit rng, ["\n", "\r\n", " \n", "#X\n", " # 9 # 9\n"]))
  }

  text
}
