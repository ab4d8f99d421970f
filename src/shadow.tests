import random
import ./plain_rules { plain_cone }
import ./samples { Kind, medium_model }

test "a block is shaded if its cone has standing ground in it" (kind: Kind, seed: u64) {
  model = medium_model(kind, seed)
  var rng = random.new(seed)
  rarity = [3, 30, 300][rng.below(3)]
  is_standing = List.filled_by(model.blocks.size, _ => rng.below(rarity) == 0)
  var expected = List<Bool>()
  for level in 0..model.shape.levels {
    cone = plain_cone(model, level)
    for _ in 0..model.blocks_per_level() {
      tip = model.place_of(expected.size)
      expected.push(cone.any(offset => {
        upper = Place { ..offset, row: tip.row + offset.row, column: tip.column + offset.column }
        model.contains(upper) and is_standing[model.index_of(upper)]
      }))
    }
  }

  expect cast(model, is_standing) == expected
}
