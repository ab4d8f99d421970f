import ./old_module { OldModule }
import ./pictures { drawn }
import ./samples { Kind, medium_model, section }

test "the new pit gains the ore that shares a cost" {
  comparison = Comparison.of(section(["-1 -1 -1 -1 2", "0 2.5 2.5 0 0"]))
  expect comparison.on_level(0)
    == Tally { old_blocks: 1, old_value: 2, new_blocks: 5, new_value: -2, added: 4 }
  expect comparison.on_level(1) == Tally { new_blocks: 2, new_value: 5, added: 2 }
  expect comparison.total()
    == Tally { old_blocks: 1, old_value: 2, new_blocks: 7, new_value: 3, added: 6 }
}

// The two ore blocks on the second level pay together. The old method only finds them in the cone
// of the block below, and so digs all of that cone, though the rest of it loses money.
test "the new pit drops rock that the old method digs at a loss" {
  comparison = Comparison.of(section(["-2 -2 -2 -2 -2", "0 5 5 -1 0", "0 0 2 0 0"]))
  expect drawn(comparison.model, comparison.old_pit.dug) == "##### .###. ..#.."
  expect drawn(comparison.model, comparison.new_pit.dug) == "####. .##.. ....."
  expect comparison.total()
    == Tally { old_blocks: 9, old_value: 1, new_blocks: 6, new_value: 2, dropped: 3 }
}

test "neither pit digs air or counts it, but both count rock that costs nothing" {
  comparison = Comparison.of(section(["~ 0 ~ -1 ~ ~", "0 4 0 1 1 0"]))
  expect drawn(comparison.model, comparison.old_pit.dug) == ".#.... .#...."
  expect drawn(comparison.model, comparison.new_pit.dug) == ".#.#.. .#.##."
  expect comparison.total()
    == Tally { old_blocks: 2, old_value: 4, new_blocks: 5, new_value: 5, added: 3 }
}

test "both pits take the roof off a cave to get at its floor, unless it's protected" {
  cave = Comparison.of(section(["-1 -1 -1 -1 -1", "-1 ~ ~ ~ -1", "0 0 9 0 0"]))
  expect drawn(cave.model, cave.old_pit.dug) == "##### ..... ..#.."
  expect cave.new_pit.dug == cave.old_pit.dug

  built_on = Comparison.of(section(["-1 -1 X -1 -1", "-1 ~ ~ ~ -1", "0 0 9 0 0"]))
  expect built_on.total() == Tally {}
}

test "an unsafe answer from the C code is refused" {
  overhanging = [false, true, false, false, true, false]
  protected = [false, false, true, false, false, false]
  too_long = List.filled(7, false)
  OldModule.dig_cones.answer_next(
    each(copy overhanging[..], copy protected[..], List<Bool>(), too_long)
  )
  expect Comparison.of(section(["-1 -1 X", "0 9 0"])) fails UnsafeOldPit {}
}

test "the levels add up to the whole" (kind: Kind, seed: u64) {
  comparison = Comparison.of(medium_model(kind, seed))
  levels = List.filled_by(comparison.model.shape.levels, level => comparison.on_level(level))
  expect levels.sum(tally => tally.old_value) == comparison.old_pit.value
  expect levels.sum(tally => tally.new_value) == comparison.new_pit.value
  expect levels.all(tally => tally.old_blocks + tally.added - tally.dropped == tally.new_blocks)
}
