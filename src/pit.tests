import sim
import ./angles { Angles, BlockSize }
import ./old_module
import ./pictures { dug_in }
import ./plain_rules { cents_of, required_above }
import ./samples { Kind, all_round, medium_model, model_of, section, with_air }

fn value_of(model: Model, picture: Str) -> Money? { Pit.checked(model, dug_in(picture))?.value }

test "a safe pit is worth the exact sum of its blocks" {
  model = section(["-0.1 -0.2 -0.3 X", "9 0.7 9 9"])
  expect value_of(model, "###. .#..") == 0.1
  expect value_of(model, ".#.. ....") == -0.2
  expect value_of(model, ".... ....") == 0
}

test "an unsafe pit is refused" {
  model = section(["-1 -1 -1 X", "9 9 9 9"])
  expect value_of(model, each(".##. .#..", "#.#. .#..", "##.. .#..")) is none  // It overhangs.
  expect value_of(model, "...# ....") is none  // It's in protected ground.
  expect value_of(model, "###. ..#.") is none  // It undercuts protected ground.
  expect value_of(model, "###. #...") is none  // It runs past the side.
}

test "air needn't be dug, and a pit that digs it is refused" {
  model = section(["~ -1 ~ ~", "0 9 0 0"])
  expect value_of(model, ".#.. .#..") == 8
  expect value_of(model, each("###. .#..", ".#.# .#..", "#... ....")) is none
}

test "air doesn't excuse a pit from the ground beyond it" {
  cliff = section(["-1 ~ ~ ~ ~", "-1 ~ ~ ~ ~", "0 0 9 0 0"])
  expect value_of(cliff, "#.... ..... ..#..") == 8
  expect value_of(cliff, "..... ..... ..#..") is none  // It leaves too steep a wall.
  expect value_of(cliff, "#.... ..... ...#.") is none  // It runs past the side.

  bridge = section(["~ ~ X ~ ~", "~ ~ ~ ~ ~", "0 0 9 0 0"])
  expect value_of(bridge, "..... ..... ..#..") is none
}

test "a pit of another size is refused" {
  expect value_of(section(["1 1"]), each("", "#", "##.")) is none
}

test "changing one block of a pit is judged as the plain rule judges it" (kind: Kind, seed: u64) {
  solid = medium_model(kind, seed)
  model = each(solid, with_air(solid, seed))
  var dug = old_module.propose_pit(model)
  changed = Sim.below(dug.size)
  dug[changed] = not dug[changed]

  covers = required_above(model)
  var is_allowed = true
  for block, is_dug in dug {
    if not is_dug { continue }
    is_uncovered_plainly = covers[block]?.all(upper => dug[upper]) else false
    if not is_uncovered_plainly { is_allowed = false }
  }

  expected = if is_allowed { Money.units(cents_of(model, dug)) } else { none }
  expect Pit.checked(model, dug)?.value == expected
}

// The setback is 7 metres, so it takes two levels to reach the next column.
test "with angles, a wall is judged against every level above" {
  angles = Angles {
    block: BlockSize { west_to_east: 10, north_to_south: 10, height: 15 },
    top: all_round(65),
  }

  flat = section(["0 0 0", "0 0 0", "0 9 0"])
  model = model_of(flat.shape, :angles(angles), flat.blocks)
  expect value_of(model, "### .#. .#.") == 9
  expect value_of(model, each(".#. .#. .#.", "##. .#. .#.", "### ... .#.", "### #.. #..")) is none
}
