// These tests call the real C code, in its sandbox.
import ./model_file
import ./pictures { drawn }
import ./plain_rules { cents_of, required_above }
import ./samples {
  Kind, at_the_limit, marginal_model, medium_model, section, sparse_model, spreading_model,
  tall_model, with_air,
}

fn old_pit(levels: [Str]) -> Text {
  model = section(levels)
  drawn(model, propose_pit(model))
}

test "a cone is dug only if it makes a profit" {
  expect old_pit(["-1 -1 -1", "0 3.01 0"]) == "### .#."
  expect old_pit(["-1 -1 -1", "0 3 0"]) == "... ..."
}

test "two cones that would only pay together are missed" {
  expect old_pit(["-1 -1 -1 -1", "0 2.5 2.5 0"]) == ".... ...."
}

test "a cone is tried again after its neighbor has been dug" {
  expect old_pit(["-1 -1 -1 -1", "0 2 4 0"]) == "#### .##."
}

// The deep ore on the left pays at once. That lets the shallow ore pay on the second round, and
// then each cone takes one block off the edge of the next.
test "a cone is tried again wherever its neighbor lies" {
  margin = "0 ".repeat(each(0..3))
  expect old_pit([
    margin + "0 0 0 0 -1 0 -1 0 0 0 -1 0 0 0 0",
    margin + "0 0 0 0 0 2 0 0 0 0 0 0 0 0 0",
    margin + "0 0 9 0 0 0 0 0 2 0 0 0 1 0 0",
  ]).ends_with("..#.....#...#..")
}

test "a cone is left if it reaches protected ground or the side" {
  expect old_pit(["-1 -1 X", "0 99 0"]) == "... ..."
  expect old_pit(["-1 -1 -1", "99 0 99"]) == "... ..."
}

test "one cent decides a cone at the limit on money" {
  expect old_pit(["0 -46116860184273879.03 0", "0 46116860184273879.04 0"]) == "### .#."
  expect old_pit(["0 -46116860184273879.04 0", "0 46116860184273879.03 0"]) == "... ..."
  expect old_pit(["0 0 0", "0 92233720368547758.07 0"]) == "### .#."
  expect old_pit(["0 -92233720368547758.06 0", "0 0.01 0"]) == "... ..."
}

// The pit with one more cone dug, or none if that cone may not be dug.
fn with_cone(covers: [List<Int>?], dug: [Bool], apex: Int) -> List<Bool>? {
  var wider = copy dug, waiting: List<Int> = [apex]
  while waiting.pop() is some(block) {
    if wider[block] { continue }
    wider[block] = true
    waiting.append(try covers[block])
  }

  wider
}

fn plain_cones(model: Model) -> List<Bool> {
  covers = required_above(model)
  var dug = List.filled(model.blocks.size, false)
  loop {
    before = copy dug
    for apex, block in model.blocks {
      if block.cents() <= 0 { continue }
      wider = with_cone(covers, dug, apex) else continue
      if cents_of(model, wider) > cents_of(model, dug) { dug = wider }
    }

    if dug == before { return dug }
  }
}

test "it digs what a plain version does, block by block" (kind: Kind, seed: u64) {
  model = each(medium_model(kind, seed), marginal_model(kind, seed))
  expect propose_pit(model) == plain_cones(model)
}

test "it does so around air" (kind: Kind, seed: u64) {
  model = with_air(each(medium_model(kind, seed), marginal_model(kind, seed)), seed)
  expect propose_pit(model) == plain_cones(model)
}

test "it does so where cones only touch at their edges" (kind: Kind, seed: u64) {
  model = sparse_model(kind, seed)
  expect propose_pit(model) == plain_cones(model)
}

test "it does so over many rounds" (kind: Kind, seed: u64) {
  model = each(spreading_model(kind, seed), at_the_limit(spreading_model(kind, seed), seed))
  expect propose_pit(model) == plain_cones(model)
}

test "it still does so at the limit on money" (kind: Kind, seed: u64) {
  model = at_the_limit(each(medium_model(kind, seed), marginal_model(kind, seed)), seed)
  expect propose_pit(model) == plain_cones(model)
}

test "it does so under tall blocks, where it only digs the edge of a cone" (seed: u64) {
  model = each(tall_model(seed), at_the_limit(tall_model(seed), seed))
  expect propose_pit(model) == plain_cones(model)
}

test "a wide cone is dug once it has moved clear of protected ground" {
  header = "size 14 1 2\nblock 2.5 10 10\nslope 45"
  model = model_file.parse("{header}\nX {"0 ".repeat(12)}X\n{"1 ".repeat(14)}")
  expect drawn(model, propose_pit(model)) == ".############. .....####....."
}
