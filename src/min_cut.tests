import graph
import random
import ./links { Way }
import ./model { Shape }
import ./pictures { drawn }
import ./plain_rules { cents_of, required_above }
import ./samples {
  Kind, at_the_limit, marginal_model, medium_model, random_model, scattered_model, section,
  sparse_model, tall_model, with_air, with_nugget,
}

fn best_pit(levels: [Str]) -> Text {
  model = section(levels)
  drawn(model, solve(model).dug)
}

test "two ore bodies share the cost of the rock above them" {
  expect best_pit(["-1 -1 -1 -1", "0 2.5 2.5 0"]) == "#### .##."
}

test "rich ore doesn't carry a neighbor that loses money" {
  expect best_pit(["-1 -1 -1 -1 -1", "0 9 -1 1.5 0"]) == "###.. .#..."
}

test "nothing is dug for no gain" {
  expect best_pit(["0 0 0", "0 0 0"]) == "... ..."
  expect best_pit(["-1 -1 -1 -1", "0 2 2 0"]) == ".... ...."
  expect best_pit(["-1 -1 -1 -1", "0 9 1 0"]) == "###. .#.."
}

test "no profit is large enough to reach protected ground or the side" {
  expect best_pit(["0 0 X", "0 92233720368547758.07 0"]) == "... ..."
  expect best_pit(["0 0 0", "92233720368547758.07 0 0"]) == "... ..."
}

// Tries every safe way to finish a pit whose first blocks have been decided.
fn best_by_search(model: Model, covers: [List<Int>?], decided: [Bool]) -> List<Bool> {
  if decided.size == model.blocks.size { return decided }
  left = best_by_search(model, covers, decided + [false])
  required = covers[decided.size] else return left
  if not required.all(upper => decided[upper]) { return left }

  dug = best_by_search(model, covers, decided + [true])
  if rank(model, dug) > rank(model, left) { dug } else { left }
}

fn rank(model: Model, dug: [Bool]) -> (Int, Int) {
  (cents_of(model, dug), -Int(dug.count(is_dug => is_dug)))
}

test "it finds the pit that trying every pit finds" (kind: Kind, seed: u64) {
  shape = if kind is :three {
    Shape { columns: 7, rows: 1, levels: 4 }
  } else {
    Shape { columns: 4, rows: 3, levels: 2 }
  }

  model = random_model(shape, kind, seed)
  expect solve(model).dug == best_by_search(model, required_above(model), [])

  richest = at_the_limit(model, seed)
  expect solve(richest).dug == best_by_search(richest, required_above(richest), [])

  hilly = with_air(model, seed)
  expect solve(hilly).dug == best_by_search(hilly, required_above(hilly), [])
}

// The textbook network for a closure, solved by the library's algorithm, which is Dinic's.
fn best_by_library(model: Model) -> List<Bool> {
  (source, sink, unlimited) = (model.blocks.size, model.blocks.size + 1, 1_000_000_000)
  covers = required_above(model)
  var edges = List<(Int, Int, Int)>()
  for index, block in model.blocks {
    cents = block.cents()
    edges.push(if cents > 0 { (source, index, cents) } else { (index, sink, -cents) })
    for upper in covers[index] else [sink] { edges.push((index, upper, unlimited)) }
  }

  network = graph.Network.from_edges(sink + 1, edges.map(edge => (edge.0, edge.1)))
    else panic("every edge joins two nodes")
  network.max_flow(source, sink, edges.map(edge => u32(edge.2))).is_source_side[..source]
}

test "it finds the cut that another algorithm finds" (kind: Kind, seed: u64) {
  model = each(medium_model(kind, seed), marginal_model(kind, seed), sparse_model(kind, seed))
  expect solve(model).dug == best_by_library(model)
}

test "the two algorithms agree around air" (kind: Kind, seed: u64) {
  model = with_air(each(medium_model(kind, seed), marginal_model(kind, seed)), seed)
  expect solve(model).dug == best_by_library(model)
}

test "the two algorithms agree on deeper mines" {
  model = random_model(Shape { columns: 24, rows: 22, levels: 10 }, each(Kind.all), u64(each(0..6)))
  expect solve(model).dug == best_by_library(model)
}

test "the two algorithms agree under tall blocks, whose runs of links are long" (seed: u64) {
  model = tall_model(seed)
  expect solve(model).dug == best_by_library(model)
}

// What's left on the blocks that aren't off limits, once the payments have been made.
fn spare_cents(model: Model, payments: [Payment]) -> Int {
  var balances = model.blocks.map(block => block.cents()), spare = 0
  for payment in payments {
    balances[payment.payer] -= payment.cents
    balances[payment.payee] += payment.cents
  }

  for block, balance in balances {
    if balance > 0 and not model.is_off_limits(block) { spare += balance }
  }

  spare
}

test "the cut is the same whichever side searches, and however often that changes" (
  kind: Kind,
  seed: u64,
) {
  model =
    each(with_air(medium_model(kind, seed), seed), marginal_model(kind, seed), tall_model(seed))
  var rng = random.new(seed), search = Search.new(model), allowance = 1
  loop {
    search.restart(Way.all[rng.below(2)])
    if search.advance(allowance) { break }
    allowance += 1 + rng.below(allowance)
  }

  cut = cut_of(model, edit search)
  expect cut.dug == best_by_library(model)
  expect spare_cents(model, cut.payments) == cents_of(model, cut.dug)
}

test "the costs can search for money at the limit on money" (kind: Kind, seed: u64) {
  model = at_the_limit(marginal_model(kind, seed), seed)
  var search = Search.new(model)
  search.restart(:down)
  while not search.advance(100) {}
  expect cut_of(model, edit search).dug == solve(model).dug
}

// The work that a model takes, as a percentage of what a search that never restarts would do. It's
// counted in rises, so it's the same on every machine.
fn work_percent(model: Model) -> Int {
  var search = Search.new(model), plain = Search.new(model)
  turning.run_to_end(edit search)
  while not plain.advance(model.blocks.size) {}
  expect cut_of(model, edit search).dug == cut_of(model, edit plain).dug
  100 * search.rises / plain.rises
}

test "restarts don't add much work for scattered ore that barely pays, or doesn't" {
  model = scattered_model(each(70, 85, 95, 100, 105, 120), u64(each(0..6)))
  expect work_percent(model) <= 150
}

test "nor do they if there's one very rich block among that ore" {
  expect work_percent(with_nugget(scattered_model(each(90, 100), u64(each(0..6))))) <= 150
}

test "where the ore is rich, restarts save work on the whole" {
  price = each(200, 300)
  percents = List.filled_by(10, seed => work_percent(scattered_model(price, u64(seed))))
  expect percents.sum() / percents.size <= 85
  expect percents.all(percent => percent <= 250)
}
