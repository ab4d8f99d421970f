import ./pictures { dug_in }
import ./plain_rules { cents_of }
import ./samples { Kind, at_the_limit, marginal_model, medium_model, section }

fn shared_cost() -> Model { section(["-1 -1 -1 -1", "0 2.5 2.5 0"]) }

fn is_certified(picture: Str, payments: [(Size, Size, Int)]) -> Bool {
  is_certified_in(shared_cost(), picture, payments)
}

fn is_certified_in(model: Model, picture: Str, payments: [(Size, Size, Int)]) -> Bool {
  cut = Cut {
    dug: dug_in(picture),
    payments: payments.map(((payer, payee, cents)) => Payment { payer, payee, cents }),
  }

  certified(model, cut) is not none
}

const fair_shares: List<(Size, Size, Int)> = [(5, 0, 100), (5, 1, 100), (6, 2, 100), (6, 3, 100)]

test "the best pit passes with payments that cover its costs" {
  expect is_certified("#### .##.", fair_shares)
  expect not is_certified("#### .##.", fair_shares[1..])
}

test "a poorer or an unsafe pit doesn't pass" {
  expect not is_certified(".... ....", fair_shares)
  expect not is_certified(".... .##.", [])  // Its value does equal this ceiling.
}

test "a payment has to go to a required block" {
  // Each of these would hide the profit, and so make the empty pit look like the best.
  sideways: List<(Size, Size, Int)> = [(5, 4, 50), (6, 7, 50)]
  backwards: List<(Size, Size, Int)> = [(4, 5, -50), (7, 6, -50)]
  expect not is_certified(".... ....", fair_shares + each(sideways, backwards))

  expect not is_certified(
    "#### .##.",
    fair_shares + [each((5, 3, 0), (5, 1, -1), (8, 4, 0), (5, 8, 0))],
  )
}

test "a best pit doesn't pass if it also digs air" {
  model = section(["~ ~ ~ ~", "0 1 0 0"])
  expect is_certified_in(model, ".... .#..", [])
  expect not is_certified_in(model, each("###. .#..", "...# .#.."), [])
}

test "a best pit doesn't pass if it also digs rock that costs nothing" {
  model = section(["0 0 0 0", "0 1 0 0"])
  expect is_certified_in(model, "###. .#..", [])

  // A payment of nothing doesn't make its payer essential.
  expect not is_certified_in(model, each("#### .#..", "#### .##."), [(6, 2, 0), (6, 3, 0)])
}

test "a best pit doesn't pass if it also digs ore that only breaks even" {
  model = section(["-1 -1 -1 -1", "0 9 1 0"])
  payments: List<(Size, Size, Int)> = [(5, 0, 100), (5, 1, 100), (5, 2, 100), (6, 3, 100)]
  expect is_certified_in(model, "###. .#..", payments)
  expect not is_certified_in(model, "#### .##.", payments)
}

test "the best pit passes when some of its ore has spent all of its profit" {
  all_spent: List<(Size, Size, Int)> = [
    (5, 0, 100),
    (5, 1, 100),
    (5, 2, 50),
    (6, 2, 50),
    (6, 3, 100),
  ]
  expect is_certified("#### .##.", all_spent)
}

test "the largest amounts are added exactly" {
  model = section(["-10000000000000000 -0.01 -0.01", "0 82233720368547758.05 0"])
  expect find(model).value == 72233720368547758.03
}

test "every cut passes its check" (kind: Kind, seed: u64) {
  model = each(medium_model(kind, seed), marginal_model(kind, seed))
  pit = find(model)
  expect pit.value.units == cents_of(model, pit.dug)
}

test "no payment overflows at the limit on money" (kind: Kind, seed: u64) {
  model = at_the_limit(each(medium_model(kind, seed), marginal_model(kind, seed)), seed)
  pit = find(model)
  expect pit.value.units == cents_of(model, pit.dug)
}
