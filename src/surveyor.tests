// Reads what the command prints as a surveyor would, and judges it against the model. None of the
// code that finds, counts or draws a pit is used here.
import ./model { Model }
import ./plain_rules { plain_outline, required_above, unreached_amounts }

// The marks of the three maps, each in reading order.
data Maps { old_pit: Text = "", new_pit: Text = "", difference: Text = "" }

fn read_maps(model: Model, lines: [Str]) -> Maps {
  expect lines[0].words().list().join(" ") == "Level Old pit New pit Difference"
  expect lines.size == 1 + model.shape.levels * model.shape.rows

  var maps = Maps {}
  for index, line in lines[1..] {
    var words = line.words().list()
    if index % model.shape.rows == 0 { expect words.remove(0) == "{index / model.shape.rows + 1}" }

    expect words.size == 3 and words.all(word => word.size == model.shape.columns)
    maps.old_pit.add(words[0])
    maps.new_pit.add(words[1])
    maps.difference.add(words[2])
  }

  maps
}

// The blocks that a map shows as dug. It has to show the model's ground, and a pit that's safe.
fn read_pit(model: Model, marks: Str) -> List<Bool> {
  dug = marks.bytes.map(mark => mark is '$' | '#')
  covers = required_above(model)
  for index, block in model.blocks {
    allowed = match block {
      :protected => "X"
      :air => "~"
      :rock(value) => if value > 0 { "$o" } else { "#." }
    }

    expect allowed.has(marks[index])
    if dug[index] {
      expect covers[index] is some(required) and required.all(upper => dug[upper])
    }
  }

  dug
}

pub data PrintedPits { old_pit: List<Bool>, new_pit: List<Bool> }

fn amount(cents: Int) -> Text {
  sign = if cents < 0 { "-" } else { "" }
  "{sign}{(cents.abs() / 100).with_commas()}.{(cents.abs() % 100).zero_pad(2)}"
}

fn value_of(model: Model, dug: [Bool], blocks: [Int]) -> Int {
  blocks.sum(block => if dug[block] and model.blocks[block] is :rock(value) {
    value.units
  } else {
    0
  })
}

// What the figures should say about some of the blocks, going by the maps.
fn figures(model: Model, pits: PrintedPits, blocks: [Int]) -> Text {
  PrintedPits { old_pit, new_pit } = pits
  (old_cents, new_cents) = (value_of(model, old_pit, blocks), value_of(model, new_pit, blocks))
  cells: List<Text> = [
    blocks.count(block => old_pit[block]).with_commas(),
    amount(old_cents),
    blocks.count(block => new_pit[block]).with_commas(),
    amount(new_cents),
    blocks.count(block => new_pit[block] and not old_pit[block]).with_commas(),
    blocks.count(block => old_pit[block] and not new_pit[block]).with_commas(),
    (if new_cents > old_cents { "+" } else { "" }) + amount(new_cents - old_cents),
  ]

  cells.join(" ")
}

fn verdict(model: Model, pits: PrintedPits, blocks: [Int]) -> Text {
  old_cents = value_of(model, pits.old_pit, blocks)
  new_cents = value_of(model, pits.new_pit, blocks)
  expect new_cents >= old_cents

  if not pits.new_pit.has(true) { return "No pit is worth digging." }
  start = "The new pit is worth {amount(new_cents)}, which is"
  if new_cents == old_cents { return "{start} the same as the old pit." }
  "{start} {amount(new_cents - old_cents)} more than the old pit."
}

// Whether the model has rows that its pattern never looks at.
fn ignores_other_rows(model: Model) -> Bool {
  model.slope is :pattern(_)
    and model.shape.rows > 1
    and plain_outline(model, 1, 0).all(((down, _)) => down == 0)
}

fn narrow_warning(model: Model) -> Text? {
  amounts = unreached_amounts(model)
  if amounts.is_empty() { return none }
  blocks = if amounts.size == 1 { "1 ore block" } else { "{amounts.size.with_commas()} ore blocks" }
  "Warning: the model is too narrow to reach {blocks}, worth {amount(amounts.sum())}."
}

// Returns the pits on the maps, having checked that they're safe and that every figure fits them.
pub fn audit(model: Model, printed: Str) -> PrintedPits {
  lines = printed.lines().filter(line => not line.is_blank())
  legend_at = lines.find_where(line => line.starts_with("Pits:")) else panic("there's no legend")
  last_mark = if model.blocks.has(:air) { "X protected   ~ air" } else { "X protected" }
  expect lines[legend_at].ends_with(last_mark)
  maps = read_maps(model, lines[..legend_at])
  pits = PrintedPits {
    old_pit: read_pit(model, maps.old_pit),
    new_pit: read_pit(model, maps.new_pit),
  }

  for block, mark in maps.difference.bytes {
    expect mark == ".+-="[2 * Int(pits.old_pit[block]) + Int(pits.new_pit[block])]
  }

  blocks = List.filled_by(model.blocks.size, block => Int(block))
  var expected: List<Text> = [
    "Level Old blocks Old value New blocks New value Added Dropped Difference",
  ]
  for on_level in blocks.chunks(model.shape.rows * model.shape.columns) {
    expected.push("{expected.size} {figures(model, pits, on_level)}")
  }

  expected.push("Total {figures(model, pits, blocks)}")
  expected.push(verdict(model, pits, blocks))
  if ignores_other_rows(model) {
    expected.push(
      "Warning: slope three is for one row, so the north and south walls here can be vertical."
    )
  }

  if narrow_warning(model) is some(line) { expected.push(line) }
  expect lines[legend_at + 2..].map(line => line.words().list().join(" ")) == expected
  pits
}
