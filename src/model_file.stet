// Reads a model from its text, which README.md describes.
import ./model { Block, Extent, Model, Money, Pattern, Place, Shape, Slope, max_stake }

pub type Problem =
  | bad_size
  | bad_slope
  | bad_block(column: Int)
  | wrong_row_length(found: Int, expected: Int)
  | too_many_rows
  | too_few_rows
  | too_much_money

fn Problem.message(self) -> Text {
  match self {
    :bad_size => "expected `size COLUMNS ROWS LEVELS`, with each at least 1"
    :bad_slope => "expected `slope three`, `slope five` or `slope nine`"
    :bad_block(column) => "block {column} should be X, or an amount with at most two decimal places"
    :wrong_row_length(found, expected) =>
      "the row has {found.with_noun("block", "blocks")}, but the size calls for {expected}"
    :too_many_rows => "there are more rows than the size calls for"
    :too_few_rows => "the model ends with fewer rows than the size calls for"
    :too_much_money => "the profits and costs are too large to add up exactly"
  }
}

pub data InvalidModel { line_number: Int, problem: Problem }

pub fn InvalidModel.message(self) -> Text { "line {@line_number}: {@problem.message()}" }

// A line that says something, without its comment.
data Line { number: Int, text: Str }

fn Line.invalid(self, problem: Problem) -> InvalidModel {
  InvalidModel { line_number: @number, problem }
}

fn lines_of(text: Str) -> List<Line> {
  var lines = List<Line>()
  for index, whole_line in text.trim_prefix("\u{feff}").lines() {
    (content, _) = whole_line.cut('#')
    if not content.is_blank() { lines.push(Line { number: index + 1, text: content }) }
  }

  lines
}

fn parse_extent(word: Str) -> Extent? { Extent.of(try word.parse_digits(10)) }

fn parse_size(text: Str) -> Shape? {
  ["size", columns, rows, levels] = text.words().list() else return none
  Shape {
    columns: try parse_extent(columns),
    rows: try parse_extent(rows),
    levels: try parse_extent(levels),
  }
}

fn parse_slope(text: Str) -> Slope? {
  ["slope", name] = text.words().list() else return none
  :pattern(try Pattern.from_name(name))
}

fn parse_block(word: Str) -> Block? {
  if word is "X" | "x" { :protected } else { :rock(try Money.read(word)) }
}

// Whether a word of the file stands for this block.
spec fn spells(word: [u8], block: Block) -> Bool {
  match block {
    :protected => word == "X" or word == "x"
    :rock(value) => word.utf8() is some(text) and Money.read(text) == value
  }
}

// Whether a line's words are these blocks, in order.
spec fn spells_row(line: Line, row: [Block]) -> Bool {
  words = line.text.word_list()
  words.size == row.size and every column, block in row { spells(words[column], block) }
}

fn parse_row(line: Line, columns: Extent) -> List<Block> {
  claim if succeeds { result.size == columns and spells_row(line, result) }

  var row = List<Block>()
  spec words = line.text.word_list()
  for word in line.text.words() {
    invariant row.size <= words.size and _rest.remaining() == words[row.size..]

    block = parse_block(word) else fail line.invalid(:bad_block(row.size + 1))
    row.push(block)
  }

  if row.size != columns { fail line.invalid(:wrong_row_length(row.size, columns)) }
  row
}

// Whether these lines are the blocks, with a row of them on each line.
spec fn spells_rows(lines: [Line], columns: Int, blocks: [Block]) -> Bool {
  require columns >= 1

  blocks.size == lines.size * columns and every index, line in lines {
    spells_row(line, blocks[index * columns..index * columns + columns])
  }
}

fn parse_blocks(lines: [Line], shape: Shape) -> List<Block> {
  claim if succeeds { spells_rows(lines, shape.columns, result) }

  // `Model.of` keeps the limit on money too, but can't say which line went over it.
  var blocks = List<Block>(), cents_at_stake = i128(0)
  for index, line in lines {
    if index / shape.rows >= shape.levels { fail line.invalid(:too_many_rows) }
    row = parse_row(line, shape.columns)
    cents_at_stake += row.sum(block => block.stake())
    if cents_at_stake > max_stake { fail line.invalid(:too_much_money) }
    blocks.extend(row)
  }

  blocks
}

// **Each value and each X lands on the block where it's written, and no word is left over.**
spec fn spells_model(lines: [Line], model: Model) -> Bool {
  Shape { columns, rows, levels } = model.shape
  lines.size == 2 + levels * rows
    and parse_size(lines[0].text) == model.shape
    and parse_slope(lines[1].text) == model.slope
    and every place: Place {
      if model.contains(place) {
        words = lines[2 + place.level * rows + place.row].text.word_list()
        words.size == columns and spells(words[place.column], model.blocks[model.index_of(place)])
      }
    }
}

pub fn parse(text: Str) -> Model {
  claim if succeeds { spells_model(lines_of(text), result) }

  lines = lines_of(text)
  end = Line { number: (lines.last()?.number else 0) + 1, text: "" }

  size_line = lines.get(0) else end
  shape = parse_size(size_line.text) else fail size_line.invalid(:bad_size)
  slope_line = lines.get(1) else end
  slope = parse_slope(slope_line.text) else fail slope_line.invalid(:bad_slope)
  blocks = parse_blocks(lines[2..], shape)
  Model.of(shape, slope, blocks) else fail end.invalid(:too_few_rows)
}
