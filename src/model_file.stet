// Reads a model from its text, which README.md describes.
import ./model { Block, Extent, Model, Money, Shape, Slope, max_stake }

pub type Problem =
  | bad_size
  | bad_slope
  | bad_block(column: Int)
  | wrong_row_length(found: Int, expected: Int)
  | too_many_rows
  | too_few_rows
  | too_much_money

fn Problem.message(self) -> Text {
  match self {
    :bad_size => "expected `size COLUMNS ROWS LEVELS`, with each at least 1"
    :bad_slope => "expected `slope three`, `slope five` or `slope nine`"
    :bad_block(column) => "block {column} should be X, or an amount with at most two decimal places"
    :wrong_row_length(found, expected) =>
      "the row has {found.with_noun("block", "blocks")}, but the size calls for {expected}"
    :too_many_rows => "there are more rows than the size calls for"
    :too_few_rows => "the model ends with fewer rows than the size calls for"
    :too_much_money => "the profits and costs are too large to add up exactly"
  }
}

pub data InvalidModel { line_number: Int, problem: Problem }

pub fn InvalidModel.message(self) -> Text { "line {@line_number}: {@problem.message()}" }

// A line that says something, without its comment.
data Line { number: Int, text: Str }

fn Line.invalid(self, problem: Problem) -> InvalidModel {
  InvalidModel { line_number: @number, problem }
}

fn lines_of(text: Str) -> List<Line> {
  var lines = List<Line>()
  for index, whole_line in text.trim_prefix("\u{feff}").lines() {
    (content, _) = whole_line.cut('#')
    if not content.is_blank() { lines.push(Line { number: index + 1, text: content }) }
  }

  lines
}

fn parse_extent(word: Str) -> Extent? { Extent.of(try word.parse_digits(10)) }

fn parse_size(text: Str) -> Shape? {
  ["size", columns, rows, levels] = text.words().list() else return none
  Shape {
    columns: try parse_extent(columns),
    rows: try parse_extent(rows),
    levels: try parse_extent(levels),
  }
}

fn parse_slope(text: Str) -> Slope? {
  ["slope", name] = text.words().list() else return none
  Slope.from_name(name)
}

fn parse_block(word: Str) -> Block? {
  if word is "X" | "x" { :protected } else { :rock(try Money.read(word)) }
}

fn parse_row(line: Line, columns: Extent) -> List<Block> {
  var row = List<Block>()
  for word in line.text.words() {
    block = parse_block(word) else fail line.invalid(:bad_block(row.size + 1))
    row.push(block)
  }

  if row.size != columns { fail line.invalid(:wrong_row_length(row.size, columns)) }
  row
}

fn parse_blocks(lines: [Line], shape: Shape) -> List<Block> {
  // `Model.of` keeps the limit on money too, but can't say which line went over it.
  var blocks = List<Block>(), cents_at_stake = i128(0)
  for index, line in lines {
    if index / shape.rows >= shape.levels { fail line.invalid(:too_many_rows) }
    for block in parse_row(line, shape.columns) {
      cents_at_stake += block.stake()
      if cents_at_stake > max_stake { fail line.invalid(:too_much_money) }
      blocks.push(block)
    }
  }

  blocks
}

pub fn parse(text: Str) -> Model {
  lines = lines_of(text)
  end = Line { number: (lines.last()?.number else 0) + 1, text: "" }

  size_line = lines.get(0) else end
  shape = parse_size(size_line.text) else fail size_line.invalid(:bad_size)
  slope_line = lines.get(1) else end
  slope = parse_slope(slope_line.text) else fail slope_line.invalid(:bad_slope)
  blocks = parse_blocks(lines[2..], shape)
  Model.of(shape, slope, blocks) else fail end.invalid(:too_few_rows)
}
