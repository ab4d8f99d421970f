// Reads a model from its text, which README.md describes.
import ./angles { Angle, Angles, BlockSize, Degrees, Length, Metres, Walls, Zone }
import ./model { Block, Extent, Model, Money, Pattern, Place, Shape, Slope, max_stake }

pub type Problem =
  | bad_size
  | bad_block_size
  | bad_slope
  | bad_angles
  | no_block_size
  | from_on_first_slope
  | bad_from(after: Int, levels: Int)
  | pattern_not_alone
  | bad_block(column: Int)
  | wrong_row_length(found: Int, expected: Int)
  | too_many_rows
  | too_few_rows
  | too_much_money

fn Problem.message(self) -> Text {
  match self {
    :bad_size => "expected `size COLUMNS ROWS LEVELS`, with each at least 1"
    :bad_block_size =>
      "expected `block` and three lengths from 1 to 100, with at most three decimal places"
    :bad_slope => "expected `slope three`, `slope five`, `slope nine`, or `slope` and angles"
    :bad_angles => "expected one angle or four, from 10 to 85, with at most one decimal place"
    :no_block_size => "angles need a `block` line directly after `size`"
    :from_on_first_slope => "the first `slope` line starts at level 1, so it can't have `from`"
    :bad_from(after, levels) =>
      "the line should end with `from` and a level that's deeper than {after}, and at most {levels}"
    :pattern_not_alone => "a pattern can't have `from`, or be mixed with other `slope` lines"
    :bad_block(column) =>
      "block {column} should be X, ~ for air, or an amount with at most two decimal places"
    :wrong_row_length(found, expected) =>
      "the row has {found.with_noun("block", "blocks")}, but the size calls for {expected}"
    :too_many_rows => "there are more rows than the size calls for"
    :too_few_rows => "the model ends with fewer rows than the size calls for"
    :too_much_money => "the profits and costs are too large to add up exactly"
  }
}

pub data InvalidModel { line_number: Int, problem: Problem }

pub fn InvalidModel.message(self) -> Text { "line {@line_number}: {@problem.message()}" }

// A line that says something, without its comment.
data Line { number: Int, text: Str }

fn Line.invalid(self, problem: Problem) -> InvalidModel {
  InvalidModel { line_number: @number, problem }
}

fn Line.starts_with(self, keyword: Str) -> Bool { @text.words().first() == keyword }

fn lines_of(text: Str) -> List<Line> {
  var lines = List<Line>()
  for index, whole_line in text.trim_prefix("\u{feff}").lines() {
    (content, _) = whole_line.cut('#')
    if not content.is_blank() { lines.push(Line { number: index + 1, text: content }) }
  }

  lines
}

fn parse_extent(word: Str) -> Extent? { Extent.of(try word.parse_digits(10)) }

fn parse_size(text: Str) -> Shape? {
  ["size", columns, rows, levels] = text.words().list() else return none
  Shape {
    columns: try parse_extent(columns),
    rows: try parse_extent(rows),
    levels: try parse_extent(levels),
  }
}

fn parse_length(word: Str) -> Length? { Length.of(try Metres.read(word)) }

fn parse_block_size(text: Str) -> BlockSize? {
  ["block", west_to_east, north_to_south, height] = text.words().list() else return none
  BlockSize {
    west_to_east: try parse_length(west_to_east),
    north_to_south: try parse_length(north_to_south),
    height: try parse_length(height),
  }
}

// Returns none if this isn't a `block` line, since a model needn't have one.
fn parse_block_line(line: Line) -> BlockSize? {
  if not line.starts_with("block") { return none }
  parse_block_size(line.text) else fail line.invalid(:bad_block_size)
}

fn parse_angle(word: Str) -> Angle? { Angle.of(try Degrees.read(word)) }

fn parse_walls(words: [Str]) -> Walls? {
  (north, east, south, west) = match words {
    [all] => (all, all, all, all)
    [north, east, south, west] => (north, east, south, west)
    else => return none
  }

  Walls {
    north: try parse_angle(north),
    east: try parse_angle(east),
    south: try parse_angle(south),
    west: try parse_angle(west),
  }
}

// A later `slope` line. `after` is the level where the last one started, counting from 1.
fn parse_zone(line: Line, after: Int, levels: Extent) -> Zone {
  words = line.text.words().list()
  if words is [_, name, ..] and Pattern.from_name(name) is not none {
    fail line.invalid(:pattern_not_alone)
  }

  ["slope", .., "from", number] = words else fail line.invalid(:bad_from(after, levels))
  level = parse_extent(number) else fail line.invalid(:bad_from(after, levels))
  if not (after < level <= levels) { fail line.invalid(:bad_from(after, levels)) }
  walls = parse_walls(words[1..words.size - 2]) else fail line.invalid(:bad_angles)
  Zone { first_level: level - 1, walls }
}

// Reads the `slope` lines, of which there has to be at least one.
fn parse_slope(lines: [Line], block: BlockSize?, levels: Extent) -> Slope {
  (first, words) = (lines[0], lines[0].text.words().list())
  ["slope", name, ..] = words else fail first.invalid(:bad_slope)
  if Pattern.from_name(name) is some(pattern) {
    if words.size > 2 {
      fail first.invalid(if words.has("from") { :pattern_not_alone } else { :bad_slope })
    }

    if lines.get(1) is some(second) { fail second.invalid(:pattern_not_alone) }
    return :pattern(pattern)
  }

  if name[0].is_letter() { fail first.invalid(:bad_slope) }
  if words.has("from") { fail first.invalid(:from_on_first_slope) }
  var angles = Angles {
    top: parse_walls(words[1..]) else fail first.invalid(:bad_angles),
    block: block else fail first.invalid(:no_block_size),
  }

  for line in lines[1..] {
    after = (angles.deeper.last()?.first_level else 0) + 1
    angles.deeper.push(parse_zone(line, after, levels))
  }

  :angles(angles)
}

fn parse_block(word: Str) -> Block? {
  match word {
    "X" | "x" => :protected
    "~" => :air
    else => :rock(try Money.read(word))
  }
}

// Whether a word of the file stands for this block.
spec fn spells(word: [u8], block: Block) -> Bool {
  match block {
    :protected => word == "X" or word == "x"
    :air => word == "~"
    :rock(value) => word.utf8() is some(text) and Money.read(text) == value
  }
}

// Whether a line's words are these blocks, in order.
spec fn spells_row(line: Line, row: [Block]) -> Bool {
  words = line.text.word_list()
  words.size == row.size and every column, block in row { spells(words[column], block) }
}

fn parse_row(line: Line, columns: Extent) -> List<Block> {
  claim if succeeds { result.size == columns and spells_row(line, result) }

  var row = List<Block>()
  spec words = line.text.word_list()
  for word in line.text.words() {
    invariant row.size <= words.size and _rest.remaining() == words[row.size..]

    block = parse_block(word) else fail line.invalid(:bad_block(row.size + 1))
    row.push(block)
  }

  if row.size != columns { fail line.invalid(:wrong_row_length(row.size, columns)) }
  row
}

// Whether these lines are the blocks, with a row of them on each line.
spec fn spells_rows(lines: [Line], columns: Int, blocks: [Block]) -> Bool {
  require columns >= 1

  blocks.size == lines.size * columns and every index, line in lines {
    spells_row(line, blocks[index * columns..index * columns + columns])
  }
}

fn parse_blocks(lines: [Line], shape: Shape) -> List<Block> {
  claim if succeeds { spells_rows(lines, shape.columns, result) }

  // `Model.of` keeps the limit on money too, but can't say which line went over it.
  var blocks = List<Block>(), cents_at_stake = i128(0)
  for index, line in lines {
    if index / shape.rows >= shape.levels { fail line.invalid(:too_many_rows) }
    row = parse_row(line, shape.columns)
    cents_at_stake += row.sum(block => block.stake())
    if cents_at_stake > max_stake { fail line.invalid(:too_much_money) }
    blocks.extend(row)
  }

  blocks
}

// **Each value, X and ~ lands on the block where it's written, and no word is left over.**
spec fn spells_model(lines: [Line], model: Model) -> Bool {
  Shape { columns, rows, levels } = model.shape
  start = lines.size - levels * rows
  start >= 2
    and parse_size(lines[0].text) == model.shape
    and parse_block_line(lines[1]) returns block
    and parse_slope(lines[(if block is none { 1 } else { 2 })..start], block, levels) returns slope
    and slope == model.slope
    and every place: Place {
      if model.contains(place) {
        words = lines[start + place.level * rows + place.row].text.word_list()
        words.size == columns and spells(words[place.column], model.blocks[model.index_of(place)])
      }
    }
}

pub fn parse(text: Str) -> Model {
  claim if succeeds { spells_model(lines_of(text), result) }

  lines = lines_of(text)
  end = Line { number: (lines.last()?.number else 0) + 1, text: "" }

  size_line = lines.get(0) else end
  shape = parse_size(size_line.text) else fail size_line.invalid(:bad_size)
  block = parse_block_line(lines.get(1) else end)

  first_slope = if block is none { 1 } else { 2 }
  var start = first_slope + 1
  while lines.get(start) is some(line) and line.starts_with("slope") { start += 1 }

  // If the file ends too soon, its end stands for the missing `slope` line, and is refused.
  slope_lines = if start <= lines.size { lines[first_slope..start] } else { [end] }
  slope = parse_slope(slope_lines, block, shape.levels)
  blocks = parse_blocks(lines[start..], shape)
  Model.of(shape, slope, blocks) else fail end.invalid(:too_few_rows)
}
