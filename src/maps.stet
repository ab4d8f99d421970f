// Draws both pits from above, a level at a time, with a third map of where they differ.
import unicode
import ./comparison { Comparison }
import ./model { Block, Model, Place }

fn legend(model: Model) -> Text {
  air = if model.blocks.has(:air) { "   ~ air" } else { "" }
  """
    Pits:        $ ore dug   # waste dug   o ore left   . waste left   X protected{air}
    Difference:  + new only  - old only    = both       . neither
    """
}

fn pit_mark(block: Block, is_dug: Bool) -> u8 {
  match block {
    :protected => 'X'
    :air => '~'
    :rock(value) if value > 0 => if is_dug { '$' } else { 'o' }
    :rock(_) => if is_dug { '#' } else { '.' }
  }
}

table difference_mark(in_old: Bool, in_new: Bool) -> u8 {
  false | true  => '+'
  true  | false => '-'
  true  | true  => '='
  false | false => '.'
}

// Whether someone who reads a pit's mark by the legend learns the truth about its block.
spec fn tells_of_block(mark: u8, block: Block, is_dug: Bool) -> Bool {
  mark is '$' | '#' | 'o' | '.' | 'X' | '~'
    and (mark is '$' | '#') == is_dug
    and (mark is '$' | 'o') == (block is :rock(value) and value > 0)
    and (mark == 'X') == (block is :protected)
    and (mark == '~') == (block is :air)
}

spec fn tells_of_difference(mark: u8, in_old: Bool, in_new: Bool) -> Bool {
  mark is '+' | '-' | '=' | '.' and (mark is '-' | '=') == in_old and (mark is '+' | '=') == in_new
}

spec fn tells_of_place(comparison: Comparison, place: Place, marks: (u8, u8, u8)) -> Bool {
  require comparison.model.contains(place)

  block = comparison.model.index_of(place)
  tells_of_block(marks.0, comparison.model.blocks[block], comparison.old_pit.dug[block])
    and tells_of_block(marks.1, comparison.model.blocks[block], comparison.new_pit.dug[block])
    and tells_of_difference(marks.2, comparison.old_pit.dug[block], comparison.new_pit.dug[block])
}

// One row of blocks, in each of the three maps.
fn draw_row(comparison: Comparison, level: Int, row: Int) -> List<Text> {
  require comparison.model.contains(Place { level, row, column: 0 })
  spec columns = comparison.model.shape.columns
  claim result is [_, old_map, new_map, difference_map]
    and old_map.size == columns
    and new_map.size == columns
    and difference_map.size == columns
    and every column in 0..columns {
      tells_of_place(
        comparison,
        Place { level, row, column },
        (old_map[column], new_map[column], difference_map[column]),
      )
    }

  model = comparison.model
  var old_map = "", new_map = "", difference_map = ""
  for column in 0..model.shape.columns {
    block = model.index_of(Place { level, row, column })
    (in_old, in_new) = (comparison.old_pit.dug[block], comparison.new_pit.dug[block])
    old_map.push(pit_mark(model.blocks[block], in_old))
    new_map.push(pit_mark(model.blocks[block], in_new))
    difference_map.push(difference_mark(in_old, in_new))
  }

  [if row == 0 { "{level + 1}" } else { "" }, old_map, new_map, difference_map]
}

pub fn draw(comparison: Comparison) -> Text {
  shape = comparison.model.shape
  var lines: List<List<Text>> = [["Level", "Old pit", "New pit", "Difference"]]
  for level in 0..shape.levels {
    // Levels of a single row are kept together, so that they form a cross-section.
    if level > 0 and shape.rows > 1 { lines.push([]) }
    for row in 0..shape.rows { lines.push(draw_row(comparison, level, row)) }
  }

  "{unicode.format_table(lines, [:right])}\n{legend(comparison.model)}\n"
}
