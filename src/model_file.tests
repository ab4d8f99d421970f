import ./samples { Kind, at_the_limit, medium_model, with_air }
import ./untidy_file { written }

const sample = "# Two levels\nsize 3 1 2\nslope three\n\n-1 X 0.5  # the top\n2.25\t-3 x\n"

// What the user is told about a model, or none if it's accepted.
fn complaint(text: Str) -> Text? {
  _ = parse(text) catch e { return e.message() }
  none
}

test "a model is read in order, without its comments" {
  model = parse(each(Text(sample), sample.replace("\n", "\r\n"), "\u{feff}{sample.trim()}"))
  expect model.shape == Shape { columns: 3, rows: 1, levels: 2 } and model.slope == :pattern(:three)
  expect model.blocks == [:rock(-1), :protected, :rock(0.5), :rock(2.25), :rock(-3), :protected]
}

test "the size is given as columns, rows and then levels" {
  model = parse("size 3 2 1\nslope nine\n1 2 3\nX 5 6")
  expect model.shape == Shape { columns: 3, rows: 2, levels: 1 } and model.slope == :pattern(:nine)
  expect model.blocks[model.index_of(Place { level: 0, row: 1, column: 0 })] == :protected
  expect model.blocks[model.index_of(Place { level: 0, row: 0, column: 2 })] == :rock(3)
}

test "any model is read back as it was written" (kind: Kind, seed: u64) {
  small = medium_model(kind, seed)
  for model in [small, at_the_limit(small, seed), with_air(small, seed)] {
    read_back = parse(written(model, seed))
    expect read_back.shape == model.shape and read_back.slope == model.slope
    expect read_back.blocks == model.blocks
  }
}

test "the size and the slope have to come first" {
  expect parse(
    each("", "slope five", "size 1 1", "size 1 0 1", "size 1 -1 1", "size 1 1 1 1")
  ) fails InvalidModel { line_number: 1, problem: :bad_size }
  expect parse("size 1 1 1\n" + each("", "5", "slope", "slope seven")) fails InvalidModel {
    line_number: 2,
    problem: :bad_slope,
  }
}

test "an amount may be spelled in any way that comes to whole cents" {
  expect parse("size 4 1 1\nslope five\n+5 1.5e3 1.500 -.5").blocks
    == [:rock(5), :rock(1500), :rock(1.5), :rock(-0.5)]
}

test "an amount is never rounded or guessed" {
  expect complaint("size 2 1 1\nslope five\n1 " + each("0.001", "1,000", "nan", "1e30", "-"))
    == "line 3: block 2 should be X, ~ for air, or an amount with at most two decimal places"
}

test "`~` is air, and `0` is still rock" {
  slope = each("slope three", "block 1 1 1\nslope 45")
  expect parse("size 3 1 1\n{slope}\n~ 0 ~# sky").blocks == [:air, :rock(0), :air]
}

test "`~` stands alone" {
  expect parse(
    "size 2 1 1\nslope five\n~ " + each("~5", "5~", "~~", "-~", "~X")
  ) fails InvalidModel { line_number: 3, problem: :bad_block(2) }
}

test "the rows have to match the size" {
  header = "size 2 1 2\nslope five\n"
  expect complaint(header + "1") == "line 3: the row has 1 block, but the size calls for 2"
  expect complaint(header + "1 2 3") == "line 3: the row has 3 blocks, but the size calls for 2"
  expect complaint(header + "1 2")
    == "line 4: the model ends with fewer rows than the size calls for"
  expect complaint(header + "1 2\n3 4\n5 6")
    == "line 5: there are more rows than the size calls for"
}

test "a huge size allocates nothing" {
  slope = each("slope nine", "block 1 1 1\nslope 45\nslope 50 from 99999999999")
  expect parse("size 1 99999999999 99999999999\n{slope}\n1") fails InvalidModel {
    problem: :too_few_rows,
    ..,
  }
}

test "the profits and costs together have to fit in 64 bits" {
  header = "size 2 1 1\nslope three\n"
  expect complaint(header + "92233720368547758.06 -0.01") is none
  expect complaint(header + "92233720368547758.06 -0.02")
    == "line 3: the profits and costs are too large to add up exactly"
  expect complaint(header + "-92233720368547758.08 0") is not none
  expect complaint("size 1 1 3\nslope three\n92233720368547758.07\n-0.01\n0")
    == "line 4: the profits and costs are too large to add up exactly"
}

test "damaged text is read or refused, without a panic" (position: u8, replacement: Text) {
  text = each(sample, "size 1 1 2\nblock 1 2 3\nslope 45\nslope 30 40 50 60 from 2\n1\n2")
  at = Int(position) % text.size
  _ = complaint(text[..at] + replacement + text[at + 1..])
  _ = complaint(text[..at])
}

// Reads the lines between the size and the blocks of a model with three levels.
fn with_slope(lines: Str) -> Model { parse("size 1 1 3\n{lines}\n1\n2\n3") }

test "lengths and angles are read in order, up to their limits" {
  model = with_slope("block 1 100 12.345\nslope 10\nslope 85 42.5 48 45 from 3")
  expect model.slope == :angles(Angles {
    block: BlockSize { west_to_east: 1, north_to_south: 100, height: 12.345 },
    top: Walls { north: 10, east: 10, south: 10, west: 10 },
    deeper: [Zone { first_level: 2, walls: Walls { north: 85, east: 42.5, south: 48, west: 45 } }],
  })
}

test "a length or an angle may be spelled in any way that an amount may" {
  expect with_slope("block +10 1e1 10.0000\nslope 45.00").slope
    == with_slope("block 10 10 10\nslope 45").slope
}

test "a bad `block` line is refused, even with a pattern" {
  lengths = each("", "1 1", "1 1 1 1", "0.999 1 1", "1 100.001 1", "1 1 1.0001", "1 1 -5", "1 1 m")
  expect with_slope("block {lengths}\nslope " + each("45", "five")) fails InvalidModel {
    line_number: 2,
    problem: :bad_block_size,
  }

  expect parse("size 1 1 1\nblock {lengths}") fails InvalidModel {
    line_number: 2,
    problem: :bad_block_size,
  }
}

test "`block` comes once, between the size and the slope" {
  expect complaint("size 1 1 1\n\nslope 45\nblock 1 1 1\n5")
    == "line 3: angles need a `block` line directly after `size`"
  expect with_slope("slope five\nblock 1 1 1") fails InvalidModel { line_number: 3, .. }
  expect parse(
    "size 1 1 1\nblock 1 1 1\n" + each("", "5", "block 1 1 1\nslope 45\n5")
  ) fails InvalidModel { line_number: 3, problem: :bad_slope }
}

test "bad angles are refused on any line" {
  angles = each("9.9", "85.1", "45.25", "-45", "45 45", "45 45 45", "45 45 45 45 45", "45 45 45 x")
  expect with_slope("block 1 1 1\nslope {angles}") fails InvalidModel {
    line_number: 3,
    problem: :bad_angles,
  }

  expect with_slope("block 1 1 1\nslope 45\nslope {angles} from 2") fails InvalidModel {
    line_number: 4,
    problem: :bad_angles,
  }
}

test "each later slope starts on a deeper level of the model" {
  expect with_slope("block 1 1 1\nslope 45 from " + each("1", "2")) fails InvalidModel {
    line_number: 3,
    problem: :from_on_first_slope,
  }

  ending = each("", "from", "from 0", "from 1", "from 4", "from 2.0", "from -2", "from 2 3")
  expect with_slope("block 1 1 1\nslope 45\nslope 50 {ending}") fails InvalidModel {
    line_number: 4,
    problem: :bad_from(1, 3),
  }

  expect with_slope("block 1 1 1\nslope 45\nslope from 2") fails InvalidModel {
    line_number: 4,
    problem: :bad_angles,
  }

  expect complaint("size 1 1 3\nblock 1 1 1\nslope 45\nslope 50 from 2\nslope 55 from 2")
    == "line 5: the line should end with `from` and a level that's deeper than 2, and at most 3"
}

test "a pattern stands alone" {
  expect with_slope("slope five from 2") fails InvalidModel {
    line_number: 2,
    problem: :pattern_not_alone,
  }

  lines =
    each("five\nslope 45 from 2", "45\nslope five from 2", "45\nslope five", "five\nslope nine")
  expect with_slope("block 1 1 1\nslope {lines}") fails InvalidModel {
    line_number: 4,
    problem: :pattern_not_alone,
  }
}
