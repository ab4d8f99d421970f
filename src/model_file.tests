import ./samples { Kind, at_the_limit, medium_model, written }

const sample = "# Two levels\nsize 3 1 2\nslope three\n\n-1 X 0.5  # the top\n2.25\t-3 x\n"

// What the user is told about a model, or none if it's accepted.
fn complaint(text: Str) -> Text? {
  _ = parse(text) catch e { return e.message() }
  none
}

test "a model is read in order, without its comments" {
  model = parse(each(Text(sample), sample.replace("\n", "\r\n"), "\u{feff}{sample.trim()}"))
  expect model.shape == Shape { columns: 3, rows: 1, levels: 2 } and model.slope == :pattern(:three)
  expect model.blocks == [:rock(-1), :protected, :rock(0.5), :rock(2.25), :rock(-3), :protected]
}

test "the size is given as columns, rows and then levels" {
  model = parse("size 3 2 1\nslope nine\n1 2 3\nX 5 6")
  expect model.shape == Shape { columns: 3, rows: 2, levels: 1 } and model.slope == :pattern(:nine)
  expect model.blocks[model.index_of(Place { level: 0, row: 1, column: 0 })] == :protected
  expect model.blocks[model.index_of(Place { level: 0, row: 0, column: 2 })] == :rock(3)
}

test "any model is read back as it was written" (kind: PatternKind, seed: u64) {
  small = medium_model(kind, seed)
  for model in [small, at_the_limit(small, seed)] {
    read_back = parse(written(model, seed))
    expect read_back.shape == model.shape and read_back.slope == model.slope
    expect read_back.blocks == model.blocks
  }
}

test "the size and the slope have to come first" {
  expect parse(
    each("", "slope five", "size 1 1", "size 1 0 1", "size 1 -1 1", "size 1 1 1 1")
  ) fails InvalidModel { line_number: 1, problem: :bad_size }
  expect parse("size 1 1 1\n" + each("", "5", "slope", "slope seven")) fails InvalidModel {
    line_number: 2,
    problem: :bad_slope,
  }
}

test "an amount may be spelled in any way that comes to whole cents" {
  expect parse("size 4 1 1\nslope five\n+5 1.5e3 1.500 -.5").blocks
    == [:rock(5), :rock(1500), :rock(1.5), :rock(-0.5)]
}

test "an amount is never rounded or guessed" {
  expect complaint("size 2 1 1\nslope five\n1 " + each("0.001", "1,000", "nan", "1e30", "-"))
    == "line 3: block 2 should be X, or an amount with at most two decimal places"
}

test "the rows have to match the size" {
  header = "size 2 1 2\nslope five\n"
  expect complaint(header + "1") == "line 3: the row has 1 block, but the size calls for 2"
  expect complaint(header + "1 2 3") == "line 3: the row has 3 blocks, but the size calls for 2"
  expect complaint(header + "1 2")
    == "line 4: the model ends with fewer rows than the size calls for"
  expect complaint(header + "1 2\n3 4\n5 6")
    == "line 5: there are more rows than the size calls for"
}

test "a huge size allocates nothing" {
  expect parse("size 1 99999999999 99999999999\nslope nine\n1") fails InvalidModel {
    problem: :too_few_rows,
    ..,
  }
}

test "the profits and costs together have to fit in 64 bits" {
  header = "size 2 1 1\nslope three\n"
  expect complaint(header + "92233720368547758.06 -0.01") is none
  expect complaint(header + "92233720368547758.06 -0.02")
    == "line 3: the profits and costs are too large to add up exactly"
  expect complaint(header + "-92233720368547758.08 0") is not none
  expect complaint("size 1 1 3\nslope three\n92233720368547758.07\n-0.01\n0")
    == "line 4: the profits and costs are too large to add up exactly"
}

test "damaged text is read or refused, without a panic" (position: u8, replacement: Text) {
  at = Int(position) % sample.size
  _ = complaint(sample[..at] + replacement + sample[at + 1..])
  _ = complaint(sample[..at])
}

// Angles can't be read from a file yet.
type PatternKind = Kind where it is not :angles
