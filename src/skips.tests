import random

test "it finds what a plain search does, as the values rise" (seed: u64) {
  var rng = random.new(seed), values = List.filled(40, 0), skips = Skips.new(40)
  for _ in 0..400 {
    at = rng.below(40)
    values[at] += 1 + rng.below(2)
    skips.forget(at)

    start = rng.below(40)
    (end, limit) = (start + rng.below(41 - start), Int(rng.below(values[at] + 1)))
    expected = values[start..end].find_where(value => value < limit).map(found => start + found)
    expect skips.find_below(values, start, end, limit) == expected
  }
}

test "a row may be longer than the longest jump" {
  values = List.filled_by(200_000, at => at != 199_998)
  var skips = Skips.new(values.size)
  for _ in 0..20 {
    expect skips.find_below(values, 0, values.size, true) == 199_998
  }
}
