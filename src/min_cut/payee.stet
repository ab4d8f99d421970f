// Searches a block's links for a payee, which is a block that's one move nearer to an unpaid cost.
import ../links { Fan }
import ../model { Model }
import ./labels { Label, Labels }

// Which run of links a block tries first.
pub type FirstRun = straight_above | hashed

// Neighbors that try their links in the same order all pay the same way, and the money has to be
// passed on again and again. Even so, that's quicker on the whole under `five` and `nine`.
pub fn FirstRun.best_for(model: Model) -> FirstRun {
  if model.slope is :pattern(:five | :nine) { :straight_above } else { :hashed }
}

// A number below `count` that looks random, but stays the same until the label changes.
fn hash_below(count: Size, key: Size, label: Label) -> Size {
  mixed = (u64(key) +% (u64(label) <<% 40)) *% 0x9e37_79b9_7f4a_7c15
  Int((i128(mixed) * count) >> 64)
}

// Finds the first of a block's runs from `start` up to `stop` that has a payee. Returns that run's
// position, and the payee.
inline fn search_runs(
  edit labels: Labels,
  block: Size,
  fan: Fan,
  start: Int,
  stop: Int,
) -> (Int, Size)? {
  label = labels.at(block)
  var next = start
  loop {
    at = try fan.next_run(next, stop, other => labels.at(other) < label)
    (first, end) = fan.ends(fan.runs[at])
    if labels.find_below(first, end, label) is some(earliest) {
      // Neighbors share most of a long run, so each prefers a different part of it.
      preferred = first + hash_below(end - first, earliest + block, label)
      return (at, labels.find_below(max(preferred, earliest), end, label) else earliest)
    }

    next = at + 1
  }
}

// A block tries its runs from `first` to the last, and then wraps round to those before `first`.
// This gives the start and the end of the untried runs, as far as they go without wrapping round.
fn untried_runs(first: Int, count: Int, ruled_out: Int) -> (Int, Int) {
  next = first + ruled_out
  has_wrapped = next >= count
  if has_wrapped { (next - count, first) } else { (next, count) }
}

// `ruled_out` counts the block's runs that are known to have no payee. It has to go back to 0
// whenever the block's label changes.
pub inline fn find(
  edit labels: Labels,
  block: Size,
  fan: Fan,
  first_run: FirstRun,
  edit ruled_out: Size,
) -> Size? {
  (label, count) = (labels.at(block), fan.runs.size)
  if label == 0 { return none }

  first = match first_run {
    :straight_above => 0
    :hashed => hash_below(count, block, label)
  }

  while ruled_out < count {
    (start, stop) = untried_runs(first, count, ruled_out)
    if search_runs(edit labels, block, fan, start, stop) is some((at, payee)) {
      ruled_out += at - start
      return payee
    }

    ruled_out += stop - start
  }

  none
}
