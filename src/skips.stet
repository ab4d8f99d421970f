// Speeds up searches along a row of values that only ever rise. Under tall blocks, a run of links
// can be hundreds of blocks long, and is searched again from each block beneath it.

// From each position, a search may jump this far, since no value that it passes is any lower.
pub type Skips {
  jumps: List<u16>,
  // Most slopes have only short runs, which never lengthen a jump. Then there's nothing to forget,
  // and the jumps stay out of the cache.
  has_long_jumps: Bool = false,
}

pub fn Skips.new(size: Size) -> Skips { Skips { jumps: List.filled(size, u16(1)) } }

// Call this when a value rises, unless no search could have passed it before.
pub fn Skips.forget(edit self, at: Size) {
  if @has_long_jumps { @jumps[at] = 1 }
}

// The first position from `start` up to `end` whose value is less than `limit`.
pub inline fn Skips.find_below<T: Ordered + Plain>(
  edit self,
  values: [T],
  start: Int,
  end: Int,
  limit: T,
) -> Size? {
  var at = start
  while at < end {
    if values[at] < limit { return at }
    if at + 1 == end { break }

    next = at + @jumps[at]
    if next < end
        and values[next] >= values[at]
        and @jumps[at].checked_add(@jumps[next]) is some(joined) {
      @jumps[at] = joined
      @has_long_jumps = true
    }

    at += @jumps[at]
  }

  none
}
