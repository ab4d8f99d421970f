// The links from each block up to enough of the blocks that it requires to lead to all the rest.
// They're the same for every block on a level, so they're only stored once.
import ./cones { Strip }
import ./model { Model }

// A link can be followed up to a required block, or down to a block that requires this one.
pub type Way = up | down

pub fn Way.opposite(self) -> Way {
  if self is :up { :down } else { :up }
}

// Links to `size` blocks in a row. The first is `back` blocks earlier in the model, and `aside`
// blocks later within its level.
pub data Run { back: Int, aside: Int, size: Int }

// The runs are by level. Going up, the last level's stand for any deeper levels too.
pub type Links { up: List<List<Run>>, down: List<List<Run>>, level_size: Size }

fn run_up(model: Model, level: Int, step: Strip) -> Run {
  aside = step.row * model.shape.columns + step.first
  Run {
    back: (level - step.level) * model.blocks_per_level() - aside,
    aside,
    size: step.last - step.first + 1,
  }
}

fn Run.reversed(self) -> Run {
  Run { back: @size - 1 - @back, aside: 1 - @size - @aside, size: @size }
}

// The steps from each level, at least as far down as a cone fits between the sides.
fn steps_by_level(model: Model) -> List<List<Strip>> {
  :pattern(pattern) = model.slope else return cones.by_level(model).map(cone => cone.steps)

  List.filled_by(min(model.shape.levels, model.shape.columns + 1), level => {
    if level == 0 { return [] }
    pattern.steps().map(step => Strip {
      level: level - 1,
      row: step.rows,
      first: step.columns,
      last: step.columns,
    })
  })
}

// It's quicker to look at a few blocks one by one than to skip along them.
fn split_if_short(step: Strip) -> List<Strip> {
  size = step.last - step.first + 1
  if size > 8 { return [step] }
  List.filled_by(size, at => Strip { ..step, first: step.first + at, last: step.first + at })
}

pub fn Links.of(model: Model) -> Links {
  var links = Links { up: [], down: [], level_size: model.blocks_per_level() }
  for level, steps in steps_by_level(model) {
    links.up.push([])
    links.down.push([])
    for step in steps.flat_map(step => split_if_short(step)) {
      run = run_up(model, level, step)
      links.up[level].push(run)
      links.down[step.level].push(run.reversed())
    }
  }

  links
}

// How many blocks the deepest level's are each linked up to.
pub fn Links.most(self) -> Int { @up[@up.size - 1].sum(run => run.size) }

// This is only for a block that isn't off limits.
pub fn Links.above(self, block: Size) -> [Run] { @up[min(block / @level_size, @up.size - 1)] }

// One block's links, one way. Its spot is its position within its level.
pub type Fan { pub readonly runs: [Run], block: Size, spot: Size, level_size: Size }

// This is only for a block whose cone is within the model.
pub inline fn Links.from(self, block: Size, way: Way) -> Fan {
  level = block / @level_size
  runs = if way is :up { @up[level][..] } else { @down[level][..] }
  Fan { runs, block, spot: block % @level_size, level_size: @level_size }
}

// Where a run starts and ends in the model. Going down, it may pass a side. So it's cut off at the
// ends of its level, and where it wraps into another row, those blocks' cones aren't in the model.
pub inline fn Fan.ends(self, run: Run) -> (Int, Int) {
  (level_start, first) = (@block - run.back - run.aside - @spot, @spot + run.aside)
  (level_start + max(first, 0), level_start + min(first + run.size, @level_size))
}

// The first of some runs that's either long, or is a single block that passes a test. A search
// spends most of its time here.
pub inline fn Fan.next_run(self, start: Int, end: Int, is_wanted: fn(Int) -> Bool) -> Int? {
  for passed, run in @runs[start..end] {
    if run.size > 1 or (0 <= @spot + run.aside < @level_size and is_wanted(@block - run.back)) {
      return start + passed
    }
  }

  none
}
