// The survey office's old method, the "floating cone". It takes the blocks that must come off above
// each profitable block, and digs that cone if it pays by itself. It never finds two cones that
// would only pay together.
//
// It may go round the model thousands of times, so it remembers what's left in each cone, and
// subtracts the blocks that have been dug since.
//
// Each sum here counts a block at most once, so the model's limit on money keeps it within 64 bits.
// With angles, that relies on a cone's floor having each stack only once.
#include <stdlib.h>
#include <string.h>
#include "stet.h"

static int64_t smaller(int64_t a, int64_t b) { return a < b ? a : b; }
static int64_t larger(int64_t a, int64_t b) { return a > b ? a : b; }

// A set of numbers, as a binary tree. Node 1 is the root, and the children of node n are 2n and
// 2n + 1. There's a leaf for each number, and a node is true if any leaf below it is in the set.
typedef struct {
  bool *nodes;
  int64_t first_leaf;
} Set;

static Set empty_set(int64_t capacity) {
  int64_t leaves = 1;
  while (leaves < capacity) leaves *= 2;
  return (Set){.nodes = stet_allocate(2 * leaves * sizeof(bool)), .first_leaf = leaves};
}

static bool is_empty(Set set) { return !set.nodes[1]; }

static void add(Set set, int64_t number) {
  for (int64_t node = set.first_leaf + number; !set.nodes[node]; node = larger(node / 2, 1)) {
    set.nodes[node] = true;
  }
}

// Removes the first number that's at least `start`, or returns -1 if there's none.
static int64_t take_next(Set set, int64_t start) {
  if (start >= set.first_leaf) return -1;
  int64_t leaf = set.first_leaf + start;
  while (!set.nodes[leaf]) {
    // Go to the next subtree on the right.
    while (leaf % 2 == 1) leaf /= 2;
    if (leaf == 0) return -1;
    leaf++;
  }

  while (leaf < set.first_leaf) leaf = set.nodes[2 * leaf] ? 2 * leaf : 2 * leaf + 1;

  set.nodes[leaf] = false;
  for (int64_t node = leaf; node > 1 && !set.nodes[node ^ 1]; node /= 2) set.nodes[node / 2] = false;
  return leaf - set.first_leaf;
}

// How many blocks a cone spreads from its tip in each direction.
typedef struct {
  int64_t north, east, south, west;
} Spread;

// A cone is given by the lowest block that it has in each stack. The strips are in order of level,
// from the tip upward, and the cone has its tip's column in each of its rows.
typedef struct {
  StripList strips;
  Spread spread;
} Floor;

// A stack is the blocks below one spot of the surface. Spots are numbered row by row.
typedef struct {
  int64_t level, spot, cents;
} Block;

// A level's spots are looked at in batches of this many.
enum { BATCH = 64 };

// Stands for a number of dug blocks, on a level whose cones have never been added up.
enum { NEVER = -1 };

// What has to be added to a level's cones at each spot and at every later one. So a block is taken
// out of a whole row of cones by two entries, which have opposite signs. Like a Set, this only
// points to its contents, and is passed by value.
typedef struct {
  int64_t *by_spot;
  Set batches;  // Those that have to be looked at, since they have changes or cones that may pay.
} Changes;

// The cones whose tips are on one level. The arrays are by spot.
typedef struct {
  Floor floor;
  bool *is_tip;  // Whether the block is ore that's still in place, and whose cone may be dug.
  int64_t tip_count;
  int64_t *cents;  // What was left in each tip's cone when it was last looked at.
  Changes changes;
  int64_t subtracted;  // How many of the dug blocks these figures allow for.
} Level;

// What a cone has on one level. Rows and columns are counted from its tip, so the arrays, which are
// by row, go from -north to south.
typedef struct {
  int64_t north, south;
  int64_t *first_columns, *last_columns;
} Outline;

typedef struct {
  Ground ground;
  int64_t spots;
  Level *levels;
  int64_t level_count;
  int64_t *cents_down_to;  // By block, the value of that block and those above it in its stack.
  int64_t *dug_depth;      // By spot, how many blocks have been dug, counted from the top.
  int64_t *dug_cents;      // By spot, what those blocks are worth.
  int64_t *allowed_depth;  // By spot, where protected ground begins.
  bool has_protected;
  Block *dug;  // In the order that they were dug, without those that are worth nothing.
  int64_t dug_count;

  // Room for working on one level.
  int64_t *tips, *totals;
  Outline *outlines;  // By level.
  int64_t *outline_columns;
} Mine;

static Floor floor_of(StripList strips) {
  Spread spread = {0};
  for (size_t i = 0; i < strips.size; i++) {
    Strip strip = strips.data[i];
    spread.north = larger(spread.north, -strip.row);
    spread.east = larger(spread.east, strip.last);
    spread.south = larger(spread.south, strip.row);
    spread.west = larger(spread.west, -strip.first);
  }

  return (Floor){strips, spread};
}

// How far a pattern's cone spreads along a row, once it has risen this far. It's negative if the
// cone has nothing in that row.
static int64_t half_width(Pattern pattern, int64_t rise, int64_t row) {
  if (llabs(row) > (pattern == Pattern_three ? 0 : rise)) return -1;
  return pattern == Pattern_five ? rise - llabs(row) : rise;
}

static StripList pattern_floor(Pattern pattern, int64_t tip_level) {
  int64_t rows = pattern == Pattern_three ? 0 : tip_level;
  Strip *strips = stet_allocate(2 * (rows + 1) * (tip_level + 1) * sizeof(Strip));
  size_t size = 0;
  for (int64_t rise = 0; rise <= tip_level; rise++) {
    for (int64_t row = -rows; row <= rows; row++) {
      int64_t level = tip_level - rise, outer = half_width(pattern, rise, row);
      if (outer < 0) continue;
      if (rise == 0 || half_width(pattern, rise - 1, row) < 0) {
        strips[size++] = (Strip){.level = level, .row = row, .first = -outer, .last = outer};
      } else {
        strips[size++] = (Strip){.level = level, .row = row, .first = -outer, .last = -outer};
        strips[size++] = (Strip){.level = level, .row = row, .first = outer, .last = outer};
      }
    }
  }

  return (StripList){.data = strips, .size = size};
}

static StripList floor_strips(Cones cones, int64_t tip_level) {
  if (cones.kind == Cones_floors) return cones.floors.data[tip_level];
  return pattern_floor(cones.pattern, tip_level);
}

// How many levels have cones that fit between the sides.
static int64_t count_levels(Ground ground) {
  if (ground.cones.kind == Cones_floors) return ground.cones.floors.size;
  int64_t width = ground.columns;
  if (ground.cones.pattern != Pattern_three) width = smaller(width, ground.rows);
  return smaller(ground.levels, (width + 1) / 2);
}

static Level new_level(Ground ground, int64_t number) {
  int64_t spots = ground.rows * ground.columns;
  Level level = {
      .floor = floor_of(floor_strips(ground.cones, number)),
      .is_tip = stet_allocate(spots * sizeof(bool)),
      .cents = stet_allocate(spots * sizeof(int64_t)),
      .changes.by_spot = stet_allocate((spots + 1) * sizeof(int64_t)),
      .changes.batches = empty_set(spots / BATCH + 1),
      .subtracted = NEVER,
  };

  Spread spread = level.floor.spread;
  for (int64_t row = spread.north; row < ground.rows - spread.south; row++) {
    for (int64_t column = spread.west; column < ground.columns - spread.east; column++) {
      int64_t spot = row * ground.columns + column;
      level.is_tip[spot] = ground.cents.data[number * spots + spot] > 0;
      level.tip_count += level.is_tip[spot];
    }
  }

  return level;
}

static Mine survey(Ground ground) {
  int64_t spots = ground.rows * ground.columns, level_count = count_levels(ground);
  Mine mine = {
      .ground = ground,
      .spots = spots,
      .levels = stet_allocate(level_count * sizeof(Level)),
      .level_count = level_count,
      .cents_down_to = stet_allocate(level_count * spots * sizeof(int64_t)),
      .dug_depth = stet_allocate(spots * sizeof(int64_t)),
      .dug_cents = stet_allocate(spots * sizeof(int64_t)),
      .allowed_depth = stet_allocate(spots * sizeof(int64_t)),
      .dug = stet_allocate(level_count * spots * sizeof(Block)),
      .tips = stet_allocate(spots * sizeof(int64_t)),
      .totals = stet_allocate((spots + 1) * sizeof(int64_t)),
      .outline_columns = stet_allocate(2 * (level_count + 1) * ground.rows * sizeof(int64_t)),
      .outlines = stet_allocate(level_count * sizeof(Outline)),
  };

  for (int64_t level = 0, block = 0; level < level_count; level++) {
    mine.levels[level] = new_level(ground, level);
    for (int64_t spot = 0; spot < spots; spot++, block++) {
      int64_t above = level > 0 ? mine.cents_down_to[block - spots] : 0;
      mine.cents_down_to[block] = above + ground.cents.data[block];
      if (ground.is_protected.data[block]) {
        mine.has_protected = true;
      } else if (mine.allowed_depth[spot] == level) {
        mine.allowed_depth[spot]++;
      }
    }
  }

  return mine;
}

typedef enum { CENTS_LEFT, PROTECTED_STACKS } Measure;

// Measures some stacks down to a level, and keeps a running total. A strip on that level then takes
// one subtraction, however long it is.
static void run_totals(Mine *mine, Measure measure, int64_t level, int64_t first, int64_t last) {
  const int64_t *cents_down_to = &mine->cents_down_to[level * mine->spots];
  int64_t total = 0;
  mine->totals[first] = 0;
  for (int64_t spot = first; spot <= last; spot++) {
    if (measure == PROTECTED_STACKS) {
      total += level >= mine->allowed_depth[spot];
    } else if (level >= mine->dug_depth[spot]) {
      total += cents_down_to[spot] - mine->dug_cents[spot];
    }

    mine->totals[spot + 1] = total;
  }
}

// Measures all of a level's cones together, and leaves the answers in `sums`, by spot.
static void add_up(Mine *mine, const Level *level, Measure measure, int64_t *sums) {
  int64_t *tips = mine->tips, count = 0, columns = mine->ground.columns;
  for (int64_t spot = 0; spot < mine->spots; spot++) {
    sums[spot] = 0;
    if (level->is_tip[spot]) tips[count++] = spot;
  }

  if (count == 0) return;
  const Strip *strip = level->floor.strips.data, *floor_end = strip + level->floor.strips.size;
  while (strip < floor_end) {
    // Take the strips that are on one level.
    const Strip *end = strip;
    int64_t back = 0, ahead = 0;
    for (; end < floor_end && end->level == strip->level; end++) {
      back = smaller(back, end->row * columns + end->first);
      ahead = larger(ahead, end->row * columns + end->last);
    }

    run_totals(mine, measure, strip->level, tips[0] + back, tips[count - 1] + ahead);
    const int64_t *totals = mine->totals;
    for (; strip < end; strip++) {
      int64_t first = strip->row * columns + strip->first;
      int64_t past = strip->row * columns + strip->last + 1;
      for (int64_t at = 0; at < count; at++) {
        sums[tips[at]] += totals[tips[at] + past] - totals[tips[at] + first];
      }
    }
  }
}

static void remove_tip(Level *level, int64_t spot) {
  level->tip_count -= level->is_tip[spot];
  level->is_tip[spot] = false;
}

// A cone that has protected ground is never dug.
static void remove_protected_tips(Mine *mine) {
  int64_t *protected_stacks = stet_allocate(mine->spots * sizeof(int64_t));
  for (Level *level = mine->levels; level < mine->levels + mine->level_count; level++) {
    if (level->tip_count == 0) continue;
    add_up(mine, level, PROTECTED_STACKS, protected_stacks);
    for (int64_t spot = 0; spot < mine->spots; spot++) {
      if (protected_stacks[spot] > 0) remove_tip(level, spot);
    }
  }
}

static void add_up_afresh(Mine *mine, Level *level) {
  add_up(mine, level, CENTS_LEFT, level->cents);
  memset(level->changes.by_spot, 0, (mine->spots + 1) * sizeof(int64_t));
  for (int64_t batch = 0; batch <= mine->spots / BATCH; batch++) add(level->changes.batches, batch);
  level->subtracted = mine->dug_count;
}

static int64_t rows_of(Floor floor) { return floor.spread.north + 1 + floor.spread.south; }

// Works out a cone's outline on each level. It's the one below, with the strips of the floor there.
static void trace_outlines(Mine *mine, int64_t tip_level) {
  Floor floor = mine->levels[tip_level].floor;
  const Strip *strip = floor.strips.data, *end = strip + floor.strips.size;
  int64_t north = 0, south = 0, rows = rows_of(floor);
  int64_t *firsts = &mine->outline_columns[floor.spread.north], *lasts = firsts + rows;
  firsts[0] = lasts[0] = 0;
  for (int64_t level = tip_level; level >= 0; level--, firsts += 2 * rows, lasts += 2 * rows) {
    for (; strip < end && strip->level == level; strip++) {
      for (; north < -strip->row; north++) firsts[-north - 1] = lasts[-north - 1] = 0;
      for (; south < strip->row; south++) firsts[south + 1] = lasts[south + 1] = 0;
      firsts[strip->row] = smaller(firsts[strip->row], strip->first);
      lasts[strip->row] = larger(lasts[strip->row], strip->last);
    }

    mine->outlines[level] = (Outline){north, south, firsts, lasts};
    for (int64_t row = -north; level > 0 && row <= south; row++) {
      firsts[2 * rows + row] = firsts[row];
      lasts[2 * rows + row] = lasts[row];
    }
  }
}

static inline void add_change(Changes changes, int64_t spot, int64_t cents) {
  changes.by_spot[spot] += cents;
  add(changes.batches, (uint64_t)spot / BATCH);
}

// Takes each newly dug block out of the cones on one level that have it. Their outlines must have
// been traced.
static void subtract_dug(Mine *mine, int64_t tip_level) {
  Level *level = &mine->levels[tip_level];
  Changes changes = level->changes;
  Spread spread = level->floor.spread;
  int64_t rows = mine->ground.rows, columns = mine->ground.columns;
  for (int64_t next = level->subtracted; next < mine->dug_count; next++) {
    Block block = mine->dug[next];
    if (block.level > tip_level) continue;

    int64_t row = block.spot / columns, column = block.spot % columns;
    Outline outline = mine->outlines[block.level];
    int64_t top = larger(row - outline.south, spread.north);
    int64_t bottom = smaller(row + outline.north, rows - 1 - spread.south);
    for (int64_t tip_row = top; tip_row <= bottom; tip_row++) {
      int64_t first = larger(column - outline.last_columns[row - tip_row], spread.west);
      int64_t end = smaller(column - outline.first_columns[row - tip_row] + 1, columns - spread.east);
      if (first >= end) continue;
      add_change(changes, tip_row * columns + first, -block.cents);
      add_change(changes, tip_row * columns + end, block.cents);
    }
  }

  level->subtracted = mine->dug_count;
}

static void deepen(Mine *mine, int64_t spot, int64_t depth) {
  for (int64_t level = mine->dug_depth[spot]; level < depth; level++) {
    int64_t cents = mine->ground.cents.data[level * mine->spots + spot];
    if (cents != 0) mine->dug[mine->dug_count++] = (Block){level, spot, cents};
    if (cents > 0) remove_tip(&mine->levels[level], spot);
    mine->dug_cents[spot] += cents;
  }

  mine->dug_depth[spot] = depth;
}

// Stands for the last tip that was dug on a level, until there is one.
enum { NO_TIP = -1 };

// If an earlier cone on this level has just been dug, each strip is the same as one of that cone's,
// but shifted along. So only the end of a long strip is left to dig.
static void dig_cone(Mine *mine, StripList floor, int64_t tip, int64_t last_tip) {
  int64_t most_left = last_tip == NO_TIP ? INT64_MAX : tip - last_tip;
  for (size_t i = 0; i < floor.size; i++) {
    Strip strip = floor.data[i];
    int64_t last = tip + strip.row * mine->ground.columns + strip.last;
    int64_t length = smaller(strip.last - strip.first + 1, most_left);
    for (int64_t spot = last + 1 - length; spot <= last; spot++) {
      if (mine->dug_depth[spot] <= strip.level) deepen(mine, spot, strip.level + 1);
    }
  }
}

// Allows for all that's been dug since a level's last turn, in whichever way takes fewer steps.
// Subtracting a block takes one for each row of a cone, and a few to find those rows.
static void catch_up(Mine *mine, int64_t number) {
  Level *level = &mine->levels[number];
  int64_t strips = level->floor.strips.size;
  int64_t afresh = level->tip_count * strips + mine->spots * smaller(number + 1, strips);
  int64_t by_subtracting = (mine->dug_count - level->subtracted) * (rows_of(level->floor) + 4);
  if (level->subtracted == NEVER || afresh < by_subtracting) {
    add_up_afresh(mine, level);
  } else {
    subtract_dug(mine, number);
  }
}

// Applies a spot's change to its cone, along with those `carried` from earlier spots.
static void apply_change(Level *level, int64_t spot, int64_t *carried) {
  *carried += level->changes.by_spot[spot];
  level->changes.by_spot[spot] = 0;
  level->cents[spot] += *carried;
}

static bool pays(const Level *level, int64_t spot) {
  return (level->cents[spot] > 0) & level->is_tip[spot];  // With &&, the branch is hard to predict.
}

// Call this once the cone at this spot has been dug and subtracted. The new changes up to here have
// been passed already, and come to minus that cone's value. So this carries their sum on to the
// later spots, and leaves its opposite here so that the next round doesn't carry it as well.
static void carry_missed_changes(Level *level, int64_t spot, int64_t *carried) {
  *carried -= level->cents[spot];
  add_change(level->changes, spot, level->cents[spot]);
}

// Digs each cone of a batch that pays. Takes and returns the last tip that was dug on the level.
static int64_t dig_batch(Mine *mine, int64_t number, int64_t batch, int64_t last_tip) {
  Level *level = &mine->levels[number];
  int64_t carried = 0, end = smaller((batch + 1) * BATCH, mine->spots);
  for (int64_t spot = batch * BATCH; spot < end; spot++) {
    apply_change(level, spot, &carried);
    if (!pays(level, spot)) continue;

    dig_cone(mine, level->floor.strips, spot, last_tip);
    last_tip = spot;
    subtract_dug(mine, number);
    carry_missed_changes(level, spot, &carried);
  }

  // The next batch carries on from here.
  if (carried != 0 && end < mine->spots) add_change(level->changes, end, carried);
  return last_tip;
}

// Goes through a level in reading order, and digs each cone that pays.
static void dig_level(Mine *mine, int64_t number) {
  Level *level = &mine->levels[number];
  if (level->tip_count == 0) return;
  if (level->subtracted == mine->dug_count && is_empty(level->changes.batches)) return;

  trace_outlines(mine, number);
  catch_up(mine, number);

  int64_t last_tip = NO_TIP;
  for (int64_t batch = 0; (batch = take_next(level->changes.batches, batch)) >= 0; batch++) {
    last_tip = dig_batch(mine, number, batch, last_tip);
  }
}

static BoolList old_module_dig_cones(Ground ground) {
  Mine mine = survey(ground);
  if (mine.has_protected) remove_protected_tips(&mine);

  // Go round and round in reading order, since digging one cone can uncover another.
  int64_t dug_before;
  do {
    dug_before = mine.dug_count;
    for (int64_t level = 0; level < mine.level_count; level++) dig_level(&mine, level);
  } while (mine.dug_count > dug_before);

  BoolList dug = {.data = stet_allocate(ground.cents.size * sizeof(bool)), .size = ground.cents.size};
  for (size_t block = 0; block < dug.size; block++) {
    dug.data[block] = (int64_t)block / mine.spots < mine.dug_depth[block % mine.spots];
  }

  return dug;
}
