// The survey office's old method, the "floating cone". It lists the blocks that must come off above
// each profitable block, and digs that cone if it pays by itself. It never finds two cones that
// would only pay together.
//
// Each sum here counts a block at most once, so the model's limit on money keeps it within 64 bits.
// With angles, that relies on a cone's floor having each stack only once.
#include <stdlib.h>
#include "stet.h"

static int64_t smaller(int64_t a, int64_t b) { return a < b ? a : b; }
static int64_t larger(int64_t a, int64_t b) { return a > b ? a : b; }

// The blocks below one spot of the surface. A depth is a number of blocks, counted from the top.
typedef struct {
  int64_t dug_depth;
  int64_t allowed_depth;  // Protected ground begins here.
  int64_t *cents_to;      // The value of the blocks down to each depth.
} Stack;

// The part of a cone that's in one stack, from what's already dug down to `depth`.
typedef struct {
  Stack *stack;
  int64_t depth;
} Cut;

// A set of blocks, as a binary tree. Node 1 is the root, and the children of node n are 2n and
// 2n + 1. There's a leaf for each block, and a node is true if any leaf below it is in the set.
typedef struct {
  bool *nodes;
  int64_t first_leaf;
} BlockSet;

static BlockSet empty_set(int64_t block_count) {
  int64_t leaves = 1;
  while (leaves < block_count) leaves *= 2;
  return (BlockSet){.nodes = stet_allocate(2 * leaves * sizeof(bool)), .first_leaf = leaves};
}

static bool is_empty(BlockSet set) { return !set.nodes[1]; }

static void add_block(BlockSet set, int64_t block) {
  for (int64_t node = set.first_leaf + block; node > 0 && !set.nodes[node]; node /= 2) {
    set.nodes[node] = true;
  }
}

// Removes the first block at or after `start`, going round to the beginning if there's none. The set
// mustn't be empty.
static int64_t take_next(BlockSet set, int64_t start) {
  int64_t leaf = set.first_leaf + start;
  while (!set.nodes[leaf]) {
    // Go to the next subtree on the right. After the last one, that's the root.
    while (leaf % 2 == 1) leaf /= 2;
    leaf++;
  }

  while (leaf < set.first_leaf) leaf = set.nodes[2 * leaf] ? 2 * leaf : 2 * leaf + 1;

  set.nodes[leaf] = false;
  for (int64_t node = leaf; node > 1 && !set.nodes[node ^ 1]; node /= 2) set.nodes[node / 2] = false;
  return leaf - set.first_leaf;
}

// How many blocks a cone spreads from its tip in each direction.
typedef struct {
  int64_t north, east, south, west;
} Spread;

// With angles, a cone is given by the lowest block that it has in each stack.
typedef struct {
  StripList strips;
  Spread spread;
  int64_t mean_length;  // Of the strips.
} Floor;

typedef struct {
  int64_t level, row, column;
} Tip;

// What's still in place in some stacks of a cone.
typedef struct {
  int64_t cents;
  int64_t protected_stacks;
} Contents;

typedef struct {
  Ground ground;
  Stack *stacks;  // Row by row.
  Cut *cone;      // A pattern's cone that was listed last. It has room for a cut in every stack.
  size_t cone_size;
  BlockSet to_try;  // The blocks whose cones may pay.

  Floor *floors;       // With angles, by level.
  int64_t last_level;  // No deeper block has a cone that can be dug.

  // With angles a cone can be very wide, and then it mostly overlaps the last one in its row. So
  // only the difference between them is added up, or dug.
  Tip last_tried, last_dug;
  Contents last_contents;  // What's in the last cone that was tried.

  // A cone that didn't pay can't do so until something near it is dug, so its block is set aside.
  // The surface is divided into tiles, half as wide as the widest cone, and each has a linked list
  // of those blocks. A list ends with 0, since that block is on the surface and is never set aside.
  int64_t tile_rows, tile_columns;
  int64_t tiles_across;
  int64_t *first_aside;  // By tile, row by row.
  int64_t *next_aside;   // By block.
} Mine;

static bool has_angles(const Mine *mine) { return mine->ground.blocks_required == 0; }

static Spread spread_of(const Mine *mine, int64_t level) {
  if (has_angles(mine)) return mine->floors[level].spread;
  int64_t rows = mine->ground.blocks_required == 3 ? 0 : level;
  return (Spread){.north = rows, .east = level, .south = rows, .west = level};
}

static Floor *measure_floors(Ground ground) {
  Floor *floors = stet_allocate(ground.floors.size * sizeof(Floor));
  for (size_t level = 0; level < ground.floors.size; level++) {
    StripList strips = ground.floors.data[level];
    Spread spread = {0};
    int64_t stacks = 0;
    for (size_t i = 0; i < strips.size; i++) {
      Strip strip = strips.data[i];
      spread.north = larger(spread.north, -strip.row);
      spread.east = larger(spread.east, strip.last);
      spread.south = larger(spread.south, strip.row);
      spread.west = larger(spread.west, -strip.first);
      stacks += strip.last - strip.first + 1;
    }

    floors[level] = (Floor){strips, spread, .mean_length = stacks / larger(strips.size, 1)};
  }

  return floors;
}

static Mine survey(Ground ground) {
  int64_t stack_count = ground.rows * ground.columns;
  Stack *stacks = stet_allocate(stack_count * sizeof(Stack));
  int64_t *totals = stet_allocate(stack_count * (ground.levels + 1) * sizeof(int64_t));
  for (int64_t spot = 0; spot < stack_count; spot++) {
    Stack *stack = &stacks[spot];
    stack->cents_to = &totals[spot * (ground.levels + 1)];
    for (int64_t level = 0; level < ground.levels; level++) {
      int64_t block = level * stack_count + spot;
      if (ground.is_protected.data[block]) break;
      stack->cents_to[level + 1] = stack->cents_to[level] + ground.cents.data[block];
      stack->allowed_depth = level + 1;
    }
  }

  Mine mine = {
      .ground = ground,
      .stacks = stacks,
      .cone = stet_allocate(stack_count * sizeof(Cut)),
      .to_try = empty_set(ground.cents.size),
      .floors = measure_floors(ground),
      .last_tried = {.level = -1},
      .last_dug = {.level = -1},
      .next_aside = stet_allocate(ground.cents.size * sizeof(int64_t)),
  };
  mine.last_level = (has_angles(&mine) ? (int64_t)ground.floors.size : ground.levels) - 1;

  Spread widest = spread_of(&mine, mine.last_level);
  mine.tile_rows = (widest.north + widest.south) / 2 + 1;
  mine.tile_columns = (widest.west + widest.east) / 2 + 1;
  mine.tiles_across = (ground.columns - 1) / mine.tile_columns + 1;
  int64_t tiles_down = (ground.rows - 1) / mine.tile_rows + 1;
  mine.first_aside = stet_allocate(mine.tiles_across * tiles_down * sizeof(int64_t));
  return mine;
}

static bool is_within_sides(const Mine *mine, Tip tip) {
  if (tip.level > mine->last_level) return false;
  Spread spread = spread_of(mine, tip.level);
  return spread.north <= tip.row && spread.south < mine->ground.rows - tip.row &&
         spread.west <= tip.column && spread.east < mine->ground.columns - tip.column;
}

// Lists a block and all that's still in place above it, under a pattern. Returns false if the cone
// reaches protected ground.
static bool list_cone(Mine *mine, int64_t level, int64_t row, int64_t column) {
  Ground ground = mine->ground;
  int64_t row_reach = spread_of(mine, level).north;
  size_t size = 0;
  for (int64_t down = -row_reach; down <= row_reach; down++) {
    for (int64_t across = -level; across <= level; across++) {
      int64_t rows_apart = llabs(down), columns_apart = llabs(across);
      int64_t farther = larger(rows_apart, columns_apart);
      int64_t distance = ground.blocks_required == 5 ? rows_apart + columns_apart : farther;
      int64_t depth = level + 1 - distance;
      Stack *stack = &mine->stacks[(row + down) * ground.columns + column + across];
      if (depth > stack->allowed_depth) return false;
      if (depth > stack->dug_depth) mine->cone[size++] = (Cut){stack, depth};
    }
  }

  mine->cone_size = size;
  return true;
}

static bool cone_pays(const Mine *mine) {
  int64_t cents = 0;
  for (size_t i = 0; i < mine->cone_size; i++) {
    const Stack *stack = mine->cone[i].stack;
    cents += stack->cents_to[mine->cone[i].depth] - stack->cents_to[stack->dug_depth];
  }

  return cents > 0;
}

typedef enum { DUG, DOESNT_PAY, PROTECTED } Outcome;

static Outcome try_pattern_cone(Mine *mine, Tip tip) {
  if (!list_cone(mine, tip.level, tip.row, tip.column)) return PROTECTED;
  if (!cone_pays(mine)) return DOESNT_PAY;
  for (size_t i = 0; i < mine->cone_size; i++) mine->cone[i].stack->dug_depth = mine->cone[i].depth;
  return DUG;
}

// How many columns a tip lies to the east of an earlier one in its row. For any other, it's a shift
// that leaves no overlap.
static int64_t shift_from(const Mine *mine, Tip earlier, Tip tip) {
  bool is_along = earlier.level == tip.level && earlier.row == tip.row && earlier.column < tip.column;
  return is_along ? tip.column - earlier.column : mine->ground.columns;
}

static Stack *stack_at(const Mine *mine, Tip tip, int64_t rows_away, int64_t columns_away) {
  return &mine->stacks[(tip.row + rows_away) * mine->ground.columns + tip.column + columns_away];
}

typedef enum { WEST, EAST } End;

// Adds up one end of each strip of a cone's floor, with at most `width` stacks from each.
static Contents contents_at(const Mine *mine, Tip tip, End end, int64_t width) {
  StripList floor = mine->floors[tip.level].strips;
  Contents contents = {0};
  for (size_t i = 0; i < floor.size; i++) {
    Strip strip = floor.data[i];
    int64_t depth = strip.level + 1, count = smaller(strip.last - strip.first + 1, width);
    const Stack *stack = stack_at(mine, tip, strip.row, end == WEST ? strip.first : strip.last + 1 - count);
    for (; count > 0; count--, stack++) {
      if (depth > stack->allowed_depth) {
        contents.protected_stacks++;
      } else if (depth > stack->dug_depth) {
        contents.cents += stack->cents_to[depth] - stack->cents_to[stack->dug_depth];
      }
    }
  }

  return contents;
}

static Contents contents_of(const Mine *mine, Tip tip) {
  // The difference takes two ends of each strip, so it's only quicker if the strips are long.
  int64_t shift = shift_from(mine, mine->last_tried, tip);
  if (2 * shift >= mine->floors[tip.level].mean_length) return contents_at(mine, tip, EAST, mine->ground.columns);

  Contents last = mine->last_contents;
  Contents lost = contents_at(mine, mine->last_tried, WEST, shift);
  Contents gained = contents_at(mine, tip, EAST, shift);
  return (Contents){
      .cents = last.cents - lost.cents + gained.cents,
      .protected_stacks = last.protected_stacks - lost.protected_stacks + gained.protected_stacks,
  };
}

static Outcome try_angled_cone(Mine *mine, Tip tip) {
  mine->last_contents = contents_of(mine, tip);
  mine->last_tried = tip;
  if (mine->last_contents.protected_stacks > 0) return PROTECTED;
  if (mine->last_contents.cents <= 0) return DOESNT_PAY;

  StripList floor = mine->floors[tip.level].strips;
  int64_t shift = shift_from(mine, mine->last_dug, tip);
  for (size_t i = 0; i < floor.size; i++) {
    Strip strip = floor.data[i];
    for (int64_t across = larger(strip.first, strip.last + 1 - shift); across <= strip.last; across++) {
      Stack *stack = stack_at(mine, tip, strip.row, across);
      stack->dug_depth = larger(stack->dug_depth, strip.level + 1);
    }
  }

  mine->last_contents.cents = 0;
  mine->last_dug = tip;
  return DUG;
}

static bool is_dug(const Mine *mine, int64_t block) {
  int64_t stack_count = mine->ground.rows * mine->ground.columns;
  return block / stack_count < mine->stacks[block % stack_count].dug_depth;
}

static void set_aside(Mine *mine, int64_t block, Tip tip) {
  int64_t tile = tip.row / mine->tile_rows * mine->tiles_across + tip.column / mine->tile_columns;
  mine->next_aside[block] = mine->first_aside[tile];
  mine->first_aside[tile] = block;
}

// Brings back every block that was set aside, and whose cone may overlap this one.
static void retry_near(Mine *mine, Tip tip) {
  Spread own = spread_of(mine, tip.level), widest = spread_of(mine, mine->last_level);
  int64_t top = larger(tip.row - own.north - widest.south, 0);
  int64_t bottom = smaller(tip.row + own.south + widest.north, mine->ground.rows - 1);
  int64_t left = larger(tip.column - own.west - widest.east, 0);
  int64_t right = smaller(tip.column + own.east + widest.west, mine->ground.columns - 1);
  for (int64_t down = top / mine->tile_rows; down <= bottom / mine->tile_rows; down++) {
    for (int64_t across = left / mine->tile_columns; across <= right / mine->tile_columns; across++) {
      int64_t *first = &mine->first_aside[down * mine->tiles_across + across];
      for (; *first != 0; *first = mine->next_aside[*first]) add_block(mine->to_try, *first);
    }
  }
}

// Digs a block's cone if it pays. One that can't be dug now never can, so it isn't tried again.
static void try_cone(Mine *mine, int64_t block) {
  int64_t rows = mine->ground.rows, columns = mine->ground.columns, line = block / columns;
  Tip tip = {.level = line / rows, .row = line % rows, .column = block % columns};
  if (is_dug(mine, block) || !is_within_sides(mine, tip)) return;

  Outcome outcome = has_angles(mine) ? try_angled_cone(mine, tip) : try_pattern_cone(mine, tip);
  if (outcome == DUG) retry_near(mine, tip);
  if (outcome == DOESNT_PAY) set_aside(mine, block, tip);
}

static BoolList old_module_dig_cones(Ground ground) {
  Mine mine = survey(ground);
  for (size_t block = 0; block < ground.cents.size; block++) {
    if (ground.cents.data[block] > 0) add_block(mine.to_try, block);
  }

  // Go round and round in reading order, since digging one cone can uncover another.
  int64_t apex = 0;
  while (!is_empty(mine.to_try)) {
    apex = take_next(mine.to_try, apex);
    try_cone(&mine, apex);
  }

  BoolList dug = {.data = stet_allocate(ground.cents.size * sizeof(bool)), .size = ground.cents.size};
  for (size_t block = 0; block < dug.size; block++) dug.data[block] = is_dug(&mine, block);
  return dug;
}
