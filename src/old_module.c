// The survey office's old method, the "floating cone". It lists the blocks that must come off above
// each profitable block, and digs that cone if it pays by itself. It never finds two cones that
// would only pay together.
//
// Each sum here counts a block at most once, so the model's limit on money keeps it within 64 bits.
#include <stdlib.h>
#include "stet.h"

static int64_t smaller(int64_t a, int64_t b) { return a < b ? a : b; }
static int64_t larger(int64_t a, int64_t b) { return a > b ? a : b; }

// The blocks below one spot of the surface. A depth is a number of blocks, counted from the top.
typedef struct {
  int64_t dug_depth;
  int64_t allowed_depth;  // Protected ground begins here.
  int64_t *cents_to;      // The value of the blocks down to each depth.
} Stack;

// The part of a cone that's in one stack, from what's already dug down to `depth`.
typedef struct {
  Stack *stack;
  int64_t depth;
} Cut;

// A set of blocks, as a binary tree. Node 1 is the root, and the children of node n are 2n and
// 2n + 1. There's a leaf for each block, and a node is true if any leaf below it is in the set.
typedef struct {
  bool *nodes;
  int64_t first_leaf;
} BlockSet;

static BlockSet empty_set(int64_t block_count) {
  int64_t leaves = 1;
  while (leaves < block_count) leaves *= 2;
  return (BlockSet){.nodes = stet_allocate(2 * leaves * sizeof(bool)), .first_leaf = leaves};
}

static bool is_empty(BlockSet set) { return !set.nodes[1]; }

static void add_block(BlockSet set, int64_t block) {
  for (int64_t node = set.first_leaf + block; node > 0 && !set.nodes[node]; node /= 2) {
    set.nodes[node] = true;
  }
}

// Removes the first block at or after `start`, going round to the beginning if there's none. The set
// mustn't be empty.
static int64_t take_next(BlockSet set, int64_t start) {
  int64_t leaf = set.first_leaf + start;
  while (!set.nodes[leaf]) {
    // Go to the next subtree on the right. After the last one, that's the root.
    while (leaf % 2 == 1) leaf /= 2;
    leaf++;
  }

  while (leaf < set.first_leaf) leaf = set.nodes[2 * leaf] ? 2 * leaf : 2 * leaf + 1;

  set.nodes[leaf] = false;
  for (int64_t node = leaf; node > 1 && !set.nodes[node ^ 1]; node /= 2) set.nodes[node / 2] = false;
  return leaf - set.first_leaf;
}

typedef struct {
  Ground ground;
  Stack *stacks;  // Row by row.
  Cut *cone;      // The cone that was listed last. It has room for a cut in every stack.
  size_t cone_size;
  BlockSet to_try;  // The blocks whose cones may pay.

  // A cone that didn't pay can't do so until something near it is dug, so its block is set aside.
  // The surface is divided into squares, as wide as the model is deep, and each has a linked list
  // of those blocks. A list ends with 0, since that block is on the surface and is never set aside.
  int64_t squares_across;
  int64_t *first_aside;  // By square, row by row.
  int64_t *next_aside;   // By block.
} Mine;

static Mine survey(Ground ground) {
  int64_t stack_count = ground.rows * ground.columns;
  Stack *stacks = stet_allocate(stack_count * sizeof(Stack));
  int64_t *totals = stet_allocate(stack_count * (ground.levels + 1) * sizeof(int64_t));
  for (int64_t spot = 0; spot < stack_count; spot++) {
    Stack *stack = &stacks[spot];
    stack->cents_to = &totals[spot * (ground.levels + 1)];
    for (int64_t level = 0; level < ground.levels; level++) {
      int64_t block = level * stack_count + spot;
      if (ground.is_protected.data[block]) break;
      stack->cents_to[level + 1] = stack->cents_to[level] + ground.cents.data[block];
      stack->allowed_depth = level + 1;
    }
  }

  int64_t squares_across = (ground.columns - 1) / ground.levels + 1;
  int64_t squares_down = (ground.rows - 1) / ground.levels + 1;
  return (Mine){
      .ground = ground,
      .stacks = stacks,
      .cone = stet_allocate(stack_count * sizeof(Cut)),
      .to_try = empty_set(ground.cents.size),
      .squares_across = squares_across,
      .first_aside = stet_allocate(squares_across * squares_down * sizeof(int64_t)),
      .next_aside = stet_allocate(ground.cents.size * sizeof(int64_t)),
  };
}

// Lists a block and all that's still in place above it. Returns false if the cone can't be dug,
// because it reaches protected ground or runs past the side of the model.
static bool list_cone(Mine *mine, int64_t level, int64_t row, int64_t column) {
  Ground ground = mine->ground;
  int64_t row_reach = ground.blocks_required == 3 ? 0 : level;
  if (column < level || column + level >= ground.columns) return false;
  if (row < row_reach || row + row_reach >= ground.rows) return false;

  size_t size = 0;
  for (int64_t down = -row_reach; down <= row_reach; down++) {
    for (int64_t across = -level; across <= level; across++) {
      int64_t rows_apart = llabs(down), columns_apart = llabs(across);
      int64_t farther = larger(rows_apart, columns_apart);
      int64_t distance = ground.blocks_required == 5 ? rows_apart + columns_apart : farther;
      int64_t depth = level + 1 - distance;
      Stack *stack = &mine->stacks[(row + down) * ground.columns + column + across];
      if (depth > stack->allowed_depth) return false;
      if (depth > stack->dug_depth) mine->cone[size++] = (Cut){stack, depth};
    }
  }

  mine->cone_size = size;
  return true;
}

static bool cone_pays(const Mine *mine) {
  int64_t cents = 0;
  for (size_t i = 0; i < mine->cone_size; i++) {
    const Stack *stack = mine->cone[i].stack;
    cents += stack->cents_to[mine->cone[i].depth] - stack->cents_to[stack->dug_depth];
  }

  return cents > 0;
}

static bool is_dug(const Mine *mine, int64_t block) {
  int64_t stack_count = mine->ground.rows * mine->ground.columns;
  return block / stack_count < mine->stacks[block % stack_count].dug_depth;
}

static void set_aside(Mine *mine, int64_t block, int64_t row, int64_t column) {
  int64_t side = mine->ground.levels;
  int64_t *first = &mine->first_aside[row / side * mine->squares_across + column / side];
  mine->next_aside[block] = *first;
  *first = block;
}

// Brings back every block that was set aside, and whose cone may overlap this block's.
static void retry_near(Mine *mine, int64_t level, int64_t row, int64_t column) {
  Ground ground = mine->ground;
  int64_t side = ground.levels;
  int64_t reach = level + ground.levels - 1;  // This cone's radius, and that of the deepest.
  int64_t top = larger(row - reach, 0), bottom = smaller(row + reach, ground.rows - 1);
  int64_t left = larger(column - reach, 0), right = smaller(column + reach, ground.columns - 1);
  for (int64_t down = top / side; down <= bottom / side; down++) {
    for (int64_t across = left / side; across <= right / side; across++) {
      int64_t *first = &mine->first_aside[down * mine->squares_across + across];
      for (; *first != 0; *first = mine->next_aside[*first]) add_block(mine->to_try, *first);
    }
  }
}

// Digs a block's cone if it pays. One that can't be dug now never can, so it isn't tried again.
static void try_cone(Mine *mine, int64_t block) {
  Ground ground = mine->ground;
  int64_t line = block / ground.columns;
  int64_t level = line / ground.rows, row = line % ground.rows, column = block % ground.columns;
  if (is_dug(mine, block) || !list_cone(mine, level, row, column)) return;

  if (cone_pays(mine)) {
    for (size_t i = 0; i < mine->cone_size; i++) mine->cone[i].stack->dug_depth = mine->cone[i].depth;
    retry_near(mine, level, row, column);
  } else {
    set_aside(mine, block, row, column);
  }
}

static BoolList old_module_dig_cones(Ground ground) {
  Mine mine = survey(ground);
  for (size_t block = 0; block < ground.cents.size; block++) {
    if (ground.cents.data[block] > 0) add_block(mine.to_try, block);
  }

  // Go round and round in reading order, since digging one cone can uncover another.
  int64_t apex = 0;
  while (!is_empty(mine.to_try)) {
    apex = take_next(mine.to_try, apex);
    try_cone(&mine, apex);
  }

  BoolList dug = {.data = stet_allocate(ground.cents.size * sizeof(bool)), .size = ground.cents.size};
  for (size_t block = 0; block < dug.size; block++) dug.data[block] = is_dug(&mine, block);
  return dug;
}
