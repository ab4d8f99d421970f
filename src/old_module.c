// The survey office's old method, the "floating cone". It lists the blocks that must come off above
// each profitable block, and digs that cone if it pays by itself. It never finds two cones that
// would only pay together.
//
// Each sum here counts a block at most once, so the model's limit on money keeps it within 64 bits.
#include <stdlib.h>
#include "stet.h"

// The blocks below one spot of the surface. A depth is a number of blocks, counted from the top.
typedef struct {
  int64_t dug_depth;
  int64_t allowed_depth;  // Protected ground begins here.
  int64_t *cents_to;      // The value of the blocks down to each depth.
} Stack;

// The part of a cone that's in one stack, from what's already dug down to `depth`.
typedef struct {
  Stack *stack;
  int64_t depth;
} Cut;

typedef struct {
  Ground ground;
  Stack *stacks;  // Row by row.
  Cut *cone;      // The cone that was listed last. It has room for a cut in every stack.
  size_t cone_size;
} Mine;

static Mine survey(Ground ground) {
  int64_t stack_count = ground.rows * ground.columns;
  Stack *stacks = stet_allocate(stack_count * sizeof(Stack));
  int64_t *totals = stet_allocate(stack_count * (ground.levels + 1) * sizeof(int64_t));
  for (int64_t spot = 0; spot < stack_count; spot++) {
    Stack *stack = &stacks[spot];
    stack->cents_to = &totals[spot * (ground.levels + 1)];
    for (int64_t level = 0; level < ground.levels; level++) {
      int64_t block = level * stack_count + spot;
      if (ground.is_protected.data[block]) break;
      stack->cents_to[level + 1] = stack->cents_to[level] + ground.cents.data[block];
      stack->allowed_depth = level + 1;
    }
  }

  return (Mine){.ground = ground, .stacks = stacks, .cone = stet_allocate(stack_count * sizeof(Cut))};
}

// Lists a block and all that's still in place above it. Returns false if the cone can't be dug,
// because it reaches protected ground or runs past the side of the model.
static bool list_cone(Mine *mine, int64_t level, int64_t row, int64_t column) {
  Ground ground = mine->ground;
  int64_t row_reach = ground.blocks_required == 3 ? 0 : level;
  if (column < level || column + level >= ground.columns) return false;
  if (row < row_reach || row + row_reach >= ground.rows) return false;

  size_t size = 0;
  for (int64_t down = -row_reach; down <= row_reach; down++) {
    for (int64_t across = -level; across <= level; across++) {
      int64_t rows_apart = llabs(down), columns_apart = llabs(across);
      int64_t farther = rows_apart > columns_apart ? rows_apart : columns_apart;
      int64_t distance = ground.blocks_required == 5 ? rows_apart + columns_apart : farther;
      int64_t depth = level + 1 - distance;
      Stack *stack = &mine->stacks[(row + down) * ground.columns + column + across];
      if (depth > stack->allowed_depth) return false;
      if (depth > stack->dug_depth) mine->cone[size++] = (Cut){stack, depth};
    }
  }

  mine->cone_size = size;
  return true;
}

static bool cone_pays(const Mine *mine) {
  int64_t cents = 0;
  for (size_t i = 0; i < mine->cone_size; i++) {
    const Stack *stack = mine->cone[i].stack;
    cents += stack->cents_to[mine->cone[i].depth] - stack->cents_to[stack->dug_depth];
  }

  return cents > 0;
}

static bool is_dug(const Mine *mine, int64_t block) {
  int64_t stack_count = mine->ground.rows * mine->ground.columns;
  return block / stack_count < mine->stacks[block % stack_count].dug_depth;
}

// Tries each profitable block's cone once, in reading order. Returns whether any was dug.
static bool sweep(Mine *mine) {
  Ground ground = mine->ground;
  bool has_dug = false;
  for (int64_t block = 0; block < (int64_t)ground.cents.size; block++) {
    if (ground.cents.data[block] <= 0 || is_dug(mine, block)) continue;
    int64_t line = block / ground.columns;
    if (!list_cone(mine, line / ground.rows, line % ground.rows, block % ground.columns)) continue;
    if (!cone_pays(mine)) continue;

    for (size_t i = 0; i < mine->cone_size; i++) mine->cone[i].stack->dug_depth = mine->cone[i].depth;
    has_dug = true;
  }

  return has_dug;
}

static BoolList old_module_dig_cones(Ground ground) {
  Mine mine = survey(ground);

  // Digging one cone can uncover another that didn't pay before.
  while (sweep(&mine)) {}

  BoolList dug = {.data = stet_allocate(ground.cents.size * sizeof(bool)), .size = ground.cents.size};
  for (size_t block = 0; block < dug.size; block++) dug.data[block] = is_dug(&mine, block);
  return dug;
}
