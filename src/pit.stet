// What makes a pit safe, and what it's worth. Both methods' answers have to come through here.
part lemmas/pit

import ./model { Model, Money, Place, is_in_cone, places_are_distinct, reaches_outside }
import ./shadow

// `dug` says for each block of the model whether it's dug.
pub type Pit { pub readonly dug: List<Bool>, pub readonly value: Money }

// The place is in the model, and no ground is left standing there.
pub spec fn is_open(model: Model, dug: [Bool], place: Place) -> Bool {
  require dug.size == model.blocks.size

  model.contains(place)
    and (dug[model.index_of(place)] or model.blocks[model.index_of(place)] is :air)
}

// The block is open, and so is all that it requires, directly or through other blocks. A cone
// doesn't stop at air, or a pit could undercut the ground above that.
pub spec fn is_uncovered(model: Model, dug: [Bool], block: Int) -> Bool {
  require dug.size == model.blocks.size, 0 <= block < dug.size

  every upper: Place {
    if is_in_cone(model, model.place_of(block), upper) { is_open(model, dug, upper) }
  }
}

// **No block is dug unless every block required above it is dug or is air, and neither air nor
// protected ground is dug.**
pub spec fn is_safe(model: Model, dug: [Bool]) -> Bool {
  dug.size == model.blocks.size and every block in 0..dug.size {
    if dug[block] {
      model.blocks[block] is :rock(_) and is_uncovered(model, dug, block)
    }
  }
}

// The exact sum of the dug blocks from `start` up to `end`, in cents.
pub spec fn worth_between(model: Model, dug: [Bool], start: Int, end: Int) -> Int {
  range_list(start, end)
    .sum(block => if dug[block] and model.blocks[block] is :rock(value) { value.units } else { 0 })
}

pub spec fn worth(model: Model, dug: [Bool]) -> Int { worth_between(model, dug, 0, dug.size) }

pub spec fn Pit.is_sound(self, model: Model) -> Bool {
  is_safe(model, @dug) and @value.units == worth(model, @dug)
}

// Values a proposed pit, or returns none if it isn't safe.
pub fn Pit.checked(model: Model, dug: [Bool]) -> Pit? {
  claim (result is not none) == is_safe(model, dug)
  claim if result is some(pit) { pit.dug == dug and pit.is_sound(model) }

  if dug.size != model.blocks.size { return none }
  is_left = model.without_air(dug.map(is_dug => not is_dug))
  is_buried = shadow.cast(model, is_left)
  var cents = 0
  for block in 0..dug.size {
    if not dug[block] { continue }
    :rock(value) = model.blocks[block] else return none
    if is_buried[block] or reaches_outside(model, model.place_of(block)) { return none }
    cents += value.units
  }

  Pit { dug, value: Money.units(cents) }
}

// Nobody tunnels under a protected building, or under any other ground that's left standing.
pub proof fn nothing_is_undermined(model: Model, dug: [Bool], place: Place, level: Int) {
  require is_safe(model, dug), model.contains(place), dug[model.index_of(place)]
  require 0 <= level <= place.level
  claim is_open(model, dug, Place { ..place, level })
  claim model.blocks[model.index_of(Place { ..place, level })] is not :protected

  places_are_distinct(model, place)
  stack_is_in_cone(model, place, level)
}

pub proof fn digging_nothing_is_safe(model: Model) {
  claim any dug: [Bool] {
    is_safe(model, dug) and worth(model, dug) == 0 and not dug.has(true)
  }

  nothing = model.blocks.map(_ => false)
  prove is_safe(model, nothing) and worth(model, nothing) == 0
}

spec fn worth_on_level(model: Model, dug: [Bool], level: Int) -> Int {
  require dug.size == model.blocks.size, 0 <= level < model.shape.levels

  worth_between(model, dug, model.level_start(level), model.level_start(level + 1))
}

// No cent is lost or counted twice when a pit's value is divided among the levels.
pub proof fn levels_add_up(model: Model, dug: [Bool]) {
  require dug.size == model.blocks.size
  claim range_list(0, model.shape.levels).sum(level => worth_on_level(model, dug, level))
    == worth(model, dug)

  top_levels_add_up(model, dug, model.shape.levels)
}

proof fn top_levels_add_up(model: Model, dug: [Bool], levels: Int) {
  require dug.size == model.blocks.size, 0 <= levels <= model.shape.levels
  claim range_list(0, levels).sum(level => worth_on_level(model, dug, level))
    == worth_between(model, dug, 0, model.level_start(levels))
  decreases levels

  if levels > 0 {
    top_levels_add_up(model, dug, levels - 1)
    range_list_join(0, model.level_start(levels - 1), model.level_start(levels))
  }
}
