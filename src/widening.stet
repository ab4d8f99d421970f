// Shows that the warning's amount is the most that a wider model could gain. None of this is run.
//
// Take the wide model's pit, and fill in every block whose cone leaves the narrow model. What's
// left is a safe pit in the narrow model. The ore that was filled in had been dug, so none of its
// cone is protected, and it counts toward the warning.
part lemmas/widening

import ./comparison { Comparison }
import ./model {
  Model, Place, is_in_cone, needs_outside_ground, places_are_distinct, pulled_in,
  pulling_in_keeps_a_cone, pulling_in_keeps_a_requirement,
}
import ./pit { is_open, is_safe, is_uncovered, worth, worth_between }
import ./unreached_ore { UnreachedOre, needs_protected_ground, unreached_cents }

// A model, and a wider one that has `rows_before` more rows before its first, and `columns_before`
// more columns. It may have more after the last ones too.
pub data Widening { narrow: Model, wide: Model, rows_before: Size, columns_before: Size }

spec fn Widening.fits(self) -> Bool {
  @wide.slope == @narrow.slope
    and @wide.shape.levels == @narrow.shape.levels
    and @wide.shape.rows >= @rows_before + @narrow.shape.rows
    and @wide.shape.columns >= @columns_before + @narrow.shape.columns
}

// Where a place of the wide model is, counting from the narrow one's corner.
spec fn Widening.former(self, place: Place) -> Place {
  require @wide.contains(place)

  Place { ..place, row: place.row - @rows_before, column: place.column - @columns_before }
}

// The old ground is as it was, and none of the new ground is ore.
pub spec fn Widening.adds_no_ore(self) -> Bool {
  @fits() and every index, block in @wide.blocks {
    former = @former(@wide.place_of(index))
    if @narrow.contains(former) {
      block == @narrow.blocks[@narrow.index_of(former)]
    } else {
      block.cents() <= 0
    }
  }
}

// **Widening with waste or air raises the new pit's value by no more than the warning's amount.**
pub proof fn gain_is_bounded(
  widening: Widening,
  before: Comparison,
  after: Comparison,
  ore: UnreachedOre,
) {
  require widening.adds_no_ore(), before.model == widening.narrow, after.model == widening.wide
  require ore.describes(before.model, before.model.blocks.size)
  claim after.new_pit.value.units <= before.new_pit.value.units + ore.value.units
  claim if ore.blocks == 0 { after.new_pit.value <= before.new_pit.value }

  kept_pit_is_safe(widening, after.new_pit.dug)
  little_is_lost(widening, after.new_pit.dug)
}
