// The steps of widening.stet's proof.
part of widening

// Where a place of the narrow model is in the wide one.
spec fn Widening.moved(self, place: Place) -> Place {
  require @narrow.contains(place)

  Place { ..place, row: place.row + @rows_before, column: place.column + @columns_before }
}

// The wide model's index for a block of the narrow one.
spec fn Widening.twin(self, block: Int) -> Int {
  require @fits(), 0 <= block < @narrow.blocks.size
  claim 0 <= result < @wide.blocks.size

  @wide.index_of(@moved(@narrow.place_of(block)))
}

// What's left of a wide pit once every block whose cone leaves the narrow model is filled in.
spec fn Widening.kept(self, dug: [Bool]) -> [Bool] {
  require @fits(), dug.size == @wide.blocks.size
  claim result.size == @narrow.blocks.size

  range_list(0, @narrow.blocks.size)
    .map(block => dug[@twin(block)] and not needs_outside_ground(@narrow, @narrow.place_of(block)))
}

proof fn twin_is_the_same(widening: Widening, place: Place) {
  require widening.adds_no_ore(), widening.narrow.contains(place)

  spec block = widening.narrow.index_of(place)
  claim widening.narrow.place_of(block) == place
  claim widening.wide.place_of(widening.twin(block)) == widening.moved(place)
  claim widening.wide.blocks[widening.twin(block)] == widening.narrow.blocks[block]

  places_are_distinct(widening.narrow, place)
}

// A cross-section that's given more rows requires more than it did, and any other model the same.
proof fn cone_is_moved(widening: Widening, tip: Place, upper: Place) {
  require widening.fits(), widening.narrow.contains(tip), widening.narrow.contains(upper)
  require is_in_cone(widening.narrow, tip, upper)
  claim is_in_cone(widening.wide, widening.moved(tip), widening.moved(upper))
  decreases tip.level

  spec model = widening.narrow
  prove every middle: Place {
    if model.requires(tip, middle) and is_in_cone(model, middle, upper) {
      is_in_cone(widening.wide, widening.moved(tip), widening.moved(upper))
    }
  } by {
    pulling_in_keeps_a_requirement(model, tip, middle)
    pulling_in_keeps_a_cone(model, middle, upper)
    cone_is_moved(widening, pulled_in(model, middle), upper)
  }
}

proof fn narrow_cone_is_open(widening: Widening, dug: [Bool], tip: Place, upper: Place) {
  require widening.fits(), is_safe(widening.wide, dug)
  require widening.narrow.contains(tip),
    widening.narrow.contains(upper),
    is_in_cone(widening.narrow, tip, upper)
  require dug[widening.wide.index_of(widening.moved(tip))]
  claim is_open(widening.wide, dug, widening.moved(upper))

  places_are_distinct(widening.wide, widening.moved(tip))
  cone_is_moved(widening, tip, upper)
}

proof fn cones_nest(model: Model, tip: Place, middle: Place, upper: Place) {
  require is_in_cone(model, tip, middle), is_in_cone(model, middle, upper)
  claim is_in_cone(model, tip, upper)
  decreases tip.level

  prove every next: Place {
    if model.requires(tip, next) and is_in_cone(model, next, middle) {
      is_in_cone(model, tip, upper)
    }
  } by {
    cones_nest(model, next, middle, upper)
  }
}

proof fn kept_cover_is_kept(widening: Widening, dug: [Bool], block: Int, upper: Place) {
  require widening.adds_no_ore(),
    is_safe(widening.wide, dug),
    0 <= block < widening.narrow.blocks.size
  require widening.kept(dug)[block],
    is_in_cone(widening.narrow, widening.narrow.place_of(block), upper)
  claim is_open(widening.narrow, widening.kept(dug), upper)

  model = widening.narrow
  tip = model.place_of(block)
  prove every higher: Place {
    if is_in_cone(model, upper, higher) { is_in_cone(model, tip, higher) }
  } by {
    cones_nest(model, tip, upper, higher)
  }

  twin_is_the_same(widening, upper)
  narrow_cone_is_open(widening, dug, tip, upper)
}

proof fn kept_pit_is_safe(widening: Widening, dug: [Bool]) {
  require widening.adds_no_ore(), is_safe(widening.wide, dug)
  claim is_safe(widening.narrow, widening.kept(dug))

  model = widening.narrow
  kept = widening.kept(dug)
  prove every block in 0..kept.size {
    if kept[block] {
      model.blocks[block] is :rock(_) and is_uncovered(model, kept, block)
    }
  } by {
    twin_is_the_same(widening, model.place_of(block))
    prove every upper: Place {
      if is_in_cone(model, model.place_of(block), upper) { is_open(model, kept, upper) }
    } by {
      kept_cover_is_kept(widening, dug, block, upper)
    }
  }
}

spec fn dug_cents(model: Model, dug: [Bool], block: Int) -> Int {
  require dug.size == model.blocks.size, 0 <= block < dug.size

  if dug[block] and model.blocks[block] is :rock(value) { value.units } else { 0 }
}

// What a wide pit's blocks before `end` are worth, leaving out the new ground.
spec fn Widening.twin_cents(self, dug: [Bool], end: Int, block: Int) -> Int {
  require @fits(), dug.size == @wide.blocks.size, 0 <= block < @narrow.blocks.size

  if @twin(block) < end { dug_cents(@wide, dug, @twin(block)) } else { 0 }
}

proof fn new_ground_adds_nothing(widening: Widening, dug: [Bool], end: Int) {
  require widening.adds_no_ore(), dug.size == widening.wide.blocks.size, 0 <= end <= dug.size

  spec blocks = range_list(0, widening.narrow.blocks.size)
  claim worth_between(widening.wide, dug, 0, end)
    <= blocks.sum(block => widening.twin_cents(dug, end, block))

  decreases end

  if end > 0 {
    last = end - 1
    new_ground_adds_nothing(widening, dug, last)
    former = widening.former(widening.wide.place_of(last))
    prove every block in 0..blocks.size {
      (widening.twin(block) == last)
        == (widening.narrow.contains(former) and block == widening.narrow.index_of(former))
    } by {
      twin_is_the_same(widening, widening.narrow.place_of(block))
    }

    if widening.narrow.contains(former) {
      sum_differs_at(
        blocks,
        widening.narrow.index_of(former),
        block => widening.twin_cents(dug, last, block),
        block => widening.twin_cents(dug, end, block),
      )
    }
  }
}

proof fn lost_ore_is_unreached(widening: Widening, dug: [Bool], block: Int) {
  require widening.adds_no_ore(),
    is_safe(widening.wide, dug),
    0 <= block < widening.narrow.blocks.size
  claim widening.twin_cents(dug, dug.size, block)
    <= dug_cents(widening.narrow, widening.kept(dug), block)
      + unreached_cents(widening.narrow, block)

  model = widening.narrow
  tip = model.place_of(block)
  if dug[widening.twin(block)] {
    prove every upper: Place {
      if is_in_cone(model, tip, upper) and model.contains(upper) {
        model.blocks[model.index_of(upper)] is not :protected
      }
    } by {
      twin_is_the_same(widening, upper)
      narrow_cone_is_open(widening, dug, tip, upper)
    }
  }
}

proof fn little_is_lost(widening: Widening, dug: [Bool]) {
  require widening.adds_no_ore(), is_safe(widening.wide, dug)

  spec model = widening.narrow
  spec blocks = range_list(0, model.blocks.size)
  claim worth(widening.wide, dug)
    <= worth(model, widening.kept(dug)) + blocks.sum(block => unreached_cents(model, block))

  new_ground_adds_nothing(widening, dug, dug.size)
  prove every block in 0..blocks.size {
    widening.twin_cents(dug, dug.size, block)
      <= dug_cents(model, widening.kept(dug), block) + unreached_cents(model, block)
  } by {
    lost_ore_is_unreached(widening, dug, block)
  }
}
