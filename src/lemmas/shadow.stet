// The facts about casters that shadow.stet's proofs use.
part of shadow

// Whether a place is one of those that are enough to shade a level.
spec fn is_caster(model: Model, is_standing: [Bool], level: Int, place: Place) -> Bool {
  require is_standing.size == model.blocks.size

  model.contains(place) and is_under(model, is_standing, place) and match model.slope {
    :pattern(_) => place.level == level - 1
    :angles(_) => place.level < level
      and (place.level == 0
        or not is_under(model, is_standing, Place { ..place, level: place.level - 1 }))
  }
}

spec fn requires_a_caster(model: Model, is_standing: [Bool], tip: Place) -> Bool {
  require is_standing.size == model.blocks.size

  any caster: Place {
    is_caster(model, is_standing, tip.level, caster) and model.requires(tip, caster)
  }
}

proof fn shade_has_a_caster(model: Model, is_standing: [Bool], tip: Place, middle: Place) {
  require is_standing.size == model.blocks.size, model.contains(middle)
  require model.requires(tip, middle), is_under(model, is_standing, middle)
  claim requires_a_caster(model, is_standing, tip)
  decreases middle.level

  if not is_caster(model, is_standing, tip.level, middle) {
    outlines_grow(
      model,
      tip.level,
      middle.level,
      middle.row - tip.row,
      middle.column - tip.column,
      tip.level,
      middle.level - 1,
    )
    shade_has_a_caster(model, is_standing, tip, Place { ..middle, level: middle.level - 1 })
  }
}

proof fn cone_has_a_caster(model: Model, is_standing: [Bool], tip: Place, upper: Place) {
  require is_standing.size == model.blocks.size, model.contains(tip), model.contains(upper)
  require is_in_cone(model, tip, upper), upper != tip, is_standing[model.index_of(upper)]
  claim requires_a_caster(model, is_standing, tip)

  prove every middle: Place {
    if model.requires(tip, middle) and is_in_cone(model, middle, upper) {
      requires_a_caster(model, is_standing, tip)
    }
  } by {
    pulling_in_keeps_a_cone(model, middle, upper)
    pulling_in_keeps_a_requirement(model, tip, middle)
    shade_has_a_caster(model, is_standing, tip, pulled_in(model, middle))
  }
}

proof fn casters_are_enough(model: Model, is_standing: [Bool], tip: Place) {
  require is_standing.size == model.blocks.size, model.contains(tip)
  claim is_under(model, is_standing, tip)
    == (is_standing[model.index_of(tip)] or requires_a_caster(model, is_standing, tip))

  prove every upper: Place {
    if is_in_cone(model, tip, upper)
        and upper != tip
        and model.contains(upper)
        and is_standing[model.index_of(upper)] {
      requires_a_caster(model, is_standing, tip)
    }
  } by {
    cone_has_a_caster(model, is_standing, tip, upper)
  }
}

proof fn shade_runs_down_a_stack(model: Model, is_standing: [Bool], tip: Place, level: Int) {
  require is_standing.size == model.blocks.size, 0 <= level <= tip.level
  require is_under(model, is_standing, Place { ..tip, level })
  claim is_under(model, is_standing, tip)
  decreases tip.level

  if level < tip.level {
    above = Place { ..tip, level: tip.level - 1 }
    shade_runs_down_a_stack(model, is_standing, above, level)
  }
}

// Whether these are the answers for the first blocks of the model.
spec fn is_shadow(model: Model, is_standing: [Bool], is_shaded: [Bool]) -> Bool {
  is_standing.size == model.blocks.size
    and is_shaded.size <= model.blocks.size
    and every block, shaded in is_shaded {
      shaded == is_under(model, is_standing, model.place_of(block))
    }
}

proof fn surface_has_no_cover(model: Model, is_standing: [Bool]) {
  require is_standing.size == model.blocks.size
  claim is_shadow(model, is_standing, is_standing[..model.level_start(1)])
}

proof fn shaded_level_shades_the_rest(
  model: Model,
  is_standing: [Bool],
  is_shaded: [Bool],
  level: Int,
) {
  require is_shadow(model, is_standing, is_shaded),
    0 < level < model.shape.levels,
    is_shaded.size == model.level_start(level)
  require every block in model.level_start(level - 1)..is_shaded.size { is_shaded[block] }
  claim every block in is_shaded.size..model.blocks.size {
    is_under(model, is_standing, model.place_of(block))
  } by {
    above = Place { ..model.place_of(block), level: level - 1 }
    places_are_distinct(model, above)
    shade_runs_down_a_stack(model, is_standing, model.place_of(block), level - 1)
  }
}

// Whether these are just the blocks that are casters for a level.
spec fn are_casters(model: Model, is_standing: [Bool], level: Int, casters: [Size]) -> Bool {
  is_standing.size == model.blocks.size
    and (every block in casters { block < model.blocks.size })
    and every block in 0..model.blocks.size {
      casters.has(block) == is_caster(model, is_standing, level, model.place_of(block))
    }
}

// How to tell a caster from the answers so far, and the casters for the level before.
proof fn casters_change(
  model: Model,
  is_standing: [Bool],
  is_shaded: [Bool],
  level: Int,
  block: Size,
) {
  require is_shadow(model, is_standing, is_shaded),
    0 < level < model.shape.levels,
    is_shaded.size == model.level_start(level)
  require block < model.blocks.size

  spec level_size = model.shape.rows * model.shape.columns
  spec has_angles = model.slope is :angles(_)
  claim is_caster(model, is_standing, level, model.place_of(block))
    == ((has_angles and is_caster(model, is_standing, level - 1, model.place_of(block)))
      or (is_shaded.size - level_size <= block < is_shaded.size
        and is_shaded[block]
        and not (has_angles and block >= level_size and is_shaded[block - level_size])))

  place = model.place_of(block)
  levels_are_runs(model, block, level - 1)
  if place.level > 0 {
    above = Place { ..place, level: place.level - 1 }
    places_are_distinct(model, above)
  }
}

proof fn shade_of_block(model: Model, is_standing: [Bool], level: Int, casters: [Size], spot: Int) {
  require are_casters(model, is_standing, level, casters),
    0 <= level < model.shape.levels,
    0 <= spot < model.shape.rows * model.shape.columns

  spec block = model.level_start(level) + spot
  claim block < model.blocks.size
    and is_under(model, is_standing, model.place_of(block))
      == (is_standing[block] or any caster in casters {
        model.requires(place_at(model, level, spot), model.place_of(caster))
      })

  tip = place_at(model, level, spot)
  places_are_distinct(model, tip)
  prove model.index_of(tip) == block
  casters_are_enough(model, is_standing, tip)
  prove every caster: Place {
    if is_caster(model, is_standing, level, caster) {
      casters.has(model.index_of(caster)) and model.place_of(model.index_of(caster)) == caster
    }
  }
}
