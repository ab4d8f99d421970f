import ./angles { Angles, BlockSize }
import ./model { Shape }
import ./plain_rules { plain_cone, plain_outline }
import ./samples { all_round, medium_model, uniform_model }

fn places_in(strips: [Strip]) -> List<Place> {
  strips.flat_map(strip => List.filled_by(strip.last - strip.first + 1, passed => {
    Place { level: strip.level, row: strip.row, column: strip.first + passed }
  }))
}

// A wide model has room for deeper cones.
fn roomy_model(seed: u64) -> Model {
  model = medium_model(:angles, seed)
  shape = Shape { ..model.shape, columns: 17, rows: if model.shape.rows == 1 { 1 } else { 15 } }
  uniform_model(shape, model.slope, :rock(0))
}

test "a cone's floor has the lowest block of each stack, once" (seed: u64) {
  model = roomy_model(seed)
  for level, cone in by_level(model) {
    whole = Set.of(plain_cone(model, level))
    lowest = whole.keys().filter(place => not whole.has(Place { ..place, level: place.level + 1 }))
    floor = places_in(cone.floor)
    expect floor.size == lowest.size and Set.of(floor) == Set.of(lowest)
    expect floor.map(place => -place.level).is_sorted()
  }
}

test "a cone's steps are the required blocks that no other one leads to" (seed: u64) {
  model = roomy_model(seed)
  for tip, cone in by_level(model) {
    var needed = Set<Place>(), implied = Set<Place>()
    for level in reverse 0..tip {
      above = plain_cone(model, level)
      for (row, column) in plain_outline(model, tip, level) {
        if implied.has(Place { level, row, column }) { continue }
        needed.add(Place { level, row, column })
        implied.extend(above.map(place => Place {
          ..place,
          row: row + place.row,
          column: column + place.column,
        }))
      }
    }

    steps = places_in(cone.steps)
    expect steps.size == needed.size and Set.of(steps) == needed
  }
}

test "a level has a cone if any of its blocks keeps within the sides" (seed: u64) {
  model = medium_model(:angles, seed)
  deepest = List
    .filled_by(model.blocks.size, block => model.place_of(block))
    .last_where(place => not model.runs_past_side(place))
  expect by_level(model).size - 1 == deepest?.level
}

test "at 45 degrees, nine levels of cubes take just 25 steps" {
  angles = Angles {
    block: BlockSize { west_to_east: 10, north_to_south: 10, height: 10 },
    top: all_round(45),
  }

  model = uniform_model(Shape { columns: 19, rows: 19, levels: 10 }, :angles(angles), :rock(0))
  expect places_in(by_level(model)[9].steps).size == 25
}
