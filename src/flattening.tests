import random
import ./angles { Angle, Walls }
import ./best_pit
import ./model_file
import ./samples { marginal_model, medium_model, model_of, with_air }

fn flattened(walls: Walls, edit rng: random.Rng) -> Walls {
  var flat = walls
  edit angle = match rng.below(4) {
    0 => flat.north
    1 => flat.east
    2 => flat.south
    else => flat.west
  }

  angle = Angle.units(max(angle.units - 1 - rng.below(200), 100))
  flat
}

test "flattening one wall of one zone never raises the new pit's value" (seed: u64) {
  marginal = marginal_model(:angles, seed)
  steep = each(medium_model(:angles, seed), marginal, with_air(marginal, seed))
  :angles(given) = steep.slope else panic("the model has angles")
  var rng = random.new(seed), changed = copy given
  zone = rng.below(changed.deeper.size + 1)
  edit walls = if zone == 0 { changed.top } else { changed.deeper[zone - 1].walls }
  walls = flattened(walls, edit rng)

  flat = model_of(steep.shape, :angles(changed), steep.blocks)
  expect best_pit.find(flat).value <= best_pit.find(steep).value
}

test "a tenth of a degree can cost a pit two more blocks" {
  ground = "-1 -1 -1\n0 5 0"
  expect best_pit.find(model_file.parse("size 3 1 2\nblock 9 9 9\nslope 45.1\n{ground}")).value == 4
  expect best_pit.find(model_file.parse("size 3 1 2\nblock 9 9 9\nslope 45\n{ground}")).value == 2
}
