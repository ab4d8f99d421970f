// The facts about reaches and ellipses that other modules' proofs use.
part of angles

pub proof fn reaches_add_up(angles: Angles, top: Int, middle: Int, tip: Int) {
  require top <= middle <= tip
  claim every direction: Direction {
    angles.reach(direction, top, tip)
      == angles.reach(direction, top, middle) + angles.reach(direction, middle, tip)
  }
}

pub proof fn ellipse_is_in_its_box(x: Int, y: Int, a: Int, b: Int) {
  require x >= 0, y >= 0, a > 0, b > 0
  claim if is_in_ellipse(x, y, a, b) { x <= a and y <= b }
  claim if (x == 0 and y <= b) or (y == 0 and x <= a) { is_in_ellipse(x, y, a, b) }
}

pub proof fn ellipse_has_nearer_points(x: Int, y: Int, a: Int, b: Int, near_x: Int, near_y: Int) {
  require 0 <= near_x <= x, 0 <= near_y <= y, a > 0, b > 0, is_in_ellipse(x, y, a, b)
  claim is_in_ellipse(near_x, near_y, a, b)
}

proof fn squares_keep_order(low: Int, high: Int) {
  require 0 <= low <= high
  claim low * low <= high * high
}

proof fn longer_ellipse_has_the_point(x: Int, y: Int, a: Int, b: Int, long_a: Int) {
  require x >= 0, y >= 0, 0 < a <= long_a, b > 0, is_in_ellipse(x, y, a, b)
  claim is_in_ellipse(x, y, long_a, b)

  squares_keep_order(a, long_a)
}

pub proof fn larger_ellipse_has_the_point(
  x: Int,
  y: Int,
  a: Int,
  b: Int,
  long_a: Int,
  long_b: Int,
) {
  require x >= 0, y >= 0, 0 < a <= long_a, 0 < b <= long_b, is_in_ellipse(x, y, a, b)
  claim is_in_ellipse(x, y, long_a, long_b)

  longer_ellipse_has_the_point(x, y, a, b, long_a)
}

pub proof fn one_more_setback(angles: Angles, level: Size) {
  claim every direction: Direction {
    angles.reach(direction, 0, level + 1)
      == angles.reach(direction, 0, level)
        + setback(angles.block.height, angles.on_level(level).toward(direction))
  }
}

pub proof fn flatter_is_set_back_farther(height: Length, steep: Angle, flat: Angle) {
  require flat <= steep
  claim setback(height, steep) <= setback(height, flat)
}
