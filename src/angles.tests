import ./samples { all_round }

test "a setback is rounded to the nearest millimetre" {
  expect setback(10, 45) == 10_000
  expect setback(10, 60) == 5_774   // It's 5,773.503.
  expect setback(15, 35) == 21_422  // It's 21,422.220.
  expect setback(1, 85) == 87 and setback(100, 10) == 567_128
}

// An angle's cotangent in units of 2^-80, from the series for sine and cosine, with no floats.
fn fine_cotangent(angle: Angle) -> i128 {
  pi = big.Integer.parse_decimal("31415926535897932384626433832795028841971") else panic("digits")
  one = big.Integer.from_int(10).pow(40)
  var term = one, sums = List.filled(4, big.Integer.from_int(0))
  for power in 0..44 {
    sums[power % 4] = sums[power % 4].add(term)
    term = term.mul(pi)
        .mul_int(angle.units)
        .div_rounded(one.mul_int(1800 * (power + 1)), :half_even)
      else panic("the divisor isn't 0")
  }

  (cosine, sine) = (sums[0].sub(sums[2]), sums[1].sub(sums[3]))
  cosine.shl(80).div_rounded(sine, :half_even)?.to_i128() else panic("a cotangent is less than 6")
}

test "every height and angle gives the setback that 24 digits do" {
  set_time_limit(120s)
  for tenths in 100..=850 {
    angle: Angle = Angle.units(tenths)
    cotangent = fine_cotangent(angle)
    var mistakes = 0
    for millimetres in 1_000..=100_000 {
      expected = (cotangent * millimetres + (i128(1) << 79)) >> 80
      if setback(Length.units(millimetres), angle) != expected { mistakes += 1 }
    }

    expect mistakes == 0
  }
}

test "a zone holds from its level until the next one starts" {
  angles = Angles {
    block: BlockSize { west_to_east: 10, north_to_south: 10, height: 10 },
    top: all_round(30),
    deeper: [
      Zone { first_level: 2, walls: all_round(40) },
      Zone { first_level: 3, walls: all_round(50) },
    ],
  }

  expect List.filled_by(5, level => angles.on_level(level).east.units) == [300, 300, 400, 500, 500]
}

test "a point exactly on an ellipse is in it, however large the ellipse" {
  scale = each(1, 1_000, 200_000_000, 1_000_000_000, 100_000_000_000_000_000)
  (a, b) = (10 * scale, 15 * scale)
  expect fits_ellipse(6 * scale, 12 * scale, a, b)
  expect not fits_ellipse(6 * scale + 1, 12 * scale, a, b)
  expect not fits_ellipse(6 * scale, 12 * scale + 1, a, b)
  expect fits_ellipse(a, 0, a, b) and fits_ellipse(0, b, a, b)
  expect not fits_ellipse(a, 1, a, b) and not fits_ellipse(0, b + 1, a, b)
}
