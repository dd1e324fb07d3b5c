import ./body { cell_length, fan_height }

// It's thirteen cells from the fan to the head, and to each wrist.
expect F64(longest_reach) == 13.0 * cell_length and F64(ground) == fan_height

test spot_near {
  Vector { x: 60.0, y: -340.0 }  => Spot { x: 60, y: -340 }
  Vector { y: -900.0 }           => Spot { x: 0, y: -364 }
  Vector { x: -100.0, y: 900.0 } => Spot { x: -100, y: 62 }
  Vector { x: 900.0, y: 900.0 }  => Spot { x: 358, y: 62 }
  Vector { x: 3640.0, y: 100.0 } => Spot { x: 363, y: 9 }
}

test "no spot is nearer than the one that's given, but for rounding" (x: i16, y: i16, other: Spot) {
  wanted = Vector { x: F64(x), y: F64(y) } / each(1.0, 50.0)
  expect point_of(spot_near(wanted)).distance_to(wanted) < point_of(other).distance_to(wanted) + 1.5
  expect spot_near(point_of(other)) == other
}
