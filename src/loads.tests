test "tonnage agrees with the formula worked by hand" {
  expect tonnage(450, 3, 24) == 24.44   // 239.625 kN
  expect tonnage(700, 2, 12) == 33.79   // 331.333 kN
  expect tonnage(450, 10, 80) == 81.45  // 798.75 kN
}

test "tonnage is at most a hundredth above the formula in floating point" (
  strength: TensileStrength,
  thickness: Thickness,
  opening: Length,
) {
  exact = 1.42 * F64(strength) * F64(thickness) * F64(thickness) / F64(opening) / 9.80665
  excess = F64(tonnage(strength, thickness, opening)) - exact
  expect -0.000001 < excess < 0.010001
}

test "the whole force goes by the length" {
  expect whole_force(24.44, 2500) == 61.1
  expect whole_force(0.01, 1) == 0.01
}

fn sides(offset: Offset) -> (Tonnes, Tonnes) {
  (side_force(:left, 100, offset, 2000), side_force(:right, 100, offset, 2000))
}

test "the nearer cylinder takes more" {
  expect sides(0) == (50, 50)
  expect sides(500) == (25, 75)
  expect sides(-1000) == (100, 0)
  expect sides(1200) == (-10, 110)
}

test "the largest inputs don't overflow" {
  force = whole_force(tonnage(10_000, 200, 1), 100_000)
  expect side_force(:right, force, 100_000, 1) > force
  expect side_force(:left, force, 100_000, 1) < 0
}
