test "tonnage agrees with the formula worked by hand" {
  expect tonnage(450, 3, 24) == 24.44   // 239.625 kN
  expect tonnage(700, 2, 12) == 33.79   // 331.333 kN
  expect tonnage(450, 10, 80) == 81.45  // 798.75 kN
}

test "tonnage is at most a hundredth above the formula in floating point" (
  strength: TensileStrength,
  thickness: Thickness,
  opening: Length,
) {
  exact = 1.42 * F64(strength) * F64(thickness) * F64(thickness) / F64(opening) / 9.80665
  excess = F64(tonnage(strength, thickness, opening)) - exact
  expect -0.000001 < excess < 0.010001
}

test "the factor comes before the rounding" {
  expect tonnage(450, 1.5, 12) == 12.22
  expect tonnage(450, 1.5, 12, factor: 4) == 48.87  // 479.25 kN
  expect tonnage(450, 2, 12, factor: 8) == 173.76   // 1,704 kN
}

test "a hem's tonnage agrees with the formula worked by hand" {
  expect hem_tonnage(450, 1, 0.9) == 41.3     // 405 kN
  expect hem_tonnage(700, 1.5, 0.9) == 96.37  // 945 kN
}

test "with any factor, tonnage is at most a hundredth above the formula in floating point" (
  strength: TensileStrength,
  thickness: Thickness,
  opening: Length,
  factor: Factor,
  hem_factor: HemFactor,
) {
  air = 1.42 * F64(strength) * F64(thickness) * F64(thickness) / F64(opening) / 9.80665
  excess = F64(tonnage(strength, thickness, opening, factor)) - F64(factor) * air
  expect -0.000001 < excess < 0.010001

  hem = F64(hem_factor) * F64(strength) * F64(thickness) / 9.80665
  expect -0.000001 < F64(hem_tonnage(strength, thickness, hem_factor)) - hem < 0.010001
}

test "the whole force goes by the length" {
  expect whole_force(24.44, 2500) == 61.1
  expect whole_force(0.01, 1) == 0.01
}

fn sides(offset: Offset) -> (Tonnes, Tonnes) {
  (side_force(:left, 100, offset, 2000), side_force(:right, 100, offset, 2000))
}

test "the nearer cylinder takes more" {
  expect sides(0) == (50, 50)
  expect sides(500) == (25, 75)
  expect sides(-1000) == (100, 0)
  expect sides(1200) == (-10, 110)
}

test "the largest inputs don't overflow" {
  per_metre = each(tonnage(10_000, 200, 1, each(1, 20)), hem_tonnage(10_000, 200, 5))
  force = whole_force(per_metre, 100_000)
  expect side_force(:right, force, 100_000, 1) > force
  expect side_force(:left, force, 100_000, 1) < 0
}
