import ./grain { Grain }

expect credited_kg(20_000, 200, Grain.corn.base_moisture) == 18_934
expect credited_kg(200_000, 400, Grain.soybeans.base_moisture) == 137_931
expect credited_kg(1, 156, Grain.corn.base_moisture) == 0

// The division is exact here, so nothing may be lost to rounding.
expect credited_kg(845, 200, Grain.corn.base_moisture) == 800

test "shrink begins just above each grain's base" {
  for (grain, base) in [(Grain.corn, 155), (:wheat, 135), (:soybeans, 130)] {
    expect credited_kg(500, base, grain.base_moisture) == 500
    expect credited_kg(500, base + 1, grain.base_moisture) == 499
  }
}
