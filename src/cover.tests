expect is_covered([0; 5], [0; 5])

test "a better grade covers a worse one, and not the other way round" {
  expect is_covered([10, 0, 0, 0, 0], [0, 0, 0, 0, 10])
  expect not is_covered([0, 99, 99, 99, 99], [1, 0, 0, 0, 0])
}

test "the same grain can't cover two grades" {
  expect is_covered([10, 0, 0, 0, 0], [0, 5, 0, 0, 5])
  expect not is_covered([10, 0, 0, 0, 0], [0, 5, 0, 0, 6])
}
