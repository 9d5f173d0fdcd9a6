expect is_covered([0; 5], [0; 5])

test "a better grade covers a worse one, and not the other way round" {
  expect is_covered([10, 0, 0, 0, 0], [0, 0, 0, 0, 10])
  expect not is_covered([0, 99, 99, 99, 99], [1, 0, 0, 0, 0])
}

test "the same grain can't cover two grades" {
  expect is_covered([10, 0, 0, 0, 0], [0, 5, 0, 0, 5])
  expect not is_covered([10, 0, 0, 0, 0], [0, 5, 0, 0, 6])
}

test "stock may be sold or marked down until it just covers the receipts" {
  (stock, owed) = ([Size(10), 20, 0, 0, 0], [Size(0), 25, 0, 0, 0])
  expect adjust(stock, owed, Adjustment { from_grade: 2, to_grade: 3, kg: 5 })
    == (:allowed, [10, 15, 5, 0, 0])
  expect adjust(stock, owed, Adjustment { from_grade: 1, to_grade: none, kg: 5 })
    == (:allowed, [5, 20, 0, 0, 0])
  expect adjust(stock, owed, Adjustment { from_grade: 1, to_grade: each(none, some(3)), kg: 6 })
    == (:refused(:uncovered), stock)
}

test "an adjustment adds exactly to the largest stock that the limits allow" {
  incoming = Adjustment { from_grade: none, to_grade: 1, kg: 100_000_000 }
  expect adjust([99_999_900_000_001, 0, 0, 0, 0], [0; 5], incoming).1[0] == 100_000_000_000_001
}

test "a withdrawal takes its own grade, then each better one in turn, and never a worse one" {
  (stock, owed) = ([Size(10), 10, 0, 10, 10], [Size(0), 0, 0, 30, 0])
  expect draw(stock, owed, 4, 10) == [0, 0, 0, 10, 0]
  expect draw(stock, owed, 4, 11) == [0, 1, 0, 10, 0]
  expect draw(stock, owed, 4, 30) == [10, 10, 0, 10, 0]
}
