// Whether the stock covers the receipts (R5).
import ./grain { GradeList }

pub fn is_covered(stock: GradeList, outstanding: GradeList) -> Bool {
  claim result == covers(stock, outstanding)

  var spare = 0
  for at in 0..5 {
    spare += stock[at] - outstanding[at]
    if spare < 0 { return false }
  }

  true
}

// R5 in the spec's own words.
pub spec fn covers(stock: [Int], outstanding: [Int]) -> Bool {
  stock.size == 5
    and outstanding.size == 5
    and every grade in 1..=5 { outstanding[..grade].sum() <= stock[..grade].sum() }
}
