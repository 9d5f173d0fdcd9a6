// Whether the stock covers the receipts (R5), and the changes to stock that keep it so.
import json { Json }
import ./grain { Amount, Grade, GradeList, Weight }
import ./refusal { Verdict }

pub fn is_covered(stock: GradeList, outstanding: GradeList) -> Bool {
  claim result == covers(stock, outstanding)

  var spare = 0
  for at in 0..5 {
    spare += stock[at] - outstanding[at]
    if spare < 0 { return false }
  }

  true
}

// R5 in the spec's own words.
pub spec fn covers(stock: [Int], outstanding: [Int]) -> Bool {
  stock.size == 5
    and outstanding.size == 5
    and every grade in 1..=5 { outstanding[..grade].sum() <= stock[..grade].sum() }
}

// With no `from_grade` the grain comes from outside, and with no `to_grade` it leaves (R6).
pub data Adjustment { from_grade: Grade?, to_grade: Grade?, kg: Amount }
  where from_grade != to_grade

pub Adjustment is Json { writes_null = true }

// Returns whether an adjustment is allowed (R7), and the stock that it leaves.
pub fn adjust(
  stock: GradeList,
  outstanding: GradeList,
  change: Adjustment,
) -> (Verdict, GradeList) {
  // This leaves room to add to a Weight. The limit on tickets keeps real stock 360 times lower.
  require stock.all(kg => kg <= 1 << 55)

  // P2, and which refusal comes first.
  claim if change.from_grade is some(grade) and stock[grade - 1] < change.kg {
    result.0 == :refused(:insufficient)
  } else if covers(adjusted(stock, change), outstanding) {
    result.0 == :allowed
  } else {
    result.0 == :refused(:uncovered)
  }

  claim result.1[..] == if result.0 is :allowed { adjusted(stock, change) } else { stock[..] }
  claim never panics

  var after = stock
  if change.from_grade is some(grade) {
    if after[grade - 1] < change.kg { return (:refused(:insufficient), stock) }
    after[grade - 1] -= change.kg
  }

  if change.to_grade is some(grade) { after[grade - 1] += change.kg }
  if is_covered(after, outstanding) { (:allowed, after) } else { (:refused(:uncovered), stock) }
}

// The stock of R6.
spec fn adjusted(stock: GradeList, change: Adjustment) -> [Int] {
  [
    stock[0] + gain(change, 1),
    stock[1] + gain(change, 2),
    stock[2] + gain(change, 3),
    stock[3] + gain(change, 4),
    stock[4] + gain(change, 5),
  ]
}

spec fn gain(change: Adjustment, grade: Grade) -> Int {
  if change.to_grade == grade {
    change.kg
  } else if change.from_grade == grade {
    -change.kg
  } else {
    0
  }
}

// Returns how much of each grade a withdrawal takes (R15).
pub fn draw(stock: GradeList, outstanding: GradeList, grade: Grade, kg: Weight) -> GradeList {
  require is_covered(stock, outstanding), kg <= outstanding[grade - 1]

  // P3.
  claim result.sum() == kg
  claim every at in 0..5 { result[at] <= stock[at] }
  claim every worse in grade..5 { result[worse] == 0 }
  claim covers(
    range_list(0, 5).map(at => stock[at] - result[at]),
    range_list(0, 5).map(at => outstanding[at] - if at == grade - 1 { kg } else { 0 }),
  )

  // A better grade is only touched once those between it and the receipt's own are used up.
  claim every better in 0..grade {
    every at in better + 1..grade {
      if result[better] > 0 { result[at] == stock[at] }
    }
  }

  claim never panics

  var drawn: GradeList = [0; 5], left = kg
  for at in reverse 0..grade {
    drawn[at] = min(left, stock[at])
    left -= drawn[at]
  }

  drawn
}
