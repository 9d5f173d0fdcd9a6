// The books for one grain: what's stored, and what's owed on receipts.
import server/store
import ./cover { Adjustment, adjust, draw, is_covered }
import ./grain { Amount, Grade, GradeList, Weight }

pub type Ledger {
  pub readonly stock: GradeList = [0; 5],
  pub readonly outstanding: GradeList = [0; 5],
  pub readonly received_kg: Weight = 0,
  pub readonly shipped_kg: Weight = 0,
}
  // P5, for every ledger that any code can make.
  claim is_covered(@stock, @outstanding)
  claim @stock.sum() == @received_kg - @shipped_kg

pub Ledger is store.Row

pub fn Ledger.new() -> Ledger { Ledger {} }

// Stores a load, which is then owed on its receipt (R2).
pub fn Ledger.receive(edit self, grade: Grade, kg: Amount) {
  @stock[grade - 1] += kg
  @outstanding[grade - 1] += kg
  @received_kg += kg
}

// Takes a load off the books, as if it had never been received (R24).
pub fn Ledger.void(edit self, grade: Grade, kg: Amount) {
  require kg <= @stock[grade - 1], kg <= @outstanding[grade - 1]

  @stock[grade - 1] -= kg
  @outstanding[grade - 1] -= kg
  @received_kg -= kg
}

// Fails with the refusal, if the adjustment isn't allowed (R6, R7).
pub fn Ledger.adjust(edit self, change: Adjustment) {
  (verdict, stock) = adjust(@stock, @outstanding, change)
  if verdict is :refused(refusal) { fail refusal }
  @stock = stock
  if change.from_grade is none { @received_kg += change.kg }
  if change.to_grade is none { @shipped_kg += change.kg }
}

// Ships grain that's owed on a receipt of this grade, and returns what was drawn (R15).
pub fn Ledger.withdraw(edit self, grade: Grade, kg: Amount) -> GradeList {
  require kg <= @outstanding[grade - 1]
  claim result == draw(old @stock, old @outstanding, grade, kg)
  claim every at in 0..5 { @stock[at] == (old @stock)[at] - result[at] }
  claim every at in 0..5 {
    @outstanding[at] == (old @outstanding)[at] - if at == grade - 1 { kg } else { 0 }
  }

  claim @stock.sum() == (old @stock).sum() - kg
    and @outstanding.sum() == (old @outstanding).sum() - kg
  claim @shipped_kg == old @shipped_kg + kg and @received_kg == old @received_kg

  drawn = draw(@stock, @outstanding, grade, kg)
  for at in 0..5 { @stock[at] -= drawn[at] }
  @outstanding[grade - 1] -= kg
  @shipped_kg += kg
  drawn
}
