// The books for one grain: what's stored, and what's owed on receipts.
import server/store
import ./grain { GradeList, Weight }

pub type Ledger {
  pub readonly stock: GradeList = [0; 5],
  pub readonly outstanding: GradeList = [0; 5],
  pub readonly received_kg: Weight = 0,
  pub readonly shipped_kg: Weight = 0,
}

pub Ledger is store.Row

pub fn Ledger.new() -> Ledger { Ledger {} }
