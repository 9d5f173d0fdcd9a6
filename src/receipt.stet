// A warehouse receipt.
import server/store
import ./grain { Amount, Grade, Grain, Weight }

pub type Receipt {
  pub readonly grain: Grain,
  pub readonly grade: Grade,
  pub readonly holder: Text,
  pub readonly kg: Weight,  // what's still owed
  pub readonly version: Int,
  pub readonly parent: Int?,
}

pub Receipt is store.Row

pub fn Receipt.new(grain: Grain, grade: Grade, holder: Str, kg: Amount) -> Receipt {
  Receipt { grain, grade, holder, kg, version: 1, parent: none }
}
