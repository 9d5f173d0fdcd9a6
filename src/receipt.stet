// A warehouse receipt.
import server/store
import ./grain { Amount, Grade, Grain, Weight }

pub data Pledge { lender: Text, kg: Amount }

pub type Receipt {
  pub readonly grain: Grain,
  pub readonly grade: Grade,
  pub readonly holder: Text,
  pub readonly kg: Weight,  // what's still owed
  pub readonly pledge: Pledge?,
  pub readonly version: Int,
  pub readonly parent: Int?,
}

pub Receipt is store.Row

pub fn Receipt.new(grain: Grain, grade: Grade, holder: Str, kg: Amount) -> Receipt {
  Receipt { grain, grade, holder, kg, pledge: none, version: 1, parent: none }
}

pub fn Receipt.is_open(self) -> Bool { @kg > 0 }

pub fn Receipt.pledged_kg(self) -> Weight { @pledge?.kg else 0 }

pub fn Receipt.is_pledged_to(self, name: Str) -> Bool {
  @pledge is some(pledge) and pledge.lender == name
}
