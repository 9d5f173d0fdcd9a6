// An entry in the register, which records one thing that happened to a receipt.
import json { Json }
import ./grain { Amount, Grade, GradeList, Grain }

pub data Entry {
  at: Moment,
  by: Text?,
  receipt: Int,
  version: Int,  // This and the next three are the receipt's, after the change.
  holder: Text,
  grain: Grain,
  grade: Grade,
  kg: Amount,  // the weight credited or asked for
  event: Event,
}

// An entry's kind, with the fields that only that kind has. It's both stored and sent as JSON.
pub type Event = load(Loaded) | pledge(Lent) | release(Lent) | transfer(Sent) | withdraw(Shipped)

pub data Loaded { ticket: Text }
pub data Lent { lender: Text }
pub data Sent { to: Text, new_receipt: Int }
pub data Shipped { drawn: GradeList }

pub Event is Json { tag = :member("kind") }
