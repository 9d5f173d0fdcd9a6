// An entry in the register, which records one thing that happened to a receipt.
import json { Json }
import ./grain { Amount, Grade, GradeList, Grain, Weight }

pub data Entry {
  at: Moment,
  by: Text?,  // the caller, which an opening doesn't have
  receipt: Int,
  version: Int,  // This and the next three are the receipt's, after the change.
  holder: Text,
  grain: Grain,
  grade: Grade,
  kg: Amount,  // the weight credited, asked for or voided, or in an opening the receipt's
  event: Event,
}

// An entry's kind, with the fields that only that kind has. It's both stored and sent as JSON.
pub type Event =
  | load(Loaded)
  | pledge(Lent)
  | release(Lent)
  | transfer(Sent)
  | withdraw(Shipped)
  | opening(Opened)
  | void(Loaded)

pub data Loaded { ticket: Text }
pub data Lent { lender: Text }
pub data Sent { to: Text, new_receipt: Int }
pub data Shipped { drawn: GradeList }
pub data Opened { pledged_kg: Weight, lender: Text? }

pub Opened is Json { writes_null = true }
pub Event is Json { tag = :member("kind") }

pub type Kind = load | pledge | release | transfer | withdraw | opening | void

pub fn Entry.kind(self) -> Kind {
  match @event {
    :load(_) => :load
    :pledge(_) => :pledge
    :release(_) => :release
    :transfer(_) => :transfer
    :withdraw(_) => :withdraw
    :opening(_) => :opening
    :void(_) => :void
  }
}

// Whoever it names as `lender` or `to`.
pub fn Entry.other_party(self) -> Text? {
  match @event {
    :pledge(lent) | :release(lent) => lent.lender
    :transfer(sent) => sent.to
    :opening(opened) => opened.lender
    :load(_) | :withdraw(_) | :void(_) => none
  }
}

// Which entries a caller asks for. A field that's none keeps them all.
pub data Filter { receipt: Int?, kind: Kind? }
