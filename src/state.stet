// The stored data, and the rules that every change to it has to follow.
import server/saved_state { Tx }
import server/store
import ./grain { Grain }
import ./ledger { Ledger }
import ./receipt { Receipt }
import ./ticket { Ticket }

pub type State {
  pub ledgers: store.Table<Text, Ledger> = store.Table(),  // by the grain's name
  pub tickets: store.Table<Text, Ticket> = store.Table(),
  pub receipts: store.Table<Int, Receipt, store.InMemory, ReceiptIndexes> = store.Table(),
}

pub State is store.Tables

pub const database = saved_state.Database<State>.new()

pub data ReceiptIndexes {
  party: store.Index<Text>,        // its holder, and its lender if it has one
  open_holder: store.Index<Text>,  // its holder, while it's open
}

ReceiptIndexes is store.Indexes<Int, Receipt> {
  fn add_keys(edit self, _id: Int, receipt: Receipt) {
    @party.add(receipt.holder)
    if receipt.pledge is some(pledge) { @party.add(pledge.lender) }
    if receipt.is_open() { @open_holder.add(receipt.holder) }
  }
}

// A grain has no row until some of it first comes in.
pub fn State.ledger(self, grain: Grain) -> Ledger { @ledgers.get(grain.name) else Ledger() }

pub fn State.edit_ledger<R: Owned, E>(
  edit self,
  grain: Grain,
  change: fn(edit Ledger) -> R fails E,
) -> R {
  var ledger = @ledger(grain)
  outcome = change(edit ledger)
  @ledgers.put(grain.name, ledger)
  outcome
}

pub State is saved_state.Stored {
  fn rules(_before: State, _after: State, edit _tx: Tx) {}
}
