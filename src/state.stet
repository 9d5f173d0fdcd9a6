// The stored data. rules.stet lists the rules that every change to it has to follow.
part entry_indexes, receipt_saving
part rules, receipt_rule, register_rule, stock_rule, ticket_rule, transfer_rule, void_rule

import server/saved_state { Tx }
import server/store
import ./catalog { ReceiptCatalog }
import ./entry { Entry }
import ./grain { Amount, Grade, Grain }
import ./ledger { Ledger }
import ./receipt { Receipt }
import ./ticket { LoadRecord, Ticket }

// Whatever grows with the office is on disk, since a full one with long names wouldn't fit in 1 GB.
pub type State {
  pub ledgers: store.Table<Text, Ledger> = store.Table(),  // by the grain's name
  pub tickets: store.Table<Text, Ticket, store.OnDisk> = store.Table(),
  pub receipts: store.Table<Int, Receipt, store.OnDisk> = store.Table(),
  pub catalog: ReceiptCatalog = ReceiptCatalog(),
  pub transfers: store.Table<Text, Int> = store.Table(),  // how many each caller has made
  pub entries: store.Table<Int, Entry, store.OnDisk, EntryIndexes> = store.Table(),
}

pub State is store.Tables { catalog as "lists" }  // the name that it was first saved under

pub const database = saved_state.Database<State>.new()

// A caller has no row until their first transfer.
pub fn State.transfers_by(self, caller: Str) -> Int { @transfers.get(caller) else 0 }

// A grain has no row until some of it first comes in.
pub fn State.ledger(self, grain: Grain) -> Ledger { @ledgers.get(grain.name) else Ledger() }

pub fn State.edit_ledger<R: Owned, E>(
  edit self,
  grain: Grain,
  change: fn(edit Ledger) -> R fails E,
) -> R {
  var ledger = @ledger(grain)
  outcome = change(edit ledger)
  @ledgers.put(grain.name, ledger)
  outcome
}

pub spec fn State.receipt_count(self) -> Int { @receipts.count_in(:all) }
