// The stored data. rules.stet lists the rules that every change to it has to follow.
part entry_indexes, receipt_saving
part rules, receipt_rule, register_rule, stock_rule, ticket_rule, transfer_rule, void_rule

import server/saved_state { Tx }
import server/store
import ./entry { Entry }
import ./grain { Amount, Grade, Grain }
import ./ledger { Ledger }
import ./lists { Lists }
import ./receipt { Receipt }
import ./ticket { LoadRecord, Ticket }

// Whatever grows with the office is on disk, since a full one with long names wouldn't fit in 1 GB.
pub type State {
  pub ledgers: store.Table<Text, Ledger> = store.Table(),  // by the grain's name
  pub tickets: store.Table<Text, Ticket, store.OnDisk> = store.Table(),
  pub receipts: store.Table<Int, Receipt, store.OnDisk> = store.Table(),
  pub lists: Lists = Lists(),
  pub transfers: store.Table<Text, Int> = store.Table(),  // how many each caller has made
  pub entries: store.Table<Int, Entry, store.OnDisk, EntryIndexes> = store.Table(),
}

pub State is store.Tables

pub const database = saved_state.Database<State>.new()

// Whether this is data from before the lists. No call may be taken while it is.
pub fn State.lacks_lists(self) -> Bool {
  claim if @is_partly_listed() { result == not @is_listed() }

  @lists.last_id < @receipts.size()
}

// Lists up to `count` more of its receipts, since a full office's are too many for one change.
pub fn State.list_older_receipts(edit self, count: Int) {
  require count > 0
  claim if (old self).is_partly_listed() { @is_partly_listed() }

  for _ in 0..count {
    invariant if (old self).is_partly_listed() { @is_partly_listed() }
    invariant if (old self).is_listed() { @is_listed() }

    @lists.add(@receipts.get(@lists.last_id + 1) else return)
  }
}

// A caller has no row until their first transfer.
pub fn State.transfers_by(self, caller: Str) -> Int { @transfers.get(caller) else 0 }

pub fn State.lacks_counts(self) -> Bool {
  @transfers.size() == 0 and @receipts.all().any(row => row.value().parent is not none)
}

// Data from before the limit on transfers has no counts, so this works them out from its receipts.
// It has to run before any call does, since a single count is taken to mean that all are there.
pub fn State.count_older_transfers(edit self) {
  claim identical(@receipts, old @receipts)
  claim if (old self).has_no_gaps()
      and ((old @transfers).size() == 0 or (old self).has_right_counts()) {
    @has_right_counts()
  }

  if @transfers.size() > 0 { return }
  for done in 0..@receipts.size() {
    invariant every caller: Text {
      (@transfers.row(caller) else 0) == (old self).sent_through(caller, done)
    }

    receipt = @receipts.get(done + 1) else panic("the ids have no gaps")
    parent = @receipts.get(receipt.parent else continue) else panic("no receipt is deleted")
    @transfers.put(parent.holder, @transfers_by(parent.holder) + 1)
  }
}

// A grain has no row until some of it first comes in.
pub fn State.ledger(self, grain: Grain) -> Ledger { @ledgers.get(grain.name) else Ledger() }

pub fn State.edit_ledger<R: Owned, E>(
  edit self,
  grain: Grain,
  change: fn(edit Ledger) -> R fails E,
) -> R {
  var ledger = @ledger(grain)
  outcome = change(edit ledger)
  @ledgers.put(grain.name, ledger)
  outcome
}

pub spec fn State.receipt_count(self) -> Int { @receipts.count_in(:all) }

pub proof fn older_data_is_partly_listed(state: State) {
  require state.has_no_gaps() and identical(state.lists, Lists())
  claim state.is_partly_listed()
}
