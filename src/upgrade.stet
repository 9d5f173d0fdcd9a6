// Adds what an earlier release's data lacks. This is what each release saved:
//
//   Data from            Saved by release   Lacks
//   before the counts    1                  the counts of transfers, the openings and the catalog
//   before the register  2                  the openings and the catalog
//   before the catalog   3 and 4            the catalog
//
// All four also kept tickets and receipts in memory. The store moves those to the disk by itself,
// as it opens. The data doesn't say which release saved it, and a start may be killed partway, so
// each step looks at the rows to see what's left to do.
import server/rules
import server/store
import ./catalog { ReceiptCatalog }
import ./entry { Opened }
import ./register
import ./state { State, database, dates_by_the_clock }

// No call may be taken until this returns. A full office's receipts are too many for one change, so
// the catalog and the openings take `rows_per_change` at a time.
pub fn run(rows_per_change: Int) {
  change_while(lacks_counts, (state, _) => count_older_transfers(edit state))
  change_while(lacks_catalog, (state, _) => catalog_older_receipts(edit state, rows_per_change))
  change_while(lacks_openings, (state, now) => add_openings(edit state, now, rows_per_change))
}

// It looks before each change, because on a full disk the store may refuse even one that saves
// nothing, and the server has to start there too.
fn change_while(is_lacking: fn(State) -> Bool, add: fn(edit State, Moment)) {
  while store.read_state(database.state(), is_lacking) {
    database.change(rules.no_caller(), (state, tx) => {
      tx.allow_when_full()  // so that older data still opens when memory is short
      add(edit state, tx.now)
    })
  }
}

fn lacks_counts(state: State) -> Bool {
  state.transfers.size() == 0 and state.receipts.all().any(row => row.value().parent is not none)
}

// Works the counts out from the receipts (R17). It makes them all in one change, since a single
// count is taken to mean that all are there.
fn count_older_transfers(edit state: State) {
  claim identical(state.receipts, old state.receipts)
  claim if (old state).has_no_gaps()
      and ((old state.transfers).size() == 0 or (old state).has_right_counts()) {
    state.has_right_counts()
  }

  if state.transfers.size() > 0 { return }
  for done in 0..state.receipts.size() {
    invariant every caller: Text {
      (state.transfers.row(caller) else 0) == (old state).sent_through(caller, done)
    }

    receipt = state.receipts.get(done + 1) else panic("the ids have no gaps")
    parent = state.receipts.get(receipt.parent else continue) else panic("no receipt is deleted")
    state.transfers.put(parent.holder, state.transfers_by(parent.holder) + 1)
  }
}

fn lacks_catalog(state: State) -> Bool {
  claim if state.is_partly_cataloged() { result == not state.is_cataloged() }

  state.catalog.last_id < state.receipts.size()
}

// Catalogs up to `count` more of the receipts.
fn catalog_older_receipts(edit state: State, count: Int) {
  require count > 0
  claim if (old state).is_partly_cataloged() { state.is_partly_cataloged() }

  for _ in 0..count {
    invariant if (old state).is_partly_cataloged() { state.is_partly_cataloged() }
    invariant if (old state).is_cataloged() { state.is_cataloged() }

    state.catalog.add(state.receipts.get(state.catalog.last_id + 1) else return)
  }
}

pub proof fn older_data_is_partly_cataloged(state: State) {
  require state.has_no_gaps() and identical(state.catalog, ReceiptCatalog())
  claim state.is_partly_cataloged()
}

// Whether an open receipt has no entry yet (R22).
fn lacks_openings(state: State) -> Bool {
  claim if state.has_no_gaps() and is_partly_opened(state) {
    result == not state.register_adds_up()
  }

  for done in opened_through(state)..state.receipts.size() {
    if state.receipts.get(done + 1) is some(receipt) and receipt.is_open() { return true }
  }

  false
}

// Writes up to `count` more of the openings.
pub fn add_openings(edit state: State, now: Moment, count: Int) {
  require count > 0
  claim if is_partly_opened(old state) { is_partly_opened(state) }

  var written = 0
  for done in opened_through(state)..state.receipts.size() {
    invariant every id: Int {
      if (old state).entries.row(id) is some(entry) {
        identical(state.entries.row(id), some(entry))
      }
    }

    invariant last_opened(state) <= done and are_closed(state, last_opened(state), done)
    invariant if is_partly_opened(old state) { is_partly_opened(state) }
    invariant if (old state).register_adds_up() { state.register_adds_up() }
    invariant if (old state).has_entries_in_order() { state.has_entries_in_order() }
    invariant dates_by_the_clock(old state, state, now)

    receipt = state.receipts.get(done + 1) else panic("the ids have no gaps")
    if not receipt.is_open() { continue }
    opened = Opened { pledged_kg: receipt.pledged_kg(), lender: receipt.pledge?.lender }
    register.record(edit state, now, none, done + 1, receipt.kg, :opening(opened))
    written += 1
    if written == count { return }
  }
}

// No receipt up to this id still needs an opening. They're written in order, so a start that was
// killed goes on from the last one. An entry of any other kind shows that they were finished.
fn opened_through(state: State) -> Int {
  claim result == last_opened(state)

  last = state.entries.get(state.entries.size()) else return 0
  if last.event is :opening(_) { last.receipt } else { state.receipts.size() }
}

spec fn last_opened(state: State) -> Int {
  last = state.entries.row(state.entry_count()) else return 0
  if last.event is :opening(_) { last.receipt } else { state.receipt_count() }
}

// What's true between two batches, so wherever a start is killed.
spec fn is_partly_opened(state: State) -> Bool {
  every id: Int {
    if id <= last_opened(state) { state.adds_up_for(id) } else { state.replayed(id) is none }
  }
}

spec fn are_closed(state: State, after: Int, through: Int) -> Bool {
  every id: Int {
    if after < id <= through and state.receipts.row(id) is some(receipt) { receipt.kg == 0 }
  }
}

pub proof fn older_data_is_partly_opened(state: State) {
  require state.has_no_gaps() and state.entry_count() == 0
  claim is_partly_opened(state)
}
