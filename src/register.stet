// Writes the register (R19, R20, R22).
import ./entry { Entry, Event, Opened }
import ./grain { Amount }
import ./state { State, after_entry, dates_by_the_clock, replay, replay_ignores_later }

// Adds an entry for receipt `id`, which has to be saved first, as the change leaves it.
pub fn record(
  edit state: State,
  now: Moment,
  take by: Text?,
  id: Int,
  kg: Amount,
  take event: Event,
) {
  claim state.entries.row(state.entry_count()) is some(added) and every other: Int {
    state.replayed(other) == after_entry((old state).replayed(other), other, added)
  }

  receipt = state.receipts.get(id) else panic("the receipt is saved before its entry")
  last = state.entries.size()  // None is ever removed, so the count is the last id.
  entry = Entry {
    at: entry_time(now, state.entries.get(last)?.at),
    by,
    receipt: id,
    version: receipt.version,
    holder: receipt.holder,
    grain: receipt.grain,
    grade: receipt.grade,
    kg,
    event,
  }

  spec earlier = state.entries.contents()
  state.entries.insert(last + 1, entry)
  prove every other: Int {
    replay(state.entries.contents(), other, last) == replay(earlier, other, last)
  } by {
    replay_ignores_later(earlier, state.entries.contents(), other, last)
  }
}

// R20. A clock that's set back a little keeps the times in order. A larger step means that one of
// the two times is wrong, and it may be the previous one, so that mustn't be passed on.
fn entry_time(now: Moment, previous: Moment?) -> Moment {
  second = now.round_down(1s)
  if previous is some(at) and 0s < at - second <= 3600s { at } else { second }
}

// Whether this is data from before the register, with an open receipt that has no entry yet. No
// call may be taken while it is.
pub fn lacks_openings(state: State) -> Bool {
  claim if state.has_no_gaps() and is_partly_opened(state) {
    result == not state.register_adds_up()
  }

  for done in opened_through(state)..state.receipts.size() {
    if state.receipts.get(done + 1) is some(receipt) and receipt.is_open() { return true }
  }

  false
}

// Writes up to `count` of those openings, since a full office's are too many for one change.
pub fn add_openings(edit state: State, now: Moment, count: Int) {
  require count > 0
  claim if is_partly_opened(old state) { is_partly_opened(state) }

  var written = 0
  for done in opened_through(state)..state.receipts.size() {
    invariant every id: Int {
      if (old state).entries.row(id) is some(entry) {
        identical(state.entries.row(id), some(entry))
      }
    }

    invariant last_opened(state) <= done and are_closed(state, last_opened(state), done)
    invariant if is_partly_opened(old state) { is_partly_opened(state) }
    invariant if (old state).register_adds_up() { state.register_adds_up() }
    invariant if (old state).has_entries_in_order() { state.has_entries_in_order() }
    invariant dates_by_the_clock(old state, state, now)

    receipt = state.receipts.get(done + 1) else panic("the ids have no gaps")
    if not receipt.is_open() { continue }
    opened = Opened { pledged_kg: receipt.pledged_kg(), lender: receipt.pledge?.lender }
    record(edit state, now, none, done + 1, receipt.kg, :opening(opened))
    written += 1
    if written == count { return }
  }
}

// No receipt up to this id still needs an opening. They're written in order, so a start that was
// killed goes on from the last one. An entry of any other kind shows that they were finished.
fn opened_through(state: State) -> Int {
  claim result == last_opened(state)

  last = state.entries.get(state.entries.size()) else return 0
  if last.event is :opening(_) { last.receipt } else { state.receipts.size() }
}

spec fn last_opened(state: State) -> Int {
  last = state.entries.row(state.entry_count()) else return 0
  if last.event is :opening(_) { last.receipt } else { state.receipt_count() }
}

// What's true between two batches, so wherever a start is killed.
spec fn is_partly_opened(state: State) -> Bool {
  every id: Int {
    if id <= last_opened(state) { state.adds_up_for(id) } else { state.replayed(id) is none }
  }
}

spec fn are_closed(state: State, after: Int, through: Int) -> Bool {
  every id: Int {
    if after < id <= through and state.receipts.row(id) is some(receipt) { receipt.kg == 0 }
  }
}

pub proof fn older_data_is_partly_opened(state: State) {
  require state.has_no_gaps() and state.entry_count() == 0
  claim is_partly_opened(state)
}
