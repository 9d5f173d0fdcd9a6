// Writes the register (R19, R20).
import ./entry { Entry, Event }
import ./grain { Amount }
import ./state { State, after_entry, replay, replay_ignores_later }

// Adds an entry for receipt `id`, which has to be saved first, as the change leaves it.
pub fn record(
  edit state: State,
  now: Moment,
  take by: Text?,
  id: Int,
  kg: Amount,
  take event: Event,
) {
  claim state.entries.row(state.entry_count()) is some(added) and every other: Int {
    state.replayed(other) == after_entry((old state).replayed(other), other, added)
  }

  receipt = state.receipts.get(id) else panic("the receipt is saved before its entry")
  last = state.entries.size()  // None is ever removed, so the count is the last id.
  entry = Entry {
    at: entry_time(now, state.entries.get(last)?.at),
    by,
    receipt: id,
    version: receipt.version,
    holder: receipt.holder,
    grain: receipt.grain,
    grade: receipt.grade,
    kg,
    event,
  }

  spec earlier = state.entries.contents()
  state.entries.insert(last + 1, entry)
  prove every other: Int {
    replay(state.entries.contents(), other, last) == replay(earlier, other, last)
  } by {
    replay_ignores_later(earlier, state.entries.contents(), other, last)
  }
}

// R20. A clock that's set back a little keeps the times in order. A larger step means that one of
// the two times is wrong, and it may be the previous one, so that mustn't be passed on.
fn entry_time(now: Moment, previous: Moment?) -> Moment {
  second = now.round_down(1s)
  if previous is some(at) and 0s < at - second <= 3600s { at } else { second }
}
