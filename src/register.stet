// Writes the register (R19, R20).
import ./entry { Entry, Event }
import ./grain { Amount }
import ./state { State }

// Adds an entry for receipt `id`, which has to be saved first, as the change leaves it.
pub fn record(
  edit state: State,
  now: Moment,
  take by: Text?,
  id: Int,
  kg: Amount,
  take event: Event,
) {
  receipt = state.receipts.get(id) else panic("the receipt is saved before its entry")
  last = state.entries.size()  // None is ever removed, so the count is the last id.
  second = now.round_down(1s)
  entry = Entry {
    at: if state.entries.get(last) is some(previous) { max(second, previous.at) } else { second },
    by,
    receipt: id,
    version: receipt.version,
    holder: receipt.holder,
    grain: receipt.grain,
    grade: receipt.grade,
    kg,
    event,
  }

  state.entries.insert(last + 1, entry)
}
