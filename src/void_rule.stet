// The rules that tie a void to its load (R24, R25). They go by the stored rows alone, so they share
// nothing with the code that voids one.
part of state

// The entry of the void that this change makes, if it makes one. A change to a receipt adds just
// one entry, so it's the last.
fn new_void(before: State, after: State) -> Entry? {
  last = after.entries.size()
  if last == before.entries.size() { return none }
  entry = try after.entries.get(last)
  if entry.event is :void(_) { entry } else { none }
}

// The void is for its load's own receipt and weight, and closes a receipt that still had all of it.
// No receipt grows, so that can happen only once.
fn undoes_its_load(entry: Entry, before: State, after: State) -> Bool {
  :void(voided) = entry.event else return false
  some(:load(record)) = before.tickets.get(voided.ticket) else return false
  entry.receipt == record.receipt
    and entry.kg == record.kg
    and before.receipts.get(record.receipt)?.kg == record.kg
    and after.receipts.get(record.receipt)?.kg == 0
    and after.receipts.all_changes(before.receipts, (id, _, _) => id == record.receipt)
}
