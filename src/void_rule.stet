// The rules that tie a void to its load (R24, R25). They go by the stored rows alone, so they share
// nothing with the code that voids one.
part of state

// The entry of the void that this change makes, if it makes one. A change to a receipt adds just
// one entry, so it's the last.
fn new_void(before: State, after: State) -> Entry? {
  last = after.entries.size()
  if last == before.entries.size() { return none }
  entry = try after.entries.get(last)
  if entry.event is :void(_) { entry } else { none }
}

fn only_operators_void_loads(void: Entry?, edit tx: Tx) {
  holds = void is none or tx.user_id.starts_with("op-")
  kept = tx.keeps_rule("only an operator voids a load", holds)
  proved require kept
}

fn voids_close_just_their_receipt(before: State, after: State, void: Entry?, edit tx: Tx) {
  holds = if void is some(entry) { undoes_its_load(entry, before, after) } else { true }
  kept = tx.keeps_rule("a void closes just its load's whole receipt", holds)
  proved require kept
}

// The void is for its load's own receipt and weight, and closes a receipt that still had all of it,
// free. No receipt grows, so that can happen only once.
fn undoes_its_load(entry: Entry, before: State, after: State) -> Bool {
  :void(voided) = entry.event else return false
  some(:load(record)) = before.tickets.get(voided.ticket) else return false
  entry.receipt == record.receipt
    and entry.kg == record.kg
    and before.receipts.get(record.receipt) is some(was)
    and was.kg == record.kg
    and was.pledge is none
    and after.receipts.get(record.receipt)?.kg == 0
    and after.receipts.all_changes(before.receipts, (id, _, _) => id == record.receipt)
}

// Each load's receipt is there, and is of the load's grain and grade.
spec fn State.has_every_load(self) -> Bool {
  every ticket: Text {
    if @tickets.row(ticket) is some(:load(record)) {
      @receipts.row(record.receipt) is some(receipt)
        and (receipt.grain, receipt.grade) == (record.load.value.grain, record.load.value.grade)
    }
  }
}

// The ticket that this entry voids, if it's a void.
spec fn State.voided_by(self, id: Int) -> Text? {
  if @entries.row(id)?.event is some(:void(voided)) { voided.ticket } else { none }
}

// No two entries void the same ticket, and a voided load's receipt stays closed.
spec fn State.voids_once(self) -> Bool {
  every id: Int {
    if @voided_by(id) is some(ticket) {
      @tickets.row(ticket) is some(:load(record))
        and @receipts.row(record.receipt)?.kg == 0
        and every other: Int { other == id or @voided_by(other) != ticket }
    }
  }
}

// R24, from the load's ticket, and for any new entry that's a void.
spec fn voids_are_exact(before: State, after: State, caller: Str) -> Bool {
  every id: Int {
    if before.entries.row(id) is none and after.voided_by(id) is some(ticket) {
      caller.starts_with("op-")
        and before.tickets.row(ticket) is some(:load(record))
        and after.receipts.differs_only_at(before.receipts, record.receipt)
        and every grain: Grain {
          kg = if grain == record.load.value.grain { record.kg } else { 0 }
          is_lower_by(before.ledger(grain), after.ledger(grain), record.load.value.grade, kg)
        }
    }
  }
}

spec fn is_lower_by(was: Ledger, now: Ledger, grade: Grade, kg: Int) -> Bool {
  now.received_kg == was.received_kg - kg
    and now.shipped_kg == was.shipped_kg
    and every at in 0..5 {
      taken = if at == grade - 1 { kg } else { 0 }
      now.stock[at] == was.stock[at] - taken and now.outstanding[at] == was.outstanding[at] - taken
    }
}

pub proof fn new_state_voids_once() { claim State {}.has_every_load() and State {}.voids_once() }
