// The rules on where a receipt comes from, and who may change it how (R3, R9, R10, R13, R14). They
// go by the stored rows alone, so they share nothing with the code that acts on one.
part of state

fn only_lenders_lower_pledges(before: State, after: State, edit tx: Tx) {
  holds = after.receipts.all_changes(before.receipts, (_, was, now) => {
    pledge = was?.pledge else return true
    pledge.lender == tx.user_id
      or (now?.pledge is some(kept) and kept.lender == pledge.lender and kept.kg >= pledge.kg)
  })

  kept = tx.keeps_rule("only its lender lowers a pledge", holds)
  proved require kept
}

fn only_holders_spend_or_pledge(before: State, after: State, void: Entry?, edit tx: Tx) {
  holds = after.receipts.all_changes(before.receipts, (id, old_row, new_row) => {
    (some(was), some(now)) = (old_row, new_row) else return true
    was.holder == tx.user_id or is_release(was, now) or void?.receipt == id
  })

  kept = tx.keeps_rule("only its holder spends or pledges a receipt", holds)
  proved require kept
}

// R13: whatever is still pledged stays with the same lender.
fn is_release(was: Receipt, now: Receipt) -> Bool {
  now.kg == was.kg
    and now.pledged_kg() < was.pledged_kg()
    and (now.pledge is none or now.pledge?.lender == was.pledge?.lender)
}

fn receipts_move_to_next_version(before: State, after: State, edit tx: Tx) {
  holds = after.receipts.all_changes(before.receipts, (_, old_row, new_row) => {
    now = new_row else return false
    was = old_row else return now.version == 1 and now.pledge is none
    is_next_version(was, now)
  })

  kept = tx.keeps_rule("a receipt only moves on to its next version", holds)
  proved require kept
}

fn is_next_version(was: Receipt, now: Receipt) -> Bool {
  now.version - 1 == was.version
    and now.kg <= was.kg
    and (now.grain, now.grade, now.parent) == (was.grain, was.grade, was.parent)
    and now.holder == was.holder
}

// None is deleted, so this keeps the ids at 1, 2, 3 and on. It also allows a change just one new
// receipt, so that two can't both point to the same grain as their source.
fn new_receipts_take_next_id(before: State, after: State, edit tx: Tx) {
  holds = after.receipts.all_changes(before.receipts, (id, was, _) => {
    was is not none or id == before.receipts.size() + 1
  })

  kept = tx.keeps_rule("a new receipt takes the next id", holds)
  proved require kept
}

fn new_receipts_have_a_source(before: State, after: State, edit tx: Tx) {
  State { receipts, tickets, .. } = after
  holds = receipts.all_changes(before.receipts, (id, old_row, new_row) => {
    (none, some(issued)) = (old_row, new_row) else return true
    if issued.parent is some(parent) {
      is_split_off(issued, before.receipts.get(parent), receipts.get(parent))
    } else {
      tickets.total_change(before.tickets, ticket => if issues(ticket, id) { 1 } else { 0 }) == 1
    }
  })

  kept = tx.keeps_rule("a new receipt comes from a load or its parent", holds)
  proved require kept
}

// R14: the parent loses just what the new receipt is for.
fn is_split_off(issued: Receipt, old_parent: Receipt?, new_parent: Receipt?) -> Bool {
  (some(was), some(now)) = (old_parent, new_parent) else return false
  (issued.grain, issued.grade) == (was.grain, was.grade)
    and issued.kg > 0
    and issued.kg == was.kg - now.kg
}

fn issues(ticket: Ticket, id: Int) -> Bool { ticket is :load(record) and record.receipt == id }

// R3.
pub spec fn State.has_no_gaps(self) -> Bool {
  every id: Int {
    (@receipts.row(id) is not none) == (1 <= id <= @receipt_count())
  }
}

spec fn State.has_every_parent(self) -> Bool {
  every id: Int {
    if @receipts.row(id)?.parent is some(parent) { @receipts.row(parent) is not none }
  }
}

pub proof fn new_state_has_no_gaps() { claim State {}.has_no_gaps() }
pub proof fn new_state_has_every_parent() { claim State {}.has_every_parent() }
