// The rules on who files a ticket, and what a load's says (R1 to R4). They go by the stored rows
// alone, so they share nothing with the code that files one.
part of state

fn loads_issue_receipts(before: State, after: State, edit tx: Tx) {
  holds = after.tickets.all_changes(before.tickets, (_, _, new_row) => {
    some(:load(record)) = new_row else return true
    not before.receipts.has(record.receipt)
      and after.receipts.get(record.receipt) is some(issued)
      and is_receipt_for(issued, record)
  })

  kept = tx.keeps_rule("a load's holder gets a new receipt for its weight", holds)
  proved require kept
}

// R2.
fn is_receipt_for(issued: Receipt, record: LoadRecord) -> Bool {
  load = record.load.value
  (issued.grain, issued.grade) == (load.grain, load.grade)
    and issued.holder == load.holder
    and issued.kg == record.kg
    and issued.parent is none
}

fn loads_credit_dried_weight(before: State, after: State, edit tx: Tx) {
  holds = after.tickets.all_changes(before.tickets, (_, _, new_row) => {
    some(:load(record)) = new_row else return true
    has_right_weights(record)
  })

  kept = tx.keeps_rule("a load is credited at its dried weight", holds)
  proved require kept
}

// R1, with the spec's own figures, so that it shares nothing with the code that works them out.
fn has_right_weights(record: LoadRecord) -> Bool {
  load = record.load.value
  base = match load.grain {
    :corn => 155
    :wheat => 135
    :soybeans => 130
  }

  net = load.gross_kg - load.tare_kg
  dried = min(net, net * (1000 - load.moisture) / (1000 - base))
  record.net_kg == net and record.kg == dried and record.shrink_kg == net - dried
}

fn tickets_never_change(before: State, after: State, edit tx: Tx) {
  holds = after.tickets.all_old_rows(before.tickets, _ => false)
  kept = tx.keeps_rule("a ticket is never changed or deleted", holds)
  proved require kept
}

// This doesn't call access.stet, or a slip there would change the rule along with the code.
fn only_operators_file_tickets(before: State, after: State, edit tx: Tx) {
  holds = after.tickets.all_changes(before.tickets, (_, _, new_row) => {
    ticket = new_row else return true
    tx.user_id.starts_with("op-") and ticket.operator() == tx.user_id
  })

  kept = tx.keeps_rule("only an operator files a ticket, in their own name", holds)
  proved require kept
}
