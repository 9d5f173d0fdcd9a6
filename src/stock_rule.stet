// The rules that tie a grain's books to its receipts and its tickets (R2, R6, R15, R24). Only
// `State.rules` uses these, so they share nothing with the code that moves the stock.
part of state

const grades: [Grade; 5] = [1, 2, 3, 4, 5]

fn outstanding_matches_receipts(before: State, after: State, edit tx: Tx) {
  kept = tx.keeps_rule("what's outstanding is what the receipts say", owed_adds_up(before, after))
  proved require kept
}

// This and the rule on stock use `for`, since a proof can't follow `all` into a read of the disk.
fn owed_adds_up(before: State, after: State) -> Bool {
  for grain in Grain.all {
    (was, now) = (before.ledger(grain).outstanding, after.ledger(grain).outstanding)
    for grade in grades {
      added =
        after.receipts.total_change(before.receipts, receipt => owed_on(receipt, grain, grade))
      if added != i128(now[grade - 1]) - i128(was[grade - 1]) { return false }
    }
  }

  true
}

fn owed_on(receipt: Receipt, grain: Grain, grade: Grade) -> Int {
  if receipt.grain == grain and receipt.grade == grade { receipt.kg } else { 0 }
}

fn stock_moves_are_recorded(before: State, after: State, void: Entry?, edit tx: Tx) {
  kept = tx.keeps_rule(
    "stock only moves by a ticket, a void or a withdrawal",
    stock_follows_tickets(before, after, void),
  )
  proved require kept
}

fn stock_follows_tickets(before: State, after: State, void: Entry?) -> Bool {
  for grain in Grain.all {
    if not grain_follows_tickets(before, after, void, grain) { return false }
  }

  true
}

// A withdrawal has no ticket. It takes as much off the receipts as off the stock, so it leaves the
// warehouse's own grain as it was. So does a void, which counts as a load in reverse.
fn grain_follows_tickets(before: State, after: State, void: Entry?, grain: Grain) -> Bool {
  (was, now) = (before.ledger(grain), after.ledger(grain))

  // This is only for speed, since a call leaves at least two of the grains alone.
  has_no_ticket = after.tickets.all_new_values(
    before.tickets,
    ticket => movement_of(ticket).grain,
    filed => filed != grain,
  )
  if has_no_ticket and void is none and was == now { return true }

  received = after.tickets.total_change(before.tickets, ticket => kg_received(ticket, grain))
  bought = after.tickets.total_change(before.tickets, ticket => kg_bought(ticket, grain))
  voided = if void is some(entry) and entry.grain == grain { entry.kg } else { 0 }

  // A withdrawal may take more from a grade than the tickets do, and `bought` fixes how much in
  // all.
  for grade in grades {
    gained = after.tickets.total_change(before.tickets, ticket => kg_gained(ticket, grain, grade))
    most = gained - if void?.grade == grade { voided } else { 0 }
    if i128(now.stock[grade - 1]) - i128(was.stock[grade - 1]) > most { return false }
  }

  received - voided == i128(now.received_kg) - i128(was.received_kg)
    and bought == i128(own_kg(now)) - i128(own_kg(was))
}

// The warehouse's own grain, which no receipt is for.
fn own_kg(ledger: Ledger) -> Int { ledger.stock.sum() - ledger.outstanding.sum() }

// What a ticket says of the stock. A grade of none is outside the warehouse.
data Movement { grain: Grain, from: Grade?, to: Grade?, kg: Amount }

fn movement_of(ticket: Ticket) -> Movement {
  match ticket {
    :load(record) => {
      load = record.load.value
      Movement { grain: load.grain, from: none, to: load.grade, kg: record.kg }
    }
    :adjustment(record) => {
      change = record.change.value
      Movement { grain: record.grain, from: change.from_grade, to: change.to_grade, kg: change.kg }
    }
  }
}

fn kg_received(ticket: Ticket, grain: Grain) -> Int {
  moved = movement_of(ticket)
  if moved.grain == grain and moved.from is none { moved.kg } else { 0 }
}

// It's negative for a sale or a loss.
fn kg_bought(ticket: Ticket, grain: Grain) -> Int {
  if ticket is :load(_) { 0 } else { -kg_gained(ticket, grain, none) }
}

// It's negative for the grade that the grain leaves.
fn kg_gained(ticket: Ticket, grain: Grain, grade: Grade?) -> Int {
  moved = movement_of(ticket)
  if moved.grain != grain { return 0 }
  if moved.to == grade { moved.kg } else if moved.from == grade { -moved.kg } else { 0 }
}
