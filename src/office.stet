// What each call does to the stored data. Each function makes its checks in the order of the spec's
// list of failures, from line 8 on, and runs in one change to the store, which a refusal discards.
import format
import ./access { check_operator, shown_to, visible_receipt }
import ./cover { Adjustment, adjust, draw }
import ./entry { Event, Lent, Loaded, Sent, Shipped }
import ./grain { GradeList, Grain }
import ./receipt { Receipt, Terms, check_is_caller, may_pledge, may_release, may_use }
import ./refusal { Refusal }
import ./register
import ./shrink { credited_kg }
import ./state { State }
import ./ticket { AdjustmentRecord, Load, LoadRecord, Ticket, TicketId }

// The defaults are the spec's, and tests pass smaller ones. The `where` rules out larger limits for
// one caller: a proof can't see which Office a route is given, so it's how `keeps_to_shares` knows
// that no transfer is allowed past 100,000.
pub data Limits {
  tickets: Size = 1_000_000,
  receipts: Size = 1_000_000,
  open_receipts_per_holder: Size = 10_000,
  transfers_per_caller: Size = 100_000,
} where open_receipts_per_holder <= 10_000 and transfers_per_caller <= 100_000

// `callers` is the names in TOKENS.
pub data Office { callers: Set<Text>, limits: Limits }

// The routes have checked the operator already, before they read the body. This, `adjust` and
// `void_load` check again, so that a route that forgets to can't file a ticket or void one.
pub fn Office.take_load(
  self,
  edit state: State,
  operator: Str,
  now: Moment,
  id: TicketId,
  load: Load,
) -> Ticket {
  // A valid load only needs room in the office, however many receipts its holder has.
  claim succeeds
    == (@may_file(old state, operator, id)
      and @callers.has(load.holder)
      and credited_kg(load.gross_kg - load.tare_kg, load.moisture, load.grain.base_moisture) > 0
      and @has_room(old state))

  // It files the load that it was given, under its own ticket. The rules on every change then
  // settle its weights, its receipt and the stock.
  claim if succeeds {
    state.tickets.row(id) == result and result is :load(filed) and filed.load.value == load
  }

  claim if succeeds {
    last_event(state) is some(:load(loaded)) and loaded.ticket == id
  }

  check_operator(operator)
  check_is_caller(@callers, load.holder)
  if state.tickets.has(id) { fail Refusal.duplicate_ticket }
  net_kg = load.gross_kg - load.tare_kg
  kg = credited_kg(net_kg, load.moisture, load.grain.base_moisture)
  if kg == 0 { fail Refusal.zero_weight }

  state.edit_ledger(load.grain, ledger => ledger.receive(load.grade, kg))
  receipt = @issue(edit state, Receipt(load.grain, load.grade, load.holder, kg))
  register.record(edit state, now, operator, receipt, kg, :load(Loaded { ticket: id }))
  record = LoadRecord {
    load: format.Flat(load),
    operator,
    net_kg,
    shrink_kg: net_kg - kg,
    kg,
    receipt,
  }

  @file(edit state, id, :load(record))
}

pub fn Office.adjust(
  self,
  edit state: State,
  operator: Str,
  id: TicketId,
  grain: Grain,
  change: Adjustment,
) -> Ticket {
  claim succeeds
    == (@may_file(old state, operator, id)
      and adjust((old state).ledger(grain).stock, (old state).ledger(grain).outstanding, change).0
        == :allowed)

  // As for a load, the rules on every change tie the stock to this ticket.
  claim if succeeds {
    state.tickets.row(id) == result
      and result is :adjustment(filed)
      and filed.grain == grain
      and filed.change.value == change
  }

  check_operator(operator)
  if state.tickets.has(id) { fail Refusal.duplicate_ticket }
  state.edit_ledger(grain, ledger => ledger.adjust(change))
  record = AdjustmentRecord { grain, change: format.Flat(change), operator }
  @file(edit state, id, :adjustment(record))
}

// The load's receipt as the void leaves it, and that receipt's id.
pub data Voided { receipt: Receipt, id: Int }

pub fn Office.void_load(
  self,
  edit state: State,
  operator: Str,
  now: Moment,
  ticket: Str,
  version: Int,
) -> Voided {
  claim if (old state).tickets.row(ticket) is some(:load(record))
      and (old state).receipts.row(record.receipt) is some(was) {
    succeeds
      == (operator.starts_with("op-")
        and version == was.version
        and was.kg == record.kg
        and (old state).ledger(was.grain).stock[was.grade - 1] >= record.kg
        and was.pledge is none)
  } else {
    fails
  }

  // It voids the load that it was given. The rules on every change then settle the books.
  claim if succeeds {
    last_event(state) is some(:void(voided))
      and voided.ticket == ticket
      and state.tickets.row(ticket) is some(:load(record))
      and result.id == record.receipt
      and state.receipts.row(result.id) == result.receipt
      and result.receipt.kg == 0
  }

  check_operator(operator)
  some(:load(record)) = state.tickets.get(ticket) else fail Refusal.not_found
  (id, kg) = (record.receipt, record.kg)
  var receipt = state.receipts.get(id) else panic("a load's receipt is never deleted")
  receipt.void(version, kg, state.ledger(receipt.grain).stock[receipt.grade - 1])
  state.put_receipt(id, receipt)
  state.edit_ledger(receipt.grain, ledger => ledger.void(receipt.grade, kg))
  register.record(edit state, now, operator, id, kg, :void(Loaded { ticket }))
  Voided { receipt, id }
}

// Each action returns the receipt as it leaves it. Its claims say that a receipt that the caller
// may not see is refused like one that doesn't exist, when the action is allowed, and what it
// saves.
pub fn Office.pledge(
  self,
  edit state: State,
  caller: Str,
  now: Moment,
  id: Int,
  terms: Terms,
  lender: Str,
) -> Receipt {
  require lender != caller
  claim if shown_to(caller, old state, id) is none { fails Refusal.not_found }
  claim if (old state).receipts.row(id) is some(was) {
    succeeds == (may_pledge(was, caller, terms, lender) and @callers.has(lender))
  }

  claim if succeeds and (old state).receipts.row(id) is some(was) {
    state.receipts.row(id) == result
      and result.kg == was.kg
      and result.pledge?.lender == lender
      and result.pledged_kg() == was.pledged_kg() + terms.kg
  }

  claim if succeeds {
    last_event(state) is some(:pledge(lent)) and lent.lender == lender
  }

  var receipt = visible_receipt(state, caller, id)
  receipt.pledge_to(caller, terms, lender, @callers)
  state.put_receipt(id, receipt)
  register.record(edit state, now, caller, id, terms.kg, :pledge(Lent { lender }))
  receipt
}

pub fn Office.release(
  self,
  edit state: State,
  caller: Str,
  now: Moment,
  id: Int,
  terms: Terms,
) -> Receipt {
  claim if shown_to(caller, old state, id) is none { fails Refusal.not_found }
  claim if (old state).receipts.row(id) is some(was) { succeeds == may_release(was, caller, terms) }
  claim if succeeds and (old state).receipts.row(id) is some(was) {
    state.receipts.row(id) == result and result.pledged_kg() == was.pledged_kg() - terms.kg
  }

  claim if succeeds {
    last_event(state) is some(:release(lent)) and lent.lender == caller
  }

  var receipt = visible_receipt(state, caller, id)
  receipt.release(caller, terms)
  state.put_receipt(id, receipt)
  register.record(edit state, now, caller, id, terms.kg, :release(Lent { lender: caller }))
  receipt
}

// `new_receipt` is the id of the receipt that `to` is issued.
pub data Transferred { receipt: Receipt, new_receipt: Int }

pub fn Office.transfer(
  self,
  edit state: State,
  caller: Str,
  now: Moment,
  id: Int,
  terms: Terms,
  to: Str,
) -> Transferred {
  claim if shown_to(caller, old state, id) is none { fails Refusal.not_found }
  claim if (old state).receipts.row(id) is some(was) {
    held = (old state).catalog.open_by_holder.count_in(:under(to))

    // Moving a whole receipt to its own holder closes one as it opens another.
    would_hold = if to == caller and terms.kg == was.kg { held } else { held + 1 }
    succeeds
      == (may_use(was, caller, terms.version, terms.kg)
        and @callers.has(to)
        and ((old state).transfers.row(caller) else 0) < @limits.transfers_per_caller
        and not (would_hold > held and would_hold > @limits.open_receipts_per_holder)
        and @has_room(old state))
  }

  claim if succeeds {
    state.receipts.row(id) == result.receipt
      and result.receipt.pledge == (old state).receipts.row(id)?.pledge
      and state.receipts.row(result.new_receipt) is some(issued)
      and issued.holder == to
      and issued.kg == terms.kg
      and issued.parent == id
  }

  claim if succeeds {
    last_event(state) is some(:transfer(sent))
      and sent.to == to
      and sent.new_receipt == result.new_receipt
  }

  var receipt = visible_receipt(state, caller, id)
  part = receipt.transfer(id, caller, terms, to, @callers)

  // The limit on open receipts is only judged here, so that it never turns a load away.
  adds_to_open = to != caller or receipt.is_open()
  if adds_to_open
      and state.catalog.open_by_holder.count_under(to) >= @limits.open_receipts_per_holder {
    fail Refusal.limit_reached
  }

  made = state.transfers_by(caller)
  if made >= @limits.transfers_per_caller { fail Refusal.limit_reached }
  state.transfers.put(caller, made + 1)
  state.put_receipt(id, receipt)
  new_receipt = @issue(edit state, part)
  register.record(edit state, now, caller, id, terms.kg, :transfer(Sent { to, new_receipt }))
  Transferred { receipt, new_receipt }
}

pub data Withdrawn { receipt: Receipt, drawn: GradeList }

pub fn Office.withdraw(
  self,
  edit state: State,
  caller: Str,
  now: Moment,
  id: Int,
  terms: Terms,
) -> Withdrawn {
  claim if shown_to(caller, old state, id) is none { fails Refusal.not_found }
  claim if (old state).receipts.row(id) is some(was) {
    succeeds == may_use(was, caller, terms.version, terms.kg)
  }

  claim if succeeds and (old state).receipts.row(id) is some(was) {
    ledger = (old state).ledger(was.grain)
    state.receipts.row(id) == result.receipt
      and result.receipt.kg == was.kg - terms.kg
      and result.receipt.pledge == was.pledge
      and result.drawn == draw(ledger.stock, ledger.outstanding, was.grade, terms.kg)
      and every at in 0..5 {
        state.ledger(was.grain).stock[at] == ledger.stock[at] - result.drawn[at]
      }
  }

  claim if succeeds {
    last_event(state) is some(:withdraw(shipped)) and shipped.drawn == result.drawn
  }

  var receipt = visible_receipt(state, caller, id)
  receipt.withdraw(caller, terms)
  state.put_receipt(id, receipt)
  drawn = state.edit_ledger(receipt.grain, ledger => ledger.withdraw(receipt.grade, terms.kg))
  register.record(edit state, now, caller, id, terms.kg, :withdraw(Shipped { drawn }))

  // Saving the ledger and the entry has left the receipt's row alone. The claim on what's saved
  // needs that, and a search for its proof doesn't always find it unaided.
  prove identical(state.receipts.row(id), some(receipt))
  Withdrawn { receipt, drawn }
}

// Saves a new receipt, and returns its id.
fn Office.issue(self, edit state: State, take receipt: Receipt) -> Int {
  if state.receipts.size() >= @limits.receipts { fail Refusal.limit_reached }
  state.add_receipt(receipt)
}

// Saves a new ticket, and returns it.
fn Office.file(self, edit state: State, id: TicketId, take ticket: Ticket) -> Ticket {
  if state.tickets.size() >= @limits.tickets { fail Refusal.limit_reached }
  state.tickets.insert(id, ticket)
  ticket
}

// R4, and the limit on tickets.
spec fn Office.may_file(self, state: State, operator: Str, id: Str) -> Bool {
  operator.starts_with("op-")
    and state.tickets.row(id) is none
    and state.tickets.count_in(:all) < @limits.tickets
}

// Whether the office has room for one more receipt.
spec fn Office.has_room(self, state: State) -> Bool { state.receipt_count() < @limits.receipts }

// The kind of the latest entry, with its own fields. The rules on every change settle the others.
spec fn last_event(state: State) -> Event? { state.entries.row(state.entry_count())?.event }
