// Each test breaks a rule on purpose, so that it's noticed if the rule is weakened or removed.
import format
import ./cover { Adjustment }
import ./entry { Loaded }
import ./receipt { Terms }
import ./refusal { Refusal }
import ./register
import ./ticket { AdjustmentRecord, Load }
import ./upgrade { add_openings }

fn callers() -> Set<Text> { Set.of(["cy", "dee"]) }

// Bob has 100 kg of grade 2 corn on receipt 1, and has pledged 60 kg of it to Cy. The warehouse has
// 10 kg of its own.
fn pledged_state() -> State {
  var state = State {}, receipt = Receipt(:corn, 2, "bob", 100)
  receipt.pledge_to("bob", Terms { version: 1, kg: 60 }, "cy", callers())
  state.receipts.insert(1, receipt)
  add_openings(edit state, Moment.epoch(), 1)
  state.edit_ledger(:corn, ledger => ledger.receive(2, 100))
  own_grain = Adjustment { from_grade: none, to_grade: 2, kg: 10 }
  state.tickets.insert("A1", ticket_by("op-ann", own_grain))
  state.edit_ledger(:corn, ledger => ledger.adjust(own_grain))
  state
}

const regrade = Adjustment { from_grade: 2, to_grade: 1, kg: 1 }

fn ticket_by(operator: Str, change: Adjustment = regrade) -> Ticket {
  :adjustment(AdjustmentRecord { grain: :corn, change: format.Flat(change), operator })
}

fn regrade_as(edit state: State, operator: Str) {
  state.tickets.insert("A2", ticket_by(operator))
  state.edit_ledger(:corn, ledger => ledger.adjust(regrade))
}

// Returns the first rule that's broken when `caller` makes this change, or "".
fn broken_by(caller: Str, change: fn(edit State) fails Refusal) -> Text {
  broken_from(pledged_state(), caller, change)
}

fn broken_from(before: State, caller: Str, change: fn(edit State) fails Refusal) -> Text {
  var after = copy before, tx = saved_state.fake_tx(caller, Moment.epoch())
  change(edit after)
  saved_state.run_rules(before, after, edit tx)
  if tx.broken_rule is some(broken) { broken.text() } else { "" }
}

// 7 kg of Bob's grade 2 corn, which dries to 5 kg.
const wet_corn = Load {
  holder: "bob",
  grain: :corn,
  grade: 2,
  gross_kg: 10,
  tare_kg: 3,
  moisture: 300,
}

// Its ticket, which names receipt 2.
fn wet_record() -> LoadRecord {
  LoadRecord {
    load: format.Flat(wet_corn),
    operator: "op-ann",
    net_kg: 7,
    shrink_kg: 2,
    kg: 5,
    receipt: 2,
  }
}

// Saves receipt 2, and stores the grain for it.
fn issue(edit state: State, grain: Grain, grade: Grade, holder: Str, kg: Amount) {
  state.receipts.insert(2, Receipt(grain, grade, holder, kg))
  state.edit_ledger(grain, ledger => ledger.receive(grade, kg))
}

fn withdraw_as_bob(edit state: State) {
  _ = state.receipts.update(1, receipt => receipt.withdraw("bob", Terms { version: 2, kg: 5 }))
  _ = state.edit_ledger(:corn, ledger => ledger.withdraw(2, 5))
}

fn release_as_cy(edit state: State, version: Int) {
  _ = state.receipts.update(1, receipt => receipt.release("cy", Terms { version, kg: 5 }))
}

test "a receipt can't be issued without its grain" {
  rule = "what's outstanding is what the receipts say"
  for (grain, grade, broken) in [
    (Grain.corn, 2, ""),
    (Grain.corn, 1, rule),
    (Grain.wheat, 2, rule),
  ] {
    expect broken == broken_by("op-ann", state => {
      state.tickets.insert("T1", :load(wet_record()))
      state.receipts.insert(2, Receipt(:corn, 2, "bob", 5))
      state.edit_ledger(grain, ledger => ledger.receive(grade, 5))
    })
  }
}

test "only its lender lowers a pledge" {
  expect broken_by("cy", state => release_as_cy(edit state, 2)) == ""
  expect broken_by(each("bob", "op-ann"), state => release_as_cy(edit state, 2))
    == "only its lender lowers a pledge"
}

test "only its holder spends a receipt" {
  expect broken_by("bob", withdraw_as_bob) == ""
  expect broken_by(each("cy", "op-ann"), withdraw_as_bob)
    == "only its holder spends or pledges a receipt"
}

test "a lender can't pass the rest of a pledge to someone else" {
  rule = "only its holder spends or pledges a receipt"
  for (lender, broken) in [("cy", ""), ("dee", rule)] {
    expect broken == broken_by("cy", state => {
      // This is receipt 1 at its next version, with 2 kg pledged.
      var lowered = Receipt(:corn, 2, "bob", 100)
      for version in [1, 2] {
        lowered.pledge_to("bob", Terms { version, kg: 1 }, lender, callers())
      }

      state.receipts.put(1, lowered)
    })
  }
}

test "a receipt can't skip a version, change hands or be deleted" {
  rule = "a receipt only moves on to its next version"
  expect rule == broken_by("cy", state => {
    release_as_cy(edit state, 2)
    release_as_cy(edit state, 3)
  })

  expect rule == broken_by("cy", state => {
    var stolen = Receipt(:corn, 2, "dee", 100)
    for version in [1, 2] {
      stolen.pledge_to("dee", Terms { version, kg: 1 }, "cy", callers())
    }

    state.receipts.put(1, stolen)
  })

  expect rule == broken_by("cy", state => {
    state.receipts.remove(1)
    state.receipts.insert(2, Receipt(:corn, 2, "cy", 100))
  })
}

test "a new receipt takes the next id" {
  wrong: List<List<Int>> = [[3], [0], [-1], [2, 3]]
  for ids in wrong {
    expect "a new receipt takes the next id" == broken_by("op-ann", state => {
      for id in ids {
        state.receipts.insert(id, Receipt(:corn, 2, "bob", 5))
        state.edit_ledger(:corn, ledger => ledger.receive(2, 5))
      }
    })
  }
}

test "a receipt with no parent needs a new load's ticket, and just one" {
  rule = "a new receipt comes from a load or its parent"
  for (receipt, copies, broken) in [(2, 1, ""), (2, 0, rule), (2, 2, rule), (1, 1, rule)] {
    expect broken == broken_by("op-ann", state => {
      issue(edit state, :corn, 2, "bob", 5)
      for at in 0..copies {
        state.tickets.insert("T{at}", :load(LoadRecord { ..wet_record(), receipt }))
      }
    })
  }
}

// Splits 5 kg off receipt 1 for Dee, and has the new receipt name `parent`.
fn transfer_as_bob(edit state: State, parent: Int) {
  var receipt = state.receipts.get(1) else panic("the state begins with it")
  part = receipt.transfer(parent, "bob", Terms { version: 2, kg: 5 }, "dee", callers())
  state.receipts.put(1, receipt)
  state.receipts.insert(2, part)
}

test "a receipt with a parent is for what that parent loses, in its grain and grade" {
  rule = "a new receipt comes from a load or its parent"
  expect broken_by("bob", state => transfer_as_bob(edit state, 1)) == ""
  expect broken_by("bob", state => transfer_as_bob(edit state, each(0, 2, 3))) == rule

  // Receipt 1 loses 5 kg of grade 2 corn.
  for (grain, grade, kg, broken) in [
    (Grain.corn, 2, 5, ""),
    (Grain.corn, 2, 4, rule),
    (Grain.corn, 2, 6, rule),
    (Grain.corn, 1, 5, rule),
    (Grain.wheat, 2, 5, rule),
  ] {
    expect broken == broken_by("bob", state => {
      _ = state.receipts.update(1, receipt => receipt.withdraw("bob", Terms { version: 2, kg: 5 }))
      var other = Receipt(grain, grade, "bob", 100)
      state.receipts.insert(2, other.transfer(1, "bob", Terms { version: 1, kg }, "dee", callers()))

      // The totals are made to agree, or the rule about those would come first.
      if (grain, grade, kg) != (Grain.corn, 2, 5) {
        _ = state.edit_ledger(:corn, ledger => ledger.withdraw(2, 5))
        state.edit_ledger(grain, ledger => ledger.receive(grade, kg))
      }
    })
  }
}

test "a load's ticket needs a new receipt that matches it" {
  rule = "a load's holder gets a new receipt for its weight"
  for (grain, grade, holder, kg, broken) in [
    (Grain.corn, 2, "bob", 5, ""),
    (Grain.wheat, 2, "bob", 5, rule),
    (Grain.corn, 1, "bob", 5, rule),
    (Grain.corn, 2, "op-ann", 5, rule),
    (Grain.corn, 2, "bob", 4, rule),
    (Grain.corn, 2, "bob", 7, rule),
  ] {
    expect broken == broken_by("op-ann", state => {
      state.tickets.insert("T1", :load(wet_record()))
      issue(edit state, grain, grade, holder, kg)
    })
  }

  // This matches receipt 1, which isn't new, and there's no receipt 2.
  load = format.Flat(Load { ..wet_corn, gross_kg: 103, moisture: 0 })
  record = LoadRecord {
    ..wet_record(),
    load,
    net_kg: 100,
    shrink_kg: 0,
    kg: 100,
    receipt: each(1, 2),
  }

  expect broken_by("op-ann", state => state.tickets.insert("T1", :load(record))) == rule
}

test "a load's ticket has the weights of R1" {
  rule = "a load is credited at its dried weight"
  for (net_kg, shrink_kg, kg, broken) in [
    (7, 2, 5, ""),
    (7, 1, 6, rule),
    (7, 3, 4, rule),
    (7, 2, 6, rule),
    (7, 0, 5, rule),
    (10, 2, 5, rule),
  ] {
    expect broken == broken_by("op-ann", state => {
      state.tickets.insert("T1", :load(LoadRecord { ..wet_record(), net_kg, shrink_kg, kg }))
      issue(edit state, :corn, 2, "bob", kg)
    })
  }
}

test "a ticket is never changed or deleted" {
  rule = "a ticket is never changed or deleted"
  expect broken_by("op-ann", state => regrade_as(edit state, "op-ann")) == ""
  expect broken_by("op-ann", state => state.tickets.put("A1", ticket_by("op-al"))) == rule
  expect broken_by("op-ann", state => state.tickets.remove("A1")) == rule
}

test "only an operator files a ticket, in their own name" {
  rule = "only an operator files a ticket, in their own name"
  for (caller, named, broken) in [
    ("op-al", "op-al", ""),
    ("op-al", "op-ann", rule),
    ("opal", "opal", rule),
    ("bob", "op-ann", rule),
    ("", "", rule),
  ] {
    expect broken_by(caller, state => regrade_as(edit state, named)) == broken
  }
}

test "stock moves just as its ticket says, and not without one" {
  rule = "stock only moves by a ticket, a void or a withdrawal"
  changes = [
    Adjustment { from_grade: none, to_grade: 1, kg: 5 },
    Adjustment { from_grade: none, to_grade: 1, kg: 6 },
    Adjustment { from_grade: none, to_grade: 2, kg: 5 },
    Adjustment { from_grade: 2, to_grade: 1, kg: 5 },
    Adjustment { from_grade: 2, to_grade: 3, kg: 5 },
    Adjustment { from_grade: 2, to_grade: none, kg: 5 },
    Adjustment { from_grade: 2, to_grade: none, kg: 6 },
  ]

  for made in changes {
    expect broken_by("op-ann", state => state.edit_ledger(:corn, ledger => ledger.adjust(made)))
      == rule
    expect broken_by("op-ann", state => state.tickets.insert("A2", ticket_by("op-ann", made)))
      == rule
    for filed in changes {
      broken = broken_by("op-ann", state => {
        state.tickets.insert("A2", ticket_by("op-ann", filed))
        state.edit_ledger(:corn, ledger => ledger.adjust(made))
      })

      expect broken == if filed == made { "" } else { rule }
    }
  }
}

test "a withdrawal ships no more than comes off its receipt, and nothing comes in unrecorded" {
  rule = "stock only moves by a ticket, a void or a withdrawal"
  sale = Adjustment { from_grade: 2, to_grade: none, kg: 1 }
  expect rule == broken_by("bob", state => {
    withdraw_as_bob(edit state)
    state.edit_ledger(:corn, ledger => ledger.adjust(sale))
  })

  // This leaves the stock as it was, but not the totals.
  expect rule == broken_by("op-ann", state => state.edit_ledger(:corn, ledger => {
    ledger.adjust(sale)
    ledger.adjust(Adjustment { from_grade: none, to_grade: 2, kg: 1 })
  }))
}

test "an entry is never changed or removed" {
  rule = "an entry is never changed or removed"
  expect broken_by("op-ann", state => _ = state.entries.update(1, entry => entry.kg = 99)) == rule
  expect broken_by("op-ann", state => state.entries.remove(1)) == rule
}

// Bob also has the wet load, as ticket T1 and receipt 2, and one just like it as T2 and receipt 3.
fn loaded_state() -> State {
  var state = pledged_state()
  for (ticket, receipt) in [("T1", 2), ("T2", 3)] {
    state.tickets.insert(ticket, :load(LoadRecord { ..wet_record(), receipt }))
    state.receipts.insert(receipt, Receipt(:corn, 2, "bob", 5))
    state.edit_ledger(:corn, ledger => ledger.receive(2, 5))
  }

  state
}

// Takes `kg` off a receipt, whoever asks.
fn lower(edit state: State, id: Int, kg: Amount) {
  var receipt = state.receipts.get(id) else panic("the state begins with it")
  receipt.withdraw("bob", Terms { version: receipt.version, kg })
  state.receipts.put(id, receipt)
}

fn record_void(edit state: State, ticket: Str, id: Int, kg: Amount) {
  register.record(edit state, Moment.epoch(), "op-ann", id, kg, :void(Loaded { ticket }))
}

// Takes `kg` off a receipt and off the books, and calls that a void of this ticket.
fn void_as_asked(edit state: State, ticket: Str, id: Int, kg: Amount) {
  lower(edit state, id, kg)
  state.edit_ledger(:corn, ledger => ledger.void(2, kg))
  record_void(edit state, ticket, id, kg)
}

test "only an operator voids a load" {
  rule = "only an operator voids a load"
  for (caller, broken) in [
    ("op-ann", ""),
    ("op-al", ""),
    ("bob", rule),
    ("opal", rule),
    ("", rule),
  ] {
    expect broken_from(loaded_state(), caller, state => void_as_asked(edit state, "T1", 2, 5))
      == broken
  }
}

test "a void is for a load's own receipt, and for all of its weight" {
  rule = "a void closes just its load's whole receipt"
  for (ticket, id, kg, broken) in [
    ("T2", 3, 5, ""),
    ("T1", 3, 5, rule),
    ("A1", 3, 5, rule),
    ("T9", 3, 5, rule),
    ("T2", 3, 4, rule),
  ] {
    expect broken_from(loaded_state(), "op-ann", state => void_as_asked(edit state, ticket, id, kg))
      == broken
  }

  // The entry has the load's weight, but the receipt keeps some.
  expect rule == broken_from(loaded_state(), "op-ann", state => {
    lower(edit state, 2, 4)
    state.edit_ledger(:corn, ledger => ledger.void(2, 4))
    record_void(edit state, "T1", 2, 5)
  })
}

test "a load isn't voided twice, or once some of it is spent" {
  rule = "a void closes just its load's whole receipt"
  var voided = loaded_state(), spent = loaded_state()
  void_as_asked(edit voided, "T1", 2, 5)
  expect broken_from(voided, "op-ann", state => record_void(edit state, "T1", 2, 5)) == rule

  lower(edit spent, 2, 1)
  _ = spent.edit_ledger(:corn, ledger => ledger.withdraw(2, 1))
  expect broken_from(spent, "op-ann", state => void_as_asked(edit state, "T1", 2, 4)) == rule
}

test "a void changes no other receipt, not even one that the operator may change" {
  var before = loaded_state()
  before.receipts.put(3, Receipt(:corn, 2, "op-ann", 5))
  expect "a void closes just its load's whole receipt" == broken_from(before, "op-ann", state => {
    terms = Terms { version: 1, kg: 1 }
    _ = state.receipts.update(3, receipt => receipt.pledge_to("op-ann", terms, "cy", callers()))
    void_as_asked(edit state, "T1", 2, 5)
  })
}

test "a void can't end a pledge, even one to the operator" {
  (lender, rule) = each(
    ("cy", "only its lender lowers a pledge"),
    ("op-ann", "a void closes just its load's whole receipt"),
  )
  var before = loaded_state()
  terms = Terms { version: 1, kg: 1 }
  _ = before.receipts.update(2, receipt => receipt.pledge_to("bob", terms, lender, Set.of([
    lender,
  ])))
  expect rule == broken_from(before, "op-ann", state => {
    var closed = Receipt(:corn, 2, "bob", 5)
    closed.withdraw("bob", terms)
    closed.void(2, 4, 4)
    state.receipts.put(2, closed)
    state.edit_ledger(:corn, ledger => ledger.void(2, 5))
    record_void(edit state, "T1", 2, 5)
  })
}

test "a void takes from its own grade and from what was received, and nothing else does" {
  rule = "stock only moves by a ticket, a void or a withdrawal"
  expect rule == broken_from(loaded_state(), "op-ann", state => {
    lower(edit state, 2, 5)
    _ = state.edit_ledger(:corn, ledger => ledger.withdraw(2, 5))
    record_void(edit state, "T1", 2, 5)
  })

  // This takes 1 kg of the five from grade 1.
  var before = loaded_state()
  regrade_as(edit before, "op-ann")
  expect rule == broken_from(before, "op-ann", state => {
    state.edit_ledger(:corn, ledger => ledger.adjust(Adjustment {
      from_grade: 1,
      to_grade: 2,
      kg: 1,
    }))

    void_as_asked(edit state, "T1", 2, 5)
  })

  // This has no entry, so it isn't a void.
  expect rule == broken_from(loaded_state(), "bob", state => {
    lower(edit state, 2, 5)
    state.edit_ledger(:corn, ledger => ledger.void(2, 5))
  })
}
