// Each test breaks a rule on purpose, so that it's noticed if the rule is weakened or removed.
import format
import ./cover { Adjustment }
import ./receipt { Terms }
import ./refusal { Refusal }
import ./ticket { AdjustmentRecord }

// Bob has 100 kg of grade 2 corn on receipt 1, and has pledged 60 kg of it to Cy.
fn pledged_state() -> State {
  var state = State {}, receipt = Receipt(:corn, 2, "bob", 100)
  receipt.pledge_to("bob", Terms { version: 1, kg: 60 }, "cy", Set.of(["cy"]))
  state.receipts.insert(1, receipt)
  state.edit_ledger(:corn, ledger => ledger.receive(2, 100))
  state.tickets.insert("A1", ticket_by("op-ann"))
  state
}

fn ticket_by(operator: Str) -> Ticket {
  change = Adjustment { from_grade: 1, to_grade: 2, kg: 1 }
  :adjustment(AdjustmentRecord { grain: :corn, change: format.Flat(change), operator })
}

// Returns the first rule that's broken when `caller` makes this change, or "".
fn broken_by(caller: Str, change: fn(edit State) fails Refusal) -> Text {
  before = pledged_state()
  var after = copy before, tx = saved_state.fake_tx(caller, Moment.epoch())
  change(edit after)
  saved_state.run_rules(before, after, edit tx)
  if tx.broken_rule is some(broken) { broken.text() } else { "" }
}

fn withdraw_as_bob(edit state: State) {
  _ = state.receipts.update(1, receipt => receipt.withdraw("bob", Terms { version: 2, kg: 5 }))
  _ = state.edit_ledger(:corn, ledger => ledger.withdraw(2, 5))
}

fn release_as_cy(edit state: State, version: Int) {
  _ = state.receipts.update(1, receipt => receipt.release("cy", Terms { version, kg: 5 }))
}

test "a receipt can't be issued without its grain" {
  rule = "what's outstanding is what the receipts say"
  for (grain, grade, broken) in [
    (Grain.corn, 2, ""),
    (Grain.corn, 1, rule),
    (Grain.wheat, 2, rule),
  ] {
    expect broken == broken_by("op-ann", state => {
      state.receipts.insert(2, Receipt(:corn, 2, "bob", 5))
      state.edit_ledger(grain, ledger => ledger.receive(grade, 5))
    })
  }
}

test "only its lender lowers a pledge" {
  expect broken_by("cy", state => release_as_cy(edit state, 2)) == ""
  expect broken_by(each("bob", "op-ann"), state => release_as_cy(edit state, 2))
    == "only its lender lowers a pledge"
}

test "only its holder spends a receipt" {
  expect broken_by("bob", withdraw_as_bob) == ""
  expect broken_by(each("cy", "op-ann"), withdraw_as_bob)
    == "only its holder spends or pledges a receipt"
}

test "a receipt can't skip a version, change hands or be deleted" {
  rule = "a receipt only moves on to its next version"
  expect rule == broken_by("cy", state => {
    release_as_cy(edit state, 2)
    release_as_cy(edit state, 3)
  })

  expect rule == broken_by("cy", state => {
    var stolen = Receipt(:corn, 2, "dee", 100)
    for version in [1, 2] {
      stolen.pledge_to("dee", Terms { version, kg: 1 }, "cy", Set.of(["cy"]))
    }

    state.receipts.put(1, stolen)
  })

  expect rule == broken_by("cy", state => {
    state.receipts.remove(1)
    state.receipts.insert(2, Receipt(:corn, 2, "cy", 100))
  })
}

test "a new receipt takes the next id" {
  wrong: List<List<Int>> = [[3], [0], [-1], [2, 3]]
  for ids in wrong {
    expect "a new receipt takes the next id" == broken_by("op-ann", state => {
      for id in ids {
        state.receipts.insert(id, Receipt(:corn, 2, "bob", 5))
        state.edit_ledger(:corn, ledger => ledger.receive(2, 5))
      }
    })
  }
}

test "a ticket is never changed or deleted" {
  rule = "a ticket is never changed or deleted"
  expect broken_by("op-ann", state => state.tickets.put("A2", ticket_by("op-ann"))) == ""
  expect broken_by("op-ann", state => state.tickets.put("A1", ticket_by("op-al"))) == rule
  expect broken_by("op-ann", state => state.tickets.remove("A1")) == rule
}

test "only an operator files a ticket, in their own name" {
  rule = "only an operator files a ticket, in their own name"
  for (caller, named, broken) in [
    ("op-al", "op-al", ""),
    ("op-al", "op-ann", rule),
    ("opal", "opal", rule),
    ("bob", "op-ann", rule),
    ("", "", rule),
  ] {
    expect broken_by(caller, state => state.tickets.insert("A2", ticket_by(named))) == broken
  }
}
