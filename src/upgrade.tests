// Starts the server on data that earlier releases saved. It has no register, and the first
// release's has no counts of transfers either.
import format
import server/rules
import server/saved_state { Tx }
import server/scenarios { kill, power_loss, run_command, set_disk_fault, start, wait }
import server/store
import ./ledger { Ledger }
import ./main
import ./office { Limits }
import ./receipt { Receipt, Terms }
import ./scene {
  client, entry_ids, expect_entries, expect_error, load_corn, release, tokens_setting, transfer,
  void, with_server, withdraw,
}
import ./ticket { Load, LoadRecord, Ticket }

with scenarios

// The tables that the first release stored. Indexes aren't saved.
type OldState {
  ledgers: store.Table<Text, Ledger> = store.Table(),
  tickets: store.Table<Text, Ticket> = store.Table(),
  receipts: store.Table<Int, Receipt> = store.Table(),
}

OldState is store.Tables

OldState is saved_state.Stored {
  fn rules(_before: OldState, _after: OldState, edit _tx: Tx) {}
}

// The second release's.
type CountedState {
  ledgers: store.Table<Text, Ledger> = store.Table(),
  tickets: store.Table<Text, Ticket> = store.Table(),
  receipts: store.Table<Int, Receipt> = store.Table(),
  transfers: store.Table<Text, Int> = store.Table(),
}

CountedState is store.Tables

CountedState is saved_state.Stored {
  fn rules(_before: CountedState, _after: CountedState, edit _tx: Tx) {}
}

fn old_load(holder: Str, receipt: Int) -> Ticket {
  load = Load { holder, grain: :corn, grade: 1, gross_kg: 100, tare_kg: 0, moisture: 0 }
  :load(LoadRecord {
    load: format.Flat(load),
    operator: "op-al",
    net_kg: 100,
    shrink_kg: 0,
    kg: 100,
    receipt,
  })
}

// Receipts 1, 2 and 3 are Bob's, Cy's and Dee's. Bob has made four transfers, Cy two and Dee none.
fn add_old_rows(edit state: OldState) {
  parties: Set<Text> = Set.of(["bob", "cy", "dee"])
  var ledger = Ledger()
  for at, holder in ["bob", "cy", "dee"] {
    state.receipts.insert(at + 1, Receipt(:corn, 1, holder, 100))
    state.tickets.insert("T-{holder}", old_load(holder, at + 1))
    ledger.receive(1, 100)
  }

  state.ledgers.put("corn", ledger)
  for (id, kg, to) in [
    (1, 10, "bob"),  // makes receipt 4
    (4, 10, "cy"),   // closes it, and makes receipt 5
    (5, 10, "dee"),
    (2, 10, "bob"),
    (1, 10, "dee"),
    (1, 10, "dee"),
  ] {
    var receipt = state.receipts.get(id) else panic("each comes after its parent")
    terms = Terms { version: receipt.version, kg }
    part = receipt.transfer(id, copy receipt.holder, terms, to, parties)
    state.receipts.put(id, receipt)
    state.receipts.insert(state.receipts.size() + 1, part)
  }

  loan = Terms { version: 1, kg: 4 }
  expect state.receipts.update(6, receipt => receipt.pledge_to("dee", loan, "cy", parties))
}

fn save_old_data() -> u8 {
  database = saved_state.Database<OldState>.new()
  with saved_state.Store = database.open() {
    database.change(rules.no_caller(), (state, _) => add_old_rows(edit state))
  }

  0
}

fn save_counts() -> u8 {
  database = saved_state.Database<CountedState>.new()
  with saved_state.Store = database.open() {
    database.change(rules.no_caller(), (state, _) => {
      state.transfers.put("bob", 4)
      state.transfers.put("cy", 2)
    })
  }

  0
}

// The scene starts the server itself, which then allows each caller three transfers, and needs
// three changes to list the nine receipts, and three for the seven openings.
fn with_old_data(scene: fn()) {
  scenarios.run(
    () => {
      main.serve(Limits { transfers_per_caller: 3 }, rows_per_change: 3) catch _ {
        return 1  // as `main` exits
      }

      0
    },
    autostart: false,
    settings: [tokens_setting(["op-ann", "bob", "cy", "dee"])],
    other_programs: name => (if name == "old" { save_old_data() } else { save_counts() }) catch _ {
      1
    },
    () => {
      expect run_command("", program: "old").exit_code == 0
      scene()
    },
  )
}

// In these scenes `start` returns after 50 ms, and an upgrade's changes take longer than that.
fn start_up(settings: [Text]) {
  start(settings)
  wait(1s)
}

// Transfers from this receipt until that's refused, and returns how many transfers were made.
fn transfers_left(holder: Str, id: Int) -> Int {
  version = client(holder).get("/receipts/{id}").int_at("version")
  var made = 0
  loop {
    reply = transfer(holder, id, version + made, 1, holder)
    if reply.status() != 200 {
      expect_error(reply, 409, "limit_reached")
      return made
    }

    made += 1
  }
}

fn everyones_transfers_left() -> [Int; 3] {
  [transfers_left("bob", 1), transfers_left("cy", 2), transfers_left("dee", 3)]
}

// Receipts 4 and 5 are closed, so they have none.
fn openings() -> List<Text> {
  free = `"pledged_kg": 0, "lender": null`
  [
    (1, 1, 4, "bob", 70, free),
    (2, 2, 2, "cy", 90, free),
    (3, 3, 1, "dee", 100, free),
    (4, 6, 2, "dee", 10, `"pledged_kg": 4, "lender": "cy"`),
    (5, 7, 1, "bob", 10, free),
    (6, 8, 1, "dee", 10, free),
    (7, 9, 1, "dee", 10, free),
  ].map(((id, receipt, version, holder, kg, pledge)) => """
    \{"id": {id}, "kind": "opening", "by": null, "receipt": {receipt}, "version": {version},
    "holder": "{holder}", "grain": "corn", "grade": 1, "kg": {kg}, {pledge}}
    """)
}

test "older transfers count, once, and a caller who's past the limit can do all else" {
  with_old_data(() => {
    for _ in 0..each(1, 2) { start_up([]) }
    expect everyones_transfers_left() == [0, 1, 3]
    start_up([])
    expect everyones_transfers_left() == [0, 0, 0]
    expect withdraw("bob", 1, 4, 70).status() == 200
    expect load_corn("T1", "bob", 1, 10).int_at("receipt") == 14
  })
}

test "they count for a name that isn't in TOKENS at the first start" {
  with_old_data(() => {
    start_up([tokens_setting(["op-ann", "dee"])])
    expect transfer("dee", 3, 1, 1, "dee").status() == 200
    start_up([tokens_setting(["op-ann", "bob", "cy", "dee"])])
    expect everyones_transfers_left() == [0, 1, 2]
  })
}

test "whatever fails during the first start, they're counted once, and each opening is written once" {
  set_time_limit(300s)
  with_old_data(() => {
    simulate(() => start_up([]))
    power_loss()
    start_up([])
    expect_entries("op-ann", "", none, openings())
    expect everyones_transfers_left() == [0, 1, 3]
  })
}

test "once they're counted, it starts on a full disk" {
  with_old_data(() => {
    start_up([])
    kill()
    set_disk_fault(:full)
    start_up([])
    expect client("bob").get("/receipts/1").int_at("kg") == 70
    expect_entries("op-ann", "", none, openings())
  })
}

test "each open receipt gets one opening, as it stood, whichever release saved it" {
  with_old_data(() => {
    if each(false, true) { expect run_command("", program: "counting").exit_code == 0 }
    for _ in 0..each(1, 2) { start_up([]) }
    expect_entries("op-ann", "", none, openings())

    expect release("cy", 6, 2, 4).status() == 200
    expect transfer("dee", 9, 1, 1, "bob").int_at("new_receipt") == 10
    expect load_corn("T1", "bob", 1, 10).status() == 201
    kill()
    start_up([])
    expect_entries("op-ann", "?kind=opening", none, openings())
    expect entry_ids("op-ann", "?after=7").0 == [8, 9, 10]

    // Cy holds receipt 2, and was the lender on receipt 6.
    expect entry_ids("cy").0 == [2, 4, 8]
  })
}

test "a load from before the register can be voided, unless it was spent back then" {
  with_old_data(() => {
    start_up([])
    expect_error(void("op-ann", "T-cy", 2), 409, "spent")
    expect void("op-ann", "T-dee", 1).text_at("status") == "closed"
    expect client("bob").get("/stock/corn").int_at("received_kg") == 200

    kill()
    start_up([])
    expect_entries("op-ann", "?kind=opening", none, openings())
    expect entry_ids("dee", "?receipt=3").0 == [3, 8]
  })
}

test "a new office gets no openings, and starts on a full disk with nothing to count" {
  with_server(() => {
    for at in 0..10 { expect load_corn("T{at}", "bob", 1, 10).status() == 201 }
    kill()
    set_disk_fault(:full)
    start([])
    expect entry_ids("bob").0.size == 10
  })
}
