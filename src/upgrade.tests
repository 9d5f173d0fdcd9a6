// Starts the server on data that earlier releases saved. The table at the top of upgrade.stet says
// what each kind of data lacks, and this file goes by its names.
import format
import settings
import server/saved_state { Tx }
import server/saved_state_disk
import server/scenarios { kill, power_loss, run_command, set_disk_fault, start, wait }
import ./entry { Entry }
import ./ledger { Ledger }
import ./main as office_main
import ./office { Limits }
import ./receipt { Receipt, Terms }
import ./scene {
  client, entry_ids, expect_entries, expect_error, load_corn, receipt_ids, release, tokens_setting,
  transfer, void, with_server, withdraw,
}
import ./ticket { Load, LoadRecord, Ticket }

with scenarios

// In the order of their releases.
type OlderData = before_counts | before_register | before_catalog

// The tables that each had. The indexes of a table in memory aren't saved.
type BeforeCounts {
  ledgers: store.Table<Text, Ledger> = store.Table(),
  tickets: store.Table<Text, Ticket> = store.Table(),
  receipts: store.Table<Int, Receipt> = store.Table(),
}

BeforeCounts is store.Tables

BeforeCounts is saved_state.Stored {
  fn rules(_before: BeforeCounts, _after: BeforeCounts, edit _tx: Tx) {}
}

type BeforeRegister {
  ledgers: store.Table<Text, Ledger> = store.Table(),
  tickets: store.Table<Text, Ticket> = store.Table(),
  receipts: store.Table<Int, Receipt> = store.Table(),
  transfers: store.Table<Text, Int> = store.Table(),
}

BeforeRegister is store.Tables

BeforeRegister is saved_state.Stored {
  fn rules(_before: BeforeRegister, _after: BeforeRegister, edit _tx: Tx) {}
}

// This leaves out the entries' indexes, which the next start builds.
type BeforeCatalog {
  ledgers: store.Table<Text, Ledger> = store.Table(),
  tickets: store.Table<Text, Ticket> = store.Table(),
  receipts: store.Table<Int, Receipt> = store.Table(),
  transfers: store.Table<Text, Int> = store.Table(),
  entries: store.Table<Int, Entry, store.OnDisk> = store.Table(),
}

BeforeCatalog is store.Tables

BeforeCatalog is saved_state.Stored {
  fn rules(_before: BeforeCatalog, _after: BeforeCatalog, edit _tx: Tx) {}
}

fn old_load(holder: Str, receipt: Int) -> Ticket {
  load = Load { holder, grain: :corn, grade: 1, gross_kg: 100, tare_kg: 0, moisture: 0 }
  :load(LoadRecord {
    load: format.Flat(load),
    operator: "op-al",
    net_kg: 100,
    shrink_kg: 0,
    kg: 100,
    receipt,
  })
}

// Receipts 1, 2 and 3 are Bob's, Cy's and Dee's. Bob has made four transfers, Cy two and Dee none.
fn add_old_rows(edit state: BeforeCounts) {
  callers: Set<Text> = Set.of(["bob", "cy", "dee"])
  var ledger = Ledger()
  for at, holder in ["bob", "cy", "dee"] {
    state.receipts.insert(at + 1, Receipt(:corn, 1, holder, 100))
    state.tickets.insert("T-{holder}", old_load(holder, at + 1))
    ledger.receive(1, 100)
  }

  state.ledgers.put("corn", ledger)
  for (id, kg, to) in [
    (1, 10, "bob"),  // makes receipt 4
    (4, 10, "cy"),   // closes it, and makes receipt 5
    (5, 10, "dee"),
    (2, 10, "bob"),
    (1, 10, "dee"),
    (1, 10, "dee"),
  ] {
    var receipt = state.receipts.get(id) else panic("each comes after its parent")
    terms = Terms { version: receipt.version, kg }
    part = receipt.transfer(id, copy receipt.holder, terms, to, callers)
    state.receipts.put(id, receipt)
    state.receipts.insert(state.receipts.size() + 1, part)
  }

  loan = Terms { version: 1, kg: 4 }
  expect state.receipts.update(6, receipt => receipt.pledge_to("dee", loan, "cy", callers))
}

fn save_before_counts() -> u8 {
  older = saved_state.Database<BeforeCounts>.new()
  with saved_state.Store = older.open() {
    older.change(rules.no_caller(), (state, _) => add_old_rows(edit state))
  }

  0
}

fn save_before_register() -> u8 {
  older = saved_state.Database<BeforeRegister>.new()
  with saved_state.Store = older.open() {
    older.change(rules.no_caller(), (state, _) => {
      state.transfers.put("bob", 4)
      state.transfers.put("cy", 2)
    })
  }

  0
}

// Writes the openings under a clock that's ten years ahead.
fn save_before_catalog() -> u8 {
  older = saved_state.Database<BeforeCatalog>.new()
  with saved_state.Store = saved_state_disk.open(older) {
    older.change(rules.no_caller(), (state, tx) => {
      for (id, receipt) in state.receipts.all().to_list() {
        if not receipt.is_open() { continue }
        state.entries.insert(state.entries.size() + 1, Entry {
          at: tx.now.round_down(1s) + 24h * 3653,
          by: none,
          receipt: id,
          version: receipt.version,
          holder: receipt.holder,
          grain: receipt.grain,
          grade: receipt.grade,
          kg: receipt.kg,
          event: :opening(Opened {
            pledged_kg: receipt.pledged_kg(),
            lender: receipt.pledge?.lender,
          }),
        })
      }
    })
  }

  0
}

// Does what the release that saved this kind of data did, given the data of the release before it.
fn save_older(name: Str) -> u8 {
  match OlderData.from_name(name) else panic("the scenes run no other program") {
    :before_counts => save_before_counts()
    :before_register => save_before_register()
    :before_catalog => save_before_catalog()
  }
}

// It allows each caller three transfers, and needs three changes to catalog the nine receipts, and
// three for the seven openings. A closure won't do, since only a function of this name gets a new
// copy of the library's own state at each start, as a real process does.
fn main() {
  open_receipts_per_holder = settings.int("OPEN_RECEIPTS", 0, 10_000) else 10_000
  limits = Limits { transfers_per_caller: 3, open_receipts_per_holder }
  office_main.serve(limits, rows_per_change: 3)
}

// The scene starts the server itself.
fn with_older(saved: OlderData, scene: fn()) {
  scenarios.run(
    main,
    autostart: false,
    settings: [tokens_setting(["op-ann", "bob", "cy", "dee"])],
    other_programs: name => save_older(name) catch _ { 1 },
    () => {
      for older in OlderData.all.first_items(Int(saved) + 1) {
        expect run_command("", program: older.name).exit_code == 0
      }

      scene()
    },
  )
}

// In these scenes `start` returns after 50 ms, and an upgrade's changes take longer than that.
fn start_up(settings: [Text]) {
  start(settings)
  wait(1s)
}

// Transfers from this receipt until that's refused, and returns how many transfers were made.
fn transfers_left(holder: Str, id: Int) -> Int {
  version = client(holder).get("/receipts/{id}").int_at("version")
  var made = 0
  loop {
    reply = transfer(holder, id, version + made, 1, holder)
    if reply.status() != 200 {
      expect_error(reply, 409, "limit_reached")
      return made
    }

    made += 1
  }
}

fn everyones_transfers_left() -> [Int; 3] {
  [transfers_left("bob", 1), transfers_left("cy", 2), transfers_left("dee", 3)]
}

// Receipts 4 and 5 are closed, so they have none.
fn openings() -> List<Text> {
  free = `"pledged_kg": 0, "lender": null`
  [
    (1, 1, 4, "bob", 70, free),
    (2, 2, 2, "cy", 90, free),
    (3, 3, 1, "dee", 100, free),
    (4, 6, 2, "dee", 10, `"pledged_kg": 4, "lender": "cy"`),
    (5, 7, 1, "bob", 10, free),
    (6, 8, 1, "dee", 10, free),
    (7, 9, 1, "dee", 10, free),
  ].map(((id, receipt, version, holder, kg, pledge)) => """
    \{"id": {id}, "kind": "opening", "by": null, "receipt": {receipt}, "version": {version},
    "holder": "{holder}", "grain": "corn", "grade": 1, "kg": {kg}, {pledge}}
    """)
}

fn expect_old_rows() {
  expect receipt_ids("op-ann").0 == [1, 2, 3, 4, 5, 6, 7, 8, 9]
  expect receipt_ids("bob").0 == [1, 4, 7]
  expect receipt_ids("cy").0 == [2, 5, 6]
  expect receipt_ids("dee").0 == [3, 6, 8, 9]
  for at, holder in ["bob", "cy", "dee"] {
    expect client("op-ann").get("/tickets/T-{holder}").int_at("receipt") == at + 1
  }
}

test "older receipts are on their parties' pages, and the open ones count toward the limit" {
  with_older(each(OlderData.all), () => {
    for _ in 0..each(1, 2) { start_up(["OPEN_RECEIPTS=4"]) }
    expect_old_rows()
    expect_error(load_corn("T-bob", "bob", 1, 10), 409, "duplicate_ticket")

    // Dee has four open receipts. Bob has two, and one that's closed.
    expect_error(transfer("cy", 2, 2, 1, "dee"), 409, "limit_reached")
    expect [1, 2, 3].map(version => transfer("dee", 3, version, 1, "bob").status())
      == [200, 200, 409]
    expect release("cy", 6, 2, 4).status() == 200
    expect receipt_ids("cy").0 == [2, 5]
    expect receipt_ids("bob").0 == [1, 4, 7, 10, 11]
  })
}

test "a register that's already misdated keeps its times, and goes on with today's" {
  with_older(:before_catalog, () => {
    start_up([])
    expect load_corn("T1", "bob", 1, 10).status() == 201
    page = client("op-ann").get("/entries")
    expect List.filled_by(8, at => page.text_at("entries.{at}.at").starts_with("2037-03-01"))
      == [true, true, true, true, true, true, true, false]
    expect page.text_at("entries.7.at").starts_with("2027-03-01")
  })
}

test "older transfers count, once, and a caller who's past the limit can do all else" {
  with_older(:before_counts, () => {
    for _ in 0..each(1, 2) { start_up([]) }
    expect everyones_transfers_left() == [0, 1, 3]
    start_up([])
    expect everyones_transfers_left() == [0, 0, 0]
    expect withdraw("bob", 1, 4, 70).status() == 200
    expect load_corn("T1", "bob", 1, 10).int_at("receipt") == 14
  })
}

test "they count for a name that isn't in TOKENS at the first start" {
  with_older(:before_counts, () => {
    start_up([tokens_setting(["op-ann", "dee"])])
    expect transfer("dee", 3, 1, 1, "dee").status() == 200
    start_up([tokens_setting(["op-ann", "bob", "cy", "dee"])])
    expect everyones_transfers_left() == [0, 1, 2]
  })
}

test "whatever fails during the first start, no row is lost, and each count and opening is made once" {
  set_time_limit(300s)
  with_older(each(OlderData.before_counts, OlderData.before_catalog), () => {
    simulate(() => start_up([]))
    power_loss()
    start_up([])
    expect_old_rows()
    expect_entries("op-ann", "", none, openings())
    expect everyones_transfers_left() == [0, 1, 3]
  })
}

test "once they're counted, it starts on a full disk" {
  with_older(:before_counts, () => {
    start_up([])
    kill()
    set_disk_fault(:full)
    start_up([])
    expect client("bob").get("/receipts/1").int_at("kg") == 70
    expect_entries("op-ann", "", none, openings())
  })
}

test "each open receipt gets one opening, as it stood, whichever release saved it" {
  with_older(each(OlderData.all), () => {
    for _ in 0..each(1, 2) { start_up([]) }
    expect_entries("op-ann", "", none, openings())

    expect release("cy", 6, 2, 4).status() == 200
    expect transfer("dee", 9, 1, 1, "bob").int_at("new_receipt") == 10
    expect load_corn("T1", "bob", 1, 10).status() == 201
    kill()
    start_up([])
    expect_entries("op-ann", "?kind=opening", none, openings())
    expect entry_ids("op-ann", "?after=7").0 == [8, 9, 10]

    // Cy holds receipt 2, and was the lender on receipt 6.
    expect entry_ids("cy").0 == [2, 4, 8]
  })
}

test "a load from before the register can be voided, unless it was spent back then" {
  with_older(:before_counts, () => {
    start_up([])
    expect_error(void("op-ann", "T-cy", 2), 409, "spent")
    expect void("op-ann", "T-dee", 1).text_at("status") == "closed"
    expect client("bob").get("/stock/corn").int_at("received_kg") == 200

    kill()
    start_up([])
    expect_entries("op-ann", "?kind=opening", none, openings())
    expect entry_ids("dee", "?receipt=3").0 == [3, 8]
  })
}

test "a new office gets no openings, and starts on a full disk with nothing to count" {
  with_server(() => {
    for at in 0..10 { expect load_corn("T{at}", "bob", 1, 10).status() == 201 }
    kill()
    set_disk_fault(:full)
    start([])
    expect entry_ids("bob").0.size == 10
  })
}
