// Voids a load through its route (R24 to R26).
import server/scenarios { start }
import ./office { Limits }
import ./scene {
  adjust_corn, client, entry_ids, expect_error, expect_json, load_corn, pledge, release,
  tokens_setting, transfer, void, with_callers, with_limited_server, with_server, withdraw,
}

with scenarios

fn read_all(paths: [Text]) -> List<Text> { paths.map(path => client("op-ann").get(path).body) }

// Expects a void to be refused, and to change nothing.
fn expect_refused(ticket: Str, version: Int, status: Int, word: Str) {
  paths: List<Text> = ["/stock/corn", "/receipts", "/entries"]
  before = read_all(paths)
  expect_error(void("op-ann", ticket, version), status, word)
  expect read_all(paths) == before
}

test "a void leaves the books as they were before its load, and its ticket as first given" {
  with_server(() => {
    _ = load_corn("T1", "bob", 2, 100)
    _ = withdraw("bob", 1, 1, 30)
    others: List<Text> = ["/stock/corn", "/stock/wheat", "/receipts/1"]
    before = read_all(others)
    (grain, grade) = (each("corn", "wheat"), each(1, 2, 5))
    record = client("op-ann").post(
      "/loads",
      """
        \{"ticket": "T2", "holder": "bob", "grain": "{grain}", "grade": {grade}, "gross_kg": 200000,
        "tare_kg": 1, "moisture": 400}
        """,
    )
    expect read_all(others) != before

    closed = """
      \{"id": 2, "grain": "{grain}", "grade": {grade}, "holder": "bob", "kg": 0, "pledged_kg": 0,
      "lender": null, "status": "closed", "version": 2, "parent": null}
      """
    expect_json(void("op-ann", "T2", 1), 200, closed)
    expect_json(client("bob").get("/receipts/2"), 200, closed)
    expect read_all(others) == before
    expect_error(withdraw("bob", 2, 2, 1), 409, "closed")

    expect_json(client("op-ann").get("/tickets/T2"), 200, record.body)
    expect_error(load_corn("T2", "bob", 2, 5), 409, "duplicate_ticket")
    expect load_corn("T3", "bob", 2, 5).int_at("receipt") == 3
  })
}

test "only an operator may void, which is judged after the size and before the rest" {
  with_callers(["op-ann", "opal", "bob"], () => {
    _ = load_corn("T1", "bob", 2, 100)
    expect_error(client("op-ann").get("/tickets/T1/void"), 405, "method_not_allowed")
    for name in ["bob", "opal"] {
      expect_error(client(name).post("/tickets/T1/void", "x".repeat(16_385)), 413, "too_large")
      expect_error(client(name).post("/tickets/%ff/void", "x"), 403, "forbidden")
      expect_error(void(name, "T1", 1), 403, "forbidden")
    }
  })
}

test "any operator may void, even once the holder and the load's operator are dropped" {
  with_server(() => {
    _ = load_corn("T1", "bob", 2, 100)
    start([tokens_setting(["op-al"])])
    expect void("op-al", "T1", 1).text_at("holder") == "bob"
    expect client("op-al").get("/entries?kind=void").text_at("entries.0.by") == "op-al"
  })
}

test "only a load's ticket is found" {
  with_server(() => {
    _ = load_corn("T1", "bob", 2, 100)
    _ = adjust_corn("A1", none, 2, 100)
    for ticket in ["A1", "T2", "t1", "1", "T_1", "%ff", "T".repeat(3000)] {
      expect_refused(ticket, 1, 404, "not_found")
    }
  })
}

test "a void's refusals come in the spec's order" {
  with_server(() => {
    for at in 1..=3 { _ = load_corn("T{at}", "bob", 2, 100) }
    _ = withdraw("bob", 1, 1, 100)
    _ = withdraw("bob", 2, 1, 1)
    for (id, version) in [(2, 2), (3, 1)] { _ = pledge("bob", id, version, 1, "cy") }
    expect adjust_corn("A1", 2, 1, 199).status() == 201

    expect_refused("T1", 1, 409, "closed")
    expect_refused("T2", 2, 409, "stale_version")
    expect_refused("T2", 3, 409, "spent")
    expect_refused("T3", 2, 409, "insufficient")
    expect adjust_corn("A2", 1, 2, 100).status() == 201
    expect_refused("T3", 2, 409, "pledged")
  })
}

test "a load stays spent after a split, or if its weight is sent back" {
  with_server(() => {
    _ = load_corn("T1", "bob", 2, 100)
    to = each("bob", "cy")
    expect transfer("bob", 1, 1, 1, to).status() == 200
    expect transfer(to, 2, 1, 1, "bob").status() == 200
    expect_refused("T1", 2, 409, "spent")
  })
}

test "a void needs all of its weight in its own grade, however much the others hold" {
  with_server(() => {
    _ = load_corn("T1", "bob", 2, 100)
    for grade in [1, 3] { _ = adjust_corn("A{grade}", none, grade, 500) }
    expect adjust_corn("S1", 2, none, 1).status() == 201
    expect_refused("T1", 1, 409, "insufficient")

    expect adjust_corn("A2", 3, 2, 1).status() == 201
    expect void("op-ann", "T1", 1).status() == 200
    expect_json(client("bob").get("/stock/corn"), 200, """
      \{"grain": "corn", "stock": [500, 0, 499, 0, 0], "outstanding": [0, 0, 0, 0, 0],
      "received_kg": 1000, "shipped_kg": 1}
      """)
  })
}

test "a pledged load is voided only once its lender has released it all, even by that lender" {
  with_server(() => {
    lender = each("cy", "op-ann")
    _ = load_corn("T1", "bob", 2, 100)
    _ = pledge("bob", 1, 1, 100, lender)
    expect_refused("T1", 2, 409, "pledged")
    _ = release(lender, 1, 2, 99)
    expect_refused("T1", 3, 409, "pledged")
    _ = release(lender, 1, 3, 1)
    expect void("op-ann", "T1", 4).int_at("version") == 5
  })
}

test "the operators and the holder see a void's entry, and a former lender doesn't" {
  with_server(() => {
    _ = load_corn("T1", "bob", 2, 100)
    _ = pledge("bob", 1, 1, 5, "cy")
    _ = release("cy", 1, 2, 5)
    _ = void("op-ann", "T1", 3)
    for query in ["?after=3", "?kind=void", "?receipt=1&kind=void"] {
      for name in ["op-ann", "bob"] { expect entry_ids(name, query).0 == [4] }
      for name in ["cy", "dee"] { expect entry_ids(name, query).0 == [] }
    }

    expect entry_ids("bob", "?kind=load").0 == [1]
  })
}

test "a void works in a full office, and makes no room there" {
  with_limited_server(Limits { tickets: 1, receipts: 1, transfers_per_caller: 0 }, () => {
    _ = load_corn("T1", "bob", 2, 100)
    expect void("op-ann", "T1", 1).status() == 200
    expect_error(load_corn("T2", "bob", 2, 100), 409, "limit_reached")
  })
}

test "a voided receipt no longer counts among its holder's open ones" {
  with_limited_server(Limits { open_receipts_per_holder: 1 }, () => {
    for holder in ["bob", "cy"] { _ = load_corn("T-{holder}", holder, 2, 100) }
    expect_error(transfer("cy", 2, 1, 1, "bob"), 409, "limit_reached")
    expect void("op-ann", "T-bob", 1).status() == 200
    expect transfer("cy", 2, 1, 1, "bob").status() == 200
  })
}
