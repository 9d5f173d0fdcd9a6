import server/scenarios { kill, move_clock, start }
import ./office { Limits }
import ./scene {
  adjust_corn, client, entry_ids, expect_entries, expect_error, load_corn, pledge, release,
  tokens_setting, transfer, with_limited_server, with_server, withdraw,
}

with scenarios

// Bob's load is entry 1. He borrows from Cy (2, 3) and from Dee (4, 5), sells to Dee (6) and
// withdraws the rest (7). Dee withdraws what she bought (8).
fn trade() {
  replies = [
    load_corn("T1", "bob", 2, 100),
    pledge("bob", 1, 1, 60, "cy"),
    release("cy", 1, 2, 60),
    pledge("bob", 1, 3, 5, "dee"),
    release("dee", 1, 4, 5),
    transfer("bob", 1, 5, 30, "dee"),
    withdraw("bob", 1, 6, 70),
    withdraw("dee", 2, 1, 30),
  ]

  expect replies.all(reply => reply.status() < 300)
}

test "an entry is shown to operators and to those it names, for good" {
  with_server(() => {
    trade()
    start([tokens_setting(["op-ann"])])
    start([tokens_setting(["op-new", "opal", "bob", "cy", "dee"])])
    expect entry_ids("op-new").0 == [1, 2, 3, 4, 5, 6, 7, 8]
    expect entry_ids("bob").0 == [1, 2, 3, 4, 5, 6, 7]
    expect entry_ids("dee").0 == [4, 5, 6, 8]
    expect entry_ids("opal").0 == []

    loan = `"receipt": 1, "holder": "bob", "grain": "corn", "grade": 2, "kg": 60, "lender": "cy"`
    expect_entries("cy", "", none, [
      `{"id": 2, "kind": "pledge", "by": "bob", "version": 2, ` + loan + "}",
      `{"id": 3, "kind": "release", "by": "cy", "version": 3, ` + loan + "}",
    ])
  })
}

test "an entry doesn't make its receipt or its ticket visible" {
  with_server(() => {
    trade()
    expect_error(client("cy").get("/receipts/1"), 404, "not_found")
    expect_error(client("dee").get("/receipts/1"), 404, "not_found")
    expect_error(client("bob").get("/receipts/2"), 404, "not_found")
    expect_error(client("bob").get("/tickets/T1"), 403, "forbidden")
  })
}

test "refusals and adjustments write no entry, and use up no id" {
  with_limited_server(Limits { tickets: 2, transfers_per_caller: 0 }, () => {
    expect load_corn("T1", "bob", 2, 100).status() == 201
    expect adjust_corn("A1", none, 1, 5).status() == 201
    expect_error(load_corn("T2", "bob", 2, 100), 409, "limit_reached")
    expect_error(transfer("bob", 1, 1, 1, "cy"), 409, "limit_reached")
    expect_error(withdraw("bob", 1, 1, 101), 409, "insufficient")
    expect withdraw("bob", 1, 1, 1).status() == 200
    expect entry_ids("op-ann").0 == [1, 2]
  })
}

test "the filters combine, and apply before paging" {
  with_server(() => {
    trade()
    expect entry_ids("op-ann", "?receipt=2") == ([6, 8], "null")
    expect entry_ids("bob", "?receipt=002") == ([6], "null")
    expect entry_ids("dee", "?receipt=1&limit=2") == ([4, 5], "5")
    expect entry_ids("dee", "?receipt=1&limit=3") == ([4, 5, 6], "null")
    expect entry_ids("op-ann", "?kind=withdraw&limit=01") == ([7], "7")
    expect entry_ids("bob", "?kind=withdraw&limit=1") == ([7], "null")
    expect entry_ids("op-ann", "?kind=withdraw&receipt=2") == ([8], "null")
    expect entry_ids("bob", "?kind=pledge&receipt=1&after={"0".repeat(30)}2") == ([4], "null")
    expect entry_ids("cy", "?x=1&x=2&y=%ff&%=%&z") == ([2, 3], "null")
    for query in ["receipt=2", "receipt=1000000", "kind=load", "after=1000000000000000&limit=500"] {
      expect_entries("cy", "?{query}", none, [])
    }
  })
}

test "a page has 100 entries by default" {
  with_server(() => {
    for at in 0..101 { _ = load_corn("T{at}", "bob", 1, 5) }
    expect entry_ids("bob") == (List.filled_by(100, at => at + 1), "100")
  })
}

test "an empty, repeated, malformed or out-of-range parameter is refused" {
  with_server(() => {
    for (name, good) in [("after", "1"), ("limit", "1"), ("receipt", "1"), ("kind", "load")] {
      for rest in [
        "",
        "=",
        "={good}&{name}={good}",
        "=&{name}={good}",
        "={good}&{name}=",
        "=%20{good}",
        "=-0",
        "=%2B1",
        "=1.0",
        "=1e1",
        "=%ff",
        "=18446744073709551617",
      ] {
        expect_error(client("bob").get("/entries?{name}{rest}"), 400, "bad_field")
      }
    }

    for query in [
      "after=1000000000000001", "limit=0", "limit=501", "receipt=0", "receipt=1000001", "kind=Load",
      "kind=adjustment", "kind=load,pledge",
    ] {
      expect_error(client("bob").get("/entries?{query}"), 400, "bad_field")
    }
  })
}

test "an entry has the time in UTC, or the previous entry's if the clock was set back an hour" {
  with_server(() => {
    _ = load_corn("T1", "bob", 2, 100)
    move_clock(2h)
    _ = load_corn("T2", "cy", 2, 100)
    move_clock(-1h)
    _ = pledge("bob", 1, 1, 1, "cy")
    kill()
    start([])
    _ = release("cy", 1, 2, 1)
    move_clock(2h)
    _ = withdraw("bob", 1, 3, 1)

    page = client("op-ann").get("/entries")
    for at, hour in ["09", "11", "11", "11", "12"] {
      expect page.text_at("entries.{at}.at") == "2027-03-01T{hour}:00:00Z"
    }
  })
}

test "one load under a wrong clock misdates no other entry" {
  with_server(() => {
    ten_years = 24h * 3653
    move_clock(ten_years)
    _ = load_corn("T1", "bob", 2, 100)
    if each(false, true) { start([]) }
    move_clock(-ten_years)
    _ = load_corn("T2", "bob", 2, 100)
    start([])
    _ = withdraw("bob", 1, 1, 1)

    page = client("op-ann").get("/entries")
    for at, year in [2037, 2027, 2027] {
      expect page.text_at("entries.{at}.at").starts_with("{year}-03-01T09:00:")
    }
  })
}
