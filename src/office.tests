import server/scenarios
import ./scene {
  adjust_corn, client, expect_error, load_corn, transfer, with_limited_server, withdraw,
}

with scenarios

test "the limits are the spec's unless a test passes others" {
  expect Limits {}
    == Limits { tickets: 1_000_000, receipts: 1_000_000, open_receipts_per_holder: 10_000 }
}

test "loads and adjustments share the limit on tickets, which is judged last" {
  with_limited_server(Limits { tickets: 2 }, () => {
    expect load_corn("T1", "bob", 1, 10).status() == 201
    expect adjust_corn("A1", none, 1, 5).status() == 201
    books = client("bob").get("/stock/corn").body

    expect_error(load_corn("T1", "bob", 1, 10), 409, "duplicate_ticket")
    expect_error(adjust_corn("A2", 1, none, 6), 409, "uncovered")
    expect_error(adjust_corn("A2", 1, none, 5), 409, "limit_reached")
    expect_error(load_corn("T2", "bob", 1, 10), 409, "limit_reached")
    expect client("bob").get("/stock/corn").body == books
    expect transfer("bob", 1, 1, 1, "cy").int_at("new_receipt") == 2
  })
}

test "closed receipts count toward the limit on receipts" {
  with_limited_server(Limits { receipts: 2 }, () => {
    _ = load_corn("T1", "bob", 1, 10)
    expect transfer("bob", 1, 1, 10, "cy").status() == 200
    expect_error(load_corn("T2", "bob", 1, 10), 409, "limit_reached")
    expect_error(transfer("cy", 2, 1, 11, "bob"), 409, "insufficient")
    expect_error(transfer("cy", 2, 1, 10, "bob"), 409, "limit_reached")
    expect withdraw("cy", 2, 1, 10).status() == 200
    expect adjust_corn("T2", none, 1, 5).status() == 201
  })
}

test "a holder's open receipts are counted as the call would leave them" {
  with_limited_server(Limits { open_receipts_per_holder: 2 }, () => {
    for at, holder in ["bob", "bob", "cy"] {
      expect load_corn("T{at}", holder, 1, 10).status() == 201
    }

    expect_error(load_corn("T9", "bob", 1, 10), 409, "limit_reached")
    expect_error(transfer("cy", 3, 1, 10, "bob"), 409, "limit_reached")
    expect_error(transfer("bob", 1, 1, 9, "bob"), 409, "limit_reached")

    // This closes one as it opens another.
    expect transfer("bob", 1, 1, 10, "bob").int_at("new_receipt") == 4

    // What Bob lends against isn't his, and a withdrawal makes room.
    expect scene.pledge("cy", 3, 1, 10, "bob").status() == 200
    expect withdraw("bob", 2, 1, 10).status() == 200
    expect load_corn("T9", "bob", 1, 10).int_at("receipt") == 5
  })
}
