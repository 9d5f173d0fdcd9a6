import server/scenarios { kill, power_loss, start }
import ./scene {
  adjust_corn, client, expect_error, load_corn, pledge, release, tokens_setting, transfer,
  with_limited_server, withdraw,
}

with scenarios

test "the limits are the spec's unless a test passes others" {
  expect Limits {} == Limits {
    tickets: 1_000_000,
    receipts: 1_000_000,
    open_receipts_per_holder: 10_000,
    transfers_per_caller: 100_000,
  }
}

test "loads and adjustments share the limit on tickets, which is judged last" {
  with_limited_server(Limits { tickets: 2 }, () => {
    expect load_corn("T1", "bob", 1, 10).status() == 201
    expect adjust_corn("A1", none, 1, 5).status() == 201
    books = client("bob").get("/stock/corn").body

    expect_error(load_corn("T1", "bob", 1, 10), 409, "duplicate_ticket")
    expect_error(adjust_corn("A2", 1, none, 6), 409, "uncovered")
    expect_error(adjust_corn("A2", 1, none, 5), 409, "limit_reached")
    expect_error(load_corn("T2", "bob", 1, 10), 409, "limit_reached")
    expect client("bob").get("/stock/corn").body == books
    expect transfer("bob", 1, 1, 1, "cy").int_at("new_receipt") == 2
  })
}

test "closed receipts count toward the limit on receipts" {
  with_limited_server(Limits { receipts: 2 }, () => {
    _ = load_corn("T1", "bob", 1, 10)
    expect transfer("bob", 1, 1, 10, "cy").status() == 200
    expect_error(load_corn("T2", "bob", 1, 10), 409, "limit_reached")
    expect_error(transfer("cy", 2, 1, 11, "bob"), 409, "insufficient")
    expect_error(transfer("cy", 2, 1, 10, "bob"), 409, "limit_reached")
    expect withdraw("cy", 2, 1, 10).status() == 200
    expect adjust_corn("T2", none, 1, 5).status() == 201
  })
}

test "a holder's open receipts are counted as the call would leave them" {
  with_limited_server(Limits { open_receipts_per_holder: 2 }, () => {
    for at, holder in ["bob", "bob", "cy"] {
      expect load_corn("T{at}", holder, 1, 10).status() == 201
    }

    expect_error(transfer("cy", 3, 1, 10, "bob"), 409, "limit_reached")
    expect_error(transfer("bob", 1, 1, 9, "bob"), 409, "limit_reached")

    // This closes one as it opens another.
    expect transfer("bob", 1, 1, 10, "bob").int_at("new_receipt") == 4

    // What Bob lends against isn't his, and a withdrawal makes room.
    expect pledge("cy", 3, 1, 10, "bob").status() == 200
    expect withdraw("bob", 2, 1, 10).status() == 200
    expect transfer("bob", 4, 1, 9, "bob").int_at("new_receipt") == 5
  })
}

test "loads take a holder past that limit, and only a transfer that adds to their number is refused" {
  with_limited_server(Limits { open_receipts_per_holder: 2 }, () => {
    for at, holder in ["bob", "bob", "bob", "cy"] {
      expect load_corn("T{at}", holder, 1, 10).status() == 201
    }

    for kg in [1, 10] {
      expect_error(transfer("cy", 4, 1, kg, "bob"), 409, "limit_reached")
    }

    expect_error(transfer("bob", 1, 1, 9, "bob"), 409, "limit_reached")
    expect transfer("bob", 1, 1, 10, "bob").int_at("new_receipt") == 5
    expect transfer("bob", 2, 1, 1, "dee").int_at("new_receipt") == 6

    // Bob has to come down from three to one before he can be sent another.
    expect transfer("bob", 2, 2, 9, "dee").int_at("new_receipt") == 7
    expect_error(transfer("cy", 4, 1, 1, "bob"), 409, "limit_reached")
    expect withdraw("bob", 3, 1, 10).status() == 200
    expect transfer("cy", 4, 1, 1, "bob").int_at("new_receipt") == 8
  })
}

test "every transfer counts against its maker, and that limit is judged last" {
  (maker, kg) = (each("bob", "op-ann"), each(1, 10))
  to = each(maker, "cy")
  with_limited_server(Limits { transfers_per_caller: 2 }, () => {
    for at in 0..3 { expect load_corn("T{at}", maker, 1, 10).status() == 201 }
    for id in [1, 2] { expect transfer(maker, id, 1, kg, to).status() == 200 }
    expect pledge(maker, 3, 1, 4, "dee").status() == 200
    receipts = client("op-ann").get("/receipts").body

    expect_error(transfer(maker, 3, 2, 6, "eve"), 422, "unknown_party")
    expect_error(transfer(maker, 3, 1, 6, to), 409, "stale_version")
    expect_error(transfer(maker, 3, 2, 11, to), 409, "insufficient")
    expect_error(transfer(maker, 3, 2, 7, to), 409, "pledged")
    expect_error(transfer(maker, 3, 2, 6, to), 409, "limit_reached")
    expect client("op-ann").get("/receipts").body == receipts
    expect load_corn("T3", "cy", 1, 10).int_at("receipt") == 6
  })
}

test "refused transfers, and receipts received, don't count" {
  with_limited_server(Limits { transfers_per_caller: 1, open_receipts_per_holder: 2 }, () => {
    for at, holder in ["bob", "cy", "dee", "dee"] { _ = load_corn("T{at}", holder, 1, 10) }
    expect transfer("cy", 2, 1, 10, "bob").status() == 200
    expect_error(transfer("bob", 1, 2, 1, "cy"), 409, "stale_version")
    expect_error(transfer("bob", 1, 1, 1, "dee"), 409, "limit_reached")  // Dee has two.

    expect transfer("bob", 1, 1, 1, "cy").status() == 200
    expect_error(transfer("bob", 1, 2, 1, "cy"), 409, "limit_reached")
  })
}

test "a caller at the limit on transfers can do all else, and none of it lowers their count" {
  with_limited_server(Limits { transfers_per_caller: 1 }, () => {
    _ = load_corn("T1", "bob", 1, 10)
    expect transfer("bob", 1, 1, 5, "cy").int_at("new_receipt") == 2

    expect pledge("bob", 1, 2, 1, "dee").status() == 200
    expect withdraw("bob", 1, 3, 1).status() == 200
    expect pledge("cy", 2, 1, 5, "bob").status() == 200
    expect release("bob", 2, 2, 5).status() == 200
    expect transfer("cy", 2, 3, 5, "bob").int_at("new_receipt") == 3
    expect withdraw("bob", 3, 1, 5).text_at("status") == "closed"
    expect load_corn("T2", "bob", 1, 10).int_at("receipt") == 4
    expect_error(transfer("bob", 4, 1, 10, "bob"), 409, "limit_reached")
  })
}

test "a caller's count outlasts a restart, a kill, a power loss and being dropped from TOKENS" {
  with_limited_server(Limits { transfers_per_caller: 4 }, () => {
    _ = load_corn("T1", "bob", 1, 10)
    expect transfer("bob", 1, 1, 1, "cy").status() == 200
    start([])
    expect transfer("bob", 1, 2, 1, "cy").status() == 200
    kill()
    start([])
    expect transfer("bob", 1, 3, 1, "cy").status() == 200
    power_loss()

    start([tokens_setting(["op-ann", "cy"])])
    expect transfer("cy", 2, 1, 1, "cy").status() == 200
    start([tokens_setting(["op-ann", "bob", "cy"])])
    expect transfer("bob", 1, 4, 1, "cy").status() == 200
    expect_error(transfer("bob", 1, 5, 1, "cy"), 409, "limit_reached")
  })
}

test "a holder who has been sent all the receipts that they may have can still bring a load" {
  with_limited_server(Limits { open_receipts_per_holder: 2 }, () => {
    _ = load_corn("T1", "bob", 1, 10)
    for version in [1, 2] { expect transfer("bob", 1, version, 1, "cy").status() == 200 }
    expect load_corn("T2", "cy", 1, 20_000).status() == 201
  })
}
