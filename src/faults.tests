// Calls at the same time (P6), and crashes (P7). `simulate` runs a test many times. With `only: []`
// just the order of the server's tasks changes, and otherwise each run has a different fault: a
// kill, a power loss, a full disk or a failed sync, at each write in turn.
import tasks
import server/scenarios { Reply, power_loss, start }
import ./office { Limits }
import ./scene {
  adjust_corn, client, entry_ids, load_corn, pledge, receipt_ids, release, timeless_entries,
  transfer, void, with_limited_server, with_server, withdraw,
}

with scenarios

fn outcomes(replies: [Reply]) -> List<Text> {
  replies.map(reply => if reply.status() < 300 { "ok" } else { reply.text_at("error") }).sorted()
}

fn corn(field: Str) -> Text { client("op-ann").get("/stock/corn").json_at(field) }

test "of several actions with the same version, one succeeds" {
  with_server(() => {
    _ = load_corn("T1", "bob", 1, 100)
    _ = pledge("bob", 1, 1, 50, "cy")
    replies = simulate(only: [], () => tasks.map_index(4, at => match at {
      0 => pledge("bob", 1, 2, 10, "cy")
      1 => release("cy", 1, 2, 10)
      2 => transfer("bob", 1, 2, 10, "dee")
      else => withdraw("bob", 1, 2, 10)
    }))

    expect outcomes(replies) == ["ok", "stale_version", "stale_version", "stale_version"]
    winner = replies.first_where(reply => reply.status() == 200) else panic("one succeeded")
    receipt = client("bob").get("/receipts/1")
    expect ["kg", "pledged_kg", "version"].all(
      field => receipt.int_at(field) == winner.int_at(field)
    )
    expect entry_ids("bob") == ([1, 2, 3], "null")
  })
}

test "of two voids and the holder's action at once, one succeeds" {
  action = each(Change.pledge, Change.transfer, Change.withdraw)
  with_server(() => {
    _ = load_corn("T1", "bob", 1, 100)
    replies = simulate(only: [], () => tasks.map_index(3, at => match (at, action) {
      (1, :pledge) => pledge("bob", 1, 1, 10, "cy")
      (1, :transfer) => transfer("bob", 1, 1, 10, "cy")
      (1, _) => withdraw("bob", 1, 1, 10)
      else => void("op-ann", "T1", 1)
    }))

    if replies[1].status() == 200 {
      expect outcomes(replies) == ["ok", "stale_version", "stale_version"]
      expect corn("received_kg") == "100"
    } else {
      expect outcomes(replies) == ["closed", "closed", "ok"]
      expect (corn("received_kg"), corn("stock")) == ("0", "[0,0,0,0,0]")
    }

    expect entry_ids("bob") == ([1, 2], "null")
  })
}

test "two voids at once can't both take the last of a grade" {
  with_server(() => {
    for at in 0..2 { _ = load_corn("T{at}", "bob", 2, 100) }
    _ = adjust_corn("A1", 2, 1, 1)
    replies = simulate(only: [], () => tasks.map_index(2, at => void("op-ann", "T{at}", 1)))
    expect outcomes(replies) == ["insufficient", "ok"]
    expect corn("stock") == "[1,99,0,0,0]"
  })
}

test "loads at once share no ticket, and leave no gap in the ids" {
  with_server(() => {
    replies =
      simulate(only: [], () => tasks.map_index(4, at => load_corn("T{at / 2}", "bob", 1, 10)))
    expect outcomes(replies) == ["duplicate_ticket", "duplicate_ticket", "ok", "ok"]
    expect receipt_ids("bob") == ([1, 2], "null")
    expect entry_ids("bob") == ([1, 2], "null")
    expect corn("stock") == "[20,0,0,0,0]"
  })
}

test "two sales at once can't both take the spare grain" {
  with_server(() => {
    _ = load_corn("T1", "bob", 2, 100)
    _ = adjust_corn("A1", none, 1, 10)
    replies =
      simulate(only: [], () => tasks.map_index(2, at => adjust_corn("S{at}", at + 1, none, 10)))
    expect outcomes(replies) == ["ok", "uncovered"]
  })
}

test "two transfers at once can't both take a holder's last place" {
  with_limited_server(Limits { open_receipts_per_holder: 1 }, () => {
    senders = ["bob", "cy"]
    for sender in senders { _ = load_corn("T-{sender}", sender, 1, 10) }
    replies =
      simulate(only: [], () => tasks.map_index(2, at => transfer(senders[at], at + 1, 1, 5, "dee")))
    expect outcomes(replies) == ["limit_reached", "ok"]
  })
}

test "two transfers at once can't both be a caller's last" {
  with_limited_server(Limits { transfers_per_caller: 1 }, () => {
    for at in 0..2 { _ = load_corn("T{at}", "bob", 1, 10) }
    replies =
      simulate(only: [], () => tasks.map_index(2, at => transfer("bob", at + 1, 1, 5, "cy")))
    expect outcomes(replies) == ["limit_reached", "ok"]
  })
}

// All that the calls below can change.
fn everything() -> List<Text> {
  ["/stock/corn", "/receipts", "/tickets/T2"].map(path => client("op-ann").get(path).body)
    + [timeless_entries("op-ann"), timeless_entries("bob", "?receipt=1")]
}

type Change = load | adjust | pledge | release | transfer | withdraw | void

fn make(change: Change) -> Reply {
  match change {
    :load => load_corn("T2", "dee", 2, 7)
    :adjust => adjust_corn("T2", none, 1, 7)
    :pledge => pledge("bob", 1, 2, 7, "cy")
    :release => release("cy", 1, 2, 7)
    :transfer => transfer("bob", 1, 2, 7, "dee")
    :withdraw => withdraw("bob", 1, 2, 7)
    :void => void("op-ann", "T3", 1)
  }
}

fn set_up() {
  expect load_corn("T1", "bob", 2, 100).status() == 201
  expect pledge("bob", 1, 1, 50, "cy").status() == 200
  expect load_corn("T3", "cy", 2, 7).status() == 201
}

test "whatever fails, an answered change is kept, and any other is kept whole or not at all" {
  set_time_limit(300s)
  change = each(Change.all)
  var done = List<Text>()
  with_server(() => {
    set_up()
    expect make(change).status() < 300
    done = everything()
  })

  with_server(() => {
    set_up()
    undone = everything()
    reply = simulate(() => make(change))
    power_loss()
    start([])
    found = everything()
    expect found == done or (found == undone and reply.end is not :status(200 | 201))

    // The caller sends it again, and it's then been done exactly once.
    expect (make(change).status() == 409) == (found == done)
    expect everything() == done
  })
}

test "whatever fails, a transfer is counted just if it's kept" {
  set_time_limit(120s)
  with_limited_server(Limits { transfers_per_caller: 2 }, () => {
    for at in 0..3 { _ = load_corn("T{at}", "bob", 1, 10) }
    expect transfer("bob", 1, 1, 5, "cy").status() == 200
    _ = simulate(() => transfer("bob", 2, 1, 5, "cy"))
    power_loss()
    start([])
    was_kept = receipt_ids("cy").0.size == 2
    expect outcomes([transfer("bob", 3, 1, 5, "cy")])
      == [if was_kept { "limit_reached" } else { "ok" }]
  })
}
