// Plays each scene in two worlds that differ only in a secret, and expects an outsider to be sent
// the same bytes in both, by every route (R8, R21). Ids and the totals of stock are public by the
// spec, so each secret leaves those alone.
import server/scenarios { Reply }
import server/two_worlds
import ./scene { client, load_corn, pledge, release, transfer, void, with_callers, withdraw }

with scenarios

// Opal is the outsider, and no operator.
fn with_outsider(scene: fn()) { with_callers(["op-ann", "bob", "cy", "dee", "opal"], scene) }

// Opal holds receipts 1 and 3, and Bob holds receipt 2. `first` and `second` are the two secrets.
fn expect_hidden(first: concurrent fn() -> Reply, second: concurrent fn() -> Reply) {
  two_worlds.run(with_outsider, worlds => {
    for at, holder in ["opal", "bob", "opal"] {
      expect load_corn("T{at}", holder, 2, 100).status() == 201
    }

    reply = worlds.secretly_either(client("op-ann"), [client("opal")], first, second)
    expect reply.status() < 300

    // An id and its version have to agree, so these aren't left to the writes that are made up.
    for id in [2, 4] {
      for version in [1, 2] {
        for kg in [1, 50, 101] {
          _ = pledge("opal", id, version, kg, "cy")
          _ = release("opal", id, version, kg)
          _ = transfer("opal", id, version, kg, "cy")
          _ = withdraw("opal", id, version, kg)
        }
      }
    }

    for ticket in ["T1", "T3"] {
      for version in [1, 2] { _ = void("opal", ticket, version) }
    }

    sale = `{"ticket":"T3","grain":"corn","from_grade":2,"to_grade":null,"kg":1}`
    _ = client("opal").post("/adjustments", sale)
    worlds.also_get([
      "/receipts/2", "/receipts/4", "/receipts?limit=1", "/receipts?limit=2", "/receipts?after=3",
      "/tickets/T3", "/entries?limit=1", "/entries?limit=2", "/entries?receipt=2",
      "/entries?receipt=4", "/entries?kind=load&after=3", "/entries?kind=pledge",
      "/entries?kind=transfer", "/entries?kind=void",
    ])
  })
}

test "an outsider can't tell to whom a receipt is pledged, or for how much" {
  set_time_limit(120s)
  expect_hidden(() => pledge("bob", 2, 1, 60, "cy"), () => pledge("bob", 2, 1, 5, "dee"))
}

test "an outsider can't tell who was given how much of a receipt, or that it's closed" {
  set_time_limit(120s)
  expect_hidden(() => transfer("bob", 2, 1, 100, "cy"), () => transfer("bob", 2, 1, 5, "dee"))
}

test "an outsider can't tell whose load came in, or under which ticket" {
  set_time_limit(120s)
  expect_hidden(() => load_corn("T3", "cy", 2, 70), () => load_corn("T4", "dee", 2, 70))
}

test "an outsider can't tell whose load was voided" {
  set_time_limit(120s)
  expect_hidden(() => load_and_void("T3", "cy"), () => load_and_void("T4", "dee"))
}

fn load_and_void(ticket: Str, holder: Str) -> Reply {
  _ = load_corn(ticket, holder, 2, 70)
  void("op-ann", ticket, 1)
}
