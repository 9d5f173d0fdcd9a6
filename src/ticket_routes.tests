import server/scenarios
import ./scene {
  adjust_corn, client, expect_error, expect_json, load_corn, receipt_ids, with_callers, with_server,
}

with scenarios

const wet_load = `{"ticket":"T1","holder":"bob","grain":"corn","grade":2,"gross_kg":30000,`
  + `"tare_kg":10000,"moisture":200}`

const own_grain = `{"ticket":"A1","grain":"corn","from_grade":null,"to_grade":1,"kg":5}`

fn post_load(body: Str) -> scenarios.Reply { client("op-ann").post("/loads", body) }

test "a load is credited at its dried weight, and its ticket can be read again" {
  with_server(() => {
    record = """
      \{"ticket": "T1", "holder": "bob", "grain": "corn", "grade": 2, "gross_kg": 30000,
      "tare_kg": 10000, "moisture": 200, "kind": "load", "operator": "op-ann", "net_kg": 20000,
      "shrink_kg": 1066, "kg": 18934, "receipt": 1}
      """
    expect_json(post_load(wet_load.replace("200}", `2e2,"kg":5}`)), 201, record)
    expect_json(client("op-ann").get("/tickets/T1"), 200, record)
    expect_json(client("cy").get("/stock/corn"), 200, """
      \{"grain": "corn", "stock": [0, 18934, 0, 0, 0], "outstanding": [0, 18934, 0, 0, 0],
      "received_kg": 18934, "shipped_kg": 0}
      """)

    for unknown in ["t1", "T_1", "%ff", "T".repeat(3000)] {
      expect_error(client("op-ann").get("/tickets/{unknown}"), 404, "not_found")
    }
  })
}

test "a ticket is accepted once, even under an idempotency key" {
  with_server(() => {
    ann = client("op-ann").with_header("idempotency-key", "key")
    expect ann.post("/loads", wet_load).status() == 201
    expect_error(ann.post("/loads", wet_load), 409, "duplicate_ticket")
    expect ann.post("/loads", wet_load.replace("T1", "t1")).int_at("receipt") == 2
  })
}

test "only an operator may use these routes, which is judged after the size and before the rest" {
  with_server(() => {
    expect_error(client("bob").post("/loads", "x".repeat(16_385)), 413, "too_large")
    expect_error(client("bob").post("/loads", "x"), 403, "forbidden")
    expect_error(client("bob").get("/tickets/%ff"), 403, "forbidden")
  })
}

test "a name that only looks like an operator's has none of an operator's rights" {
  name = each("opal", "op", "op_ann", "Op-ann", "OP-ANN", "co-op-ann", "o-pann")
  with_callers(["op-ann", "bob", name], () => {
    expect load_corn("T0", "bob", 1, 5).status() == 201
    expect_error(client(name).post("/loads", wet_load), 403, "forbidden")
    expect_error(client(name).post("/adjustments", own_grain), 403, "forbidden")
    expect_error(client(name).get("/tickets/T0"), 403, "forbidden")
    expect_error(client(name).get("/receipts/1"), 404, "not_found")
    expect receipt_ids(name) == ([], "null")
  })
}

test "a ticket names the operator who sent it, whatever its body says and whoever reads it" {
  name = each("op-al", "op-")
  with_callers(["op-ann", "bob", name], () => {
    for (path, ticket, body) in [("/loads", "T1", wet_load), ("/adjustments", "A1", own_grain)] {
      reply = client(name).post(path, body.replace("}", `,"operator":"op-ann"}`))
      expect reply.text_at("operator") == name
      expect_json(client("op-ann").get("/tickets/{ticket}"), 200, reply.body)
    }
  })
}

test "a load's refusals come in the spec's order, and use up no ticket or id" {
  with_server(() => {
    expect_error(load_corn("T".repeat(41), "eve", 1, 1), 400, "bad_field")
    weightless = wet_load.replace("30000", "10001")
    expect_error(post_load(weightless), 422, "zero_weight")
    expect post_load(wet_load).int_at("receipt") == 1
    expect_error(post_load(weightless.replace("bob", "Bob")), 422, "unknown_party")
    expect_error(post_load(weightless), 409, "duplicate_ticket")
  })
}

test "a load that can't be saved is refused, and can be sent again" {
  with_server(() => {
    scenarios.set_disk_fault(:full)
    expect_error(post_load(wet_load), 507, "server_error")
    scenarios.set_disk_fault(:ok)
    expect post_load(wet_load).int_at("receipt") == 1
  })
}

test "adjustments bring grain in, regrade it and ship it" {
  with_server(() => {
    record = """
      \{"ticket": "A1", "grain": "corn", "from_grade": null, "to_grade": 1, "kg": 100000000,
      "kind": "adjustment", "operator": "op-ann"}
      """
    expect_json(adjust_corn("A1", none, 1, 100_000_000), 201, record)
    expect_json(client("op-ann").get("/tickets/A1"), 200, record)
    expect adjust_corn("A2", 1, 5, 100_000_000).status() == 201
    expect adjust_corn("A3", 5, none, 1).json_at("to_grade") == "null"
    expect_json(client("cy").get("/stock/corn"), 200, """
      \{"grain": "corn", "stock": [0, 0, 0, 0, 99999999], "outstanding": [0, 0, 0, 0, 0],
      "received_kg": 100000000, "shipped_kg": 1}
      """)
  })
}

test "an adjustment's refusals come in the spec's order" {
  with_server(() => {
    _ = load_corn("T1", "bob", 2, 100)
    expect_error(client("bob").post("/adjustments", "x"), 403, "forbidden")
    no_source = `{"ticket":"T1","grain":"rice","to_grade":1,"kg":5}`
    expect_error(client("op-ann").post("/adjustments", no_source), 400, "missing_field")
    expect_error(adjust_corn("T1", none, none, 5), 400, "bad_field")
    expect_error(adjust_corn("T1", 2, 2, 5), 400, "bad_field")
    expect_error(adjust_corn("T1", 2, 6, 5), 400, "bad_field")
    expect_error(adjust_corn("T1", 2, 1, 0), 400, "bad_field")
    expect_error(adjust_corn("T1", none, 1, 100_000_001), 400, "bad_field")
    expect_error(adjust_corn("T1", 2, none, 101), 409, "duplicate_ticket")
    expect_error(adjust_corn("A1", 2, none, 101), 409, "insufficient")
    expect_error(adjust_corn("A1", 2, none, 1), 409, "uncovered")
    expect adjust_corn("A1", 2, 1, 100).status() == 201
    expect_error(load_corn("A1", "bob", 2, 100), 409, "duplicate_ticket")
  })
}

test "one grain never covers another" {
  with_server(() => {
    _ = load_corn("T1", "bob", 2, 100)
    wheat = `{"ticket":"A1","grain":"wheat","from_grade":null,"to_grade":1,"kg":500}`
    expect client("op-ann").post("/adjustments", wheat).status() == 201
    expect_error(adjust_corn("A2", 2, none, 1), 409, "uncovered")
  })
}
