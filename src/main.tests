import server/scenarios { kill, start }
import ./scene {
  adjust_corn, client, expect_entries, expect_error, expect_json, pledge, release, transfer, void,
  with_server, withdraw,
}

with scenarios

test "the spec's example" {
  with_server(() => {
    load = client("op-ann").post(
      "/loads",
      """
        \{"ticket": "T1", "holder": "bob", "grain": "corn", "grade": 2, "gross_kg": 30000,
        "tare_kg": 10000, "moisture": 200}
        """,
    )
    expect_json(load, 201, """
      \{"ticket": "T1", "holder": "bob", "grain": "corn", "grade": 2, "gross_kg": 30000,
      "tare_kg": 10000, "moisture": 200, "kind": "load", "operator": "op-ann", "net_kg": 20000,
      "shrink_kg": 1066, "kg": 18934, "receipt": 1}
      """)
    expect_json(adjust_corn("A1", none, 1, 5000), 201, """
      \{"ticket": "A1", "grain": "corn", "from_grade": null, "to_grade": 1, "kg": 5000,
      "kind": "adjustment", "operator": "op-ann"}
      """)
    expect_json(adjust_corn("A2", 2, 3, 4000), 201, """
      \{"ticket": "A2", "grain": "corn", "from_grade": 2, "to_grade": 3, "kg": 4000,
      "kind": "adjustment", "operator": "op-ann"}
      """)
    expect_error(adjust_corn("A3", 1, none, 1001), 409, "uncovered")

    expect_bobs(pledge("bob", 1, 1, 10_000, "cy"), `"kg": 18934, "pledged_kg": 10000, "version": 2`)
    expect_error(withdraw("bob", 1, 2, 8935), 409, "pledged")
    expect_error(release("op-ann", 1, 2, 7000), 403, "forbidden")
    expect_bobs(release("cy", 1, 2, 7000), `"kg": 18934, "pledged_kg": 3000, "version": 3`)
    expect_bobs(
      withdraw("bob", 1, 3, 15_000),
      `"kg": 3934, "pledged_kg": 3000, "version": 4, "drawn": [66, 14934, 0, 0, 0]`,
    )

    kill()
    start([])
    expect_bobs(
      transfer("bob", 1, 4, 934, "cy"),
      `"kg": 3000, "pledged_kg": 3000, "version": 5, "new_receipt": 2`,
    )
    expect_json(client("cy").get("/stock/corn"), 200, """
      \{"grain": "corn", "stock": [4934, 0, 4000, 0, 0], "outstanding": [0, 3934, 0, 0, 0],
      "received_kg": 23934, "shipped_kg": 15000}
      """)
    pass_receipts_on()
    read_the_register()
    void_a_load()
    void_a_pledged_load()
  })
}

// This goes on from the example, which leaves Cy with 934 kg on receipt 2.
fn pass_receipts_on() {
  expect_unpledged(transfer("cy", 2, 1, 1, "cy"), """
    "id": 2, "holder": "cy", "kg": 933, "status": "open", "version": 2, "parent": 1,
    "new_receipt": 3
    """)
  expect_unpledged(transfer("cy", 3, 1, 1, "cy"), """
    "id": 3, "holder": "cy", "kg": 0, "status": "closed", "version": 2, "parent": 2,
    "new_receipt": 4
    """)
  expect_error(transfer("bob", 1, 5, 1, "cy"), 409, "pledged")

  start([])
  expect_unpledged(transfer("cy", 4, 1, 1, "bob"), """
    "id": 4, "holder": "cy", "kg": 0, "status": "closed", "version": 2, "parent": 3,
    "new_receipt": 5
    """)
  load = client("op-ann").post(
    "/loads",
    """
      \{"ticket": "T2", "holder": "bob", "grain": "wheat", "grade": 1, "gross_kg": 25000,
      "tare_kg": 9000, "moisture": 150}
      """,
  )
  expect_json(load, 201, """
    \{"ticket": "T2", "holder": "bob", "grain": "wheat", "grade": 1, "gross_kg": 25000,
    "tare_kg": 9000, "moisture": 150, "kind": "load", "operator": "op-ann", "net_kg": 16000,
    "shrink_kg": 278, "kg": 15722, "receipt": 6}
    """)
  expect_unpledged(
    client("bob").get("/receipts/5"),
    `"id": 5, "holder": "bob", "kg": 1, "status": "open", "version": 1, "parent": 4`,
  )
  expect_json(client("bob").get("/stock/corn"), 200, """
    \{"grain": "corn", "stock": [4934, 0, 4000, 0, 0], "outstanding": [0, 3934, 0, 0, 0],
    "received_kg": 23934, "shipped_kg": 15000}
    """)
}

// This goes on from there, with nine entries written and 3,000 kg still pledged to Cy.
fn read_the_register() {
  expect_entries("op-ann", "?kind=withdraw&limit=1", none, [
    corn_entry(4, "withdraw", "bob", 1, """
      "by": "bob", "version": 4, "kg": 15000, "drawn": [66, 14934, 0, 0, 0]
      """),
  ])

  expect_unpledged(
    release("cy", 1, 5, 3000),
    `"id": 1, "holder": "bob", "kg": 3000, "status": "open", "version": 6, "parent": null`,
  )

  start([])
  expect_entries("cy", "?receipt=1", none, [
    corn_entry(2, "pledge", "bob", 1, `"by": "bob", "version": 2, "kg": 10000, "lender": "cy"`),
    corn_entry(3, "release", "bob", 1, `"by": "cy", "version": 3, "kg": 7000, "lender": "cy"`),
    corn_entry(5, "transfer", "bob", 1, """
      "by": "bob", "version": 5, "kg": 934, "to": "cy", "new_receipt": 2
      """),
    corn_entry(10, "release", "bob", 1, `"by": "cy", "version": 6, "kg": 3000, "lender": "cy"`),
  ])

  from_cy = `"by": "cy", "version": 2, "kg": 1, `
  to_self = corn_entry(7, "transfer", "cy", 3, from_cy + `"to": "cy", "new_receipt": 4`)
  to_bob = corn_entry(8, "transfer", "cy", 4, from_cy + `"to": "bob", "new_receipt": 5`)
  wheat = """
    \{"id": 9, "kind": "load", "by": "op-ann", "receipt": 6, "version": 1, "holder": "bob",
    "grain": "wheat", "grade": 1, "kg": 15722, "ticket": "T2"}
    """
  expect_entries("bob", "?after=5&limit=2", 9, [to_bob, wheat])
  expect_entries("op-ann", "?receipt=4&kind=transfer", none, [to_self, to_bob])
  expect_entries("cy", "?receipt=6", none, [])
  expect_error(client("bob").get("/entries?kind=adjustment"), 400, "bad_field")
}

// This goes on from there, with a load that's keyed as 63,000 kg gross in place of 36,000.
fn void_a_load() {
  fields = """
    "ticket": "T3", "holder": "cy", "grain": "corn", "grade": 2, "gross_kg": 63000,
    "tare_kg": 12000, "moisture": 180
    """
  expect_json(client("op-ann").post("/loads", "\{{fields}}"), 201, """
    \{{fields}, "kind": "load", "operator": "op-ann", "net_kg": 51000, "shrink_kg": 1509,
    "kg": 49491, "receipt": 7}
    """)
  expect_error(void("cy", "T3", 1), 403, "forbidden")
  expect_unpledged(
    void("op-ann", "T3", 1),
    `"id": 7, "holder": "cy", "kg": 0, "status": "closed", "version": 2, "parent": null`,
  )

  start([])
  expect_error(void("op-ann", "T3", 1), 409, "closed")
  expect_error(void("op-ann", "T1", 6), 409, "spent")
  expect_entries("cy", "?kind=void", none, [
    corn_entry(12, "void", "cy", 7, `"by": "op-ann", "version": 2, "kg": 49491, "ticket": "T3"`),
  ])

  expect_json(client("bob").get("/stock/corn"), 200, """
    \{"grain": "corn", "stock": [4934, 0, 4000, 0, 0], "outstanding": [0, 3934, 0, 0, 0],
    "received_kg": 23934, "shipped_kg": 15000}
    """)
}

// This goes on from there, with a load that can't be voided until its lender releases it.
fn void_a_pledged_load() {
  fields = """
    "ticket": "T4", "holder": "bob", "grain": "wheat", "grade": 1, "gross_kg": 36000,
    "tare_kg": 12000, "moisture": 150
    """
  record = """
    \{{fields}, "kind": "load", "operator": "op-ann", "net_kg": 24000, "shrink_kg": 417,
    "kg": 23583, "receipt": 8}
    """
  expect_json(client("op-ann").post("/loads", "\{{fields}}"), 201, record)

  wheat = `"grain": "wheat", "grade": 1, "holder": "bob"`
  expect_json(pledge("bob", 8, 1, 1, "cy"), 200, """
    \{"id": 8, {wheat}, "kg": 23583, "pledged_kg": 1, "lender": "cy", "status": "open",
    "parent": null, "version": 2}
    """)

  start([])
  expect_error(void("op-ann", "T4", 2), 409, "pledged")
  unpledged = "\"id\": 8, {wheat}, " + `"pledged_kg": 0, "lender": null, "parent": null`
  expect_json(release("cy", 8, 2, 1), 200, """
    \{{unpledged}, "kg": 23583, "status": "open", "version": 3}
    """)
  expect_json(void("op-ann", "T4", 3), 200, """
    \{{unpledged}, "kg": 0, "status": "closed", "version": 4}
    """)
  expect_json(client("op-ann").get("/tickets/T4"), 200, record)

  loan = wheat + `, "receipt": 8, "kg": 1, "lender": "cy"}`
  expect_entries("cy", "?receipt=8", none, [
    `{"id": 14, "kind": "pledge", "by": "bob", "version": 2, ` + loan,
    `{"id": 15, "kind": "release", "by": "cy", "version": 3, ` + loan,
  ])
}

// An entry for a receipt of grade 2 corn, with these other fields.
fn corn_entry(id: Int, kind: Str, holder: Str, receipt: Int, fields: Str) -> Text {
  """
    \{"id": {id}, "kind": "{kind}", "holder": "{holder}", "receipt": {receipt}, "grain": "corn",
    "grade": 2, {fields}}
    """
}

fn expect_unpledged(reply: scenarios.Reply, fields: Str) {
  expect_json(reply, 200, """
    \{"grain": "corn", "grade": 2, "pledged_kg": 0, "lender": null, {fields}}
    """)
}

// Expects the example's receipt, with these fields beside the ones that stay the same.
fn expect_bobs(reply: scenarios.Reply, fields: Str) {
  expect_json(reply, 200, """
    \{"id": 1, "grain": "corn", "grade": 2, "holder": "bob", "lender": "cy", "status": "open",
    "parent": null, {fields}}
    """)
}
