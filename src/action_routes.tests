import server/scenarios { kill, start }
import ./scene {
  client, expect_error, expect_json, load_corn, receipt_ids, tokens_setting, with_server,
}

with scenarios

// Starts with receipt 1, for 100 kg of Bob's grade 2 corn.
fn with_receipt(steps: fn()) {
  with_server(() => {
    expect load_corn("T1", "bob", 2, 100).status() == 201
    steps()
  })
}

test "pledges to one lender add up, and the lender sees the receipt until the last release" {
  with_receipt(() => {
    expect scene.pledge("bob", 1, 1, 60, "cy").int_at("pledged_kg") == 60
    expect_json(scene.pledge("bob", 1, 2, 40, "cy"), 200, """
      \{"id": 1, "grain": "corn", "grade": 2, "holder": "bob", "kg": 100, "pledged_kg": 100,
      "lender": "cy", "status": "open", "version": 3, "parent": null}
      """)
    expect scene.release("cy", 1, 3, 99).text_at("lender") == "cy"
    expect client("cy").get("/receipts/1").int_at("pledged_kg") == 1
    expect receipt_ids("cy") == ([1], "null")

    expect_json(scene.release("cy", 1, 4, 1), 200, """
      \{"id": 1, "grain": "corn", "grade": 2, "holder": "bob", "kg": 100, "pledged_kg": 0,
      "lender": null, "status": "open", "version": 5, "parent": null}
      """)
    expect_error(client("cy").get("/receipts/1"), 404, "not_found")
    expect receipt_ids("cy") == ([], "null")
    expect scene.pledge("bob", 1, 5, 1, "op-ann").text_at("lender") == "op-ann"
  })
}

test "a pledge's refusals come in the spec's order" {
  with_receipt(() => {
    _ = scene.pledge("bob", 1, 1, 60, "cy")
    expect_error(scene.pledge("dee", 1, 1, 101, "dee"), 400, "bad_field")
    expect_error(scene.pledge("dee", 1, 1, 101, "eve"), 404, "not_found")
    expect_error(scene.pledge("cy", 1, 1, 101, "eve"), 403, "forbidden")
    expect_error(scene.pledge("op-ann", 1, 1, 101, "eve"), 403, "forbidden")
    expect_error(scene.pledge("bob", 1, 1, 101, "eve"), 422, "unknown_party")
    expect_error(scene.pledge("bob", 1, 1, 101, "dee"), 409, "stale_version")
    expect_error(scene.pledge("bob", 1, 2, 101, "dee"), 409, "other_lender")
    expect_error(scene.pledge("bob", 1, 2, 101, "cy"), 409, "insufficient")
    expect_error(scene.pledge("bob", 1, 2, 41, "cy"), 409, "pledged")
  })
}

test "a release's refusals come in the spec's order" {
  with_receipt(() => {
    expect_error(scene.release("bob", 1, 1, 1), 403, "forbidden")
    _ = scene.pledge("bob", 1, 1, 60, "cy")
    expect_error(scene.release("dee", 1, 3, 61), 404, "not_found")
    expect_error(scene.release("bob", 1, 3, 61), 403, "forbidden")
    expect_error(scene.release("op-ann", 1, 3, 61), 403, "forbidden")
    expect_error(scene.release("cy", 1, 3, 61), 409, "stale_version")
    expect_error(scene.release("cy", 1, 2, 61), 409, "insufficient")
  })
}

test "a name that's dropped keeps its pledges, but can't be named" {
  with_receipt(() => {
    _ = scene.pledge("bob", 1, 1, 60, "cy")
    kill()
    start([tokens_setting(["op-ann", "bob"])])
    expect client("bob").get("/receipts/1").text_at("lender") == "cy"
    expect_error(scene.pledge("bob", 1, 2, 1, "cy"), 422, "unknown_party")
    expect_error(scene.release("cy", 1, 2, 60), 401, "unauthorized")

    kill()
    start([tokens_setting(["op-ann", "cy"])])
    expect_error(load_corn("T2", "bob", 1, 5), 422, "unknown_party")
    expect scene.release("cy", 1, 2, 60).text_at("holder") == "bob"
  })
}

test "a transfer issues a new receipt, and leaves the pledge on the old one" {
  with_receipt(() => {
    _ = scene.pledge("bob", 1, 1, 60, "cy")
    expect_json(scene.transfer("bob", 1, 2, 40, "dee"), 200, """
      \{"id": 1, "grain": "corn", "grade": 2, "holder": "bob", "kg": 60, "pledged_kg": 60,
      "lender": "cy", "status": "open", "version": 3, "parent": null, "new_receipt": 2}
      """)
    expect_json(client("dee").get("/receipts/2"), 200, """
      \{"id": 2, "grain": "corn", "grade": 2, "holder": "dee", "kg": 40, "pledged_kg": 0,
      "lender": null, "status": "open", "version": 1, "parent": 1}
      """)
    expect_error(client("bob").get("/receipts/2"), 404, "not_found")
    expect client("bob").get("/stock/corn").json_at("outstanding") == "[0,100,0,0,0]"
  })
}

test "a receipt that's transferred whole is closed, and is still on its holder's page" {
  with_receipt(() => {
    expect scene.transfer("bob", 1, 1, 100, "bob").text_at("status") == "closed"
    expect receipt_ids("bob") == ([1, 2], "null")
    expect_error(scene.transfer("bob", 1, 1, 100, "eve"), 422, "unknown_party")
    expect_error(scene.transfer("bob", 1, 1, 100, "bob"), 409, "closed")
    expect_error(scene.pledge("bob", 1, 1, 1, "cy"), 409, "closed")
    expect_error(scene.release("bob", 1, 2, 1), 403, "forbidden")
  })
}

test "a transfer's refusals come in the spec's order" {
  with_receipt(() => {
    _ = scene.pledge("bob", 1, 1, 60, "cy")
    expect_error(scene.transfer("dee", 1, 1, 101, "eve"), 404, "not_found")
    expect_error(scene.transfer("cy", 1, 1, 101, "eve"), 403, "forbidden")
    expect_error(scene.transfer("op-ann", 1, 1, 101, "eve"), 403, "forbidden")
    expect_error(scene.transfer("bob", 1, 1, 101, ""), 422, "unknown_party")
    expect_error(scene.transfer("bob", 1, 1, 101, "cy"), 409, "stale_version")
    expect_error(scene.transfer("bob", 1, 2, 101, "cy"), 409, "insufficient")
    expect_error(scene.transfer("bob", 1, 2, 41, "cy"), 409, "pledged")
  })
}

test "a withdrawal ships the grain, and the last one closes the receipt" {
  with_receipt(() => {
    _ = scene.adjust_corn("A1", 2, 1, 30)
    expect scene.withdraw("bob", 1, 1, 60).json_at("drawn") == "[0,60,0,0,0]"
    expect_json(scene.withdraw("bob", 1, 2, 40), 200, """
      \{"id": 1, "grain": "corn", "grade": 2, "holder": "bob", "kg": 0, "pledged_kg": 0,
      "lender": null, "status": "closed", "version": 3, "parent": null, "drawn": [30, 10, 0, 0, 0]}
      """)
    expect_error(scene.withdraw("bob", 1, 2, 40), 409, "closed")
    expect_json(client("cy").get("/stock/corn"), 200, """
      \{"grain": "corn", "stock": [0, 0, 0, 0, 0], "outstanding": [0, 0, 0, 0, 0],
      "received_kg": 100, "shipped_kg": 100}
      """)
  })
}

test "a withdrawal's refusals come in the spec's order" {
  with_receipt(() => {
    _ = scene.pledge("bob", 1, 1, 60, "cy")
    expect_error(scene.withdraw("dee", 1, 1, 101), 404, "not_found")
    expect_error(scene.withdraw("cy", 1, 1, 101), 403, "forbidden")
    expect_error(scene.withdraw("op-ann", 1, 1, 101), 403, "forbidden")
    expect_error(scene.withdraw("bob", 1, 1, 101), 409, "stale_version")
    expect_error(scene.withdraw("bob", 1, 2, 101), 409, "insufficient")
    expect_error(scene.withdraw("bob", 1, 2, 41), 409, "pledged")
  })
}
