import server/scenarios
import ./scene { client, expect_error, expect_json, load_corn, receipt_ids, with_server }

with scenarios

test "a receipt is shown to its holder and to operators, and to nobody else" {
  with_server(() => {
    _ = load_corn("T1", "bob", 2, 500)
    receipt = """
      \{"id": 1, "grain": "corn", "grade": 2, "holder": "bob", "kg": 500, "pledged_kg": 0,
      "lender": null, "status": "open", "version": 1, "parent": null}
      """
    for name in ["bob", "op-ann"] {
      expect_json(client(name).get("/receipts/1"), 200, receipt)
      expect_json(
        client(name).get("/receipts"),
        200,
        "\{\"receipts\": [{receipt}], \"next\": null}",
      )
    }

    expect_error(client("cy").get("/receipts/1"), 404, "not_found")
    expect_json(client("cy").get("/receipts"), 200, `{"receipts": [], "next": null}`)
    for id in ["0", "2", "-1", "+1", "01", "1.0", "one", "%ff", "18446744073709551617"] {
      expect_error(client("bob").get("/receipts/{id}"), 404, "not_found")
    }
  })
}

test "a page has a next only if more follow that the caller may see" {
  with_server(() => {
    for at, holder in ["bob", "cy", "bob", "bob", "cy"] { _ = load_corn("T{at}", holder, 1, 5) }
    expect receipt_ids("bob", "?limit=2") == ([1, 3], "3")
    expect receipt_ids("bob", "?limit=3") == ([1, 3, 4], "null")
    expect receipt_ids("bob", "?after=001&limit=1") == ([3], "3")
    expect receipt_ids("bob", "?after=4") == ([], "null")
    expect receipt_ids("op-ann", "?after=1&limit=3") == ([2, 3, 4], "4")
    expect receipt_ids("op-ann", "?after=1000000&limit=500") == ([], "null")
    expect receipt_ids("cy", "?x=1&x=2&y=%ff&%=%&z") == ([2, 5], "null")
  })
}

test "a page has 100 receipts by default" {
  with_server(() => {
    for at in 0..101 { _ = load_corn("T{at}", "bob", 1, 5) }
    expect receipt_ids("bob") == (List.filled_by(100, at => at + 1), "100")
  })
}

test "a page's parameters are digits in range" {
  with_server(() => {
    for query in [
      "after=", "after", "after=-0", "after=%2B1", "after=1.0", "after=1e1", "after=1000001",
      "after=%ff", "after=1&after=2", "limit=0", "limit=501", "limit=",
      "limit=18446744073709551617",
    ] {
      expect_error(client("bob").get("/receipts?{query}"), 400, "bad_field")
    }
  })
}
