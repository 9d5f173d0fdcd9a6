import server/scenarios
import ./scene { client, expect_error, expect_json, with_server }

with scenarios

test "a grain's figures start at 0" {
  with_server(() => {
    expect_json(client("bob").get("/stock/wheat?unknown=1"), 200, """
      \{"grain": "wheat", "stock": [0, 0, 0, 0, 0], "outstanding": [0, 0, 0, 0, 0],
      "received_kg": 0, "shipped_kg": 0}
      """)
  })
}

test "an unknown or malformed grain isn't found" {
  with_server(() => {
    for name in ["rice", "Corn", "%ff", "%", "a%2Fb", ".."] {
      expect_error(client("bob").get("/stock/{name}"), 404, "not_found")
    }
  })
}
