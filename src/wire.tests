import server/scenarios { anonymous }
import ./scene { client, expect_error, with_server }

with scenarios

test "a stranger gets 401, whatever else is wrong" {
  with_server(() => {
    for stranger in [anonymous(), client("eve"), anonymous().with_header("authorization", "bob")] {
      for path in ["/stock/corn", "/nowhere", "/stock/%ff", "/stock/../stock/corn", "//stock"] {
        expect_error(stranger.get(path), 401, "unauthorized")
        expect_error(stranger.post(path, "x".repeat(20_000)), 401, "unauthorized")
      }
    }
  })
}

test "the path and the method are judged before the body's size" {
  with_server(() => {
    large = "x".repeat(16_385)
    for path in [
      "/", "/nowhere", "/stock", "/stock/", "/stock/corn/", "//stock/corn", "/Stock/corn",
    ] {
      expect_error(client("bob").get(path), 404, "not_found")
      expect_error(client("bob").post(path, large), 404, "not_found")
    }

    for path in ["/stock/corn", "/stock/rice", "/stock/%ff"] {
      wrong_method = client("bob").post(path, large)
      expect_error(wrong_method, 405, "method_not_allowed")
      expect wrong_method.header("allow").contains("GET")
    }

    expect_error(client("bob").call("GET", "/stock/rice", large), 413, "too_large")
    expect client("bob").call("GET", "/stock/corn", large[1..]).status() == 200
  })
}
