// The spec's answer depends on a call's token, method, path and body, and on no other header. So
// the same calls are sent with other headers, and have to get the same replies.
import server/scenarios
import ./scene { client, with_server }

with scenarios

type Header = (Text, Text)

// A stranger, a farmer and an operator each send three methods to every path. So each route
// succeeds for someone, and others are refused for their token, method or role.
fn replies_with(headers: [Header]) -> List<Text> {
  fields = `"grain":"corn","holder":"bob","lender":"op-ann","to":"cy","kg":1`
  weights = `"grade":1,"gross_kg":9,"tare_kg":0,"moisture":0`
  writes: List<(Text, Text)> = [
    ("/loads", `,"ticket":"T1",` + weights),
    ("/adjustments", `,"ticket":"A1","from_grade":null,"to_grade":1`),
    ("/receipts/1/pledge", `,"version":1`),
    ("/receipts/1/release", `,"version":2`),
    ("/receipts/1/transfer", `,"version":3`),
    ("/receipts/1/withdraw", `,"version":4`),
  ]

  reads: List<(Text, Text)> = [
    ("/tickets/T1", ""),
    ("/stock/corn", ""),
    ("/receipts", ""),
    ("/receipts/1", ""),
  ]

  var replies = List<Text>(), successes = Set<Text>()
  with_server(() => {
    for (path, more) in writes + reads + [("/nowhere", "")] {
      for name in ["eve", "bob", "op-ann"] {
        var caller = client(name)
        for (header, value) in headers { caller = caller.with_header(header, value) }
        for method in ["GET", "POST", "DELETE"] {
          reply = caller.call(method, path, "\{{fields}{more}}")
          replies.push("{name} {method} {path}: {reply.status()} {reply.body}")
          if reply.status() < 300 { successes.add(path) }
        }
      }
    }
  })

  expect successes.size == writes.size + reads.size
  replies
}

fn expect_same_replies(headers: [Header]) {
  usual = replies_with([])
  for at, reply in replies_with(headers) { expect reply == usual[at] }
}

test "no reply depends on the name that the service is called by" {
  name = each("localhost", "grain", "grain.example.com", "10.0.0.5", "[::1]")
  expect_same_replies([("host", name + each("", ":443", ":8080"))])
}

test "no reply depends on what a browser adds" {
  set_time_limit(120s)
  (origin, site) = each(
    ("https://office.example.com", ""),
    ("https://office.example.com", "same-site"),
    ("", "cross-site"),
    ("null", "cross-site"),
  )

  // An empty value leaves a header out.
  expect_same_replies([
    ("origin", origin),
    ("sec-fetch-site", site),
    ("cookie", each("", "theme=dark")),
    ("content-type", each("application/json", "text/plain", "application/x-www-form-urlencoded")),
  ])
}
