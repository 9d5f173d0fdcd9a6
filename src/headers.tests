// Host names, and calls from web pages. The spec's answer depends on a call's token, method, path
// and body, and on no other header. So calls with other headers have to get the same replies.
import server/scenarios { BodyType, Reply }
import ./scene { client, expect_error, with_server }

with scenarios

type Header = (Text, Text)

// A stranger, a farmer and an operator each send three methods to every path. So each route
// succeeds for someone, and others are refused for their token, method or role.
fn replies_with(headers: [Header]) -> List<Text> {
  fields = `"grain":"corn","holder":"bob","lender":"op-ann","to":"cy","kg":1`
  weights = `"grade":1,"gross_kg":9,"tare_kg":0,"moisture":0`
  writes: List<(Text, Text)> = [
    ("/loads", `,"ticket":"T1",` + weights),
    ("/adjustments", `,"ticket":"A1","from_grade":null,"to_grade":1`),
    ("/receipts/1/pledge", `,"version":1`),
    ("/receipts/1/release", `,"version":2`),
    ("/receipts/1/transfer", `,"version":3`),
    ("/receipts/1/withdraw", `,"version":4`),
    ("/loads", `,"ticket":"T2",` + weights),
    ("/tickets/T2/void", `,"version":1`),
  ]

  reads: List<(Text, Text)> = [
    ("/tickets/T1", ""),
    ("/stock/corn", ""),
    ("/receipts", ""),
    ("/receipts/1", ""),
    ("/entries", ""),
  ]

  var replies = List<Text>(), successes = Set<Text>()
  with_server(() => {
    for (path, more) in writes + reads + [("/nowhere", "")] {
      for name in ["eve", "bob", "op-ann"] {
        var caller = client(name)
        for (header, value) in headers { caller = caller.with_header(header, value) }
        for method in ["GET", "POST", "DELETE"] {
          reply = caller.call(method, path, "\{{fields}{more}}")
          replies.push("{name} {method} {path}: {reply.status()} {reply.body}")
          if reply.status() < 300 { successes.add(path + more) }
        }
      }
    }
  })

  expect successes.size == writes.size + reads.size
  replies
}

fn expect_same_replies(headers: [Header]) {
  usual = replies_with([])
  for at, reply in replies_with(headers) { expect reply == usual[at] }
}

test "no reply depends on the name that the service is called by" {
  name = each("localhost", "grain", "grain.example.com", "10.0.0.5", "[::1]")
  expect_same_replies([("host", name + each("", ":443", ":8080"))])
}

test "a call by a name with a port gets the spec's refusals" {
  with_server(() => {
    for (name, path, status, word) in [
      ("eve", "/stock/corn", 401, "unauthorized"),
      ("bob", "/nowhere", 404, "not_found"),
      ("bob", "/loads", 405, "method_not_allowed"),
    ] {
      reply = client(name).with_header("host", "grain.example.com:8080").get(path)
      expect_error(reply, status, word)
    }
  })
}

// Where a browser says that a call came from.
fn other_sites() -> List<List<Header>> {
  [
    [("origin", "https://office.example.com")],
    [("origin", "https://office.example.com"), ("sec-fetch-site", "same-site")],
    [("sec-fetch-site", "cross-site")],
    [("origin", "null"), ("sec-fetch-site", "cross-site")],
  ]
}

test "no reply depends on another site's page, if it sends JSON or no cookie" {
  set_time_limit(120s)

  // An empty value leaves a header out.
  (cookie, content_type) = each(
    ("theme=dark", "application/json"),
    ("", "application/json"),
    ("", "text/plain"),
    ("", "application/x-www-form-urlencoded"),
  )
  expect_same_replies(each(other_sites()) + [("cookie", cookie), ("content-type", content_type)])
}

// A page's `fetch` sends a body as plain text unless it names a type.
fn adjust_from_page(name: Str) -> Reply {
  client(name)
    .with_header("origin", "https://office.example.com")
    .post(
      "/adjustments",
      `{"ticket":"A1","grain":"corn","from_grade":null,"to_grade":1,"kg":5}`,
      :text,
    )
}

test "a write from a web page is judged by its token" {
  with_server(() => {
    expect adjust_from_page("op-ann").status() == 201
    expect_error(adjust_from_page("bob"), 403, "forbidden")
    expect_error(adjust_from_page("eve"), 401, "unauthorized")
  })
}

// Even a valid token is refused here, which the spec allows (Failures).
test "another site's POST with a cookie gets 401 unless it's JSON, whatever its token" {
  var caller = client(each("eve", "bob", "op-ann")).with_header("cookie", "theme=dark")
  for (header, value) in each(other_sites()) { caller = caller.with_header(header, value) }
  with_server(() => {
    for path in ["/loads", "/adjustments", "/receipts/1/withdraw", "/nowhere"] {
      for body_type in [BodyType.text, BodyType.form] {
        reply = caller.post(path, "\{}", body_type)
        expect_error(reply, 401, "unauthorized")
        expect reply.header("www-authenticate").starts_with("Bearer")
      }
    }
  })
}
