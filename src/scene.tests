// Helpers for the tests that run the real server, on a simulated network, disk and clock.
import json
import server/scenarios { Reply, TestClient, as_user }
import ./main
import ./office { Limits }

fn token_of(name: Str) -> Text { "{name}-0123456789abcdef" }

pub fn tokens_setting(names: [Text]) -> Text {
  "TOKENS=" + names.map(name => "{name}:{token_of(name)}").join(",")
}

const usual_callers: List<Text> = ["op-ann", "bob", "cy", "dee"]

pub fn with_server(scene: fn()) { with_callers(usual_callers, scene) }

pub fn with_callers(names: [Text], scene: fn()) {
  scenarios.run(main.main, settings: [tokens_setting(names)], scene)
}

pub fn with_limited_server(limits: Limits, names: [Text] = usual_callers, scene: fn()) {
  scenarios.run(
    () => {
      main.serve(limits)
      0
    },
    settings: [tokens_setting(names)],
    scene,
  )
}

pub fn client(name: Str) -> TestClient {
  as_user(name).with_header("authorization", "Bearer {token_of(name)}")
}

// Weighs in a load of dry corn, which is credited in full.
pub fn load_corn(ticket: Str, holder: Str, grade: Int, kg: Int) -> Reply {
  client("op-ann").post(
    "/loads",
    json.object()
      .put("ticket", ticket)
      .put("holder", holder)
      .put("grain", "corn")
      .put("grade", grade)
      .put("gross_kg", kg)
      .put("tare_kg", 0)
      .put("moisture", 0)
      .finish(),
  )
}

pub fn adjust_corn(ticket: Str, from_grade: Int?, to_grade: Int?, kg: Int) -> Reply {
  body = json.object()
    .put("ticket", ticket)
    .put("grain", "corn")
    .put("kg", kg)
    .put("from_grade", from_grade)
    .put("to_grade", to_grade)
  client("op-ann").post("/adjustments", body.finish())
}

pub fn void(caller: Str, ticket: Str, version: Int) -> Reply {
  client(caller).post("/tickets/{ticket}/void", json.object().put("version", version).finish())
}

pub fn pledge(caller: Str, id: Int, version: Int, kg: Int, lender: Str) -> Reply {
  body = json.object().put("version", version).put("kg", kg).put("lender", lender)
  client(caller).post("/receipts/{id}/pledge", body.finish())
}

pub fn release(caller: Str, id: Int, version: Int, kg: Int) -> Reply {
  body = json.object().put("version", version).put("kg", kg)
  client(caller).post("/receipts/{id}/release", body.finish())
}

pub fn transfer(caller: Str, id: Int, version: Int, kg: Int, to: Str) -> Reply {
  body = json.object().put("version", version).put("kg", kg).put("to", to)
  client(caller).post("/receipts/{id}/transfer", body.finish())
}

pub fn withdraw(caller: Str, id: Int, version: Int, kg: Int) -> Reply {
  body = json.object().put("version", version).put("kg", kg)
  client(caller).post("/receipts/{id}/withdraw", body.finish())
}

// Returns the ids in a page of receipts, and its `next` as JSON.
pub fn receipt_ids(caller: Str, query: Str = "") -> (List<Int>, Text) {
  page_ids(caller, "receipts", query)
}

// The same for a page of entries.
pub fn entry_ids(caller: Str, query: Str = "") -> (List<Int>, Text) {
  page_ids(caller, "entries", query)
}

fn page_ids(caller: Str, list: Str, query: Str) -> (List<Int>, Text) {
  page = client(caller).get("/{list}{query}")
  ids = List.filled_by(page.int_at("{list}.size"), at => page.int_at("{list}.{at}.id"))
  (ids, page.json_at("next"))
}

// Returns a page of entries as JSON, without each one's `at`, which depends on the clock.
pub fn timeless_entries(caller: Str, query: Str = "") -> Text {
  page = client(caller).get("/entries{query}")
  expect page.status() == 200
  without_times(page.body)
}

pub fn without_times(page: Str) -> Text {
  var text = sorted_json(page)
  for entry in json.parse(page).at("entries").items() {
    text = text.replace("\"at\":{json.quote(entry.at("at").text())},", "")
  }

  text
}

// Expects exactly this page, apart from each entry's `at`.
pub fn expect_entries(caller: Str, query: Str, next: Int?, entries: [Text]) {
  expected = "\{\"entries\": [{entries.join(",")}], \"next\": {json.encode(next)}}"
  expect timeless_entries(caller, query) == sorted_json(expected)
}

// Expects exactly this status and this JSON, whatever its spacing and the order of its keys.
pub fn expect_json(reply: Reply, status: Int, expected: Str) {
  expect (reply.status(), sorted_json(reply.body)) == (status, sorted_json(expected))
}

pub fn expect_error(reply: Reply, status: Int, word: Str) {
  expect_json(reply, status, json.object().put("error", word).finish())
}

pub fn sorted_json(text: Str) -> Text {
  var sorted = ""
  json.parse(text).root().write_sorted_json(edit sorted)
  sorted
}
