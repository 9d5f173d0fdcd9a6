// Tries every field of every POST against the spec's list of values, and lines 5 to 8 of its list
// of failures. Each route names its own fields, so one route's tests say nothing of another's.
import server/scenarios
import ./scene { client, expect_error, load_corn, with_server }

with scenarios

// A field's name, and its value as JSON.
type Field = (Text, Text)

const unknown_ids: List<Text> = ["9", "x", "%ff", "a%2Fb"]

// Returns each route's path, with a body that's well formed. An action's id and a void's ticket
// are unknown or malformed, which is judged after the body.
fn requests() -> List<(Text, List<Field>)> {
  terms: List<Field> = [("version", "1"), ("kg", "1")]
  filed: List<Field> = [("ticket", `"T1"`), ("grain", `"corn"`)]
  weights: List<Field> = [("gross_kg", "9"), ("tare_kg", "0"), ("moisture", "0")]
  var found: List<(Text, List<Field>)> = [
    ("/loads", filed + weights + [("holder", `"bob"`), ("grade", "1")]),
    ("/adjustments", filed + [("from_grade", "null"), ("to_grade", "1"), ("kg", "1")]),
    ("/tickets/%ff/void", [("version", "1")]),
  ]

  for id in unknown_ids {
    found.push(("/receipts/{id}/pledge", terms + [("lender", `"cy"`)]))
    found.push(("/receipts/{id}/release", terms))
    found.push(("/receipts/{id}/transfer", terms + [("to", `"cy"`)]))
    found.push(("/receipts/{id}/withdraw", terms))
  }

  found
}

fn bad_values(name: Str) -> List<Text> {
  match name {
    "ticket" => ["null", "1", `""`, `"T_1"`, "\"{"T".repeat(41)}\""]
    "grain" => ["null", "1", `"rice"`, `"Corn"`]
    "holder" | "lender" | "to" => ["null", "1", `["cy"]`]
    "grade" => ["null", `"1"`, "1.5", "0", "6"]
    "from_grade" | "to_grade" => ["false", `"2"`, "2.5", "0", "6"]
    "gross_kg" => ["null", `"9"`, "9.5", "0", "200001"]
    "tare_kg" => ["null", `"0"`, "0.5", "-1", "9", "200000"]
    "moisture" => ["null", `"0"`, "0.5", "-1", "401"]
    "version" => ["null", `"1"`, "1.5", "0", "1000000000000001"]
    "kg" => ["null", `"1"`, "1.5", "-1", "0", "100000001"]
    else => panic("every field has its bad values")
  }
}

fn post(path: Str, fields: [Field]) -> scenarios.Reply {
  members = fields.map(((name, value)) => "\"{name}\":{value}").join(",")
  client("op-ann").post(path, "\{{members}}")
}

test "every field is required, and is held to its type and range" {
  (path, fields) = each(requests())
  with_server(() => {
    for body in ["", "[]"] {
      expect_error(client("op-ann").post(path, body), 400, "bad_json")
    }

    for (name, _) in fields {
      others = fields.filter(field => field.0 != name)
      expect_error(post(path, others), 400, "missing_field")
      expect_error(post(path, others.map(field => (field.0, "[]"))), 400, "missing_field")
      for value in bad_values(name) {
        expect_error(post(path, others + [(name, value)]), 400, "bad_field")
      }
    }

    // Nothing else was wrong with those bodies.
    expect post(path, fields).status() == if path is "/loads" | "/adjustments" { 201 } else { 404 }
  })
}

test "a ticket has ASCII letters, digits and hyphens, and nothing else" {
  allowed = "ABCDEFGHIJKLMNOPQRSTUVWXYZabcdefghijklmnopqrstuvwxyz0123456789-"
  with_server(() => {
    for byte in 0..256 {
      reply = load_corn("T{Char(u8(byte))}", "bob", 1, 5)
      if allowed.bytes.has(u8(byte)) {
        expect reply.status() == 201
      } else {
        expect_error(reply, 400, "bad_field")
      }
    }
  })
}

test "the largest weights, the wettest grain and the longest ticket are accepted" {
  with_server(() => {
    load = `{"ticket":"T1","holder":"bob","grain":"soybeans","grade":5,"gross_kg":200000,`
    expect client("op-ann").post("/loads", load + `"tare_kg":0,"moisture":400}`).int_at("kg")
      == 137_931
    heavy_truck = load.replace("T1", "T2") + `"tare_kg":199999,"moisture":130}`
    expect client("op-ann").post("/loads", heavy_truck).int_at("kg") == 1
    expect load_corn("T".repeat(40), "bob", 5, 200_000).int_at("kg") == 200_000
  })
}

test "an action may give the largest version and weight" {
  with_server(() => {
    for id in unknown_ids {
      reply = client("bob").post("/receipts/{id}/release", `{"version":1e15,"kg":1e8}`)
      expect_error(reply, 404, "not_found")
    }
  })
}
