fn read_kg(value: Str) -> Int { Fields("\{\"kg\":{value}}", ["kg"]).integer("kg") }

test "only a JSON object is a body" {
  body =
    each("", " ", "[]", "null", "1", `"{}"`, "\{", `{"a":1,}`, `{} {}`, `{"a":01}`, `{"a":NaN}`)
  expect Fields(body, ["kg"]) fails :bad_json
}

test "a body has to be UTF-8" {
  expect Fields(concat([`{"a":"`, [u8(0xff)], `"}`]), []) fails :bad_json
}

test "an absent field is missing, and a null isn't" {
  expect Fields(`{"kg":"bad"}`, ["kg", "version"]) fails :missing_field
  expect Fields(`{"KG":1,"other":{"kg":1}}`, ["kg"]) fails :missing_field
  expect Fields(`{"kg":null}`, ["kg"]).is_null("kg")
}

test "an integer is any number with a whole value" {
  hundred = each("100", "100.0", "1e2", "1E+2", "0.1e3", "1000e-1", "100." + "0".repeat(500))
  expect read_kg(hundred) == 100
  expect read_kg(each("0", "-0", "-0.0", "0e999999999999999999999")) == 0
}

test "nothing else is an integer" {
  value = each(
    "1.5",
    "1e-1",
    "1.0000000000000000000000001",
    "1e-999999999999999999999",
    "1e400",
    "18446744073709551617",
    `"1"`,
    `"1000000000000000"`,
    "true",
    "null",
    "[1]",
  )
  expect read_kg(value) fails :bad_field
}

test "only a string is text" {
  expect Fields(`{"t\u006f":"b\u006fb"}`, ["to"]).text("to") == "bob"
  expect Fields(each(`{"to":1}`, `{"to":null}`, `{"to":["bob"]}`), ["to"])
    .text("to") fails :bad_field
}

test "the last of a repeated name counts" { expect read_kg(`1,"kg":2`) == 2 }

test "an unknown field is ignored however deep it is, but has to be JSON" {
  (opening, closing) = ("[".repeat(8000), "]".repeat(8000))
  expect read_kg("7,\"deep\":{opening}{closing}") == 7
  expect read_kg("7,\"deep\":{opening}1 2{closing}") fails :bad_json
}
