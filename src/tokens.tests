// Starts the server with a TOKENS that it has to refuse, or one that's nearly so.
import json
import shlex
import server/scenarios { HostProcess, as_user, count_writes_containing, start_command }
import ./main
import ./scene { load_corn }

with scenarios

// Starts the server on an empty disk, and gives it time to refuse.
fn with_tokens(setting: Str, check: fn(HostProcess)) {
  scenarios.run(main.main, autostart: false, () => {
    server = start_command("PORT=8090 DATA=data TOKENS={shlex.quote(setting)}")
    _ = server.wait_for_exit(10s)
    check(server)
  })
}

// Every token in this file has these digits in it.
fn expect_refusal(server: HostProcess, name: Str) {
  expect server.exit_code() == 2
  expect server.stderr().contains(name)
  expect not (server.stdout() + server.stderr()).contains("0123456")
  expect count_writes_containing("") == 0
}

test "it doesn't start with a second bob" {
  with_tokens(
    "op-ann:ann-secret-0123456,bob:bob-secret-0123456,bob:other-secret-0123456",
    server => expect_refusal(server, "bob"),
  )
}

// These are all different names, however alike.
const names: List<Text> = ["bob", "Bob", "bob2", "bøb", "op-bob", "b".repeat(255)]

type NameIndex = Int where 0 <= it <= 5
type Form = pairs | json | spaced_json

// The library also reads TOKENS as a JSON object, in which a name has several spellings.
fn setting_for(listed: [(Text, Text)], form: Form) -> Text {
  members = listed.map(((name, token)) => "{json.quote(token)}:{json.quote(name)}").join(",")
  match form {
    :pairs => listed.map(((name, token)) => "{name}:{token}").join(",")
    :json => "\{{members}}"
    :spaced_json => " \{ {members.replace(`0":"b`, `0":"\u0062`)} }\n"
  }
}

test "either each token has its own grain, or it refuses to start and says which name" (
  drawn: [NameIndex],
  form: Form,
) {
  expect_one_token_each(drawn, form)
}

test "bob and Bob are two names, and a repeat is found anywhere, in any form" {
  drawn: List<NameIndex> = each([0, 1, 2, 3, 4, 5], [0, 1, 0], [1, 5, 2, 5], [3, 3, 3])
  expect_one_token_each(drawn, each(Form.all))
}

fn expect_one_token_each(drawn: [NameIndex], form: Form) {
  var listed: List<(Text, Text)> = [("op-ann", "op-ann-0123456789abcdef")]
  for at, index in drawn.first_items(names.size) {
    listed.push((names[index], "secret-0123456789-{at}"))
  }

  repeated = names.filter(name => listed.count(pair => pair.0 == name) > 1)
  with_tokens(setting_for(listed, form), server => {
    if server.exit_code() is not none {
      named = repeated.filter(name => server.stderr().contains(name))
      expect not named.is_empty()
      return expect_refusal(server, named[0])
    }

    for id in 1..listed.size {
      expect load_corn("T{id}", listed[id].0, 1, 10).status() == 201
      allowed = listed.filter(((_, token)) => withdraws(token, id))
      expect allowed == [listed[id]]
    }
  })
}

// Whether this token can take 1 kg off the receipt.
fn withdraws(token: Str, id: Int) -> Bool {
  caller = as_user(token).with_header("authorization", "Bearer {token}")
  receipt = caller.get("/receipts/{id}")
  if receipt.status() != 200 { return false }
  body = json.object().put("version", receipt.int_at("version")).put("kg", 1)
  caller.post("/receipts/{id}/withdraw", body.finish()).status() == 200
}
