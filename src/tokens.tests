// Starts the server with a TOKENS that it has to refuse, or one that's nearly so.
import shlex
import server/scenarios { HostProcess, count_writes_containing, start_command }
import ./main

with scenarios

// Starts the server on an empty disk, and gives it time to refuse.
fn with_tokens(setting: Str, check: fn(HostProcess)) {
  scenarios.run(main.main, autostart: false, () => {
    server = start_command("PORT=8090 DATA=data TOKENS={shlex.quote(setting)}")
    _ = server.wait_for_exit(10s)
    check(server)
  })
}

// Every token in this file has "secret" in it.
fn expect_refusal(server: HostProcess, name: Str) {
  expect server.exit_code() == 2
  expect server.stderr().contains(name)
  expect not (server.stdout() + server.stderr()).contains("secret")
  expect count_writes_containing("") == 0
}

test "it doesn't start with a second bob" {
  with_tokens(
    "op-ann:ann-secret-0123456,bob:bob-secret-0123456,bob:other-secret-0123456",
    server => expect_refusal(server, "bob"),
  )
}
