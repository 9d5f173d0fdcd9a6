// What all routes have in common: the checks that come before a handler, how a change is made, and
// the form of an error.
import error
import json { Json }
import settings { Given }
import server/http { Request, Response, SignedIn }
import server/saved_state { Tx }
import ./office { Office }
import ./refusal { Refusal }
import ./state { State, database }

pub const max_body = 16_384

// Lines 1 to 3 of the spec's list of failures.
pub data SpecOrder {}

pub SpecOrder is http.Order<Text> {
  fn answer(self, edit arrived: http.Arrived<Text>, steps: http.OrderSteps<Text>) -> Response {
    arrived.require_caller()
    route = arrived.require_route()
    arrived.read_body(steps, max_body)

    // A grain, ticket or id that can't be decoded is refused by its route, at line 8.
    arrived.blank_unreadable()
    arrived.run(steps, route)
  }
}

// Runs `work`, and turns its refusal into the server's kind of failure, since a handler can't fail
// with a type of ours. So each handler wraps its whole body in this, once.
pub fn refusing<T: Owned>(work: fn() -> T fails Refusal | error.Error) -> T {
  work() catch Refusal(refusal) { fail error.new(refusal.status, code: "{refusal}") }
}

// Makes a route's change to the office, and answers with this status and the change's result.
pub fn save<Reply: Json + Owned>(
  request: Request,
  caller: SignedIn<Text>,
  status: u16,
  change: fn(Office, edit State, Tx) -> Reply fails Refusal,
) -> Response {
  // The store can't pass on a Refusal either, so one from `change` never reaches the handler's own
  // `refusing`.
  database.write(request, caller, (state, tx) => refusing(() => {
    http.json_of(status, change(Given<Office>.get(), edit state, tx))
  }))
}

pub fn render_error(_request: Request, failure: error.Error) -> Response {
  if in_spec_terms(failure) is some(refusal) { return error_reply(refusal.status, refusal.name) }
  if failure.client_code() != "" { return error_reply(failure.status, failure.client_code()) }

  // The spec has no words for the rest, such as a full disk or a request that isn't HTTP.
  error_reply(failure.status, if failure.status >= 500 { "server_error" } else { "bad_request" })
}

// Returns the spec's name for a refusal that the server library made, if it has one.
fn in_spec_terms(failure: error.Error) -> Refusal? {
  match try http.refusal_of(failure) {
    // The library takes no token from a write that another site's page may have forged (SPEC.md).
    :not_signed_in | :cross_site => :unauthorized
    :no_route | :bad_path | :bad_param => :not_found
    :wrong_method => :method_not_allowed
    :too_large => :too_large
    :bad_input => :bad_field
    else => none
  }
}

fn error_reply(status: u16, word: Str) -> Response {
  http.json(status, json.object().put("error", word).finish())
}
