// Makes the same random calls on the server and on the model, and compares them after each (P5).
import json
import random { Rng }
import server/scenarios { Reply, kill, start }
import ./model { Action, Books, Caps, Load, Model, Move, Paper, Verb, callers }
import ./office { Limits }
import ./scene {
  client, expect_entries, expect_error, expect_json, receipt_ids, void, with_callers,
  with_limited_server,
}

with scenarios

const spec_caps = Caps { transfers: 100_000, open_receipts: 10_000 }

test "the server agrees with the model" (seed: u64) {
  set_time_limit(120s)
  with_callers(callers, () => _ = compare(seed, 25, spec_caps))
}

test "they agree over a long run, which meets every outcome" {
  set_time_limit(120s)
  with_callers(callers, () => {
    expect compare(2027, 500, spec_caps).keys().sorted().join(" ")
      == "bad_field closed duplicate_ticket forbidden "
        + "insufficient not_found ok other_lender pledged spent stale_version uncovered "
        + "unknown_party voided zero_weight"
  })
}

test "they agree when callers run into their limits" {
  set_time_limit(120s)
  (transfers, open_receipts) = each((1, 10_000), (3, 10_000), (100_000, 2), (3, 5))
  limits = Limits { transfers_per_caller: transfers, open_receipts_per_holder: open_receipts }
  with_limited_server(limits, callers, () => {
    expect compare(each(1, 2), 300, Caps { transfers, open_receipts }).has("limit_reached")
  })
}

// Returns the outcomes that were met, and "voided" if a load was.
fn compare(seed: u64, calls: Int, caps: Caps) -> Set<Text> {
  var rng = random.new(seed), plain = Model(caps), outcomes = Set<Text>()
  var query_rng = random.new(~seed)
  for step in 0..calls {
    ticket = "T{if rng.below(8) == 0 { rng.below(step + 1) } else { step }}"
    grain = if rng.below(3) > 0 { "corn" } else { pick(edit rng, ["wheat", "soybeans"]) }
    sender = if rng.below(8) == 0 {
      pick(edit rng, callers)
    } else {
      pick(edit rng, ["op-ann", "op-al"])
    }

    (reply, outcome) = match rng.below(11) {
      0 | 1 => {
        load = random_load(edit rng, ticket, grain)
        (client(sender).post("/loads", json.encode(load)), plain.load(sender, load))
      }
      2 | 3 => {
        (from_grade, to_grade) = (random_grade(edit rng), random_grade(edit rng))
        move = Move { ticket, grain, from_grade, to_grade, kg: 1 + rng.below(8) }
        (client(sender).post("/adjustments", json.encode(move)), plain.adjust(sender, move))
      }
      4 => {
        (voided, version) = random_void(edit rng, plain, step)
        (void(sender, voided, version), plain.void(sender, voided, version))
      }
      else => {
        action = random_action(edit rng, plain.papers)
        (send(action), plain.act(action))
      }
    }

    expect outcome == if reply.status() < 300 { "ok" } else { reply.text_at("error") }
    if outcome == "ok" { expect_json(reply, reply.status(), plain.reply) }
    outcomes.add(outcome)
    if rng.below(50) == 0 {
      kill()
      start([])
    }

    viewer = pick(edit rng, callers)
    expect_same(plain, viewer)
    expect_same_ticket(plain, viewer, "T{rng.below(step + 1)}")
    expect_same_page(plain, viewer, rng.below(plain.papers.size + 1), 1 + rng.below(3))
    expect_same_entries(plain, viewer, edit query_rng)
  }

  expect_entries("op-al", "?limit=500", none, plain.register.map(line => json.encode(line)))

  if plain.register.any(line => line.kind == "void") { outcomes.add("voided") }
  outcomes
}

fn expect_same(plain: Model, viewer: Str) {
  for grain in ["corn", "wheat", "soybeans"] {
    books = json.decode<Books>(client(viewer).get("/stock/{grain}").body)
    expect books == plain.books(grain)
    expect books.is_covered() and books.stock.sum() == books.received_kg - books.shipped_kg
  }

  papers = json.decode<List<Paper>>(client(viewer).get("/receipts?limit=500").json_at("receipts"))
  expect papers == plain.papers.filter(paper => paper.is_visible_to(viewer))
  expect papers.all(paper => 0 <= paper.pledged_kg <= paper.kg)
}

fn expect_same_ticket(plain: Model, viewer: Str, ticket: Str) {
  reply = client(viewer).get("/tickets/{ticket}")
  if not viewer.starts_with("op-") { return expect_error(reply, 403, "forbidden") }
  record = plain.tickets.get(ticket) else return expect_error(reply, 404, "not_found")
  expect_json(reply, 200, record)
}

fn expect_same_page(plain: Model, viewer: Str, after: Int, limit: Int) {
  ids = plain.papers
    .filter(paper => paper.id > after and paper.is_visible_to(viewer))
    .map(paper => paper.id)
  next = if ids.size > limit { "{ids[limit - 1]}" } else { "null" }
  expect receipt_ids(viewer, "?after={after}&limit={limit}") == (copy ids.first_items(limit), next)
}

// Asks for a random page of the register.
fn expect_same_entries(plain: Model, viewer: Str, edit rng: Rng) {
  after = rng.below(2) * rng.below(plain.register.size + 1)
  limit = pick(edit rng, [1, 2, 3, 20])
  var query = "?after={after}&limit={limit}"
  var lines = plain.register.filter(line => line.id > after and line.is_visible_to(viewer))
  if rng.below(2) == 0 {
    id = 1 + rng.below(plain.papers.size + 1)
    query += "&receipt={id}"
    lines.retain(line => line.receipt == id or line.new_receipt == id)
  }

  if rng.below(2) == 0 {
    kind = pick(edit rng, kinds)
    query += "&kind={kind}"
    lines.retain(line => line.kind == kind)
  }

  next: Int? = if lines.size > limit { lines[limit - 1].id } else { none }
  expect_entries(viewer, query, next, lines.first_items(limit).map(line => json.encode(line)))
}

const kinds: List<Text> = ["load", "pledge", "release", "transfer", "withdraw", "opening", "void"]

fn send(action: Action) -> Reply {
  body = json.object()
    .put("version", action.version)
    .put("kg", action.kg)
    .put("lender", action.party)
    .put("to", action.party)
  client(action.caller).post("/receipts/{action.id}/{action.verb.name}", body.finish())
}

fn pick<T: Copy + Owned>(edit rng: Rng, choices: [T]) -> T { choices[rng.below(choices.size)] }

fn random_grade(edit rng: Rng) -> Int? {
  grade = rng.below(6)
  if grade == 0 { none } else { grade }
}

fn random_party(edit rng: Rng) -> Text {
  if rng.below(12) == 0 { "eve" } else { pick(edit rng, callers) }
}

// The weights are small, so that calls often land on a boundary.
fn random_load(edit rng: Rng, ticket: Str, grain: Str) -> Load {
  tare_kg = rng.below(3)
  Load {
    ticket,
    holder: random_party(edit rng),
    grain,
    grade: 1 + rng.below(5),
    gross_kg: tare_kg + 1 + rng.below(16),
    tare_kg,
    moisture: rng.below(401),
  }
}

// Returns a ticket and a version, which are usually a recent load's and its receipt's.
fn random_void(edit rng: Rng, plain: Model, step: Int) -> (Text, Int) {
  loads = plain.register.filter(line => line.kind == "load")
  if loads.is_empty() or rng.below(6) == 0 { return ("T{rng.below(step + 1)}", 1 + rng.below(3)) }
  load = pick(edit rng, loads.last_items(4))
  version = if rng.below(6) > 0 { plain.papers[load.receipt - 1].version } else { 1 + rng.below(3) }
  (load.ticket else panic("a load has a ticket"), version)
}

// Each part is usually right, so that most actions get past the early refusals.
fn random_action(edit rng: Rng, papers: [Paper]) -> Action {
  id = max(papers.size + 1 - rng.below(6), 1)
  var action = Action {
    caller: pick(edit rng, callers),
    verb: pick(edit rng, Verb.all),
    id,
    version: 1 + rng.below(3),
    kg: 1 + rng.below(6),
    party: random_party(edit rng),
  }

  paper = papers.get(id - 1) else return action
  rightful = if action.verb is :release { paper.lender else paper.holder } else { paper.holder }
  if rng.below(6) > 0 { action.caller = rightful }
  if rng.below(6) > 0 { action.version = paper.version }
  action
}
