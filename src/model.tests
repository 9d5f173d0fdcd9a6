// A slow, plain warehouse, written from SPEC.md alone. It shares no code with the server, and
// agreement.tests compares the two.
import json { Json }

pub data Paper {
  id: Int,
  grain: Text,
  grade: Int,
  holder: Text,
  kg: Int,
  pledged_kg: Int = 0,
  lender: Text? = none,
  status: Text = "open",
  version: Int = 1,
  parent: Int? = none,
}

pub Paper is Json { writes_null = true }

pub data Load is Json {
  ticket: Text,
  holder: Text,
  grain: Text,
  grade: Int,
  gross_kg: Int,
  tare_kg: Int,
  moisture: Int,
}

pub data Move { ticket: Text, grain: Text, from_grade: Int?, to_grade: Int?, kg: Int }
pub Move is Json { writes_null = true }

pub type Verb = pledge | release | transfer | withdraw

// `party` is a pledge's lender, or a transfer's `to`.
pub data Action { caller: Text, verb: Verb, id: Int, version: Int, kg: Int, party: Text }

// Grain that arrived at a grade, or left it if `kg` is negative. Only a load's has a `ticket`.
data Flow { grain: Text, grade: Int, kg: Int, crosses_gate: Bool, ticket: Text? = none }

// An entry in the register, without its `at`. A field that's none is left out of its JSON.
pub data Line is Json {
  id: Int,
  kind: Text,
  by: Text,
  receipt: Int,
  version: Int,
  holder: Text,
  grain: Text,
  grade: Int,
  kg: Int,
  ticket: Text? = none,
  lender: Text? = none,
  to: Text? = none,
  new_receipt: Int? = none,
  drawn: List<Int>? = none,
}

pub data Books is Json {
  grain: Text,
  stock: List<Int>,
  outstanding: List<Int>,
  received_kg: Int,
  shipped_kg: Int,
}

// The limits on each caller. A run is too short to reach the spec's, so some tests lower them.
pub data Caps { transfers: Int, open_receipts: Int }

pub type Model {
  caps: Caps,
  pub readonly papers: List<Paper> = [],
  pub readonly tickets: Map<Text, Text> = Map(),  // each one's record, as JSON
  pub readonly reply: Text = "",                  // the JSON for the last call that succeeded
  pub readonly register: List<Line> = [],
  flows: List<Flow> = [],
  senders: List<Text> = [],  // who made each transfer
}

pub const callers: List<Text> = ["op-ann", "op-al", "opal", "bob", "cy", "dee"]

pub fn Model.new(caps: Caps) -> Model { Model { caps } }

pub fn Model.books(self, grain: Str) -> Books {
  flows = @flows.filter(flow => flow.grain == grain)
  papers = @papers.filter(paper => paper.grain == grain)
  Books {
    grain,
    stock: List.filled_by(5, at => flows.filter(f => f.grade == at + 1).sum(f => f.kg)),
    outstanding: List.filled_by(5, at => papers.filter(p => p.grade == at + 1).sum(p => p.kg)),
    received_kg: flows.filter(f => f.crosses_gate and f.kg > 0).sum(f => f.kg),
    shipped_kg: flows.filter(f => f.crosses_gate and f.kg < 0).sum(f => -f.kg),
  }
}

pub fn Books.is_covered(self) -> Bool {
  [1, 2, 3, 4, 5].all(grade => @outstanding[..grade].sum() <= @stock[..grade].sum())
}

pub fn Paper.is_visible_to(self, caller: Str) -> Bool {
  caller.starts_with("op-") or @holder == caller or @lender == caller
}

pub fn Line.is_visible_to(self, caller: Str) -> Bool {
  caller.starts_with("op-") or @holder == caller or @lender == caller or @to == caller
}

// The register's next line, for a paper as its change leaves it.
fn Model.next_line(self, kind: Str, by: Str, paper: Paper, kg: Int) -> Line {
  Paper { id, version, holder, grain, grade, .. } = paper
  Line { id: @register.size + 1, kind, by, receipt: id, version, holder, grain, grade, kg }
}

// Joins the fields of two JSON objects.
fn joined(first: Str, second: Str) -> Text { "{first.trim_suffix("}")},{second[1..]}" }

fn Model.file(edit self, ticket: Str, request: Str, more: Str) {
  @reply = joined(request, more)
  @tickets[ticket] = @reply
}

// Each call returns the word of its error, or "ok".
pub fn Model.load(edit self, caller: Str, load: Load) -> Text {
  if not caller.starts_with("op-") { return "forbidden" }
  if not callers.has(load.holder) { return "unknown_party" }
  if @tickets.has(load.ticket) { return "duplicate_ticket" }
  base = match load.grain {
    "corn" => 155
    "wheat" => 135
    else => 130
  }

  net = load.gross_kg - load.tare_kg
  var kg = net
  while kg * (1000 - base) > net * (1000 - load.moisture) { kg -= 1 }
  if kg == 0 { return "zero_weight" }

  @flows.push(Flow {
    grain: load.grain,
    grade: load.grade,
    kg,
    crosses_gate: true,
    ticket: load.ticket,
  })

  @papers.push(Paper {
    id: @papers.size + 1,
    grain: load.grain,
    grade: load.grade,
    holder: load.holder,
    kg,
  })

  line = @next_line("load", caller, @papers[@papers.size - 1], kg)
  @register.push(Line { ..line, ticket: load.ticket })

  more = json.object()
    .put("kind", "load")
    .put("operator", caller)
    .put("net_kg", net)
    .put("shrink_kg", net - kg)
    .put("kg", kg)
    .put("receipt", @papers.size)
  @file(load.ticket, json.encode(load), more.finish())
  "ok"
}

pub fn Model.adjust(edit self, caller: Str, move: Move) -> Text {
  Move { ticket, grain, from_grade, to_grade, kg } = move
  if not caller.starts_with("op-") { return "forbidden" }
  if from_grade == to_grade { return "bad_field" }
  if @tickets.has(ticket) { return "duplicate_ticket" }

  var tried = copy self
  if from_grade is some(grade) {
    if @books(grain).stock[grade - 1] < kg { return "insufficient" }
    tried.flows.push(Flow { grain, grade, kg: -kg, crosses_gate: to_grade is none })
  }

  if to_grade is some(grade) {
    tried.flows.push(Flow { grain, grade, kg, crosses_gate: from_grade is none })
  }

  if not tried.books(grain).is_covered() { return "uncovered" }
  @flows = tried.flows
  more = json.object().put("kind", "adjustment").put("operator", caller)
  @file(ticket, json.encode(move), more.finish())
  "ok"
}

// A void goes by the register, and strikes out the load's flow as if it had never come.
pub fn Model.void(edit self, caller: Str, ticket: Str, version: Int) -> Text {
  if not caller.starts_with("op-") { return "forbidden" }
  load = @register.first_where(line => line.kind == "load" and line.ticket == ticket)
    else return "not_found"
  var paper = copy @papers[load.receipt - 1]
  if paper.status == "closed" { return "closed" }
  if version != paper.version { return "stale_version" }
  if @register.any(line => line.receipt == paper.id and line.kind is "transfer" | "withdraw") {
    return "spent"
  }

  if @books(load.grain).stock[load.grade - 1] < load.kg { return "insufficient" }
  if paper.pledged_kg > 0 { return "pledged" }

  paper = Paper { ..paper, kg: 0, status: "closed", version: version + 1 }
  @register.push(Line { ..@next_line("void", caller, paper, load.kg), ticket })
  @flows.retain(flow => flow.ticket != ticket)
  @reply = json.encode(paper)
  @papers[paper.id - 1] = paper
  "ok"
}

fn Model.refusal(self, action: Action) -> Text? {
  Action { caller, verb, id, version, kg, party } = action
  if verb is :pledge and party == caller { return "bad_field" }
  paper = @papers.get(id - 1) else return "not_found"
  if not paper.is_visible_to(caller) { return "not_found" }
  if verb is :release and paper.lender != caller { return "forbidden" }
  if verb is not :release and paper.holder != caller { return "forbidden" }
  if verb is :pledge | :transfer and not callers.has(party) { return "unknown_party" }
  if paper.status == "closed" { return "closed" }
  if version != paper.version { return "stale_version" }
  if verb is :pledge and paper.lender is some(lender) and lender != party { return "other_lender" }
  if kg > if verb is :release { paper.pledged_kg } else { paper.kg } { return "insufficient" }
  if verb is not :release and kg > paper.kg - paper.pledged_kg { return "pledged" }
  if verb is :transfer and @senders.count(name => name == caller) >= @caps.transfers {
    return "limit_reached"
  }

  none
}

fn Model.open_receipts(self, holder: Str) -> Int {
  @papers.count(paper => paper.holder == holder and paper.status == "open")
}

pub fn Model.act(edit self, action: Action) -> Text {
  if @refusal(action) is some(word) { return word }
  var tried = copy self
  tried.carry_out(action)
  (had, has) = (@open_receipts(action.party), tried.open_receipts(action.party))
  if has > had and has > @caps.open_receipts { return "limit_reached" }
  self = tried
  "ok"
}

fn Model.carry_out(edit self, action: Action) {
  var paper = copy @papers[action.id - 1]
  (grain, kg) = (copy paper.grain, action.kg)
  paper.version += 1
  var extra: Text? = none, line = @next_line(action.verb.name, action.caller, paper, kg)
  match action.verb {
    :pledge => {
      paper.pledged_kg += kg
      paper.lender = action.party
      line.lender = action.party
    }
    :release => {
      paper.pledged_kg -= kg
      line.lender = paper.lender
    }
    :transfer => {
      paper.kg -= kg
      @senders.push(action.caller)
      @papers.push(Paper {
        id: @papers.size + 1,
        grain,
        grade: paper.grade,
        holder: action.party,
        kg,
        parent: paper.id,
      })

      extra = json.object().put("new_receipt", @papers.size).finish()
      line.to = action.party
      line.new_receipt = @papers.size
    }
    :withdraw => {
      paper.kg -= kg
      var stock = @books(grain).stock, grade = paper.grade, drawn = List.filled(5, 0)
      for _ in 0..kg {
        while stock[grade - 1] == 0 { grade -= 1 }
        stock[grade - 1] -= 1
        drawn[grade - 1] += 1
        @flows.push(Flow { grain, grade, kg: -1, crosses_gate: true })
      }

      extra = json.object().put("drawn", drawn).finish()
      line.drawn = drawn
    }
  }

  if paper.pledged_kg == 0 { paper.lender = none }
  if paper.kg == 0 { paper.status = "closed" }
  @register.push(line)
  @reply = if extra is some(more) { joined(json.encode(paper), more) } else { json.encode(paper) }
  @papers[action.id - 1] = paper
}
