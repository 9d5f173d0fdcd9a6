// The routes for operators.
import format
import json { Json }
import server/http { Body, Later, Request, Response, SignedIn }
import server/verbs { Verbs }
import ./access { check_operator }
import ./cover { Adjustment }
import ./fields { Fields, read_version, valid }
import ./grain { Amount, Grade, Grain, Moisture }
import ./receipt_reply { ReceiptReply }
import ./refusal { Refusal }
import ./state { database }
import ./ticket { GrossKg, Load, TareKg, Ticket, TicketId }
import ./wire { refusing, save }

pub fn add_routes(edit router: http.Router<Text>) {
  router.write("POST /loads", add_load)
  router.write("POST /adjustments", add_adjustment)
  router.read("GET /tickets/:ticket", show_ticket)
  router.write("POST /tickets/:ticket/void", void_load)
}

// A handler that takes this runs only for an operator (line 4 of the spec's list of failures).
check Operator { by: SignedIn<Text> }

Operator is verbs.Caller<Text> {
  checks = ["operator"]
  fn admit(take by: SignedIn<Text>, _given: (), edit _tx: verbs.NoDatabase) -> Operator {
    claim succeeds == (old by.id).starts_with("op-")

    refusing(() => check_operator(by.id))
    Operator { by }
  }
}

data TicketReply is Json { ticket: Text, record: format.Flat<Ticket> }

fn add_load(operator: Operator, request: Request, body: Body) -> Response {
  refusing(() => {
    (ticket, load) = read_load(body.bytes)
    save(request, operator.by, 201, (office, state, tx) => {
      record = office.take_load(edit state, tx.user_id, tx.now, ticket, load)
      TicketReply { ticket, record: format.Flat(record) }
    })
  })
}

fn read_load(body: [u8]) -> (TicketId, Load) {
  fields = Fields(body, ["ticket", "holder", "grain", "grade", "gross_kg", "tare_kg", "moisture"])
  gross_kg = valid(GrossKg.of(fields.integer("gross_kg")))
  tare_kg = valid(TareKg.of(fields.integer("tare_kg")))
  if tare_kg >= gross_kg { fail Refusal.bad_field }
  load = Load {
    holder: fields.text("holder"),
    grain: valid(Grain.from_name(fields.text("grain"))),
    grade: valid(Grade.of(fields.integer("grade"))),
    gross_kg,
    tare_kg,
    moisture: valid(Moisture.of(fields.integer("moisture"))),
  }

  (valid(TicketId.of(fields.text("ticket"))), load)
}

fn add_adjustment(operator: Operator, request: Request, body: Body) -> Response {
  refusing(() => {
    (ticket, grain, change) = read_adjustment(body.bytes)
    save(request, operator.by, 201, (office, state, tx) => {
      record = office.adjust(edit state, tx.user_id, ticket, grain, change)
      TicketReply { ticket, record: format.Flat(record) }
    })
  })
}

fn read_adjustment(body: [u8]) -> (TicketId, Grain, Adjustment) {
  fields = Fields(body, ["ticket", "grain", "from_grade", "to_grade", "kg"])
  from_grade = grade_or_null(fields, "from_grade")
  to_grade = grade_or_null(fields, "to_grade")
  if from_grade == to_grade { fail Refusal.bad_field }
  (
    valid(TicketId.of(fields.text("ticket"))),
    valid(Grain.from_name(fields.text("grain"))),
    Adjustment { from_grade, to_grade, kg: valid(Amount.of(fields.integer("kg"))) },
  )
}

fn grade_or_null(fields: Fields, name: Str) -> Grade? {
  if fields.is_null(name) { none } else { valid(Grade.of(fields.integer(name))) }
}

fn show_ticket(_: Operator, request: Request, ticket: Str) -> TicketReply {
  refusing(() => {
    record = database.read(request, state => state.tickets.get(ticket)) else fail Refusal.not_found
    TicketReply { ticket, record: format.Flat(record) }
  })
}

// The ticket is read `Later`, because a bad body is refused before a malformed ticket.
fn void_load(operator: Operator, request: Request, ticket: Later<Text>, body: Body) -> Response {
  refusing(() => {
    version = read_version(Fields(body.bytes, ["version"]))
    name = ticket.read()
    save(request, operator.by, 200, (office, state, tx) => {
      voided = office.void_load(edit state, tx.user_id, tx.now, name, version)
      ReceiptReply(voided.id, voided.receipt)
    })
  })
}
