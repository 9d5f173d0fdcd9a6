// The routes that act on a receipt.
import format
import json { Json }
import server/http { Body, Later, Request, Response, SignedIn }
import server/saved_state { Tx }
import server/verbs { Verbs }
import ./fields { Fields, read_id, read_version, valid }
import ./grain { Amount, GradeList }
import ./office { Office }
import ./receipt { Terms }
import ./receipt_reply { ReceiptReply }
import ./refusal { Refusal }
import ./state { State }
import ./wire { refusing, save }

pub fn add_routes(edit router: http.Router<Text>) {
  router.write("POST /receipts/:id/pledge", pledge)
  router.write("POST /receipts/:id/release", release)
  router.write("POST /receipts/:id/transfer", transfer)
  router.write("POST /receipts/:id/withdraw", withdraw)
}

fn pledge(caller: SignedIn<Text>, request: Request, id: Later<Text>, body: Body) -> Response {
  refusing(() => {
    (terms, lender) = read_terms_with("lender", body)
    if lender == caller.id { fail Refusal.bad_field }
    act(request, caller, id, (office, state, tx, number) => {
      ReceiptReply(number, office.pledge(edit state, tx.user_id, tx.now, number, terms, lender))
    })
  })
}

fn release(caller: SignedIn<Text>, request: Request, id: Later<Text>, body: Body) -> Response {
  refusing(() => {
    terms = read_terms(body)
    act(request, caller, id, (office, state, tx, number) => {
      ReceiptReply(number, office.release(edit state, tx.user_id, tx.now, number, terms))
    })
  })
}

data TransferReply is Json { receipt: format.Flat<ReceiptReply>, new_receipt: Int }

fn transfer(caller: SignedIn<Text>, request: Request, id: Later<Text>, body: Body) -> Response {
  refusing(() => {
    (terms, to) = read_terms_with("to", body)
    act(request, caller, id, (office, state, tx, number) => {
      done = office.transfer(edit state, tx.user_id, tx.now, number, terms, to)
      receipt = format.Flat(ReceiptReply(number, done.receipt))
      TransferReply { receipt, new_receipt: done.new_receipt }
    })
  })
}

data WithdrawalReply is Json { receipt: format.Flat<ReceiptReply>, drawn: GradeList }

fn withdraw(caller: SignedIn<Text>, request: Request, id: Later<Text>, body: Body) -> Response {
  refusing(() => {
    terms = read_terms(body)
    act(request, caller, id, (office, state, tx, number) => {
      done = office.withdraw(edit state, tx.user_id, tx.now, number, terms)
      receipt = format.Flat(ReceiptReply(number, done.receipt))
      WithdrawalReply { receipt, drawn: done.drawn }
    })
  })
}

// Runs an action on the receipt in the path, and answers with its result. The id is only read now,
// because a bad body is refused before a malformed id.
fn act<Reply: Json + Owned>(
  request: Request,
  caller: SignedIn<Text>,
  id: Later<Text>,
  action: fn(Office, edit State, Tx, Int) -> Reply fails Refusal,
) -> Response {
  number = read_id(id.read())
  save(request, caller, 200, (office, state, tx) => action(office, edit state, tx, number))
}

fn read_terms(body: Body) -> Terms { terms_in(Fields(body.bytes, ["version", "kg"])) }

// Also returns the name in the field `party`.
fn read_terms_with(party: Str, body: Body) -> (Terms, Text) {
  fields = Fields(body.bytes, ["version", party, "kg"])
  (terms_in(fields), fields.text(party))
}

fn terms_in(fields: Fields) -> Terms {
  Terms { version: read_version(fields), kg: valid(Amount.of(fields.integer("kg"))) }
}
