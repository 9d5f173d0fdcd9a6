// The routes that act on a receipt. Each reads its id `Later`, because a bad body is refused before
// a malformed id.
import format
import json { Json }
import settings { Given }
import server/http { Later, Request, Response, SignedIn }
import server/verbs { Verbs }
import ./fields { Fields, read_id, read_version, valid }
import ./grain { Amount, GradeList }
import ./office { Office, Transferred, Withdrawn }
import ./receipt { Terms }
import ./receipt_reply { ReceiptReply }
import ./refusal { Refusal }
import ./state { database }
import ./wire { refusing }

pub fn add_routes(edit router: http.Router<Text>) {
  router.write("POST /receipts/:id/pledge", pledge)
  router.write("POST /receipts/:id/release", release)
  router.write("POST /receipts/:id/transfer", transfer)
  router.write("POST /receipts/:id/withdraw", withdraw)
}

fn read_terms(fields: Fields) -> Terms {
  Terms { version: read_version(fields), kg: valid(Amount.of(fields.integer("kg"))) }
}

fn pledge(caller: SignedIn<Text>, request: Request, id: Later<Text>, body: http.Body) -> Response {
  refusing(() => {
    fields = Fields(body.bytes, ["version", "lender", "kg"])
    (terms, lender) = (read_terms(fields), fields.text("lender"))
    if lender == caller.id { fail Refusal.bad_field }
    number = read_id(id.read())
    database.write(request, caller, (state, tx) => refusing(() => {
      receipt = Given<Office>.get().pledge(edit state, tx.user_id, tx.now, number, terms, lender)
      http.json_of(200, ReceiptReply(number, receipt))
    }))
  })
}

fn release(caller: SignedIn<Text>, request: Request, id: Later<Text>, body: http.Body) -> Response {
  refusing(() => {
    terms = read_terms(Fields(body.bytes, ["version", "kg"]))
    number = read_id(id.read())
    database.write(request, caller, (state, tx) => refusing(() => {
      receipt = Given<Office>.get().release(edit state, tx.user_id, tx.now, number, terms)
      http.json_of(200, ReceiptReply(number, receipt))
    }))
  })
}

data TransferReply is Json { receipt: format.Flat<ReceiptReply>, new_receipt: Int }

fn transfer(
  caller: SignedIn<Text>,
  request: Request,
  id: Later<Text>,
  body: http.Body,
) -> Response {
  refusing(() => {
    fields = Fields(body.bytes, ["version", "to", "kg"])
    (terms, to) = (read_terms(fields), fields.text("to"))
    number = read_id(id.read())
    database.write(request, caller, (state, tx) => refusing(() => {
      Transferred { receipt, new_receipt } =
        Given<Office>.get().transfer(edit state, tx.user_id, tx.now, number, terms, to)
      http.json_of(200, TransferReply {
        receipt: format.Flat(ReceiptReply(number, receipt)),
        new_receipt,
      })
    }))
  })
}

data WithdrawalReply is Json { receipt: format.Flat<ReceiptReply>, drawn: GradeList }

fn withdraw(
  caller: SignedIn<Text>,
  request: Request,
  id: Later<Text>,
  body: http.Body,
) -> Response {
  refusing(() => {
    terms = read_terms(Fields(body.bytes, ["version", "kg"]))
    number = read_id(id.read())
    database.write(request, caller, (state, tx) => refusing(() => {
      Withdrawn { receipt, drawn } =
        Given<Office>.get().withdraw(edit state, tx.user_id, tx.now, number, terms)
      http.json_of(200, WithdrawalReply {
        receipt: format.Flat(ReceiptReply(number, receipt)),
        drawn,
      })
    }))
  })
}
