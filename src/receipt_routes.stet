// The routes that show receipts.
import json { Json }
import server/http { Request, SignedIn }
import server/verbs { Verbs }
import ./access { visible_receipt, visible_receipts }
import ./fields { valid }
import ./grain { Grade, Grain, Weight }
import ./receipt { Receipt }
import ./refusal { Refusal }
import ./state { database }
import ./wire { refusing }

pub fn add_routes(edit router: http.Router<Text>) {
  router.read("GET /receipts", list_receipts)
  router.read("GET /receipts/:id", show_receipt)
}

pub type Status = open | closed

pub data ReceiptReply {
  id: Int,
  grain: Grain,
  grade: Grade,
  holder: Text,
  kg: Weight,
  pledged_kg: Weight,
  lender: Text?,
  status: Status,
  version: Int,
  parent: Int?,
}

pub ReceiptReply is Json { writes_null = true }

pub fn ReceiptReply.new(id: Int, receipt: Receipt) -> ReceiptReply {
  ReceiptReply {
    id,
    grain: receipt.grain,
    grade: receipt.grade,
    holder: receipt.holder,
    kg: receipt.kg,
    pledged_kg: receipt.pledged_kg(),
    lender: receipt.pledge?.lender,
    status: if receipt.is_open() { :open } else { :closed },
    version: receipt.version,
    parent: receipt.parent,
  }
}

// An id in a path has one spelling, so +1 and 01 are malformed.
pub fn read_id(text: Str) -> Int {
  if text.to_int() is some(id) and "{id}" == text { id } else { fail Refusal.not_found }
}

fn show_receipt(caller: SignedIn<Text>, request: Request, id: Str) -> ReceiptReply {
  refusing(() => {
    number = read_id(id)
    ReceiptReply(number, database.read(request, state => visible_receipt(state, caller.id, number)))
  })
}

// These are read as text because only digits are allowed, and an Int would take a sign.
data PageQuery is http.Query { after: Text = "0", limit: Text = "100" }

data PageReply { receipts: List<ReceiptReply>, next: Int? }
PageReply is Json { writes_null = true }

fn list_receipts(caller: SignedIn<Text>, request: Request, query: PageQuery) -> PageReply {
  after = refusing(() => read_digits(query.after, 0, 1_000_000))
  limit = refusing(() => read_digits(query.limit, 1, 500))

  // The extra one tells whether more follow.
  found = database.read(request, state => visible_receipts(state, caller.id, after, limit + 1))
  PageReply {
    receipts: found.first_items(limit).map(((id, receipt)) => ReceiptReply(id, receipt)),
    next: if found.size > limit { found[limit - 1].0 } else { none },
  }
}

fn read_digits(text: Str, least: Int, most: Int) -> Int {
  number = valid(text.to_int())
  if not (text.bytes.all(byte => byte.is_digit()) and least <= number <= most) {
    fail Refusal.bad_field
  }

  number
}
