// The routes that show receipts.
import json { Json }
import server/http { Request, SignedIn }
import server/verbs { Verbs }
import ./access { shown_to, visible_receipt, visible_receipts }
import ./fields { read_digits }
import ./grain { Grade, Grain, Weight }
import ./receipt { Receipt }
import ./refusal { Refusal }
import ./state { State, database }
import ./wire { refusing }

pub fn add_routes(edit router: http.Router<Text>) {
  router.read("GET /receipts", list_receipts)
  router.read("GET /receipts/:id", show_receipt)
}

pub type Status = open | closed

pub data ReceiptReply {
  id: Int,
  grain: Grain,
  grade: Grade,
  holder: Text,
  kg: Weight,
  pledged_kg: Weight,
  lender: Text?,
  status: Status,
  version: Int,
  parent: Int?,
}

pub ReceiptReply is Json { writes_null = true }

pub fn ReceiptReply.new(id: Int, receipt: Receipt) -> ReceiptReply {
  ReceiptReply {
    id,
    grain: receipt.grain,
    grade: receipt.grade,
    holder: receipt.holder,
    kg: receipt.kg,
    pledged_kg: receipt.pledged_kg(),
    lender: receipt.pledge?.lender,
    status: if receipt.is_open() { :open } else { :closed },
    version: receipt.version,
    parent: receipt.parent,
  }
}

// An id in a path has one spelling, so +1 and 01 are malformed.
pub fn read_id(text: Str) -> Int {
  if text.to_int() is some(id) and "{id}" == text { id } else { fail Refusal.not_found }
}

fn show_receipt(caller: SignedIn<Text>, request: Request, id: Str) -> ReceiptReply {
  claim before visible_receipt(_, viewer, _) { viewer == caller.id }
  claim if succeeds { visible_receipt returned _ }

  refusing(() => {
    number = read_id(id)
    ReceiptReply(number, database.read(request, state => visible_receipt(state, caller.id, number)))
  })
}

// These are read as text because only digits are allowed, and an Int would take a sign.
data PageQuery is http.Query { after: Text = "0", limit: Text = "100" }

data PageReply { receipts: List<ReceiptReply>, next: Int? }
PageReply is Json { writes_null = true }

fn list_receipts(caller: SignedIn<Text>, request: Request, query: PageQuery) -> PageReply {
  claim before page_for(_, viewer, _, _) { viewer == caller.id }
  claim if succeeds { page_for returned _ }

  after = refusing(() => read_digits(query.after, 0, 1_000_000))
  limit = refusing(() => read_digits(query.limit, 1, 500))
  database.read(request, state => page_for(state, caller.id, after, limit))
}

// The claims settle the whole page from what the caller may see, so it can tell them nothing else.
fn page_for(state: State, caller: Str, after: Int, limit: Int) -> PageReply {
  require 1 <= limit <= 500

  // It shows only receipts that the caller may see, in rising order.
  claim every shown in result.receipts {
    shown.id > after
      and shown_to(caller, state, shown.id) is some(receipt)
      and shown == ReceiptReply(shown.id, receipt)
  }

  claim every at in 1..result.receipts.size { result.receipts[at - 1].id < result.receipts[at].id }
  claim result.receipts.size <= limit

  // It leaves one out only for a later page.
  claim every id: Int {
    if state.is_cataloged() and id > after and shown_to(caller, state, id) is not none {
      result.receipts.any(shown => shown.id == id) or (result.next is some(last) and id > last)
    }
  }

  // It has a `next` only if it's full, and the caller may see more.
  claim if result.next is some(last) {
    result.receipts.size == limit
      and last == result.receipts[limit - 1].id
      and any id: Int { id > last and shown_to(caller, state, id) is not none }
  }

  // The extra one tells whether more follow.
  found = visible_receipts(state, caller, after, limit + 1)
  PageReply {
    receipts: found.first_items(limit).map(((id, receipt)) => ReceiptReply(id, receipt)),
    next: if found.size > limit { found[limit - 1].0 } else { none },
  }
}
