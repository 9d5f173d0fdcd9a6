// The routes that show receipts.
import json { Json }
import server/http { Request, SignedIn }
import server/verbs { Verbs }
import ./access { shown_to, visible_receipt, visible_receipts }
import ./fields { read_digits, read_id }
import ./paging { PageLimit, default_limit, page_of, read_limit }
import ./receipt_reply { ReceiptReply }
import ./state { State, database }
import ./wire { refusing }

pub fn add_routes(edit router: http.Router<Text>) {
  router.read("GET /receipts", list_receipts)
  router.read("GET /receipts/:id", show_receipt)
}

fn show_receipt(caller: SignedIn<Text>, request: Request, id: Str) -> ReceiptReply {
  claim before visible_receipt(_, viewer, _) { viewer == caller.id }
  claim if succeeds { visible_receipt returned _ }

  refusing(() => {
    number = read_id(id)
    ReceiptReply(number, database.read(request, state => visible_receipt(state, caller.id, number)))
  })
}

data PageQuery is http.Query { after: Text = "0", limit: Text = default_limit }

data PageReply { receipts: List<ReceiptReply>, next: Int? }
PageReply is Json { writes_null = true }

fn list_receipts(caller: SignedIn<Text>, request: Request, query: PageQuery) -> PageReply {
  claim before page_for(_, viewer, _, _) { viewer == caller.id }
  claim if succeeds { page_for returned _ }

  refusing(() => {
    after = read_digits(query.after, 0, 1_000_000)
    limit = read_limit(query.limit)
    database.read(request, state => page_for(state, caller.id, after, limit))
  })
}

// The claims settle the whole page from what the caller may see, so it can tell them nothing else.
fn page_for(state: State, caller: Str, after: Int, limit: PageLimit) -> PageReply {
  // It shows only receipts that the caller may see, in rising order.
  claim every shown in result.receipts {
    shown.id > after
      and shown_to(caller, state, shown.id) is some(receipt)
      and shown == ReceiptReply(shown.id, receipt)
  }

  claim every at in 1..result.receipts.size { result.receipts[at - 1].id < result.receipts[at].id }
  claim result.receipts.size <= limit

  // It leaves one out only for a later page.
  claim every id: Int {
    if state.is_cataloged() and id > after and shown_to(caller, state, id) is not none {
      result.receipts.any(shown => shown.id == id) or (result.next is some(last) and id > last)
    }
  }

  // It has a `next` only if it's full, and the caller may see more.
  claim if result.next is some(last) {
    result.receipts.size == limit
      and last == result.receipts[limit - 1].id
      and any id: Int { id > last and shown_to(caller, state, id) is not none }
  }

  (receipts, next) =
    page_of(limit, count => visible_receipts(state, caller, after, count), ReceiptReply.new)
  PageReply { receipts, next }
}
