// The route that shows the register.
import format
import json { Json }
import time { Timestamp }
import server/http { Request, SignedIn }
import server/verbs { Verbs }
import ./access { entry_shown_to, visible_entries }
import ./entry { Entry, Event, Filter, Kind }
import ./fields { read_digits, valid }
import ./grain { Amount, Grade, Grain }
import ./paging { PageLimit, default_limit, page_of, read_limit }
import ./state { State, database }
import ./wire { refusing }

pub fn add_routes(edit router: http.Router<Text>) { router.read("GET /entries", list_entries) }

data EntryReply {
  id: Int,
  at: Timestamp,
  by: Text?,
  receipt: Int,
  version: Int,
  holder: Text,
  grain: Grain,
  grade: Grade,
  kg: Amount,
  event: format.Flat<Event>,
}

EntryReply is Json { writes_null = true }

fn EntryReply.new(id: Int, entry: Entry) -> EntryReply {
  EntryReply {
    id,
    at: Timestamp.of(entry.at),
    by: entry.by,
    receipt: entry.receipt,
    version: entry.version,
    holder: entry.holder,
    grain: entry.grain,
    grade: entry.grade,
    kg: entry.kg,
    event: format.Flat(entry.event),
  }
}

data PageQuery { after: Text = "0", limit: Text = default_limit, receipt: Text?, kind: Text? }
PageQuery is http.Query { null_is_none = false }  // so that an empty filter is refused

fn read_filter(query: PageQuery) -> Filter {
  Filter {
    receipt: query.receipt.map(digits => read_digits(digits, 1, 1_000_000)),
    kind: query.kind.map(name => valid(Kind.from_name(name))),
  }
}

data PageReply { entries: List<EntryReply>, next: Int? }
PageReply is Json { writes_null = true }

fn list_entries(caller: SignedIn<Text>, request: Request, query: PageQuery) -> PageReply {
  claim before page_for(_, viewer, _, _, _) { viewer == caller.id }
  claim if succeeds { page_for returned _ }

  refusing(() => {
    after = read_digits(query.after, 0, 1_000_000_000_000_000)
    limit = read_limit(query.limit)
    filter = read_filter(query)
    database.read(request, state => page_for(state, caller.id, filter, after, limit))
  })
}

fn page_for(state: State, caller: Str, filter: Filter, after: Int, limit: PageLimit) -> PageReply {
  claim every shown in result.entries {
    entry_shown_to(caller, state, shown.id) is some(entry) and shown == EntryReply(shown.id, entry)
  }

  (entries, next) =
    page_of(limit, count => visible_entries(state, caller, filter, after, count), EntryReply.new)
  PageReply { entries, next }
}
