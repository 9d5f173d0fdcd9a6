// Who is an operator, and who may see which receipts (R8) and entries (R21).
import ./entry { Entry, Filter, Kind }
import ./receipt { Receipt }
import ./refusal { Refusal }
import ./state { State }

fn is_operator(name: Str) -> Bool { name.starts_with("op-") }

pub fn check_operator(name: Str) {
  if not is_operator(name) { fail Refusal.forbidden }
}

// To a caller who may not see it, a receipt doesn't exist.
pub fn visible_receipt(state: State, caller: Str, id: Int) -> Receipt {
  claim if shown_to(caller, state, id) is some(shown) {
    succeeds and result == shown
  } else {
    fails Refusal.not_found
  }

  receipt = state.receipts.get(id) else fail Refusal.not_found
  if not (is_operator(caller) or receipt.holder == caller or receipt.is_pledged_to(caller)) {
    fail Refusal.not_found
  }

  receipt
}

// Returns the first `count` receipts with ids above `after` that the caller may see, with their
// ids.
pub fn visible_receipts(state: State, caller: Str, after: Int, count: Int) -> List<(Int, Receipt)> {
  claim every (id, receipt) in result { shown_to(caller, state, id) == receipt }
  claim every (id, _) in result { id > after }
  claim result.size <= max(count, 0)
  claim every at in 1..result.size { result[at - 1].0 < result[at].0 }

  // One is left out only if the list is full before its turn.
  claim every id: Int {
    if state.is_cataloged() and id > after and shown_to(caller, state, id) is not none {
      result.any(row => row.0 == id) or (result.size >= count and result.all(row => row.0 < id))
    }
  }

  if is_operator(caller) {
    return state.receipts.all().after(after).limit(count).to_list()
  }

  walk = state.catalog.by_party.all().under(caller).after((caller, after))

  // Before its limit, the walk has every visible receipt above `after`, and none below.
  spec rows = walk.plan.rows
  prove walk.plan.is_exact
  prove every key: (Text, Int) {
    if rows.get(key) is not none { key.0 == caller and key.1 > after }
  }

  prove every id: Int {
    if state.is_cataloged() and id > after and shown_to(caller, state, id) is not none {
      rows.get((caller, id)) is not none
    }
  }

  keys = walk.limit(count).keys()
  prove every key in keys { key.0 == caller and key.1 > after }
  prove every at in 1..keys.size { keys[at - 1] < keys[at] }
  prove every at in 1..keys.size { keys[at - 1].1 < keys[at].1 }
  prove every key: (Text, Int) {
    if rows.get(key) is not none {
      keys.has(key) or (keys.size >= count and keys.all(other => other < key))
    }
  }

  keys.map(((_, id)) => (id, cataloged_receipt(state, caller, id)))
}

// It's checked, so that who sees a receipt doesn't rest on the catalog.
fn cataloged_receipt(state: State, caller: Str, id: Int) -> Receipt {
  claim shown_to(caller, state, id) == result

  visible_receipt(state, caller, id) catch _ {
    panic("a receipt is only cataloged under its parties")
  }
}

// R8 in the spec's own words: the receipt with this id, if there's one that the caller may see.
pub spec fn shown_to(caller: Str, state: State, id: Int) -> Receipt? {
  receipt = state.receipts.row(id) else return none
  may_see =
    caller.starts_with("op-") or receipt.holder == caller or receipt.pledge?.lender == caller
  if may_see { receipt } else { none }
}

// Returns the first `count` entries with ids above `after` that pass the filter and that the caller
// may see, with their ids.
pub fn visible_entries(
  state: State,
  caller: Str,
  filter: Filter,
  after: Int,
  count: Size,
) -> List<(Int, Entry)> {
  claim every (id, entry) in result { entry_shown_to(caller, state, id) == entry }

  var ids = List<Int>()
  for kind in Kind.all {
    if filter.kind is some(wanted) and wanted != kind { continue }
    walk = match (is_operator(caller), filter.receipt) {
      (true, none) => state.entries.all_with_key(it => it.kind, kind.name)
      (true, some(id)) => state.entries.all_with_key(it => it.receipt, (id, kind.name))
      (false, none) => state.entries.all_with_key(it => it.party, (caller, kind.name))
      (false, some(id)) =>
        state.entries.all_with_key(it => it.party_receipt, (caller, id, kind.name))
    }

    ids.append(walk.after(after).limit(count).keys())
  }

  ids.sort()
  ids.first_items(count).map(id => (id, indexed_entry(state, caller, id)))
}

// A proof knows nothing of an index on disk, so each entry that one gives is checked.
fn indexed_entry(state: State, caller: Str, id: Int) -> Entry {
  claim entry_shown_to(caller, state, id) == result

  entry = state.entries.get(id) else panic("an index only has entries that exist")
  if not (is_operator(caller) or entry.holder == caller or entry.other_party() == caller) {
    panic("an entry is only indexed under the parties that it names")
  }

  entry
}

// R21 in the spec's own words: the entry with this id, if there's one that the caller may see.
pub spec fn entry_shown_to(caller: Str, state: State, id: Int) -> Entry? {
  entry = state.entries.row(id) else return none
  may_see = caller.starts_with("op-")
    or entry.holder == caller
    or (entry.event is :pledge(pledged) and pledged.lender == caller)
    or (entry.event is :release(released) and released.lender == caller)
    or (entry.event is :opening(opened) and opened.lender == caller)
    or (entry.event is :transfer(sent) and sent.to == caller)
  if may_see { entry } else { none }
}
