// Who is an operator, and who may see which receipts (R8).
import ./receipt { Receipt }
import ./refusal { Refusal }
import ./state { State }

fn is_operator(name: Str) -> Bool { name.starts_with("op-") }

pub fn check_operator(name: Str) {
  if not is_operator(name) { fail Refusal.forbidden }
}

// To a caller who may not see it, a receipt doesn't exist.
pub fn visible_receipt(state: State, caller: Str, id: Int) -> Receipt {
  claim if succeeds {
    state.receipts.row(id) == result
      and (caller.starts_with("op-") or result.holder == caller or result.pledge?.lender == caller)
  }

  receipt = state.receipts.get(id) else fail Refusal.not_found
  if not (is_operator(caller) or receipt.holder == caller or receipt.is_pledged_to(caller)) {
    fail Refusal.not_found
  }

  receipt
}

// Returns the first `count` receipts with ids above `after` that the caller may see, with their
// ids.
pub fn visible_receipts(state: State, caller: Str, after: Int, count: Int) -> List<(Int, Receipt)> {
  if is_operator(caller) {
    return state.receipts.all().after(after).limit(count).to_list()
  }

  state.receipts.all_with_key(it => it.party, caller).after(after).limit(count).to_list()
}
