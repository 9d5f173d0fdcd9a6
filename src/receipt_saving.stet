// Every receipt is saved through this file, which keeps the lists in step with it.
part of state

// Saves a receipt under the next id, and returns that. None is ever deleted, so the count is the
// last id (R3).
pub fn State.add_receipt(edit self, take receipt: Receipt) -> Int {
  claim if (old self).is_listed() { @is_listed() }

  id = @receipts.size() + 1
  @lists.add(receipt)
  @receipts.insert(id, receipt)
  id
}

// Saves a change to a receipt.
pub fn State.put_receipt(edit self, id: Int, take receipt: Receipt) {
  claim if (old self).is_listed()
      and (old @receipts).row(id) is some(earlier)
      and receipt.holder == earlier.holder
      and receipt.kg <= earlier.kg {
    @is_listed()
  }

  was = @receipts.get(id) else panic("only a receipt that exists is changed")
  @lists.update(id, was, receipt)
  @receipts.put(id, receipt)
}

// What's true between two batches, so wherever a first start is killed.
pub spec fn State.is_partly_listed(self) -> Bool {
  @has_no_gaps()
    and 0 <= @lists.last_id <= @receipt_count()
    and @lists.match_receipts(@receipts.contents())
}

// The lists have every receipt, and say just what the receipts do.
pub spec fn State.is_listed(self) -> Bool {
  @is_partly_listed() and @lists.last_id == @receipt_count()
}

pub proof fn new_state_is_listed() { claim State {}.is_listed() }
