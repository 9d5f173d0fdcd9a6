// Every receipt is saved through this file, which keeps the catalog in step with it.
part of state

// Saves a receipt under the next id, and returns that. None is ever deleted, so the count is the
// last id (R3).
pub fn State.add_receipt(edit self, take receipt: Receipt) -> Int {
  claim if (old self).is_cataloged() { @is_cataloged() }

  id = @receipts.size() + 1
  @catalog.add(receipt)
  @receipts.insert(id, receipt)
  id
}

// Saves a change to a receipt.
pub fn State.put_receipt(edit self, id: Int, take receipt: Receipt) {
  claim if (old self).is_cataloged()
      and (old @receipts).row(id) is some(earlier)
      and receipt.holder == earlier.holder
      and receipt.kg <= earlier.kg {
    @is_cataloged()
  }

  was = @receipts.get(id) else panic("only a receipt that exists is changed")
  @catalog.update(id, was, receipt)
  @receipts.put(id, receipt)
}

// What's true between two batches, so wherever a first start is killed.
pub spec fn State.is_partly_cataloged(self) -> Bool {
  @has_no_gaps()
    and 0 <= @catalog.last_id <= @receipt_count()
    and @catalog.matches_receipts(@receipts.contents())
}

// The catalog has every receipt, and says just what the receipts do.
pub spec fn State.is_cataloged(self) -> Bool {
  @is_partly_cataloged() and @catalog.last_id == @receipt_count()
}

pub proof fn new_state_is_cataloged() { claim State {}.is_cataloged() }
