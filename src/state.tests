fn is_on_disk<K: store.SavedKey, V: Copy + Owned, In: store.Place<V>, By: store.Indexes<K, V>>(
  _: store.Table<K, V, In, By>,
) -> Bool {
  In.is_on_disk
}

// The pattern has to name every field, so a new one doesn't compile until it's judged here.
test "no table that grows with the office's tickets, receipts or entries is in memory" {
  // `ledgers` has a row for each grain, and `transfers` a number for each caller.
  State { ledgers: _, transfers: _, tickets, receipts, catalog, entries } = State {}
  ReceiptCatalog { last_id: _, by_party, open_by_holder } = catalog
  expect is_on_disk(by_party) and is_on_disk(open_by_holder)
  expect is_on_disk(tickets)
  expect is_on_disk(receipts)
  expect is_on_disk(entries)
}
