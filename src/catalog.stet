// The catalog finds receipts by their parties' names. It's made of tables and not of indexes,
// because a proof knows nothing of an index on disk, and the pages and the limit on open receipts
// rest on it.
import server/store
import ./receipt { Receipt }

// Each key is a name and a receipt's id.
pub type ReceiptCatalog {
  // Each receipt is under its holder, and under its lender if it has one.
  pub readonly by_party: store.Table<(Text, Int), (), store.OnDisk> = store.Table(),
  // Each open receipt is under its holder.
  pub readonly open_by_holder: store.Table<(Text, Int), (), store.OnDisk> = store.Table(),
  // The receipts up to this id are in it. That's all of them, once older data has been upgraded.
  pub readonly last_id: Int = 0,
}

pub ReceiptCatalog is store.Tables { may edit }

pub fn ReceiptCatalog.new() -> ReceiptCatalog { ReceiptCatalog {} }

// Adds the receipt after `last_id`.
pub fn ReceiptCatalog.add(edit self, receipt: Receipt) {
  @last_id += 1
  @by_party.put((receipt.holder, @last_id), ())
  if receipt.pledge is some(pledge) { @by_party.put((pledge.lender, @last_id), ()) }
  if receipt.is_open() { @open_by_holder.put((receipt.holder, @last_id), ()) }
}

// Follows a change to a receipt, which keeps its holder and never reopens.
pub fn ReceiptCatalog.update(edit self, id: Int, was: Receipt, now: Receipt) {
  if was.pledge?.lender != now.pledge?.lender {
    if was.pledge is some(pledge) { @by_party.remove((pledge.lender, id)) }
    if now.pledge is some(pledge) { @by_party.put((pledge.lender, id), ()) }
  }

  if not now.is_open() { @open_by_holder.remove((now.holder, id)) }
}

// Whether the catalog says just what these receipts do, as far as `last_id`.
pub spec fn ReceiptCatalog.matches_receipts(self, receipts: SpecMap<Int, Receipt>) -> Bool {
  opaque

  every key: (Text, Int) {
    (name, id) = key
    (is_party, holds_open) = (@by_party.row(key) is not none, @open_by_holder.row(key) is not none)
    if id <= @last_id and receipts.get(id) is some(receipt) {
      is_party == (receipt.holder == name or receipt.pledge?.lender == name)
        and holds_open == (receipt.holder == name and receipt.kg > 0)
    } else {
      not is_party and not holds_open
    }
  }
}
