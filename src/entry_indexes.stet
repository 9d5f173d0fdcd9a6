// Finds entries by kind, receipt and party. The indexes are saved, so after a change here the next
// start may go through the whole register to rebuild them.
part of state

// There's an index for each way of asking, so that a page never reads an entry only to skip it.
// Every key ends with the kind's name, and a page of all kinds merges their lists.
pub data EntryIndexes {
  kind: store.Index<Text>,
  receipt: store.Index<(Int, Text)>,
  party: store.Index<(Text, Text)>,
  party_receipt: store.Index<(Text, Int, Text)>,
}

EntryIndexes is store.Indexes<Int, Entry> {
  fn add_keys(edit self, _id: Int, entry: Entry) {
    var parties: List<Text> = [entry.holder], receipts: List<Int> = [entry.receipt]
    if entry.other_party() is some(other) { parties.push_unique(other) }
    if entry.event is :transfer(sent) { receipts.push(sent.new_receipt) }

    kind = entry.kind().name
    @kind.add(kind)
    for receipt in receipts { @receipt.add((receipt, kind)) }
    for party in parties {
      @party.add((party, kind))
      for receipt in receipts { @party_receipt.add((party, receipt, kind)) }
    }
  }
}
