// The rule that no caller's transfers take more than their share of the office's receipts. It goes
// by the receipts alone, so it shares nothing with the code that refuses a transfer.
part of state

// Who made this receipt, if it came from a transfer. Only a holder transfers, and a receipt never
// changes its holder.
spec fn State.sender_of(self, id: Int) -> Text? {
  // `row` only takes a key that fits in code's Int, as a stored `parent` does. `id` comes from a
  // proof's count, which has no such bound, and `contents().get` takes any number.
  parent = @receipts.contents().get(id)?.parent else return none
  @receipts.row(parent)?.holder
}

// How many of the receipts up to `last` came from this caller's transfers.
pub spec fn State.sent_through(self, caller: Str, last: Int) -> Int {
  decreases last
  claim result >= 0

  if last <= 0 { return 0 }
  @sent_through(caller, last - 1) + if @sender_of(last) == caller { 1 } else { 0 }
}

spec fn State.sent_by(self, caller: Str) -> Int { @sent_through(caller, @receipt_count()) }

// The counts that the limit is judged by are what the receipts say.
pub spec fn State.has_right_counts(self) -> Bool {
  every caller: Text { (@transfers.row(caller) else 0) == @sent_by(caller) }
}

// Data from before there was a limit may have a caller who's past it. They can take no more.
spec fn keeps_to_shares(before: State, after: State) -> Bool {
  every caller: Text {
    after.sent_by(caller) <= max(before.sent_by(caller), 100_000)
  }
}

pub proof fn new_state_has_right_counts() { claim State {}.has_right_counts() }
