// The rules that every change to the stored data has to follow. The `_rule` files spell them out,
// and the claims on Ledger and Receipt have the rules about a single row.
part of state

pub State is saved_state.Stored {
  fn rules(before: State, after: State, edit tx: Tx) {
    // This names every field, so that a new one doesn't compile until its rules are considered.
    State { ledgers: _, tickets: _, receipts: _, catalog: _, transfers: _, entries: _ } = after
    void = new_void(before, after)

    // These are proved of every route, and also checked as each change is made. Each has its own
    // `proved require`, since one in a shared helper would be too much to prove at once.
    outstanding_matches_receipts(before, after, edit tx)
    only_lenders_lower_pledges(before, after, edit tx)
    only_holders_spend_or_pledge(before, after, void, edit tx)
    receipts_move_to_next_version(before, after, edit tx)
    new_receipts_take_next_id(before, after, edit tx)
    new_receipts_have_a_source(before, after, edit tx)
    loads_issue_receipts(before, after, edit tx)
    loads_credit_dried_weight(before, after, edit tx)
    tickets_never_change(before, after, edit tx)
    only_operators_file_tickets(before, after, edit tx)
    only_operators_void_loads(void, edit tx)
    voids_close_just_their_receipt(before, after, void, edit tx)
    stock_moves_are_recorded(before, after, void, edit tx)
    entries_never_change(before, after, edit tx)

    // These are only proved. The `if` leaves out the tests that break a rule on purpose.
    if not tx.skips_proof {
      proved require if before.has_no_gaps() { after.has_no_gaps() }
      proved require if before.is_cataloged() { after.is_cataloged() }
      proved require if before.has_every_parent() { after.has_every_parent() }
      proved require if before.has_no_gaps()
          and before.has_every_parent()
          and before.has_right_counts() {
        after.has_right_counts() and keeps_to_shares(before, after)
      }

      proved require has_its_entry(before, after)
      proved require invents_no_entry(before, after, tx.user_id)
      proved require dates_by_the_clock(before, after, tx.now)
      proved require if before.has_entries_in_order() { after.has_entries_in_order() }
      proved require if before.register_adds_up() { after.register_adds_up() }

      proved require if before.voids_once() { after.voids_once() }
      proved require if before.has_every_load() {
        after.has_every_load() and voids_are_exact(before, after, tx.user_id)
      }
    }
  }
}
