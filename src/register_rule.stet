// The rules that tie the register to the receipts (R19, R20, R23). They go by the stored rows
// alone, so they share nothing with the code that writes an entry.
part of state

fn entries_never_change(before: State, after: State, edit tx: Tx) {
  holds = after.entries.all_old_rows(before.entries, _ => false)
  kept = tx.keeps_rule("an entry is never changed or removed", holds)
  proved require kept
}

// What a reader of the register can work out about a receipt.
pub spec data Standing { kg: Int, pledged_kg: Int, lender: Text?, version: Int }

// What the reader makes of receipt `id` after one more entry.
pub spec fn after_entry(known: Standing?, id: Int, entry: Entry) -> Standing? {
  (kg, version) = (entry.kg, entry.version)
  if entry.event is :transfer(sent) and sent.new_receipt == id {
    return Standing { kg, pledged_kg: 0, lender: none, version: 1 }
  }

  if entry.receipt != id { return known }
  match (entry.event, known) {
    (:load(_), _) => Standing { kg, pledged_kg: 0, lender: none, version }
    (:opening(opened), _) => Standing {
      kg,
      pledged_kg: opened.pledged_kg,
      lender: opened.lender,
      version,
    }
    (_, none) => none
    (:pledge(lent), some(was)) => Standing {
      kg: was.kg,
      pledged_kg: was.pledged_kg + kg,
      lender: lent.lender,
      version,
    }
    (:release(lent), some(was)) => {
      pledged_kg = was.pledged_kg - kg
      Standing {
        kg: was.kg,
        pledged_kg,
        lender: if pledged_kg > 0 { lent.lender } else { none },
        version,
      }
    }
    (:transfer(_) | :withdraw(_) | :void(_), some(was)) => Standing {
      ..was,
      kg: was.kg - kg,
      version,
    }
  }
}

// Goes through the entries up to `last`. It's none if they never open or issue receipt `id`.
pub spec fn replay(entries: SpecMap<Int, Entry>, id: Int, last: Int) -> Standing? {
  decreases last

  if last <= 0 { return none }
  known = replay(entries, id, last - 1)
  if entries.get(last) is some(entry) { after_entry(known, id, entry) } else { known }
}

pub proof fn replay_ignores_later(
  entries: SpecMap<Int, Entry>,
  more: SpecMap<Int, Entry>,
  id: Int,
  last: Int,
) {
  require every at: Int {
    if at <= last { more.get(at) == entries.get(at) }
  }

  decreases last
  claim replay(more, id, last) == replay(entries, id, last)

  if last > 0 { replay_ignores_later(entries, more, id, last - 1) }
}

pub spec fn State.entry_count(self) -> Int { @entries.count_in(:all) }

pub spec fn State.replayed(self, id: Int) -> Standing? {
  replay(@entries.contents(), id, @entry_count())
}

// R23 for one id. Only a closed receipt may have no entries.
pub spec fn State.adds_up_for(self, id: Int) -> Bool {
  receipt = @receipts.row(id) else return @replayed(id) is none
  known = @replayed(id) else return receipt.kg == 0
  known.kg == receipt.kg
    and known.pledged_kg == (receipt.pledge?.kg else 0)
    and known.lender == receipt.pledge?.lender
    and known.version == receipt.version
}

pub spec fn State.register_adds_up(self) -> Bool {
  every id: Int { @adds_up_for(id) }
}

// The ids run 1, 2, 3 and on, and a time only goes back by over an hour.
pub spec fn State.has_entries_in_order(self) -> Bool {
  every id: Int {
    (@entries.row(id) is not none) == (1 <= id <= @entry_count())
      and if @entries.row(id) is some(entry) and @entries.row(id - 1) is some(previous) {
        previous.at <= entry.at or previous.at - entry.at > 1h
      }
  }
}

// A change that alters or issues a receipt adds just one entry, which is about that receipt.
spec fn has_its_entry(before: State, after: State) -> Bool {
  every id: Int {
    if after.receipts.row(id) != before.receipts.row(id) {
      after.entry_count() == before.entry_count() + 1
        and after.entries.row(after.entry_count()) is some(entry)
        and entry.event is not :opening(_)
        and (entry.receipt == id or (entry.event is :transfer(sent) and sent.new_receipt == id))
    }
  }
}

// A new entry describes its receipt as the change leaves it. Unless it's an opening, that receipt
// did change, and the entry names the caller.
spec fn invents_no_entry(before: State, after: State, caller: Str) -> Bool {
  every id: Int {
    if before.entries.row(id) is none and after.entries.row(id) is some(entry) {
      after.receipts.row(entry.receipt) is some(receipt)
        and (entry.version, entry.grain, entry.grade)
          == (receipt.version, receipt.grain, receipt.grade)
        and entry.holder == receipt.holder
        and if entry.event is :opening(_) {
          entry.by is none
        } else {
          entry.by == caller and before.receipts.row(entry.receipt) != receipt
        }
    }
  }
}

// A new entry's time is never before the clock's second, nor more than an hour after it.
pub spec fn dates_by_the_clock(before: State, after: State, now: Moment) -> Bool {
  every id: Int {
    if before.entries.row(id) is none and after.entries.row(id) is some(entry) {
      now.round_down(1s) <= entry.at <= now.round_down(1s) + 1h
    }
  }
}

pub proof fn new_register_adds_up() {
  claim State {}.register_adds_up() and State {}.has_entries_in_order()
}
