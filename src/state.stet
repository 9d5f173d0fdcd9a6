// The stored data, and the rules that every change to it has to follow.
part register_rule, stock_rule, transfer_rule, void_rule

import server/saved_state { Tx }
import server/store
import ./entry { Entry }
import ./grain { Amount, Grade, Grain }
import ./ledger { Ledger }
import ./lists { Lists }
import ./receipt { Receipt }
import ./ticket { LoadRecord, Ticket }

// Whatever grows with the office is on disk, since a full one with long names wouldn't fit in 1 GB.
pub type State {
  pub ledgers: store.Table<Text, Ledger> = store.Table(),  // by the grain's name
  pub tickets: store.Table<Text, Ticket, store.OnDisk> = store.Table(),
  pub receipts: store.Table<Int, Receipt, store.OnDisk> = store.Table(),
  pub lists: Lists = Lists(),
  pub transfers: store.Table<Text, Int> = store.Table(),  // how many each caller has made
  pub entries: store.Table<Int, Entry, store.OnDisk, EntryIndexes> = store.Table(),
}

pub State is store.Tables

pub const database = saved_state.Database<State>.new()

// There's an index for each way of asking, so that a page never reads an entry only to skip it.
// Every key ends with the kind's name, and a page of all kinds merges their lists.
pub data EntryIndexes {
  kind: store.Index<Text>,
  receipt: store.Index<(Int, Text)>,
  party: store.Index<(Text, Text)>,
  party_receipt: store.Index<(Text, Int, Text)>,
}

EntryIndexes is store.Indexes<Int, Entry> {
  fn add_keys(edit self, _id: Int, entry: Entry) {
    var parties: List<Text> = [entry.holder], receipts: List<Int> = [entry.receipt]
    if entry.other_party() is some(other) { parties.push_unique(other) }
    if entry.event is :transfer(sent) { receipts.push(sent.new_receipt) }

    kind = entry.kind().name
    @kind.add(kind)
    for receipt in receipts { @receipt.add((receipt, kind)) }
    for party in parties {
      @party.add((party, kind))
      for receipt in receipts { @party_receipt.add((party, receipt, kind)) }
    }
  }
}

// Saves a receipt under the next id, and returns that. None is ever deleted, so the count is the
// last id (R3).
pub fn State.add_receipt(edit self, take receipt: Receipt) -> Int {
  claim if (old self).is_listed() { @is_listed() }

  id = @receipts.size() + 1
  @lists.add(receipt)
  @receipts.insert(id, receipt)
  id
}

// Saves a change to a receipt.
pub fn State.put_receipt(edit self, id: Int, take receipt: Receipt) {
  claim if (old self).is_listed()
      and (old @receipts).row(id) is some(earlier)
      and receipt.holder == earlier.holder
      and receipt.kg <= earlier.kg {
    @is_listed()
  }

  was = @receipts.get(id) else panic("only a receipt that exists is changed")
  @lists.update(id, was, receipt)
  @receipts.put(id, receipt)
}

// Whether this is data from before the lists. No call may be taken while it is.
pub fn State.lacks_lists(self) -> Bool {
  claim if @is_partly_listed() { result == not @is_listed() }

  @lists.last_id < @receipts.size()
}

// Lists up to `count` more of its receipts, since a full office's are too many for one change.
pub fn State.list_older_receipts(edit self, count: Int) {
  require count > 0
  claim if (old self).is_partly_listed() { @is_partly_listed() }

  for _ in 0..count {
    invariant if (old self).is_partly_listed() { @is_partly_listed() }
    invariant if (old self).is_listed() { @is_listed() }

    @lists.add(@receipts.get(@lists.last_id + 1) else return)
  }
}

// A caller has no row until their first transfer.
pub fn State.transfers_by(self, caller: Str) -> Int { @transfers.get(caller) else 0 }

pub fn State.lacks_counts(self) -> Bool {
  @transfers.size() == 0 and @receipts.all().any(row => row.value().parent is not none)
}

// Data from before the limit on transfers has no counts, so this works them out from its receipts.
// It has to run before any call does, since a single count is taken to mean that all are there.
pub fn State.count_older_transfers(edit self) {
  claim identical(@receipts, old @receipts)
  claim if (old self).has_no_gaps()
      and ((old @transfers).size() == 0 or (old self).has_right_counts()) {
    @has_right_counts()
  }

  if @transfers.size() > 0 { return }
  for done in 0..@receipts.size() {
    invariant every caller: Text {
      (@transfers.row(caller) else 0) == (old self).sent_through(caller, done)
    }

    receipt = @receipts.get(done + 1) else panic("the ids have no gaps")
    parent = @receipts.get(receipt.parent else continue) else panic("no receipt is deleted")
    @transfers.put(parent.holder, @transfers_by(parent.holder) + 1)
  }
}

// A grain has no row until some of it first comes in.
pub fn State.ledger(self, grain: Grain) -> Ledger { @ledgers.get(grain.name) else Ledger() }

pub fn State.edit_ledger<R: Owned, E>(
  edit self,
  grain: Grain,
  change: fn(edit Ledger) -> R fails E,
) -> R {
  var ledger = @ledger(grain)
  outcome = change(edit ledger)
  @ledgers.put(grain.name, ledger)
  outcome
}

pub State is saved_state.Stored {
  // These run after every change, and `stet prove` shows that no route can break one. The claims on
  // Ledger and Receipt have the rules about a single row.
  fn rules(before: State, after: State, edit tx: Tx) {
    State { ledgers: _, tickets, receipts, lists: _, transfers: _, entries } = after
    void = new_void(before, after)

    kept_totals =
      tx.keeps_rule("what's outstanding is what the receipts say", owed_adds_up(before, after))
    proved require kept_totals

    pledges_stay = receipts.all_changes(before.receipts, (_, was, now) => {
      pledge = was?.pledge else return true
      pledge.lender == tx.user_id
        or (now?.pledge is some(kept) and kept.lender == pledge.lender and kept.kg >= pledge.kg)
    })

    kept_pledges = tx.keeps_rule("only its lender lowers a pledge", pledges_stay)
    proved require kept_pledges

    holders_decide = receipts.all_changes(before.receipts, (id, old_row, new_row) => {
      (some(was), some(now)) = (old_row, new_row) else return true
      was.holder == tx.user_id or is_release(was, now) or void?.receipt == id
    })

    kept_grain = tx.keeps_rule("only its holder spends or pledges a receipt", holders_decide)
    proved require kept_grain

    receipts_stay = receipts.all_changes(before.receipts, (_, old_row, new_row) => {
      now = new_row else return false
      was = old_row else return now.version == 1 and now.pledge is none
      is_next_version(was, now)
    })

    kept_receipts = tx.keeps_rule("a receipt only moves on to its next version", receipts_stay)
    proved require kept_receipts

    // None is deleted, so this keeps the ids at 1, 2, 3 and on. It also allows a change just one
    // new receipt, so that two can't both point to the same grain as their source.
    ids_run_on = receipts.all_changes(before.receipts, (id, was, _) => {
      was is not none or id == before.receipts.size() + 1
    })

    kept_ids = tx.keeps_rule("a new receipt takes the next id", ids_run_on)
    proved require kept_ids

    have_sources = receipts.all_changes(before.receipts, (id, old_row, new_row) => {
      (none, some(issued)) = (old_row, new_row) else return true
      if issued.parent is some(parent) {
        is_split_off(issued, before.receipts.get(parent), receipts.get(parent))
      } else {
        tickets.total_change(before.tickets, ticket => if issues(ticket, id) { 1 } else { 0 }) == 1
      }
    })

    kept_sources = tx.keeps_rule("a new receipt comes from a load or its parent", have_sources)
    proved require kept_sources

    loads_issue = tickets.all_changes(before.tickets, (_, _, new_row) => {
      some(:load(record)) = new_row else return true
      not before.receipts.has(record.receipt)
        and receipts.get(record.receipt) is some(issued)
        and is_receipt_for(issued, record)
    })

    kept_loads = tx.keeps_rule("a load's holder gets a new receipt for its weight", loads_issue)
    proved require kept_loads

    loads_are_dried = tickets.all_changes(before.tickets, (_, _, new_row) => {
      some(:load(record)) = new_row else return true
      has_right_weights(record)
    })

    kept_weights = tx.keeps_rule("a load is credited at its dried weight", loads_are_dried)
    proved require kept_weights

    tickets_stay = tickets.all_old_rows(before.tickets, _ => false)
    kept_tickets = tx.keeps_rule("a ticket is never changed or deleted", tickets_stay)
    proved require kept_tickets

    // This doesn't call access.stet, or a slip there would change the rule along with the code.
    operators_file = tickets.all_changes(before.tickets, (_, _, new_row) => {
      ticket = new_row else return true
      tx.user_id.starts_with("op-") and ticket.operator() == tx.user_id
    })

    kept_operators =
      tx.keeps_rule("only an operator files a ticket, in their own name", operators_file)
    proved require kept_operators

    operators_void = void is none or tx.user_id.starts_with("op-")
    kept_voiders = tx.keeps_rule("only an operator voids a load", operators_void)
    proved require kept_voiders

    voids_match = if void is some(entry) { undoes_its_load(entry, before, after) } else { true }
    kept_voids = tx.keeps_rule("a void closes just its load's whole receipt", voids_match)
    proved require kept_voids

    moves_are_recorded = stock_follows_tickets(before, after, void)
    kept_stock =
      tx.keeps_rule("stock only moves by a ticket, a void or a withdrawal", moves_are_recorded)
    proved require kept_stock

    entries_stay = entries.all_old_rows(before.entries, _ => false)
    kept_entries = tx.keeps_rule("an entry is never changed or removed", entries_stay)
    proved require kept_entries

    if not tx.skips_proof {
      proved require if before.has_no_gaps() { after.has_no_gaps() }
      proved require if before.is_listed() { after.is_listed() }
      proved require if before.has_every_parent() { after.has_every_parent() }
      proved require if before.has_no_gaps()
          and before.has_every_parent()
          and before.has_right_counts() {
        after.has_right_counts() and keeps_to_shares(before, after)
      }

      proved require has_its_entry(before, after)
      proved require invents_no_entry(before, after, tx.user_id)
      proved require dates_by_the_clock(before, after, tx.now)
      proved require if before.has_entries_in_order() { after.has_entries_in_order() }
      proved require if before.register_adds_up() { after.register_adds_up() }

      proved require if before.voids_once() { after.voids_once() }
      proved require if before.has_every_load() {
        after.has_every_load() and voids_are_exact(before, after, tx.user_id)
      }
    }
  }
}

pub spec fn State.receipt_count(self) -> Int { @receipts.count_in(:all) }

// R3.
pub spec fn State.has_no_gaps(self) -> Bool {
  every id: Int {
    (@receipts.row(id) is not none) == (1 <= id <= @receipt_count())
  }
}

// What's true between two batches, so wherever a first start is killed.
spec fn State.is_partly_listed(self) -> Bool {
  @has_no_gaps()
    and 0 <= @lists.last_id <= @receipt_count()
    and @lists.match_receipts(@receipts.contents())
}

// The lists have every receipt, and say just what the receipts do.
pub spec fn State.is_listed(self) -> Bool {
  @is_partly_listed() and @lists.last_id == @receipt_count()
}

spec fn State.has_every_parent(self) -> Bool {
  every id: Int {
    if @receipts.row(id)?.parent is some(parent) { @receipts.row(parent) is not none }
  }
}

pub proof fn new_state_has_no_gaps() { claim State {}.has_no_gaps() }
pub proof fn new_state_is_listed() { claim State {}.is_listed() }
pub proof fn new_state_has_every_parent() { claim State {}.has_every_parent() }
pub proof fn new_state_has_right_counts() { claim State {}.has_right_counts() }

pub proof fn older_data_is_partly_listed(state: State) {
  require state.has_no_gaps() and identical(state.lists, Lists())
  claim state.is_partly_listed()
}

const grades: [Grade; 5] = [1, 2, 3, 4, 5]

// This and the rule on stock use `for`, since a proof can't follow `all` into a read of the disk.
fn owed_adds_up(before: State, after: State) -> Bool {
  for grain in Grain.all {
    (was, now) = (before.ledger(grain).outstanding, after.ledger(grain).outstanding)
    for grade in grades {
      added =
        after.receipts.total_change(before.receipts, receipt => owed_on(receipt, grain, grade))
      if added != i128(now[grade - 1]) - i128(was[grade - 1]) { return false }
    }
  }

  true
}

fn owed_on(receipt: Receipt, grain: Grain, grade: Grade) -> Int {
  if receipt.grain == grain and receipt.grade == grade { receipt.kg } else { 0 }
}

// R13: whatever is still pledged stays with the same lender.
fn is_release(was: Receipt, now: Receipt) -> Bool {
  now.kg == was.kg
    and now.pledged_kg() < was.pledged_kg()
    and (now.pledge is none or now.pledge?.lender == was.pledge?.lender)
}

fn is_next_version(was: Receipt, now: Receipt) -> Bool {
  now.version - 1 == was.version
    and now.kg <= was.kg
    and (now.grain, now.grade, now.parent) == (was.grain, was.grade, was.parent)
    and now.holder == was.holder
}

// R14: the parent loses just what the new receipt is for.
fn is_split_off(issued: Receipt, old_parent: Receipt?, new_parent: Receipt?) -> Bool {
  (some(was), some(now)) = (old_parent, new_parent) else return false
  (issued.grain, issued.grade) == (was.grain, was.grade)
    and issued.kg > 0
    and issued.kg == was.kg - now.kg
}

fn issues(ticket: Ticket, id: Int) -> Bool { ticket is :load(record) and record.receipt == id }

// R2.
fn is_receipt_for(issued: Receipt, record: LoadRecord) -> Bool {
  load = record.load.value
  (issued.grain, issued.grade) == (load.grain, load.grade)
    and issued.holder == load.holder
    and issued.kg == record.kg
    and issued.parent is none
}

// R1, with the spec's own figures, so that it shares nothing with the code that works them out.
fn has_right_weights(record: LoadRecord) -> Bool {
  load = record.load.value
  base = match load.grain {
    :corn => 155
    :wheat => 135
    :soybeans => 130
  }

  net = load.gross_kg - load.tare_kg
  dried = min(net, net * (1000 - load.moisture) / (1000 - base))
  record.net_kg == net and record.kg == dried and record.shrink_kg == net - dried
}
