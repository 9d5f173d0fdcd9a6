// A warehouse receipt, and the actions on it. Only this module can change one. Each action makes
// its checks in the order of the spec's list of failures, from line 9 on.
import server/store
import ./grain { Amount, Grade, Grain, Weight }
import ./refusal { Refusal }

// What's left of an Amount.
pub type Balance = Int where 0 <= it <= 100_000_000

pub data Pledge { lender: Text, kg: Amount }

// What every action's request gives: the version that the caller last saw, and the weight.
pub data Terms { version: Int, kg: Amount }

pub type Receipt {
  pub readonly grain: Grain,
  pub readonly grade: Grade,
  pub readonly holder: Text,
  pub readonly kg: Balance,  // what's still owed
  pub readonly pledge: Pledge?,
  pub readonly version: Int,
  pub readonly parent: Int?,
}
  // Pledged grain is always there, and nobody is their own lender (P5, R12).
  claim if @pledge is some(pledge) { pledge.kg <= @kg and pledge.lender != @holder }

pub Receipt is store.Row

pub fn Receipt.new(grain: Grain, grade: Grade, holder: Str, kg: Amount) -> Receipt {
  Receipt { grain, grade, holder, kg, pledge: none, version: 1, parent: none }
}

pub fn Receipt.is_open(self) -> Bool { @kg > 0 }

pub fn Receipt.pledged_kg(self) -> Balance {
  // Other claims and the rules on every change go by this.
  claim if @pledge is some(pledge) { result == pledge.kg } else { result == 0 }

  @pledge?.kg else 0
}

pub fn Receipt.is_pledged_to(self, name: Str) -> Bool {
  @pledge is some(pledge) and pledge.lender == name
}

// R12. `callers` is the names in TOKENS, which are the only ones that a request may give.
pub fn Receipt.pledge_to(edit self, caller: Str, terms: Terms, lender: Str, callers: Set<Text>) {
  require lender != caller
  claim succeeds == (may_pledge(old self, caller, terms, lender) and callers.has(lender))
  claim if succeeds {
    @pledge?.lender == lender and @pledged_kg() == (old self).pledged_kg() + terms.kg
  }

  @check_holder(caller)
  check_is_caller(callers, lender)
  @check_current(terms.version)
  if @pledge is some(pledge) and pledge.lender != lender { fail Refusal.other_lender }
  @check_free(terms.kg)
  @pledge = Pledge { lender, kg: @pledged_kg() + terms.kg }
  @version += 1
}

// R13.
pub fn Receipt.release(edit self, caller: Str, terms: Terms) {
  claim succeeds == may_release(old self, caller, terms)
  claim if succeeds { @pledged_kg() == (old self).pledged_kg() - terms.kg }

  if not @is_pledged_to(caller) { fail Refusal.forbidden }
  @check_current(terms.version)
  left = @pledged_kg() - terms.kg
  if left < 0 { fail Refusal.insufficient }
  @pledge = if left == 0 { none } else { Pledge { lender: caller, kg: left } }
  @version += 1
}

// R14. Returns the new receipt, whose parent is this one's `id`.
pub fn Receipt.transfer(
  edit self,
  id: Int,
  caller: Str,
  terms: Terms,
  to: Str,
  callers: Set<Text>,
) -> Receipt {
  claim succeeds == (may_use(old self, caller, terms.version, terms.kg) and callers.has(to))
  claim if succeeds {
    result.holder == to and result.kg == terms.kg and @kg + result.kg == old @kg
  }

  @check_holder(caller)
  check_is_caller(callers, to)
  @check_current(terms.version)
  @check_free(terms.kg)
  @kg -= terms.kg
  @version += 1
  Receipt { ..Receipt(@grain, @grade, to, terms.kg), parent: id }
}

// Succeeds if the withdrawal is allowed, and otherwise fails with its refusal.
pub fn Receipt.check_withdrawal(self, caller: Str, version: Int, kg: Int) {
  require kg > 0
  claim succeeds == may_use(self, caller, version, kg)  // P4
  claim never panics

  @check_holder(caller)
  @check_current(version)
  @check_free(kg)
}

// The receipt's part of R15.
pub fn Receipt.withdraw(edit self, caller: Str, terms: Terms) {
  claim succeeds == may_use(old self, caller, terms.version, terms.kg)
  claim if succeeds { @kg == old @kg - terms.kg }

  @check_withdrawal(caller, terms.version, terms.kg)
  @kg -= terms.kg
  @version += 1
}

// R25, and the receipt's part of R24. `stock_kg` is what's stored of its grain and grade.
pub fn Receipt.void(edit self, version: Int, credited_kg: Amount, stock_kg: Weight) {
  @check_current(version)
  if @kg != credited_kg { fail Refusal.spent }  // Only a transfer or a withdrawal has lowered it.
  if stock_kg < credited_kg { fail Refusal.insufficient }
  if @pledge is not none { fail Refusal.pledged }
  @kg = 0
  @version += 1
}

// R9 to R11, from the receipt's fields alone, so that it shares nothing with the checks below.
pub spec fn may_use(receipt: Receipt, caller: Str, version: Int, kg: Int) -> Bool {
  caller == receipt.holder
    and version == receipt.version
    and kg <= receipt.kg - (receipt.pledge?.kg else 0)
}

pub spec fn may_pledge(receipt: Receipt, caller: Str, terms: Terms, lender: Str) -> Bool {
  may_use(receipt, caller, terms.version, terms.kg)
    and (receipt.pledge is none or receipt.pledge?.lender == lender)
}

pub spec fn may_release(receipt: Receipt, caller: Str, terms: Terms) -> Bool {
  receipt.pledge is some(pledge)
    and pledge.lender == caller
    and terms.version == receipt.version
    and terms.kg <= pledge.kg
}

pub fn check_is_caller(callers: Set<Text>, name: Str) {
  if not callers.has(name) { fail Refusal.unknown_party }
}

fn Receipt.check_holder(self, caller: Str) {
  if caller != @holder { fail Refusal.forbidden }
}

fn Receipt.check_current(self, version: Int) {
  if not @is_open() { fail Refusal.closed }
  if version != @version { fail Refusal.stale_version }
}

fn Receipt.check_free(self, kg: Int) {
  if kg > @kg { fail Refusal.insufficient }
  if kg > @kg - @pledged_kg() { fail Refusal.pledged }
}
