// The stored data. Rows are kept in memory, and each change is synced to disk before its reply.
import json { Json }
import server/saved_state { Tx }
import server/store
import ./access
import ./formula { Formula, Members }
import ./import_terms
import ./mirror
import ./safeguards
import ./terms

// Names have one spelling, so that "Ads" and "ads" can't be taken for two purposes or partners.
pub type Name = Text
  where is_name(it), "must be 1 to 64 lower-case letters, digits, hyphens or underscores"

fn is_name(text: Str) -> Bool {
  1 <= text.size <= 64 and text.bytes.all(byte => byte is 'a'..='z' | '0'..='9' | '-' | '_')
}

// The retailer's own identifier, which is compared exactly as it's written.
pub type Customer = Text where 1 <= it.size <= 128, "must have 1 to 128 bytes"

// As many as one request may name.
pub type Customers = List<Customer> where it.size <= 10_000, "must have at most 10,000 customers"

pub data CustomerList { created_at: Moment }

pub data Audience { formula: Formula }

pub type MinBatch = Int where 1 <= it <= 5_000

pub data Partner {
  min_batch: MinBatch,
  acknowledge_within: Duration,
  key_hash: Text,
  secret: [u8; 32],  // Its stand-ins are made with this.
}

pub data PartnerIndexes { key: store.Index<Text> }

pub PartnerIndexes is store.Indexes<Text, Partner> {
  fn add_keys(edit self, _name: Text, partner: Partner) { @key.add_unique(partner.key_hash) }
}

// A consent's key is its customer, partner and purpose.
pub type ConsentKey = (Text, Text, Text)
pub data ConsentIndexes { partner_and_purpose: store.Index<(Text, Text)> }

pub ConsentIndexes is store.Indexes<ConsentKey, Moment> {
  fn add_keys(edit self, key: ConsentKey, _as_of: Moment) {
    @partner_and_purpose.add((key.1, key.2))
  }
}

// What a customer withdraws from. None stands for every partner, or every purpose.
pub data Scope { partner: Text?, purpose: Text? }

pub fn Scope.covers(self, partner: Str, purpose: Str) -> Bool {
  // The other claims call this too, so only this one would notice a mistake in it.
  claim result
    == not ((@partner is some(only) and only != partner)
      or (@purpose is some(just) and just != purpose))

  (@partner is none or @partner == partner) and (@purpose is none or @purpose == purpose)
}

pub data Withdrawal {
  customer: Text,
  scope: Scope,
  at: Moment,
  consents_ended: Int,
  // Each partner that might have held the customer then, and the update that it has to acknowledge.
  awaited: Map<Text, Int>,
  // It ended no consent and found no holder, so all that it can await is clears. This is false of
  // any that was saved before it was recorded.
  matched_nothing: Bool = false,
}

pub data WithdrawalIndexes { customer: store.Index<Text>, awaited: store.Index<(Text, Int)> }

pub WithdrawalIndexes is store.Indexes<Text, Withdrawal> {
  fn add_keys(edit self, _id: Text, withdrawal: Withdrawal) {
    // The proofs find a customer's withdrawals by this index.
    claim every customer: Text {
      @customer.has(customer) == ((old @customer).has(customer) or customer == withdrawal.customer)
    }

    @customer.add(withdrawal.customer)
    for partner, update in withdrawal.awaited { @awaited.add((partner, update)) }
  }
}

// A loan's key is its partner and campaign.
pub type LoanKey = (Text, Text)

// While a loan is filling, the customers who sort later than `after` have yet to be looked at.
// Once it has ended, one update removes everyone, and its placements stay as they were until that's
// acknowledged, to show whom the partner may still hold.
pub type Stage = filling(after: Text) | active | ended(update: Int)

pub data Loan {
  audience: Text,
  purpose: Text,
  ends_at: Moment,
  stage: Stage,
  next_step_at: Moment?,
}

pub fn Loan.is_open(self) -> Bool { @stage is not :ended(_) }

pub data LoanIndexes { open: store.Index<Text>, due: store.Due }

pub LoanIndexes is store.Indexes<LoanKey, Loan> {
  fn add_keys(edit self, key: LoanKey, loan: Loan) {
    if loan.is_open() { @open.add(key.0) }
    @due.add(loan.next_step_at)
  }
}

// A placement is one customer's place in one loan. Its key is the customer, partner and campaign.
pub type PlacementKey = (Text, Text, Text)
pub type Status = waiting | sent | out

// `last_update` is the number of the latest update that added or removed this customer, or else 0.
pub data Placement { stand_in: Text, status: Status, last_update: Int = 0 }

// A loan's customers are taken in the order of their stand-ins. In an order that was the same for
// two partners, they could line their lists up.
pub data PlacementIndexes { loan: store.Index<(Text, Text, Text, Text)> }

pub PlacementIndexes is store.Indexes<PlacementKey, Placement> {
  fn add_keys(edit self, key: PlacementKey, placement: Placement) {
    @loan.add((key.1, key.2, placement.status.name, placement.stand_in))
  }
}

// How far a partner has come through its updates, which are numbered from 1.
pub data Feed { acknowledged: Int = 0, collected: Int = 0, last: Int = 0 }
  where 0 <= acknowledged <= collected <= last

// An `end` removes everyone in its campaign, and a `clear` everyone in every campaign. Neither
// lists anybody.
pub type Kind = add | remove | end | clear
pub Kind is Json

// Only a `clear` has no campaign.
pub data Update { campaign: Text?, kind: Kind, stand_ins: Set<Text>, at: Moment }

pub data UpdateIndexes { clears: store.Index<Text> }

pub UpdateIndexes is store.Indexes<(Text, Int), Update> {
  fn add_keys(edit self, key: (Text, Int), update: Update) {
    if update.kind is :clear { @clears.add(key.0) }
  }
}

// What an import has done for one of its lists.
pub data Counts { loaded: Int = 0, added: Int = 0, removed: Int = 0 }

// Staff are shown `comparing` and `changing` as "applying". These `lists` have yet to be compared
// with what was loaded, and of the first, only the members who sort later than `after`.
pub type ImportStage =
  | loading
  | comparing(lists: List<Text>, after: Text)
  | changing
  | done
  | cancelled

pub data Import {
  lists: Map<Text, Counts>,
  stage: ImportStage,
  secret: [u8; 32],  // This shuffles its queue.
  next_step_at: Moment? = none,
  // While memory is short, its removals go ahead of the rest. This is the place in its queue that
  // they go on from, or none once they've all been made.
  removals_from: Text? = some(""),
  removal_bytes: Size = 0,  // Until then, this much memory is promised to them.
}

pub fn Import.is_open(self) -> Bool { @stage is not (:done | :cancelled) }

pub fn Import.is_applying(self) -> Bool { @stage is :comparing(_, _) | :changing }

pub fn Import.may_owe_removals(self) -> Bool { @is_applying() and @removals_from is not none }

// `open` and `applying` find the import that a list is in. `promised` has one key, for one total.
pub data ImportIndexes {
  open: store.Index<Text>,
  applying: store.Index<Text>,
  due: store.Due,
  promised: store.Index<Text>,
}

pub ImportIndexes is store.Indexes<Text, Import> {
  fn add_keys(edit self, _name: Text, record: Import) {
    // The proofs find a list's import by these indexes.
    claim every list: Text {
      @open.has(list) == ((old @open).has(list) or (record.is_open() and record.lists.has(list)))
    }

    claim every list: Text {
      @applying.has(list)
        == ((old @applying).has(list) or (record.is_applying() and record.lists.has(list)))
    }

    for list, _ in record.lists {
      if record.is_open() { @open.add_unique(list) }
      if record.is_applying() { @applying.add(list) }
    }

    @due.add(record.next_step_at)
    if record.may_owe_removals() { @promised.add_amount("", record.removal_bytes) }
  }
}

// A set of places on lists, by import, list and customer.
pub type Places = store.Table<(Text, Text, Text), ()>

// The customers whom each import has yet to change, by import, place in its queue and customer.
pub type QueueKey = (Text, Text, Text)
pub type Queue = store.Table<QueueKey, ()>

pub type State {
  pub lists: store.Table<Text, CustomerList> = store.Table(),
  pub members: Members = store.Table(),
  pub audiences: store.Table<Text, Audience> = store.Table(),
  pub partners: store.Table<Text, Partner, store.InMemory, PartnerIndexes> = store.Table(),
  pub consents: store.Table<ConsentKey, Moment, store.InMemory, ConsentIndexes> = store.Table(),
  pub withdrawals: store.Table<Text, Withdrawal, store.InMemory, WithdrawalIndexes> = store.Table(),
  pub loans: store.Table<LoanKey, Loan, store.InMemory, LoanIndexes> = store.Table(),
  pub placements: store.Table<PlacementKey, Placement, store.InMemory, PlacementIndexes> =
    store.Table(),
  pub feeds: store.Table<Text, Feed> = store.Table(),  // by partner
  // By partner and number.
  pub updates: store.Table<(Text, Int), Update, store.InMemory, UpdateIndexes> = store.Table(),
  // When each was made, by partner and the number that it went up to.
  pub acknowledgements: store.Table<(Text, Int), Moment> = store.Table(),
  pub imports: store.Table<Text, Import, store.InMemory, ImportIndexes> = store.Table(),
  pub loaded: Places = store.Table(),
  pub edited: Places = store.Table(),  // by ordinary edits, since the import was opened
  pub queued: Queue = store.Table(),
}

pub State is store.Tables

pub const database = saved_state.Database<State>.new()

pub State is saved_state.Stored {
  fn check_caller(self, user: saved_state.AppUser, _now: Moment) { access.check_key(self, user) }

  // Every change has to pass these, whichever route or step made it, or it saves nothing.
  fn rules(before: State, after: State, edit tx: Tx) {
    // A new table won't compile until it's listed here.
    State {
      lists: _,
      members: _,
      audiences,
      partners: _,
      consents: _,
      withdrawals,
      loans: _,
      placements: _,
      feeds: _,
      updates: _,
      acknowledgements: _,
      imports: _,
      loaded: _,
      edited: _,
      queued: _,
    } = after

    is_history_fixed = audiences.all_old_rows(before.audiences, _ => false)
      and withdrawals.all_old_rows(before.withdrawals, _ => false)
    kept_history = tx.keeps_rule("an audience or a withdrawal never changes", is_history_fixed)
    proved require kept_history

    kept_staff = tx.keeps_rule(
      "only staff decide what's lent",
      safeguards.only_staff_decide(before, after, tx),
    )
    proved require kept_staff

    kept_feeds = tx.keeps_rule(
      "only a partner moves its own feed on",
      safeguards.only_partner_confirms(before, after, tx),
    )
    proved require kept_feeds

    kept_order = tx.keeps_rule(
      "only what was collected earlier is acknowledged",
      safeguards.only_collected_is_acknowledged(before, after),
    )
    proved require kept_order

    kept_updates = tx.keeps_rule(
      "an update stays until it's acknowledged",
      safeguards.updates_are_kept(before, after),
    )
    proved require kept_updates

    kept_removals =
      tx.keeps_rule("a removal is never delayed", safeguards.removals_are_published(before, after))
    proved require kept_removals

    kept_lists = tx.keeps_rule(
      "each change to a permitted list is published",
      safeguards.changes_are_published(before, after),
    )
    proved require kept_lists

    kept_ends =
      tx.keeps_rule("a loan only ends by an update", safeguards.ends_are_published(before, after))
    proved require kept_ends

    kept_withdrawals = tx.keeps_rule(
      "a withdrawal ends its consents, and awaits each partner that was sent the customer",
      safeguards.withdrawals_are_carried_out(before, after),
    )
    proved require kept_withdrawals

    tx.guard_rule(
      "only the eligible are queued or sent",
      safeguards.only_eligible_are_placed(before, after),
    )
    tx.guard_rule(
      "additions go in full batches, to partners who keep up",
      safeguards.additions_are_allowed(before, after, tx.now),
    )
    tx.guard_rule(
      "an update only names those who changed",
      safeguards.updates_are_true(before, after),
    )

    // These are about rows that the change didn't touch too, so they're only proved.
    if not tx.skips_proof {
      proved require if terms.nobody_is_misplaced(before) { terms.nobody_is_misplaced(after) }
      proved require if terms.feeds_have_no_gaps(before) { terms.feeds_have_no_gaps(after) }
      proved require mirror.is_mirrored(before, after)
      proved require mirror.is_numbered_in_order(before, after)
      proved require terms.withdrawals_await_holders(before, after)
      proved require terms.matches_are_real(before, after)
      proved require if terms.feeds_have_no_gaps(before) {
        terms.additions_are_timely(before, after, tx.now)
      }

      proved require terms.updates_are_dated(before, after, tx.now)
      proved require terms.no_withdrawal_is_backdated(before, after, tx.now)
      proved require terms.stand_ins_are_hashed(before, after)
      proved require terms.consents_end_for_good(before, after)
      proved require if terms.no_withdrawal_is_undone(before) {
        terms.no_withdrawal_is_undone(after)
      }

      proved require terms.removes_only_ineligible(before, after)
      proved require import_terms.imports_only_move_on(before, after)
      proved require import_terms.additions_await_imports(before, after)
      proved require if import_terms.lists_have_one_import(before) {
        import_terms.lists_have_one_import(after)
      }

      proved require if import_terms.lists_have_one_import(before) {
        import_terms.edits_win(before, after, access.is_staff(tx))
      }

      proved require if import_terms.lists_have_one_import(before) {
        import_terms.nobody_is_half_changed(before, after)
      }

      proved require if import_terms.lists_have_one_import(before)
          and import_terms.nobody_is_overlooked(before) {
        import_terms.nobody_is_overlooked(after) and import_terms.done_means_replaced(before, after)
      }
    }
  }
}
