// The terms that the proofs are stated in. None of this runs.
import ./formula { names, only_named_lists_matter, takes_in }
import ./stand_ins { stand_in_for }
import ./state { ConsentKey, Loan, LoanKey, Placement, PlacementKey, Scope, State, Withdrawal }

// Updates may have been published, but no partner has collected or acknowledged any, and those that
// were there are unchanged.
pub spec fn only_publishes(before: State, after: State) -> Bool {
  feeds_only_grow(before, after) and updates_only_grow(before, after)
}

spec fn feeds_only_grow(before: State, after: State) -> Bool {
  every name: Text {
    match (before.feeds.row(name), after.feeds.row(name)) {
      (some(was), some(feed)) => feed.acknowledged == was.acknowledged
        and feed.collected == was.collected
        and feed.last >= was.last
      (none, none) => true
      else => false
    }
  }
}

spec fn updates_only_grow(before: State, after: State) -> Bool {
  every key: (Text, Int) {
    if is_newly_numbered(before, after, key) {
      before.updates.row(key) is none and after.updates.row(key) is not none
    } else {
      identical(after.updates.row(key), before.updates.row(key))
    }
  }
}

spec fn is_newly_numbered(before: State, after: State, key: (Text, Int)) -> Bool {
  before.feeds.row(key.0) is some(was)
    and after.feeds.row(key.0) is some(feed)
    and was.last < key.1 <= feed.last
}

// There's an update for each number that hasn't been acknowledged, and for no other.
pub spec fn feeds_have_no_gaps(state: State) -> Bool {
  every key: (Text, Int) {
    (state.updates.row(key) is not none)
      == (state.feeds.row(key.0) is some(feed) and feed.acknowledged < key.1 <= feed.last)
  }
}

pub proof fn feeds_have_no_gaps_at_first() { claim feeds_have_no_gaps(State {}) }

// Its oldest unacknowledged update has been there for the time that was agreed.
pub spec fn has_fallen_behind(state: State, name: Str, now: Moment) -> Bool {
  partner = state.partners.row(name) else return false
  any number: Int {
    state.updates.row((name, number)) is some(update)
      and (every earlier: Int {
        earlier >= number or state.updates.row((name, earlier)) is none
      })
      and now >= update.at + partner.acknowledge_within
  }
}

// A partner's deadline runs from when the update was made.
pub spec fn updates_are_dated(before: State, after: State, now: Moment) -> Bool {
  every key: (Text, Int) {
    if before.updates.row(key) is none and after.updates.row(key) is some(update) {
      update.at == now
    }
  }
}

pub spec fn is_open(state: State, key: LoanKey) -> Bool {
  state.loans.row(key) is some(loan) and loan.stage is not :ended(_)
}

pub spec fn is_overdue(state: State, key: LoanKey, now: Moment) -> Bool {
  state.loans.row(key) is some(loan) and loan.stage is not :ended(_) and now >= loan.ends_at
}

pub spec fn additions_are_timely(before: State, after: State, now: Moment) -> Bool {
  every key: (Text, Int) {
    if before.updates.row(key) is none
        and after.updates.row(key) is some(update)
        and update.kind is :add {
      not has_fallen_behind(before, key.0, now)
        and update.campaign is some(campaign)
        and after.loans.row((key.0, campaign)) is some(loan)
        and loan.stage is :active
        and now < loan.ends_at
    }
  }
}

// This customer is queued or sent in an open loan, though they aren't in its audience, or don't
// consent to its partner and purpose. A placement that has no loan counts too, since a new loan
// would take it over.
pub spec fn is_misplaced(state: State, key: PlacementKey) -> Bool {
  placement = state.placements.row(key) else return false
  loan = state.loans.row((key.1, key.2)) else return true
  placement.status is not :out
    and loan.stage is not :ended(_)
    and not may_be_lent(state, key.0, key.1, loan)
}

spec fn may_be_lent(state: State, customer: Str, partner: Str, loan: Loan) -> Bool {
  state.consents.row((customer, partner, loan.purpose)) is not none
    and state.audiences.row(loan.audience) is some(audience)
    and takes_in(audience.formula, state.members, customer)
}

pub spec fn nobody_is_misplaced(state: State) -> Bool {
  every key: PlacementKey { not is_misplaced(state, key) }
}

pub proof fn nobody_is_misplaced_at_first() { claim nobody_is_misplaced(State {}) }

pub spec fn misplaces_nobody(before: State, after: State) -> Bool {
  every key: PlacementKey {
    if is_misplaced(after, key) { is_misplaced(before, key) }
  }
}

// Each open loan whose audience names one of these lists is among these loans.
pub spec fn covers_loans_that_use(state: State, lists: [Text], loans: [LoanKey]) -> Bool {
  every key: LoanKey {
    if state.loans.row(key) is some(loan)
        and loan.is_open()
        and state.audiences.row(loan.audience) is some(audience)
        and any list in lists { names(audience.formula, list) } {
      loans.has(key)
    }
  }
}

// After these customers have changed on these lists, only their places in those loans need another
// look.
pub proof fn misplaces_only_those_changed(
  before: State,
  after: State,
  lists: [Text],
  customers: [Text],
  loans: [LoanKey],
) {
  require covers_loans_that_use(before, lists, loans)
  require identical(after.placements, before.placements) and identical(after.loans, before.loans)
  require identical(after.audiences, before.audiences)
    and identical(after.consents, before.consents)
  require every list: Text, customer: Text {
    after.members.row((list, customer)) == before.members.row((list, customer))
      or (lists.has(list) and customers.has(customer))
  }

  claim every key: PlacementKey {
    if is_misplaced(after, key) and not is_misplaced(before, key) {
      customers.has(key.0) and loans.has((key.1, key.2))
    }
  } by {
    if after.loans.row((key.1, key.2)) is some(loan)
        and after.audiences.row(loan.audience) is some(audience)
        and not (customers.has(key.0) and any list in lists { names(audience.formula, list) }) {
      only_named_lists_matter(audience.formula, before.members, after.members, key.0)
    }
  }
}

// Whoever is taken back from a partner may not be lent as the change leaves things. So nobody is
// removed because of how the lists stood partway through it.
pub spec fn removes_only_ineligible(before: State, after: State) -> Bool {
  every key: PlacementKey {
    if before.placements.row(key)?.status is some(:sent)
        and after.placements.row(key) is some(placement)
        and placement.status is not :sent
        and after.loans.row((key.1, key.2)) is some(loan) {
      not may_be_lent(after, key.0, key.1, loan)
    }
  }
}

// Whether a partner that has applied its updates up to this one has yet to drop the customer.
pub spec fn may_hold(placement: Placement, loan: Loan, applied: Int) -> Bool {
  if placement.status is :sent {
    not (loan.stage is :ended(update) and update <= applied)
  } else {
    placement.last_update > applied
  }
}

pub spec fn covers_every_holder(
  state: State,
  customer: Str,
  scope: Scope,
  awaited: Map<Text, Int>,
) -> Bool {
  every partner: Text, campaign: Text {
    if state.placements.row((customer, partner, campaign)) is some(placement)
        and state.loans.row((partner, campaign)) is some(loan)
        and state.feeds.row(partner) is some(feed)
        and scope.covers(partner, loan.purpose)
        and may_hold(placement, loan, feed.acknowledged) {
      awaited.get(partner) is some(update) and not may_hold(placement, loan, update)
    }
  }
}

// An update is only kept until it's acknowledged, so these are the clears that are still owed.
pub spec fn covers_every_clear(state: State, scope: Scope, awaited: Map<Text, Int>) -> Bool {
  every key: (Text, Int) {
    if state.updates.row(key)?.kind is some(:clear) and (scope.partner else key.0) == key.0 {
      awaited.get(key.0) is some(update) and key.1 <= update
    }
  }
}

// A clear can't be acknowledged before the updates that it follows, so it's kept as long as they
// are.
pub spec fn precedes_a_clear(state: State, name: Str, number: Int) -> Bool {
  any later: Int {
    later > number and state.updates.row((name, later))?.kind is some(:clear)
  }
}

pub spec fn withdrawals_await_holders(before: State, after: State) -> Bool {
  every id: Text {
    if before.withdrawals.row(id) is none and after.withdrawals.row(id) is some(withdrawal) {
      covers_every_holder(after, withdrawal.customer, withdrawal.scope, withdrawal.awaited)
        and covers_every_clear(after, withdrawal.scope, withdrawal.awaited)
    }
  }
}

// Whether it's called complete, and not unmatched, once it has been confirmed.
pub spec fn counts_as_matched(withdrawal: Withdrawal) -> Bool {
  not withdrawal.matched_nothing and (withdrawal.consents_ended != 0 or withdrawal.awaited.size > 0)
}

pub spec fn has_holder(state: State, customer: Str, scope: Scope) -> Bool {
  any partner: Text, campaign: Text {
    state.placements.row((customer, partner, campaign)) is some(placement)
      and state.loans.row((partner, campaign)) is some(loan)
      and state.feeds.row(partner) is some(feed)
      and scope.covers(partner, loan.purpose)
      and may_hold(placement, loan, feed.acknowledged)
  }
}

// It ended a consent, or a partner is on record as holding the customer within its scope.
pub spec fn finds_a_match(before: State, after: State, withdrawal: Withdrawal) -> Bool {
  (any key: ConsentKey {
    before.consents.row(key) is not none and takes_back(withdrawal, key)
  }) or has_holder(after, withdrawal.customer, withdrawal.scope)
}

pub spec fn matches_are_real(before: State, after: State) -> Bool {
  every id: Text {
    if before.withdrawals.row(id) is none and after.withdrawals.row(id) is some(withdrawal) {
      counts_as_matched(withdrawal) == finds_a_match(before, after, withdrawal)
    }
  }
}

// Each consent is newer than every withdrawal that covers it.
pub spec fn no_withdrawal_is_undone(state: State) -> Bool {
  every id: Text, key: ConsentKey {
    if state.withdrawals.row(id) is some(withdrawal)
        and state.consents.row(key) is some(as_of)
        and takes_back(withdrawal, key) {
      withdrawal.at.ms() < as_of.ms()
    }
  }
}

pub proof fn no_withdrawal_is_undone_at_first() { claim no_withdrawal_is_undone(State {}) }

// Or a consent from before it, which the service hadn't yet been sent, would count as newer.
pub spec fn no_withdrawal_is_backdated(before: State, after: State, now: Moment) -> Bool {
  every id: Text {
    if before.withdrawals.row(id) is none and after.withdrawals.row(id) is some(withdrawal) {
      withdrawal.at.ms() >= now.ms()
    }
  }
}

pub spec fn takes_back(withdrawal: Withdrawal, key: ConsentKey) -> Bool {
  withdrawal.customer == key.0 and withdrawal.scope.covers(key.1, key.2)
}

// A consent never gets older, and only goes with a withdrawal that's at least as new. So once it's
// gone, sending it again can't bring it back, whatever the clock has done.
pub spec fn consents_end_for_good(before: State, after: State) -> Bool {
  every key: ConsentKey {
    if before.consents.row(key) is some(was) {
      match after.consents.row(key) {
        some(as_of) => as_of >= was
        none => any id: Text {
          after.withdrawals.row(id) is some(withdrawal)
            and takes_back(withdrawal, key)
            and withdrawal.at.ms() >= was.ms()
        }
      }
    }
  }
}

// A new placement's stand-in is a keyed hash under its own partner's secret, which never changes.
pub spec fn stand_ins_are_hashed(before: State, after: State) -> Bool {
  (every name: Text {
    if before.partners.row(name) is some(was) {
      after.partners.row(name) is some(partner) and partner.secret == was.secret
    }
  })
    and every key: PlacementKey {
      if after.placements.row(key) is some(placement) {
        match before.placements.row(key) {
          some(was) => placement.stand_in == was.stand_in
          none => after.partners.row(key.1) is some(partner)
            and placement.stand_in == stand_in_for(partner.secret, key.0)
        }
      }
    }
}
