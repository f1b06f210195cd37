// What each of the rules in `State.rules` tests. They read only the rows that a change touched.
import server/saved_state { Tx }
import ./access
import ./placements { is_eligible }
import ./state { Kind, Placement, PlacementKey, State, Status, Update, Withdrawal }

pub fn only_staff_decide(before: State, after: State, tx: Tx) -> Bool {
  is_staff = access.is_staff(tx)
  after.lists.all_changes(before.lists, (_, _, _) => is_staff)
    and after.members.all_changes(before.members, ((list, customer), _, row) => {
      is_staff or is_as_staff_loaded(before, list, customer, row is not none)
    })
    and after.audiences.all_changes(before.audiences, (_, _, _) => is_staff)
    and after.partners.all_changes(before.partners, (_, _, _) => is_staff)
    and after.consents.all_changes(before.consents, (_, _, _) => is_staff)
    and after.loans.all_changes(before.loans, (_, was, _) => is_staff or was is not none)
    and after.imports.all_changes(before.imports, (_, was, new_record) => {
      is_staff
        or (was is some(earlier)
          and new_record is some(record)
          and earlier.stage is not :loading
          and (earlier.is_open() or not record.is_open()))
    })
    and after.loaded.all_changes(before.loaded, (key, _, _) => is_staff or is_over(before, key.0))
    and after.edited.all_changes(before.edited, (key, _, _) => is_staff or is_over(before, key.0))
}

fn is_over(state: State, name: Str) -> Bool {
  state.imports.read(name, it => it.is_open()) == false
}

// An import's steps have no caller, and only carry out what staff have loaded and applied.
fn is_as_staff_loaded(state: State, list: Str, customer: Str, is_member: Bool) -> Bool {
  names = state.imports.all_with_key(it => it.applying, list).keys()
  names.any(name => {
    key = (name, list, customer)
    state.loaded.has(key) == is_member and not state.edited.has(key)
  })
}

pub fn only_partner_confirms(before: State, after: State, tx: Tx) -> Bool {
  after.feeds.all_changes(before.feeds, (name, old_feed, new_feed) => {
    feed = new_feed else return false
    was = old_feed else return feed.last == 0
    has_moved = feed.collected != was.collected or feed.acknowledged != was.acknowledged
    feed.last >= was.last
      and feed.collected >= was.collected
      and feed.acknowledged >= was.acknowledged
      and (not has_moved or access.partner_of(tx) == name)
  })
}

pub fn only_collected_is_acknowledged(before: State, after: State) -> Bool {
  after.feeds.all_changes(before.feeds, (_, was, feed) => {
    (feed?.acknowledged else 0) <= (was?.collected else 0)
  })
}

pub fn updates_are_kept(before: State, after: State) -> Bool {
  after.updates.all_changes(before.updates, ((name, number), was, update) => {
    old_feed = before.feeds.get(name) else return false
    feed = after.feeds.get(name) else return false
    if update is none { return number <= feed.acknowledged }
    was is none and old_feed.last < number <= feed.last
  })
}

pub fn only_eligible_are_placed(before: State, after: State) -> Bool {
  after.placements.all_changes(before.placements, ((customer, name, campaign), _, placement) => {
    if placement is none or placement?.status == :out { return true }
    loan = after.loans.get((name, campaign)) else return false
    loan.is_open() and is_eligible(after, name, loan, customer)
  })
}

pub fn additions_are_allowed(before: State, after: State, now: Moment) -> Bool {
  after.updates.all_changes(before.updates, ((name, _), _, new_update) => {
    update = new_update else return true
    if update.kind is not :add { return true }
    partner = before.partners.get(name) else return false
    campaign = update.campaign else return false
    loan = after.loans.get((name, campaign)) else return false
    update.stand_ins.size >= partner.min_batch
      and loan.stage is :active
      and now < loan.ends_at
      and longest_wait(before, name, now) < partner.acknowledge_within
  })
}

// This doesn't ask updates.stet, which decides who is suspended, or one slip would change both.
fn longest_wait(state: State, name: Str, now: Moment) -> Duration {
  state.updates.all().under(name).limit(1).map(row => now - row.value().at).first() else 0s
}

pub fn removals_are_published(before: State, after: State) -> Bool {
  after.placements.all_changes(
    before.placements,
    ((_, name, campaign), old_placement, new_placement) => {
      was = old_placement else return true
      if was.status is not :sent { return true }
      placement =
        new_placement else return after.loans.get((name, campaign))?.stage is some(:ended(_))
      placement.status is :sent
        or is_new_update(
          before,
          after,
          (name, placement.last_update),
          campaign,
          :remove,
          was.stand_in,
        )
    },
  )
}

fn is_new_update(
  before: State,
  after: State,
  key: (Text, Int),
  campaign: Str,
  kind: Kind,
  stand_in: Str,
) -> Bool {
  not before.updates.has(key)
    and after.updates.read(key, update => {
      update.campaign == campaign and update.kind == kind and update.stand_ins.has(stand_in)
    }) == true
}

// This and the next two rules are why a partner's updates add up to its permitted list.
pub fn changes_are_published(before: State, after: State) -> Bool {
  after.placements.all_changes(before.placements, ((_, name, campaign), was, new_placement) => {
    placement = new_placement else return is_returned(after, name, campaign)
    if was is some(earlier) and earlier.stand_in != placement.stand_in { return false }

    is_sent = placement.status is :sent
    if is_sent == (was?.status == :sent) {
      return placement.last_update == (was?.last_update else 0)
    }

    kind: Kind = if is_sent { :add } else { :remove }
    is_new_update(before, after, (name, placement.last_update), campaign, kind, placement.stand_in)
  })
}

// A loan's permitted list is empty once it has ended, so the partner has to be told, and the loan
// can't be removed or opened again.
pub fn ends_are_published(before: State, after: State) -> Bool {
  after.loans.all_changes(before.loans, ((name, campaign), old_loan, new_loan) => {
    loan = new_loan else return false
    if old_loan is some(was) and was.stage is :ended(_) { return loan.stage == was.stage }
    :ended(number) = loan.stage else return true
    not before.updates.has((name, number))
      and after.updates.read((name, number), it => it.campaign == campaign and it.kind is :end)
        == true
  })
}

pub fn updates_are_true(before: State, after: State) -> Bool {
  after.updates.all_changes(before.updates, ((name, number), _, new_update) => {
    update = new_update else return true
    if update.kind is :clear {
      return update.campaign is none and after.loans.count_by(it => it.open, name) == 0
    }

    campaign = update.campaign else return false
    if update.kind is :end {
      return after.loans.get((name, campaign))?.stage == :ended(update: number)
    }

    update.stand_ins.all(stand_in => {
      key = (name, campaign, Status.sent.name, stand_in)
      is_sent = after.placements.count_by(it => it.loan, key) > 0
      was_sent = before.placements.count_by(it => it.loan, key) > 0
      is_sent != was_sent and is_sent == (update.kind is :add)
    })
  })
}

// Whether the partner has acknowledged the loan's end.
fn is_returned(state: State, name: Str, campaign: Str) -> Bool {
  state.loans.get((name, campaign))?.stage is some(:ended(update))
    and state.feeds.get(name) is some(feed)
    and update <= feed.acknowledged
}

// This doesn't ask holders.stet, which works out what's awaited, or one slip would change both.
pub fn withdrawals_are_carried_out(before: State, after: State) -> Bool {
  after.withdrawals.all_changes(before.withdrawals, (_, _, new_withdrawal) => {
    withdrawal = new_withdrawal else return false
    consents = after.consents.keys_in(:under(withdrawal.customer))
    consents.all(key => not withdrawal.scope.covers(key.1, key.2))
      and after.placements.keys_in(:under(withdrawal.customer))
        .all(key => { is_dropped_in_time(after, withdrawal, key) })
  })
}

// Whether the partner will have dropped the customer by the time that the withdrawal is complete.
fn is_dropped_in_time(state: State, withdrawal: Withdrawal, key: PlacementKey) -> Bool {
  (_, name, campaign) = key
  placement = state.placements.get(key) else return true
  loan = state.loans.get((name, campaign)) else return true
  feed = state.feeds.get(name) else return true
  if not withdrawal.scope.covers(name, loan.purpose) { return true }

  applied = max(feed.acknowledged, withdrawal.awaited.get(name) else 0)
  if placement.status is not :sent { return placement.last_update <= applied }
  loan.stage is :ended(update) and update <= applied
}
