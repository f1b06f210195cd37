// The rules that every change has to pass, whichever route or step made it. A change that breaks
// one saves nothing.
import server/saved_state { Tx }
import ./access
import ./placements { is_eligible }
import ./state { Kind, Placement, PlacementKey, State, Status, Update }
import ./updates { is_suspended }

pub fn check(before: State, after: State, edit tx: Tx) {
  // A new table won't compile until it's listed here.
  State {
    lists: _,
    members: _,
    audiences,
    partners: _,
    consents: _,
    withdrawals,
    loans: _,
    placements: _,
    feeds: _,
    updates: _,
    acknowledgements: _,
  } = after

  is_history_fixed = audiences.all_old_rows(before.audiences, _ => false)
    and withdrawals.all_old_rows(before.withdrawals, _ => false)
  tx.guard_rule("an audience or a withdrawal never changes", is_history_fixed)
  tx.guard_rule("only staff decide what's lent", only_staff_decide(before, after, tx))
  tx.guard_rule("only a partner moves its own feed on", only_partner_confirms(before, after, tx))
  tx.guard_rule("an update stays until it's acknowledged", updates_are_kept(before, after))
  tx.guard_rule("only the eligible are queued or sent", only_eligible_are_placed(before, after))
  tx.guard_rule(
    "additions go in full batches, to partners who keep up",
    additions_are_allowed(before, after, tx.now),
  )
  tx.guard_rule(
    "each change to a permitted list is published",
    changes_are_published(before, after),
  )
  tx.guard_rule("an update only names those who changed", updates_are_true(before, after))
}

fn only_staff_decide(before: State, after: State, tx: Tx) -> Bool {
  is_staff = access.is_staff(tx)
  after.lists.all_changes(before.lists, (_, _, _) => is_staff)
    and after.members.all_changes(before.members, (_, _, _) => is_staff)
    and after.audiences.all_changes(before.audiences, (_, _, _) => is_staff)
    and after.partners.all_changes(before.partners, (_, _, _) => is_staff)
    and after.consents.all_changes(before.consents, (_, _, _) => is_staff)
    and after.loans.all_changes(before.loans, (_, was, _) => is_staff or was is not none)
}

fn only_partner_confirms(before: State, after: State, tx: Tx) -> Bool {
  after.feeds.all_changes(before.feeds, (name, old_feed, new_feed) => {
    feed = new_feed else return false
    was = old_feed else return feed.last == 0
    has_moved = feed.collected != was.collected or feed.acknowledged != was.acknowledged
    feed.last >= was.last
      and feed.collected >= was.collected
      and feed.acknowledged >= was.acknowledged
      and (not has_moved or access.partner_of(tx) == name)
  })
}

fn updates_are_kept(before: State, after: State) -> Bool {
  after.updates.all_changes(before.updates, ((name, number), was, update) => {
    old_feed = before.feeds.get(name) else return false
    feed = after.feeds.get(name) else return false
    if update is none { return number <= feed.acknowledged }
    was is none and old_feed.last < number <= feed.last
  })
}

fn only_eligible_are_placed(before: State, after: State) -> Bool {
  after.placements.all_changes(before.placements, ((customer, name, campaign), _, placement) => {
    if placement is none or placement?.status == :out { return true }
    loan = after.loans.get((name, campaign)) else return false
    loan.is_open() and is_eligible(after, name, loan, customer)
  })
}

fn additions_are_allowed(before: State, after: State, now: Moment) -> Bool {
  after.updates.all_changes(before.updates, ((name, _), _, new_update) => {
    update = new_update else return true
    if update.kind is not :add { return true }
    partner = before.partners.get(name) else return false
    loan = after.loans.get((name, update.campaign)) else return false
    update.stand_ins.size >= partner.min_batch
      and now < loan.ends_at
      and not is_suspended(before, name, now)
  })
}

// This and `updates_are_true` are why a partner's updates add up to its permitted list.
fn changes_are_published(before: State, after: State) -> Bool {
  after.placements.all_changes(before.placements, ((_, name, campaign), was, new_placement) => {
    placement = new_placement else return is_returned(after, name, campaign)
    if was is some(earlier) and earlier.stand_in != placement.stand_in { return false }

    is_sent = placement.status is :sent
    if is_sent == (was?.status == :sent) {
      return placement.last_update == (was?.last_update else 0)
    }

    kind: Kind = if is_sent { :add } else { :remove }
    key = (name, placement.last_update)
    not before.updates.has(key)
      and after.updates.read(key, update => {
        update.campaign == campaign
          and update.kind == kind
          and update.stand_ins.has(placement.stand_in)
      }) == true
  })
}

// Whether the partner has acknowledged the loan's end.
fn is_returned(state: State, name: Str, campaign: Str) -> Bool {
  state.loans.get((name, campaign))?.stage is some(:ended(update))
    and state.feeds.get(name) is some(feed)
    and update <= feed.acknowledged
}

fn updates_are_true(before: State, after: State) -> Bool {
  after.updates.all_changes(before.updates, ((name, number), _, new_update) => {
    update = new_update else return true
    if update.kind is :end {
      return after.loans.get((name, update.campaign))?.stage == :ended(update: number)
    }

    update.stand_ins.all(stand_in => {
      key = (name, update.campaign, Status.sent.name, stand_in)
      is_sent = after.placements.count_by(it => it.loan, key) > 0
      was_sent = before.placements.count_by(it => it.loan, key) > 0
      is_sent != was_sent and is_sent == (update.kind is :add)
    })
  })
}
