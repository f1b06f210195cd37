// Says what it is for a change's new updates to mirror what it did to the permitted lists. None of
// this runs. `State.rules` has every change prove `is_mirrored` and `is_numbered_in_order`.
import ./state { Kind, LoanKey, Placement, PlacementKey, State, Update }
import ./terms { is_open, only_publishes }

pub spec fn is_mirrored(before: State, after: State) -> Bool {
  moves_are_announced(before, after)
    and ends_are_announced(before, after)
    and announcements_are_true(before, after)
}

pub spec fn is_sent(state: State, key: PlacementKey) -> Bool {
  state.placements.row(key) is some(placement) and placement.status is :sent
}

pub spec fn is_permitted(state: State, key: PlacementKey) -> Bool {
  is_sent(state, key) and state.loans.row((key.1, key.2)) is some(loan) and loan.is_open()
}

pub spec fn new_update(before: State, after: State, key: (Text, Int)) -> Update? {
  if before.updates.row(key) is none { after.updates.row(key) } else { none }
}

// Whoever is sent or taken back is named in a new update of that kind. A placement is only
// forgotten once the partner has acknowledged the loan's end.
spec fn moves_are_announced(before: State, after: State) -> Bool {
  every key: PlacementKey { move_is_announced(before, after, key) }
}

spec fn move_is_announced(before: State, after: State, key: PlacementKey) -> Bool {
  was = before.placements.row(key)
  placement = after.placements.row(key) else return was is none or is_returned(after, key)
  if was is some(earlier) and earlier.stand_in != placement.stand_in { return false }
  if is_sent(after, key) == is_sent(before, key) {
    return placement.last_update == (was?.last_update else 0)
  }

  new_update(before, after, (key.1, placement.last_update)) is some(update)
    and update.campaign == key.2
    and update.kind == (if is_sent(after, key) { Kind.add } else { Kind.remove })
    and update.stand_ins.has(placement.stand_in)
}

spec fn is_returned(state: State, key: PlacementKey) -> Bool {
  state.loans.row((key.1, key.2))?.stage is some(:ended(update))
    and state.feeds.row(key.1) is some(feed)
    and update <= feed.acknowledged
}

// A loan keeps its terms, only ends with a new update that says so, and then stays ended.
spec fn ends_are_announced(before: State, after: State) -> Bool {
  every key: LoanKey { end_is_announced(before, after, key) }
}

spec fn end_is_announced(before: State, after: State, key: LoanKey) -> Bool {
  loan = after.loans.row(key) else return before.loans.row(key) is none
  if before.loans.row(key) is some(was) {
    if was.audience != loan.audience or was.purpose != loan.purpose or was.ends_at != loan.ends_at {
      return false
    }

    if was.stage is :ended(_) { return loan.stage == was.stage }
  }

  :ended(number) = loan.stage else return true
  new_update(before, after, (key.0, number)) is some(update)
    and update.campaign == key.1
    and update.kind is :end
}

// A new update ends its loan and names nobody, or names only those whom it moves in an open loan.
// Or it's a clear, which names nobody, and follows the end of each of its partner's loans.
spec fn announcements_are_true(before: State, after: State) -> Bool {
  every key: (Text, Int) { announcement_is_true(before, after, key) }
}

pub spec fn announcement_is_true(before: State, after: State, key: (Text, Int)) -> Bool {
  update = new_update(before, after, key) else return true
  if update.kind is :clear {
    return update.campaign is none
      and update.stand_ins.is_empty()
      and follows_every_end(before, after, key)
  }

  campaign = update.campaign else return false
  loan = after.loans.row((key.0, campaign)) else return false
  if update.kind is :end {
    return update.stand_ins.is_empty() and loan.stage is :ended(number) and number == key.1
  }

  loan.stage is not :ended(_) and every stand_in: Text {
    if update.stand_ins.has(stand_in) {
      any customer: Text {
        was_moved(before, after, (customer, key.0, campaign), stand_in, key.1)
      }
    }
  }
}

spec fn follows_every_end(before: State, after: State, key: (Text, Int)) -> Bool {
  every campaign: Text {
    if after.loans.row((key.0, campaign)) is some(loan) {
      loan.stage is :ended(end) and (end < key.1 or not is_open(before, (key.0, campaign)))
    }
  }
}

spec fn was_moved(
  before: State,
  after: State,
  key: PlacementKey,
  stand_in: Text,
  number: Int,
) -> Bool {
  after.placements.row(key) is some(placement)
    and placement.stand_in == stand_in
    and placement.last_update == number
    and is_sent(after, key) != is_sent(before, key)
}

pub spec fn last(state: State, partner: Text) -> Int { state.feeds.row(partner)?.last else 0 }

pub spec fn acknowledged(state: State, partner: Text) -> Int {
  state.feeds.row(partner)?.acknowledged else 0
}

// A partner's new updates take the next numbers, and an acknowledgement is never taken back.
pub spec fn is_numbered_in_order(before: State, after: State) -> Bool {
  every partner: Text, number: Int {
    is_next = last(before, partner) < number <= last(after, partner)
    (new_update(before, after, (partner, number)) is not none) == is_next
      and last(before, partner) <= last(after, partner)
      and acknowledged(before, partner) <= acknowledged(after, partner)
  }
}

// What each helper does: it publishes updates of one kind, which mirror its edits.
pub spec fn publishes(before: State, after: State, kind: Kind) -> Bool {
  only_publishes(before, after)
    and is_mirrored(before, after)
    and makes_only(before, after, kind)
    and forgets_nobody(before, after)
}

spec fn makes_only(before: State, after: State, kind: Kind) -> Bool {
  every key: (Text, Int) {
    if new_update(before, after, key) is some(update) { update.kind == kind }
  }
}

spec fn forgets_nobody(before: State, after: State) -> Bool {
  every key: PlacementKey {
    if before.placements.row(key) is not none { after.placements.row(key) is not none }
  }
}

// So a loop that calls such a helper is one too.
pub proof fn publishes_again(first: State, second: State, third: State, kind: Kind) {
  require publishes(first, second, kind) and publishes(second, third, kind)
  require kind is :end or identical(second.loans, third.loans)
  claim publishes(first, third, kind)

  prove every key: PlacementKey { move_is_announced(first, third, key) }

  prove every key: (Text, Int) { announcement_is_true(first, third, key) } by {
    prove announcement_is_true(first, second, key) and announcement_is_true(second, third, key)
  }
}

// Partway through a helper, those who have been moved are just those that its update will name.
pub spec fn is_drafted(
  before: State,
  after: State,
  loan_key: LoanKey,
  number: Int,
  kind: Kind,
  stand_ins: Set<Text>,
) -> Bool {
  (every key: PlacementKey {
    was = before.placements.row(key)
    match after.placements.row(key) {
      none => was is none
      some(placement) => placement.stand_in == (was?.stand_in else placement.stand_in)
        and if is_sent(after, key) == is_sent(before, key) {
          placement.last_update == (was?.last_update else 0)
        } else {
          (key.1, key.2) == loan_key
            and is_sent(after, key) == (kind is :add)
            and placement.last_update == number
            and stand_ins.has(placement.stand_in)
        }
    }
  })
    and every stand_in: Text {
      if stand_ins.has(stand_in) {
        any customer: Text {
          was_moved(before, after, (customer, loan_key.0, loan_key.1), stand_in, number)
        }
      }
    }
}

// A collection ends the loans whose time is up, and then adds to the rest.
pub proof fn ends_then_adds(first: State, second: State, third: State) {
  require publishes(first, second, :end) and publishes(second, third, :add)
  require identical(second.loans, third.loans)
  claim is_mirrored(first, third)

  prove every key: PlacementKey { move_is_announced(first, third, key) }

  prove every key: LoanKey { end_is_announced(first, third, key) }
}
