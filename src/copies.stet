// Follows a partner's own copy of a campaign through any history of changes, so that rules 4 and 5
// don't rest on the service's records being right. None of this runs.
//
// A `log` is every update that one partner was ever given, even those that have since been deleted.
// Update 1 is `log[0]`.
import ./mirror {
  acknowledged, announcement_is_true, is_mirrored, is_numbered_in_order, is_permitted, is_sent,
  last,
}
import ./state { PlacementKey, State, Update, Withdrawal }
import ./terms { covers_every_holder, may_hold }

// Whether a partner has this stand-in, after applying this many updates in order.
spec fn has_after(log: [Update], applied: Int, campaign: Text, stand_in: Text) -> Bool {
  decreases applied

  if applied <= 0 or applied > log.size { return false }
  update = log[applied - 1]
  if affects(update, campaign, stand_in) { return update.kind is :add }
  has_after(log, applied - 1, campaign, stand_in)
}

spec fn affects(update: Update, campaign: Text, stand_in: Text) -> Bool {
  update.kind is :clear
    or (update.campaign == campaign and (update.kind is :end or update.stand_ins.has(stand_in)))
}

// The service's records of this customer in this loan are true of the partner's copy.
pub spec fn agrees(state: State, log: [Update], key: PlacementKey, stand_in: Text) -> Bool {
  log.size == last(state, key.1)
    and has_after(log, log.size, key.2, stand_in) == is_permitted(state, key)
    and (if is_sent(state, key) { state.loans.row((key.1, key.2)) is not none })
    and (if state.loans.row((key.1, key.2))?.stage is some(:ended(end)) {
      end <= log.size
        and every applied in end..log.size + 1 { not has_after(log, applied, key.2, stand_in) }
    })
    and every applied in acknowledged(state, key.1)..log.size + 1 {
      if has_after(log, applied, key.2, stand_in) { is_recorded_as_held(state, key, applied) }
    }
}

spec fn is_recorded_as_held(state: State, key: PlacementKey, applied: Int) -> Bool {
  state.placements.row(key) is some(placement)
    and state.loans.row((key.1, key.2)) is some(loan)
    and may_hold(placement, loan, applied)
}

pub proof fn agrees_at_first(key: PlacementKey, stand_in: Text) {
  claim agrees(State {}, [], key, stand_in)
}

// The longer log is the shorter, and then the partner's new updates.
spec fn is_logged(after: State, log: [Update], longer: [Update], partner: Text) -> Bool {
  longer.size == last(after, partner)
    and log.size <= longer.size
    and (every at in 0..log.size { identical(longer[at], log[at]) })
    and every number in log.size + 1..longer.size + 1 {
      if after.updates.row((partner, number)) is some(update) {
        identical(longer[number - 1], update)
      }
    }
}

// This is all that's assumed: two customers in one loan never get the same 128 bits.
spec fn is_only_theirs(state: State, key: PlacementKey, stand_in: Text) -> Bool {
  every customer: Text {
    if state.placements.row((customer, key.1, key.2)) is some(placement) {
      (placement.stand_in == stand_in) == (customer == key.0)
    }
  }
}

// Rule 4: after every change, applying all of the updates gives exactly the permitted list.
pub proof fn goes_on_agreeing(
  before: State,
  after: State,
  log: [Update],
  longer: [Update],
  key: PlacementKey,
  stand_in: Text,
) {
  require agrees(before, log, key, stand_in)
  require is_mirrored(before, after) and is_numbered_in_order(before, after)
  require is_logged(after, log, longer, key.1) and is_only_theirs(after, key, stand_in)
  claim agrees(after, longer, key, stand_in)

  // The new updates don't change what the earlier ones gave.
  prove every applied in 0..log.size + 1 {
    has_after(longer, applied, key.2, stand_in) == has_after(log, applied, key.2, stand_in)
  }

  turn = turning_point(before, after, key)

  // The copy changes at one new update at most, since a clear only comes when it's already empty.
  prove every number in log.size + 1..longer.size + 1 {
    if longer[number - 1].kind is :clear {
      not is_permitted(after, key)
        and (not is_permitted(before, key) or (turn is some(end) and end < number))
        and number != turn
    } else {
      affects(longer[number - 1], key.2, stand_in) == (number == turn)
    }
  }

  prove every applied in log.size..longer.size + 1 {
    has_after(longer, applied, key.2, stand_in)
      == if turn is some(number) and number <= applied {
        is_permitted(after, key)
      } else {
        is_permitted(before, key)
      }
  }
}

// The number of the new update that affects this customer, if there is one.
spec fn turning_point(before: State, after: State, key: PlacementKey) -> Int? {
  if after.loans.row((key.1, key.2))?.stage is some(:ended(end)) {
    if end > last(before, key.1) { some(end) } else { none }
  } else if is_sent(after, key) != is_sent(before, key) {
    after.placements.row(key)?.last_update
  } else {
    none
  }
}

// Rule 5: once a partner has applied what a withdrawal awaits of it, if anything, its copy lacks
// the customer. `state` is the one that the withdrawal was saved in.
pub proof fn complete_means_dropped(
  state: State,
  withdrawal: Withdrawal,
  log: [Update],
  key: PlacementKey,
  stand_in: Text,
) {
  require agrees(state, log, key, stand_in) and key.0 == withdrawal.customer
  require covers_every_holder(state, withdrawal.customer, withdrawal.scope, withdrawal.awaited)
  require if state.loans.row((key.1, key.2)) is some(loan) {
    withdrawal.scope.covers(key.1, loan.purpose)
  }

  claim not has_after(log, log.size, key.2, stand_in)
  claim every applied in acknowledged(state, key.1)..log.size + 1 {
    if applied >= (withdrawal.awaited.get(key.1) else 0) {
      not has_after(log, applied, key.2, stand_in)
    }
  }
}

// After a restore, a partner has applied updates that aren't in the log, and may have skipped some
// that are. `own` is what it really applied. From a clear on, that makes no difference to its copy,
// so rules 4 and 5 hold of it again.
pub proof fn clear_undoes_restore(
  log: [Update],
  own: [Update],
  since_clear: [Update],
  applied: Int,
  campaign: Text,
  stand_in: Text,
) {
  require 1 <= applied <= since_clear.size and since_clear[0].kind is :clear
  decreases applied
  claim has_after(own + since_clear, own.size + applied, campaign, stand_in)
    == has_after(log + since_clear, log.size + applied, campaign, stand_in)

  if applied > 1 {
    clear_undoes_restore(log, own, since_clear, applied - 1, campaign, stand_in)
  }
}
