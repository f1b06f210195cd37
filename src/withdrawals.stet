// A customer takes back their consent, and we follow that until every partner has confirmed it.
import error
import json { Json }
import server/http { Created, Reply, Request, Response, Staff }
import server/verbs { Verbs }
import ./holders
import ./mirror { publishes, publishes_again }
import ./paging { Page, Wanted }
import ./placements
import ./state { ConsentKey, Customer, Name, PlacementKey, Scope, State, Withdrawal, database }
import ./terms {
  covers_every_clear, covers_every_holder, misplaces_nobody, is_misplaced, removes_only_ineligible,
  stand_ins_are_hashed, takes_back, updates_are_dated, counts_as_matched, finds_a_match, has_holder,
}
import ./updates

pub fn add_routes(edit router: http.Router<Text>) {
  router.write("POST /withdrawals", create)
  router.read("GET /withdrawals/:id", show)
  router.read("GET /withdrawals", show_all)
  router.read("GET /partners/:partner/withdrawals", show_unconfirmed)
}

// `as_of` is when the customer withdrew, by the clock that dates their consents. That may be ahead
// of this machine's.
data NewWithdrawal is Json { customer: Customer, partner: Name?, purpose: Name?, as_of: Moment? }

fn create(caller: Staff<Text>, request: Request, new: NewWithdrawal) -> Response {
  database.write(request, caller, (state, tx) => {
    tx.allow_when_full()
    if new.partner is some(name) {
      error.check(state.partners.has(name), "No partner has that name.")
    }

    // A withdrawal blocks new consents until its date, and can't be taken back.
    as_of = new.as_of else tx.now
    error.check(as_of.ms() <= (tx.now + 24h).ms(), "as_of can't be more than 24 hours ahead.")

    id = tx.new_id()
    scope = Scope { partner: new.partner, purpose: new.purpose }
    withdrawal = carry_out(edit state, new.customer, scope, as_of, tx.now)
    state.withdrawals.insert(id, withdrawal)
    Created(view(state, id, withdrawal)).respond()
  })
}

fn carry_out(
  edit state: State,
  customer: Str,
  scope: Scope,
  as_of: Moment,
  now: Moment,
) -> Withdrawal {
  claim publishes(old state, state, :remove) and misplaces_nobody(old state, state)
  claim stand_ins_are_hashed(old state, state) and updates_are_dated(old state, state, now)
  claim removes_only_ineligible(old state, state)
  claim every key: ConsentKey {
    state.consents.row(key)
      == if takes_back(result, key) { none } else { (old state).consents.row(key) }
  }

  claim result.customer == customer and result.scope == scope
  claim result.at.ms() >= now.ms() and result.at.ms() >= as_of.ms()
  claim every key: ConsentKey {
    if (old state).consents.row(key) is some(given_at) and takes_back(result, key) {
      result.at.ms() >= given_at.ms()
    }
  }

  claim (result.consents_ended != 0) == any key: ConsentKey {
    (old state).consents.row(key) is not none and takes_back(result, key)
  }

  claim counts_as_matched(result) == finds_a_match(old state, state, result)

  // Once a partner has acknowledged what's awaited of it, it can't hold the customer.
  claim covers_every_holder(state, customer, scope, result.awaited)
  claim covers_every_clear(state, scope, result.awaited)

  at = max(date_for(state, customer, scope, now), as_of)
  consents_ended = end_consents(edit state, customer, scope)
  keys = state.placements.keys_in(:under(customer))
  for done, (_, partner, campaign) in keys {
    invariant every key: PlacementKey {
      if is_misplaced(state, key) { is_misplaced(old state, key) or keys[done..].has(key) }
    }

    spec earlier = state
    placements.reconcile(edit state, (partner, campaign), [customer], now)
    proof publishes_again(old state, earlier, state, :remove)
  }

  var awaited = removals_to_await(state, customer, scope)
  matched_nothing = consents_ended == 0 and awaited.is_empty()
  await_clears(edit awaited, state, scope)
  Withdrawal { customer, scope, at, consents_ended, awaited, matched_nothing }
}

// This is now, unless the clock has been set back. Then a consent that the withdrawal ends could
// look newer than it, and undo it by being sent again.
fn date_for(state: State, customer: Str, scope: Scope, now: Moment) -> Moment {
  claim result.ms() >= now.ms()
  claim every key: ConsentKey {
    if state.consents.row(key) is some(as_of) and key.0 == customer and scope.covers(key.1, key.2) {
      result.ms() >= as_of.ms()
    }
  }

  var latest = now
  keys = state.consents.keys_in(:under(customer))
  for done, key in keys {
    invariant every earlier in keys[..done] {
      if state.consents.row(earlier) is some(as_of) and scope.covers(earlier.1, earlier.2) {
        latest.ms() >= as_of.ms()
      }
    }

    as_of = state.consents.get(key) else panic("it has just been found")
    if scope.covers(key.1, key.2) and as_of.ms() > latest.ms() { latest = as_of }
  }

  latest
}

// Returns how many there were.
fn end_consents(edit state: State, customer: Str, scope: Scope) -> Int {
  claim every key: ConsentKey {
    is_ended = key.0 == customer and scope.covers(key.1, key.2)
    state.consents.row(key) == if is_ended { none } else { (old state).consents.row(key) }
  }

  claim (result != 0) == any key: ConsentKey {
    (old state).consents.row(key) is not none and key.0 == customer and scope.covers(key.1, key.2)
  }

  ended = state.consents.keys_in(:under(customer)).filter(key => scope.covers(key.1, key.2))
  for done, consent in ended {
    invariant every key: ConsentKey {
      state.consents.row(key)
        == if ended[..done].has(key) { none } else { (old state).consents.row(key) }
    }

    state.consents.remove(consent)
  }

  ended.size
}

// Each partner that's on record as holding the customer, and its last update that takes them away.
fn removals_to_await(state: State, customer: Str, scope: Scope) -> Map<Text, Int> {
  claim covers_every_holder(state, customer, scope, result)
  claim result.is_empty() == not has_holder(state, customer, scope)

  var awaited = Map<Text, Int>()
  all = holders.holders_of(state, customer)
  for done, holder in all {
    invariant every earlier in all[..done] {
      if scope.covers(earlier.partner, earlier.purpose) {
        earlier.hold is :until(number)
          and awaited.get(earlier.partner) is some(last)
          and number <= last
      }
    }

    if not scope.covers(holder.partner, holder.purpose) { continue }
    :until(update) = holder.hold else panic("nobody stays on loan without consent")
    awaited[holder.partner] = max(update, awaited.get(holder.partner) else update)
  }

  awaited
}

// Until a partner acknowledges a clear, it may hold anyone, for any purpose.
fn await_clears(edit awaited: Map<Text, Int>, state: State, scope: Scope) {
  claim covers_every_clear(state, scope, awaited)
  claim every partner, update in old awaited {
    awaited.get(partner) is some(last) and update <= last
  }

  clears = state.updates.all_by(it => it.clears).keys()
  for done, (partner, update) in clears {
    invariant every key in clears[..done] {
      if (scope.partner else key.0) == key.0 { awaited.get(key.0) is some(last) and key.1 <= last }
    }

    if scope.partner is some(only) and only != partner { continue }
    awaited[partner] = max(update, awaited.get(partner) else update)
  }
}

// One that's `unmatched` found nothing to do, as when its customer or purpose is misspelled.
type Progress = pending | complete | unmatched

fn progress_of(state: State, withdrawal: Withdrawal) -> Progress {
  is_confirmed = withdrawal.awaited.all(
    (partner, update) => updates.feed_of(state, partner).acknowledged >= update
  )

  if not is_confirmed {
    :pending
  } else if is_unmatched(withdrawal) {
    :unmatched
  } else {
    :complete
  }
}

// `matched_nothing` is enough for any withdrawal that's saved today. An earlier version didn't
// record it, so one of its rows is judged as it was then, by whether it ended or awaited anything.
fn is_unmatched(withdrawal: Withdrawal) -> Bool {
  withdrawal.matched_nothing or (withdrawal.consents_ended == 0 and withdrawal.awaited.is_empty())
}

data Confirmation { name: Text, update: Int, acknowledged_at: Moment? }
Confirmation is Json { writes_null = true }

pub data WithdrawalView {
  id: Text,
  customer: Text,
  partner: Text?,
  purpose: Text?,
  at: Moment,
  consents_ended: Int,
  status: Progress,
  completed_at: Moment?,
  partners: List<Confirmation>,
}

pub WithdrawalView is Json { writes_null = true }

pub fn view(state: State, id: Str, withdrawal: Withdrawal) -> WithdrawalView {
  spec is_confirmed = every partner, update in withdrawal.awaited {
    state.feeds.row(partner) is some(feed) and feed.acknowledged >= update
  }

  claim (result.status is :pending) == not is_confirmed

  // Nobody is told that it's done if it did nothing.
  claim (result.status is :complete) == (is_confirmed and counts_as_matched(withdrawal))
  claim (result.completed_at is not none) == (result.status is :complete)

  partners = withdrawal.awaited.map((name, update) => {
    covering = state.acknowledgements.all().under(name).from((name, update))
    Confirmation { name, update, acknowledged_at: covering.limit(1).values().first() }
  })

  status = progress_of(state, withdrawal)
  last_heard = partners.filter_map(partner => partner.acknowledged_at).max() else withdrawal.at
  WithdrawalView {
    id,
    customer: withdrawal.customer,
    partner: withdrawal.scope.partner,
    purpose: withdrawal.scope.purpose,
    at: withdrawal.at,
    consents_ended: withdrawal.consents_ended,
    status,
    completed_at: if status is :complete { last_heard } else { none },
    partners,
  }
}

fn show(_: Staff<Text>, request: Request, id: Str) -> WithdrawalView {
  database.read(request, state => view(state, id, error.found(state.withdrawals.get(id))))
}

fn show_all(_: Staff<Text>, request: Request, wanted: Wanted) -> Page<WithdrawalView> {
  database.read(request, state => {
    rows = state.withdrawals.all()
    paging.reply(
      rows.page(wanted.from, wanted.limit, (id, withdrawal) => view(state, id, withdrawal))
    )
  })
}

fn show_unconfirmed(
  _: Staff<Text>,
  request: Request,
  partner: Str,
  wanted: Wanted,
) -> Page<WithdrawalView> {
  database.read(request, state => {
    acknowledged = error.found(state.feeds.get(partner)).acknowledged
    rows = state.withdrawals.all_by(it => it.awaited).under(partner).after((partner, acknowledged))
    paging.reply(
      rows.page(wanted.from, wanted.limit, (id, withdrawal) => view(state, id, withdrawal))
    )
  })
}
