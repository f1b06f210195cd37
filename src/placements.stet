// Keeps each loan's customers in step with the lists and the consents. Whatever changes either of
// those calls this module in the same change.
import error
import server/http
import ./formula { Formula }
import ./mirror { is_drafted, new_update, publishes, publishes_again }
import ./stand_ins { stand_in_for }
import ./state { Loan, LoanKey, Placement, PlacementKey, State, Status, Update }
import ./terms {
  misplaces_nobody, is_misplaced, removes_only_ineligible, stand_ins_are_hashed, updates_are_dated,
}
import ./updates

pub fn formula_of(state: State, loan: Loan) -> Formula {
  state.audiences.get(loan.audience)?.formula else panic("an audience is never removed")
}

// Whether the loan may have this customer.
pub fn is_eligible(state: State, partner: Str, loan: Loan, customer: Str) -> Bool {
  state.consents.has((customer, partner, loan.purpose))
    and formula_of(state, loan).includes(state.members, customer)
}

pub fn status_in(state: State, loan_key: LoanKey, customer: Str) -> Status {
  state.placements.read((customer, loan_key.0, loan_key.1), it => it.status) else :out
}

// Whether the loan may have this customer, but hasn't queued them.
pub fn is_left_out(state: State, loan_key: LoanKey, customer: Str) -> Bool {
  loan = state.loans.get(loan_key) else panic("the caller found this loan")
  status_in(state, loan_key, customer) is :out and is_eligible(state, loan_key.0, loan, customer)
}

pub fn anyone(_loan: Loan, _customer: Str) -> Bool { true }

// Queues each of these customers who has become eligible, and takes out each who no longer is. If
// the partner was sent any of those, their removal is published now. Whoever `may_queue` passes
// over has to be looked at again by a later step.
pub fn reconcile(
  edit state: State,
  loan_key: LoanKey,
  customers: [Text],
  now: Moment,
  may_queue: fn(Loan, Str) -> Bool = anyone,
) {
  claim publishes(old state, state, :remove) and misplaces_nobody(old state, state)
  claim stand_ins_are_hashed(old state, state) and updates_are_dated(old state, state, now)
  claim removes_only_ineligible(old state, state)
  claim every customer in customers { not is_misplaced(state, (customer, loan_key.0, loan_key.1)) }

  (name, campaign) = loan_key
  loan = state.loans.get(loan_key) else panic("the caller found this loan")
  if not loan.is_open() { return }
  partner = state.partners.get(name) else panic("a partner is never removed")
  number = updates.next_number(state, name)

  var removed = Set<Text>()
  for customer in customers {
    invariant is_drafted(old state, state, loan_key, number, :remove, removed)
    invariant stand_ins_are_hashed(old state, state)

    key = (customer, name, campaign)
    is_wanted = is_eligible(state, name, loan, customer)
    if is_wanted and not may_queue(loan, customer) { continue }
    var placement = state.placements.get(key) else {
      if is_wanted {
        state.placements.insert(key, Placement {
          stand_in: stand_in_for(partner.secret, customer),
          status: :waiting,
        })
      }

      continue
    }

    match (placement.status, is_wanted) {
      (:out, true) => placement.status = :waiting
      (:waiting, false) => placement.status = :out
      (:sent, false) => {
        placement.status = :out
        placement.last_update = number
        removed.add(placement.stand_in)
      }
      (:out, false) | (:waiting, true) | (:sent, true) => continue
    }

    state.placements.put(key, placement)
  }

  if not removed.is_empty() {
    updates.publish(edit state, name, Update {
      campaign,
      kind: :remove,
      stand_ins: removed,
      at: now,
    })
  }
}

// Other changes wait for this one, and withdrawals are among them, so its size is limited.
const max_pairs = 10_000

// For a route whose change may be that large. It takes under half a second on an ordinary machine.
pub const large_change = http.Options { max_body: 8 << 20, cpu: 5s }

pub fn reconcile_all(
  edit state: State,
  loans: [LoanKey],
  customers: [Text],
  now: Moment,
  may_queue: fn(Loan, Str) -> Bool = anyone,
) {
  claim publishes(old state, state, :remove) and misplaces_nobody(old state, state)
  claim stand_ins_are_hashed(old state, state) and updates_are_dated(old state, state, now)
  claim removes_only_ineligible(old state, state)
  claim if succeeds {
    every key: PlacementKey {
      if customers.has(key.0) and loans.has((key.1, key.2)) { not is_misplaced(state, key) }
    }
  }

  if customers.size * loans.size > max_pairs {
    fail error.new(
      413,
      "This affects {loans.size} loans, so send at most {max_pairs / loans.size} customers at a time.",
      code: "too_many_customers",
    )
  }

  for loan_key in loans {
    invariant publishes(old state, state, :remove) and misplaces_nobody(old state, state)

    spec earlier = state
    reconcile(edit state, loan_key, customers, now, may_queue)
    proof publishes_again(old state, earlier, state, :remove)
  }
}

pub fn count(state: State, loan_key: LoanKey, status: Status) -> Size {
  state.placements.all_by(it => it.loan).under((loan_key.0, loan_key.1, status.name)).count()
}

// Publishes the addition of this many of the loan's waiting customers.
pub fn send(edit state: State, loan_key: LoanKey, size: Size, now: Moment) {
  require state.loans.get(loan_key) is some(loan) and loan.is_open()
  claim publishes(old state, state, :add) and misplaces_nobody(old state, state)
  claim stand_ins_are_hashed(old state, state) and updates_are_dated(old state, state, now)
  claim every key: (Text, Int) {
    if new_update(old state, state, key) is some(update) {
      key.0 == loan_key.0 and update.campaign == loan_key.1
    }
  }

  (name, campaign) = loan_key
  number = updates.next_number(state, name)
  waiting = state.placements.all_by(it => it.loan).under((name, campaign, Status.waiting.name))

  var added = Set<Text>()
  for key in waiting.limit(size).keys() {
    invariant is_drafted(old state, state, loan_key, number, :add, added)

    placement = state.placements.get(key) else panic("the index has just found it")
    if placement.status is not :waiting { panic("the index only has it here while it waits") }
    state.placements.put(key, Placement { ..placement, status: :sent, last_update: number })
    added.add(placement.stand_in)
  }

  updates.publish(edit state, name, Update { campaign, kind: :add, stand_ins: added, at: now })
}
