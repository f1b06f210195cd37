// A loan lends one audience to one partner, for one campaign and purpose.
import error
import json { Json }
import server/http { Created, Reply, Request, Response, Staff }
import server/jobs
import server/saved_state { Tx }
import server/verbs { Verbs }
import ./memory { Room }
import ./mirror { publishes, publishes_again }
import ./pace
import ./paging { Page, Wanted }
import ./placements
import ./state { Loan, LoanKey, Name, State, Update, database }
import ./terms { is_open, is_overdue, misplaces_nobody, updates_are_dated }
import ./updates

pub fn add_routes(edit router: http.Router<Text>) {
  router.write("POST /partners/:partner/loans", create)
  router.read("GET /partners/:partner/loans", show_all)
  router.read("GET /partners/:partner/loans/:campaign", show)
  router.write("POST /partners/:partner/loans/:campaign/end", end_early)
  router.background(take_steps)
}

fn take_steps() {
  memory.run_steps(
    room => jobs.when_due(
      database,
      state => state.loans.times(it => it.due),
      (state, tx, key) => step(edit state, edit tx, key, room),
    )
  )
}

const max_open_loans = 1_000

data NewLoan is Json { campaign: Name, audience: Name, purpose: Name, ends_at: Moment }

fn create(caller: Staff<Text>, request: Request, partner: Str, new: NewLoan) -> Response {
  room = memory.measure()
  database.write(request, caller, (state, tx) => {
    room.check()
    if not state.partners.has(partner) { fail error.not_found() }
    key: LoanKey = (partner, new.campaign)
    if state.loans.has(key) {
      fail error.conflict("That campaign has a loan.", code: "taken")
    }

    error.check(state.audiences.has(new.audience), "No audience has that name.")
    error.check(new.ends_at > tx.now, "ends_at has to be in the future.")
    if state.loans.all_by(it => it.open).count() >= max_open_loans {
      fail error.conflict("At most 1,000 loans may be open.", code: "too_many_loans")
    }

    state.loans.insert(key, Loan {
      audience: new.audience,
      purpose: new.purpose,
      ends_at: new.ends_at,
      stage: :filling(after: ""),
      next_step_at: some(tx.now),
    })

    step(edit state, edit tx, key, room)  // A small loan is then ready at once.
    Created(view(state, key)).respond()
  })
}

fn end_early(caller: Staff<Text>, request: Request, partner: Str, campaign: Str) -> Response {
  database.write(request, caller, (state, tx) => {
    tx.allow_when_full()
    key: LoanKey = (partner, campaign)
    if not state.loans.has(key) { fail error.not_found() }
    end(edit state, key, tx.now)
    http.json_of(200, view(state, key))
  })
}

fn loan_at(state: State, key: LoanKey) -> Loan {
  state.loans.get(key) else panic("a loan is never removed")
}

// Does nothing to a loan that has already ended.
fn end(edit state: State, key: LoanKey, now: Moment) {
  claim publishes(old state, state, :end) and misplaces_nobody(old state, state)
  claim updates_are_dated(old state, state, now)
  claim state.loans.differs_only_at((old state).loans, key) and not loan_at(state, key).is_open()

  loan = loan_at(state, key)
  if not loan.is_open() { return }
  number = updates.next_number(state, key.0)
  updates.publish(edit state, key.0, Update {
    campaign: key.1,
    kind: :end,
    stand_ins: Set(),
    at: now,
  })

  state.loans.put(key, Loan { ..loan, stage: :ended(update: number), next_step_at: none })
}

// A step may run late, so this is called before a partner is sent any addition.
pub fn end_expired(edit state: State, partner: Str, now: Moment) {
  claim publishes(old state, state, :end) and misplaces_nobody(old state, state)
  claim updates_are_dated(old state, state, now)
  claim every campaign: Text { not is_overdue(state, (partner, campaign), now) }

  expired = open_loans_of(state, partner).filter(key => now >= loan_at(state, key).ends_at)
  end_each(edit state, expired, now)
}

pub fn end_all(edit state: State, partner: Str, now: Moment) {
  claim publishes(old state, state, :end) and misplaces_nobody(old state, state)
  claim updates_are_dated(old state, state, now)
  claim every key: LoanKey {
    if key.0 == partner {
      not is_open(state, key)
    } else {
      state.loans.row(key) == (old state).loans.row(key)
    }
  }

  end_each(edit state, open_loans_of(state, partner), now)
}

fn open_loans_of(state: State, partner: Str) -> List<LoanKey> {
  state.loans.all_with_key(it => it.open, partner).keys()
}

fn end_each(edit state: State, keys: [LoanKey], now: Moment) {
  for done, key in keys {
    invariant publishes(old state, state, :end) and misplaces_nobody(old state, state)
    invariant every other: LoanKey {
      if keys[..done].has(other) {
        not is_open(state, other)
      } else {
        state.loans.row(other) == (old state).loans.row(other)
      }
    }

    spec earlier = state
    end(edit state, key, now)
    proof publishes_again(old state, earlier, state, :end)
  }
}

// Call this when the partner acknowledges the loan's end.
pub fn start_forgetting(edit state: State, key: LoanKey, now: Moment) {
  _ = state.loans.update(key, loan => { loan.next_step_at = some(now) })
}

// Ends a loan on time, or does some of the work that's too much for one change.
fn step(edit state: State, edit tx: Tx, key: LoanKey, room: Room) {
  loan = state.loans.get(key) else panic("a row that's due is there")
  match loan.stage {
    :filling(after) if tx.now < loan.ends_at => {
      room.check()  // A step that fails is logged, and tried again.
      fill(edit state, key, loan, after, tx.now)
    }
    :filling(_) | :active => {
      tx.allow_when_full()
      end(edit state, key, tx.now)
    }
    :ended(update) => {
      if update > updates.feed_of(state, key.0).acknowledged {
        panic("a loan that has ended is only due once that's acknowledged")
      }

      tx.allow_when_full()
      forget(edit state, key, loan, tx.now)
    }
  }
}

// Looks at the next customers who consent. Any change to one who was passed reconciles them again.
fn fill(edit state: State, key: LoanKey, loan: Loan, after: Str, now: Moment) {
  rows_per_step = pace.current().rows_per_step
  consents = state.consents.all_with_key(it => it.partner_and_purpose, (key.0, loan.purpose))
  customers = consents.after(after).limit(rows_per_step).keys().map(consent => copy consent.0)
  placements.reconcile(edit state, key, customers, now)

  state.loans.put(
    key,
    if customers.size < rows_per_step {
      Loan { ..loan, stage: :active, next_step_at: some(loan.ends_at) }
    } else {
      Loan {
        ..loan,
        stage: :filling(after: customers[rows_per_step - 1]),
        next_step_at: some(min(soon(loan, now), loan.ends_at)),
      }
    },
  )
}

fn forget(edit state: State, key: LoanKey, loan: Loan, now: Moment) {
  rows_per_step = pace.current().rows_per_step
  rows = state.placements.all_by(it => it.loan).under(key).limit(rows_per_step).keys()
  for row in rows { state.placements.remove(row) }
  next_step_at = if rows.size < rows_per_step { none } else { some(soon(loan, now)) }
  state.loans.put(key, Loan { ..loan, next_step_at })
}

fn soon(loan: Loan, now: Moment) -> Moment { pace.next_step_at(loan.next_step_at, now) }

data LoanView is Json {
  partner: Text,
  campaign: Text,
  audience: Text,
  purpose: Text,
  ends_at: Moment,
  status: Text,
  waiting: Int,
  sent: Int,
}

fn view(state: State, key: LoanKey) -> LoanView {
  loan = error.found(state.loans.get(key))
  LoanView {
    partner: key.0,
    campaign: key.1,
    audience: loan.audience,
    purpose: loan.purpose,
    ends_at: loan.ends_at,
    status: match loan.stage {
      :filling(_) => "filling"
      :active => "active"
      :ended(update) if update > updates.feed_of(state, key.0).acknowledged => "ending"
      :ended(_) => "ended"
    },
    waiting: if loan.is_open() { placements.count(state, key, :waiting) } else { 0 },
    sent: if loan.is_open() { placements.count(state, key, :sent) } else { 0 },
  }
}

fn show(_: Staff<Text>, request: Request, partner: Str, campaign: Str) -> LoanView {
  database.read(request, state => view(state, (partner, campaign)))
}

fn show_all(_: Staff<Text>, request: Request, partner: Str, wanted: Wanted) -> Page<LoanView> {
  database.read(request, state => {
    if not state.partners.has(partner) { fail error.not_found() }
    rows = state.loans.all().under(partner)
    paging.reply(rows.page(wanted.from, wanted.limit, (key, _) => view(state, key)))
  })
}
