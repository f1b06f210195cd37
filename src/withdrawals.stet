// A customer takes back their consent.
import error
import json { Json }
import server/http { Created, Reply, Request, Response, Staff }
import server/verbs { Verbs }
import ./placements
import ./state { Customer, Name, Scope, State, Withdrawal, database }

pub fn add_routes(edit router: http.Router<Text>) {
  router.write("POST /withdrawals", create)
  router.read("GET /withdrawals/:id", show)
}

data NewWithdrawal is Json { customer: Customer, partner: Name?, purpose: Name? }

fn create(caller: Staff<Text>, request: Request, new: NewWithdrawal) -> Response {
  database.write(request, caller, (state, tx) => {
    tx.allow_when_full()
    if new.partner is some(name) {
      error.check(state.partners.has(name), "No partner has that name.")
    }

    id = tx.new_id()
    scope = Scope { partner: new.partner, purpose: new.purpose }
    withdrawal = withdraw(edit state, new.customer, scope, tx.now)
    state.withdrawals.insert(id, withdrawal)
    Created(view(id, withdrawal)).respond()
  })
}

fn withdraw(edit state: State, customer: Str, scope: Scope, now: Moment) -> Withdrawal {
  var consents_ended = 0
  for (_, partner, purpose) in state.consents.keys_in(:under(customer)) {
    if not scope.covers(partner, purpose) { continue }
    state.consents.remove((customer, partner, purpose))
    consents_ended += 1
  }

  for (_, partner, campaign) in state.placements.keys_in(:under(customer)) {
    placements.reconcile(edit state, (partner, campaign), [customer], now)
  }

  Withdrawal { customer, scope, at: now, consents_ended }
}

data WithdrawalView {
  id: Text,
  customer: Text,
  partner: Text?,
  purpose: Text?,
  at: Moment,
  consents_ended: Int,
}

WithdrawalView is Json { writes_null = true }

fn view(id: Str, withdrawal: Withdrawal) -> WithdrawalView {
  WithdrawalView {
    id,
    customer: withdrawal.customer,
    partner: withdrawal.scope.partner,
    purpose: withdrawal.scope.purpose,
    at: withdrawal.at,
    consents_ended: withdrawal.consents_ended,
  }
}

fn show(_: Staff<Text>, request: Request, id: Str) -> WithdrawalView {
  database.read(request, state => view(id, error.found(state.withdrawals.get(id))))
}
