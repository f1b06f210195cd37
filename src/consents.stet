// Customers' consent, which is to one partner for one purpose.
import error
import json { Json }
import server/http { Request, Response, Staff }
import server/verbs { Verbs }
import ./memory
import ./placements
import ./state { Customers, LoanKey, Name, State, database }
import ./terms { takes_back }

pub fn add_routes(edit router: http.Router<Text>) {
  router.with(placements.large_change, group => group.write("POST /consents", grant))
}

// `as_of` is when these customers were last known to consent. Without it, an old export or a late
// retry would undo a withdrawal. It's compared in whole milliseconds, which is all that `tx.now`
// has, and a withdrawal wins a tie.
data Grant is Json { partner: Name, purpose: Name, as_of: Moment, customers: Customers }
data Outcome is Json { granted: Int, withdrawn_since: List<Text> }

fn grant(caller: Staff<Text>, request: Request, wanted: Grant) -> Response {
  room = memory.measure()
  database.write(request, caller, (state, tx) => {
    room.check()
    error.check(state.partners.has(wanted.partner), "No partner has that name.")
    error.check(wanted.as_of.ms() <= tx.now.ms(), "as_of can't be in the future.")

    var granted = List<Text>(), withdrawn_since = List<Text>()
    for customer in Set.of(wanted.customers) {
      if has_withdrawn_since(state, customer, wanted) {
        withdrawn_since.push(customer)
      } else {
        key = (customer, wanted.partner, wanted.purpose)
        state.consents.put(key, max(wanted.as_of, state.consents.get(key) else wanted.as_of))
        granted.push(customer)
      }
    }

    loans = loans_for(state, wanted.partner, wanted.purpose)
    placements.reconcile_all(edit state, loans, granted, tx.now)
    http.json_of(200, Outcome { granted: granted.size, withdrawn_since })
  })
}

fn has_withdrawn_since(state: State, customer: Str, wanted: Grant) -> Bool {
  claim result == any id: Text {
    state.withdrawals.row(id) is some(withdrawal)
      and takes_back(withdrawal, (customer, wanted.partner, wanted.purpose))
      and withdrawal.at.ms() >= wanted.as_of.ms()
  }

  state.withdrawals.all_with_key(it => it.customer, customer).values().any(withdrawal => {
    withdrawal.at.ms() >= wanted.as_of.ms()
      and withdrawal.scope.covers(wanted.partner, wanted.purpose)
  })
}

fn loans_for(state: State, partner: Str, purpose: Str) -> List<LoanKey> {
  state.loans.all_with_key(it => it.open, partner).to_list().filter_map(((key, loan)) => {
    if loan.purpose == purpose { some(key) } else { none }
  })
}
