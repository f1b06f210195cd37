// Works out which partners may still hold a customer.
import ./state { Loan, Placement, State }
import ./updates

// A partner holds a customer either because they're on loan, or until it acknowledges the update
// that removed them.
pub type Hold = on_loan | until(Int)

pub data Holder { partner: Text, campaign: Text, purpose: Text, stand_in: Text, hold: Hold }

pub fn holders_of(state: State, customer: Str) -> List<Holder> {
  var holders = List<Holder>()
  for ((_, partner, campaign), placement) in state.placements.all().under(customer).to_list() {
    loan = state.loans.get((partner, campaign)) else panic("a loan is never removed")
    hold = hold_on(placement, loan, updates.feed_of(state, partner).acknowledged) else continue
    holders.push(Holder {
      partner,
      campaign,
      purpose: loan.purpose,
      stand_in: placement.stand_in,
      hold,
    })
  }

  holders
}

fn hold_on(placement: Placement, loan: Loan, acknowledged: Int) -> Hold? {
  removal = match (placement.status, loan.stage) {
    (:sent, :ended(update)) => update
    (:sent, :filling(_) | :active) => return :on_loan
    // Someone who waits again may have been sent and removed before.
    (:waiting | :out, _) => placement.last_update
  }

  if removal > acknowledged { :until(removal) } else { none }
}
