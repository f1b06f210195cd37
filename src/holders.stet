// Works out which partners may still hold a customer.
import ./state { Loan, Placement, PlacementKey, State }
import ./terms { may_hold }
import ./updates

// A partner holds a customer either because they're on loan, or until it acknowledges the update
// that removed them.
pub type Hold = on_loan | until(Int)

pub data Holder { partner: Text, campaign: Text, purpose: Text, stand_in: Text, hold: Hold }

pub fn holders_of(state: State, customer: Str) -> List<Holder> {
  claim every partner: Text, campaign: Text {
    if state.placements.row((customer, partner, campaign)) is some(placement)
        and state.loans.row((partner, campaign)) is some(loan)
        and state.feeds.row(partner) is some(feed)
        and hold_on(placement, loan, feed.acknowledged) is some(hold) {
      any holder in result {
        holder.partner == partner and holder.purpose == loan.purpose and holder.hold == hold
      }
    }
  }

  claim every holder in result {
    state.placements.row((customer, holder.partner, holder.campaign)) is some(placement)
      and state.loans.row((holder.partner, holder.campaign)) is some(loan)
      and state.feeds.row(holder.partner) is some(feed)
      and holder.purpose == loan.purpose
      and may_hold(placement, loan, feed.acknowledged)
  }

  state.placements.keys_in(:under(customer)).filter_map(key => holder_at(state, key))
}

fn holder_at(state: State, key: PlacementKey) -> Holder? {
  (_, partner, campaign) = key
  placement = try state.placements.get(key)
  loan = state.loans.get((partner, campaign)) else panic("a loan is never removed")
  hold = try hold_on(placement, loan, updates.feed_of(state, partner).acknowledged)
  Holder { partner, campaign, purpose: loan.purpose, stand_in: placement.stand_in, hold }
}

fn hold_on(placement: Placement, loan: Loan, acknowledged: Int) -> Hold? {
  removal = match (placement.status, loan.stage) {
    (:sent, :ended(update)) => update
    (:sent, :filling(_) | :active) => return :on_loan
    // Someone who waits again may have been sent and removed before.
    (:waiting | :out, _) => placement.last_update
  }

  if removal > acknowledged { :until(removal) } else { none }
}
