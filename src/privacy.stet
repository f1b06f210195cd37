// Proves that what a partner is told doesn't depend on the rows that aren't its own. Nothing calls
// this. For what it collects, see the claims of `collecting.next_page`.
import error
import ./acknowledging
import ./paging { Wanted }
import ./partners { PartnerView }
import ./permitted_lists { PermittedList, permitted_list }
import ./state { State }

// Each of a partner's routes, other than POST /feed/collect. Add a case for each new one.
pub type Ask = status | permitted_list(campaign: Text, wanted: Wanted) | acknowledge(through: Size)

type Outcome = status(PartnerView) | list(PermittedList) | accepted | refused(error.Error)

fn outcome(state: State, name: Str, ask: Ask, now: Moment) -> Outcome {
  reply_to(state, name, ask, now) catch refusal { :refused(refusal) }
}

fn reply_to(state: State, name: Str, ask: Ask, now: Moment) -> Outcome {
  match ask {
    :status => :status(partners.view(state, name, now))
    :permitted_list(campaign, wanted) => :list(permitted_list(state, name, campaign, wanted))
    :acknowledge(through) => {
      var changed = copy state

      // allow(lost-edit): only the reply is compared
      acknowledging.confirm(edit changed, name, through, now)
      :accepted
    }
  }
}

// The lists, consents and withdrawals may differ in any way, and so may the other partners. A proof
// can't compare walks of two tables, so `permitted_list` claims which placements it shows.
spec fn have_same_own_rows(one: State, other: State, name: Str) -> Bool {
  identical(one.partners.row(name), other.partners.row(name))
    and identical(one.feeds.row(name), other.feeds.row(name))
    and (every number: Int {
      identical(one.updates.row((name, number)), other.updates.row((name, number)))
    })
    and (every campaign: Text {
      identical(one.loans.row((name, campaign)), other.loans.row((name, campaign)))
    })
    and identical(one.placements, other.placements)
}

pub fn only_own_rows_show(
  one: State,
  other: State,
  name: Str,
  ask: Ask,
  now: Moment,
) -> ProofOnly<Bool> fails nothing {
  claim result

  first = outcome(one, name, ask, now)
  second = outcome(other, name, ask, now)
  proof_only(not have_same_own_rows(one, other, name) or identical(first, second))
}
