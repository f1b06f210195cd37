// A partner acknowledges its updates once it has applied them.
import error
import json { Json }
import server/http { Request, Response }
import server/saved_state { Tx }
import server/verbs { Verbs }
import ./access { AsPartner }
import ./loans
import ./memory
import ./pace
import ./state { Feed, State, database }
import ./updates { feed_of }

pub fn add_routes(edit router: http.Router<Text>) {
  router.write("POST /feed/acknowledge", acknowledge_updates)
}

data Acknowledgement is Json { through: Size }

fn acknowledge_updates(caller: AsPartner, request: Request, sent: Acknowledgement) -> Response {
  part_size = min(pace.current().reply_size, memory.measure().most_updates())
  while next_part(feed_of(database.state(), caller.name), sent.through, part_size) is some(part) {
    database.change(caller.as_author(), (state, tx) => confirm_own(edit state, edit tx, part))
  }

  database.write(request, caller.as_author(), (state, tx) => {
    confirm_own(edit state, edit tx, sent.through)
    http.empty(204)
  })
}

// A partner who collects ahead can confirm any number of updates at once, and withdrawals wait for
// each change. So a change takes no more than a reply can hold. This is none for the last part.
fn next_part(feed: Feed, through: Size, part_size: Size) -> Size? {
  // Nothing is confirmed that the partner didn't ask for, or by a request that's then refused.
  claim if result is some(part) { part < through <= feed.collected }

  if through > feed.collected or through - feed.acknowledged <= part_size { return none }
  feed.acknowledged + part_size
}

fn confirm_own(edit state: State, edit tx: Tx, through: Size) {
  tx.allow_when_full()
  name = access.partner_of(tx) else panic("only a partner gets here")
  confirm(edit state, name, through, tx.now)
}

pub fn confirm(edit state: State, name: Str, through: Size, now: Moment) {
  spec was = feed_of(old state, name)
  claim succeeds == (through <= was.collected)
  claim if succeeds {
    state.feeds.row(name)?.acknowledged == max(was.acknowledged, through)
  }

  feed = feed_of(state, name)
  if through > feed.collected {
    fail error.conflict("That update hasn't been collected.", code: "not_collected")
  }

  if through <= feed.acknowledged { return }
  for (_, update) in state.updates.remove_range(:between((name, 1), (name, through + 1))) {
    if update.kind is :end and update.campaign is some(campaign) {
      loans.start_forgetting(edit state, (name, campaign), now)
    }
  }

  state.feeds.put(name, Feed { ..feed, acknowledged: through })
  state.acknowledgements.insert((name, through), now)
}
