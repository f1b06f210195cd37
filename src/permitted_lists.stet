// Shows a partner the stand-ins that it should have for a campaign.
import error
import json { Json }
import server/http { Request }
import server/verbs { Verbs }
import ./access { AsPartner }
import ./mirror { is_permitted, is_sent }
import ./paging { Wanted }
import ./state { PlacementKey, State, Status, database }
import ./updates { feed_of }

pub fn add_routes(edit router: http.Router<Text>) {
  router.read("GET /feed/campaigns/:campaign", show_permitted)
}

// What applying every update up to `last_update` gives.
pub data PermittedList { last_update: Int, items: List<Text>, next: Text? }
pub PermittedList is Json { writes_null = true }

// A partner can check its copy against this, or start again from it.
fn show_permitted(
  caller: AsPartner,
  request: Request,
  campaign: Str,
  wanted: Wanted,
) -> PermittedList {
  database.read(request, state => permitted_list(state, caller.name, campaign, wanted))
}

pub fn permitted_list(state: State, name: Str, campaign: Str, wanted: Wanted) -> PermittedList {
  claim succeeds == (state.loans.row((name, campaign)) is not none)
  claim if succeeds {
    every stand_in in result.items {
      any customer: Text {
        is_permitted(state, (customer, name, campaign))
          and state.placements.row((customer, name, campaign))?.stand_in == stand_in
      }
    }
  }

  claim if succeeds { result.items.is_sorted() }
  claim if succeeds { result.next is none or result.next == result.items.last() }

  loan = error.found(state.loans.get((name, campaign)))
  last_update = feed_of(state, name).last
  if not loan.is_open() { return PermittedList { last_update, items: [], next: none } }

  items = stand_ins_at(state, next_sent(state, name, campaign, wanted))
  PermittedList {
    last_update,
    next: if items.size == wanted.limit { items.last() } else { none },
    items,
  }
}

// The store's own cursor would show a customer's identifier, so this one is a stand-in.
fn next_sent(state: State, name: Str, campaign: Str, wanted: Wanted) -> List<PlacementKey> {
  claim every key in result { key.1 == name and key.2 == campaign and is_sent(state, key) }
  claim every i in 1..result.size {
    stand_in_at(state, result[i - 1]) <= stand_in_at(state, result[i])
  }

  sent = state.placements.all_by(it => it.loan).under((name, campaign, Status.sent.name))
  sent.after((name, campaign, Status.sent.name, wanted.from)).limit(wanted.limit).keys()
}

spec fn stand_in_at(state: State, key: PlacementKey) -> Text {
  state.placements.row(key)?.stand_in else ""
}

fn stand_ins_at(state: State, keys: [PlacementKey]) -> List<Text> {
  claim result.size == keys.size
  claim every i in 0..keys.size { result[i] == stand_in_at(state, keys[i]) }

  keys.map(key => state.placements.get(key)?.stand_in else panic("the index has just found it"))
}
