// The terms that the proofs about imports are stated in. None of this runs.
import ./state { State }

pub spec fn is_member(state: State, list: Str, customer: Str) -> Bool {
  state.members.row((list, customer)) is not none
}

pub spec fn is_edited(state: State, name: Str, list: Str, customer: Str) -> Bool {
  state.edited.row((name, list, customer)) is not none
}

// The import has nothing left to do about this customer's place on this list.
pub spec fn is_settled(state: State, name: Str, list: Str, customer: Str) -> Bool {
  is_edited(state, name, list, customer)
    or is_member(state, list, customer) == (state.loaded.row((name, list, customer)) is not none)
}

// Whoever's place on one of these lists has changed is now as loaded on all of them. No other list
// has changed, and no place that was edited.
pub spec fn moves_whole_customers(before: State, after: State, name: Str, lists: [Text]) -> Bool {
  every list: Text, customer: Text {
    if after.members.row((list, customer)) != before.members.row((list, customer)) {
      lists.has(list)
        and not is_edited(before, name, list, customer)
        and every other in lists { is_settled(after, name, other, customer) }
    }
  }
}
