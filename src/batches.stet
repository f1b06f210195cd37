// Turns the customers who wait for a partner into additions, in batches of at least its minimum.
import ./import_terms { additions_await_imports }
import ./imports
import ./mirror { new_update, publishes, publishes_again }
import ./placements
import ./state { State }
import ./terms { misplaces_nobody, stand_ins_are_hashed, updates_are_dated }

// Publishes a batch from each of the partner's loans that has one, with up to `space` stand-ins in
// all.
pub fn release(edit state: State, name: Str, space: Int, now: Moment) {
  claim publishes(old state, state, :add) and misplaces_nobody(old state, state)
  claim stand_ins_are_hashed(old state, state) and updates_are_dated(old state, state, now)
  claim is_from_active_loans(old state, state, name) and additions_await_imports(old state, state)

  partner = state.partners.get(name) else panic("a partner is never removed")
  var space_left = space
  for (key, loan) in state.loans.all_with_key(it => it.open, name).to_list() {
    invariant publishes(old state, state, :add) and misplaces_nobody(old state, state)
    invariant is_from_active_loans(old state, state, name)
    invariant additions_await_imports(old state, state)

    // A loan fills in the order of the real identifiers, which its early batches would show.
    if loan.stage is not :active { continue }

    size = batch_size(placements.count(state, key, :waiting), partner.min_batch, space_left)
    if size == 0 or imports.holds_back(state, loan) { continue }
    spec earlier = state
    placements.send(edit state, key, size, now)
    proof publishes_again(old state, earlier, state, :add)
    space_left -= size
  }
}

spec fn is_from_active_loans(before: State, after: State, name: Str) -> Bool {
  every key: (Text, Int) {
    if new_update(before, after, key) is some(update) {
      key.0 == name
        and update.campaign is some(campaign)
        and after.loans.row((name, campaign))?.stage is some(:active)
    }
  }
}

// How many of the waiting customers to send now.
fn batch_size(waiting: Size, minimum: Size, space: Size) -> Size {
  claim result == 0 or minimum <= result <= min(waiting, space)

  // Everyone goes if they can, and a full reply never leaves too few behind to make a batch.
  claim if minimum <= waiting <= space { result == waiting }
  claim if 0 < result < waiting { waiting - result >= minimum }
  claim if 0 < minimum <= waiting and 2 * minimum <= space { result > 0 }

  size = if waiting <= space { waiting } else { min(space, waiting - minimum) }
  if size >= minimum { size } else { 0 }
}
