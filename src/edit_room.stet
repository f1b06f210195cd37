// Decides which list edits may go on while memory is short. Even a removal can add data, and edits
// that did little else would use up the memory that's kept for removals. This keeps rule 13 of
// NOTES.md. "Memory" in README.md gives the same three reasons to refuse one, in the same order.
import error
import ./lists { MemberChanges }
import ./memory { Leeway }
import ./placements { is_eligible }
import ./state { State }

// Call this while memory is short, with the state before and after the edit.
pub fn check(before: State, after: State, list: Str, changes: MemberChanges, leeway: Leeway) {
  if has_add_but_no_removal(before, after, changes) { fail refusal() }
  moves = moves_in_loans(before, after, list, changes.add + changes.remove)
  if only_lends_someone(moves) { fail refusal() }
  if leeway is :used_up and mostly_adds(before, after, moves) { fail refusal() }
}

fn refusal() -> error.Error {
  error.with_client_message(
    memory.no_room(),
    "There's no room for what this edit adds. Removals can be sent on their own.",
  )
}

// The edit has an `add`, and takes nobody back from a partner. An `add` can do that, by putting a
// customer on a list that an audience leaves out, such as those who returned an order.
pub fn has_add_but_no_removal(before: State, after: State, changes: MemberChanges) -> Bool {
  not changes.add.is_empty() and after.updates.size() <= before.updates.size()
}

// The edit puts a customer into a loan without taking that same customer out of one.
fn only_lends_someone(moves: Moves) -> Bool { not moves.leaving.has_all(moves.entering) }

// Taking a customer out of one loan may put them on a list, in another loan and in an import's
// record.
const places_per_exit = 3

// The edit adds too many places for those in loans that it takes away.
fn mostly_adds(before: State, after: State, moves: Moves) -> Bool {
  new_places = moves.entries
    + (after.members.size() - before.members.size())
    + (after.edited.size() - before.edited.size())
  new_places > places_per_exit * moves.exits
}

// The customers whom an edit puts into loans and takes out of them, and how many places that comes
// to. One who waits for a batch counts as in the loan.
data Moves {
  entering: Set<Text> = Set(),
  leaving: Set<Text> = Set(),
  entries: Int = 0,
  exits: Int = 0,
}

fn moves_in_loans(before: State, after: State, list: Str, customers: [Text]) -> Moves {
  var moves = Moves {}
  for key in lists.loans_that_use(after, [list]) {
    loan = after.loans.get(key) else panic("it has just been found")
    for customer in Set.of(customers) {
      was_in = is_eligible(before, key.0, loan, customer)
      match (was_in, is_eligible(after, key.0, loan, customer)) {
        (false, true) => {
          moves.entering.add(customer)
          moves.entries += 1
        }
        (true, false) => {
          moves.leaving.add(customer)
          moves.exits += 1
        }
        else => {}
      }
    }
  }

  moves
}
