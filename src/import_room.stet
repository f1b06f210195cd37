// Works out how much memory an import's removals may take, if no partner acknowledges any of them.
// It's an estimate, and is usually about twice what they do take.
import ./import_steps
import ./lists
import ./pace { Pace }
import ./state { LoanKey, State }

// These were measured on the built server, and leave out names and identifiers.
const row_bytes = 100      // in the import's queue, or on a list
const removal_bytes = 200  // for each stand-in in an update, and again for the update itself

// `removals` has a count for each loan that names one of the import's lists, by its position.
data Tally { bytes: Int = 0, customers: Int = 0, removals: List<Int> }

// This reads the whole of each list, so it's too long for a change.
pub fn bytes_for_removals(state: State, name: Str, pace: Pace) -> Size {
  record = state.imports.get(name) else return 0
  if record.stage is not :loading { return 0 }
  imported = record.lists.keys()
  loans = lists.loans_that_use(state, imported)
  positions = Map.of_pairs(List.filled_by(loans.size, i => (copy loans[i], i)))

  var tally = Tally { removals: List.filled(loans.size, 0) }
  for at, list in imported {
    for row in state.members.all().under(list) {
      customer = row.key().1
      if state.loaded.has((name, list, customer)) { continue }
      if not changes_on_any(state, name, imported[..at], customer) {
        tally.count_leaving(loans_that_have(state, positions, customer))
      }

      tally.bytes += row_bytes + customer.size
    }

    for row in state.loaded.all().under((name, list)) {
      customer = row.key().2
      if state.members.has((list, customer)) { continue }
      placed_in = loans_that_have(state, positions, customer)
      if not changes_on_any(state, name, imported[..at], customer) {
        tally.count_leaving(placed_in)
      }

      if not placed_in.is_empty() { tally.bytes += row_bytes + customer.size }
    }
  }

  // Each step makes at most one update for each loan.
  steps = tally.customers.ceil_div(import_steps.step_size(pace, loans.size, imported.size))
  for position, (partner, campaign) in loans {
    count = tally.removals[position]
    tally.bytes += (count + min(count, steps)) * (removal_bytes + partner.size + campaign.size)
  }

  tally.bytes
}

// A customer is only counted on the first list on which they change.
fn changes_on_any(state: State, name: Str, earlier: [Text], customer: Str) -> Bool {
  earlier.any(
    list => state.loaded.has((name, list, customer)) != state.members.has((list, customer))
  )
}

// The positions of the loans in which the customer waits or has been sent.
fn loans_that_have(state: State, positions: Map<LoanKey, Int>, customer: Str) -> List<Int> {
  var found = List<Int>()
  for row in state.placements.all().under(customer) {
    if row.value().status is :out { continue }
    (_, partner, campaign) = row.key()
    if positions.get((partner, campaign)) is some(position) { found.push(position) }
  }

  found
}

// A customer who changes is taken to be leaving each of their loans.
fn Tally.count_leaving(edit self, positions: [Int]) {
  @customers += 1
  for position in positions { @removals[position] += 1 }
}
