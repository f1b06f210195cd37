// The work of an import that's too much for one change. It queues the customers whom it has to
// change, then changes them in an order that says nothing of their identifiers, and then forgets
// what was loaded.
import server/jobs
import server/saved_state { Tx }
import ./formula { Members, names }
import ./import_terms { moves_whole_customers }
import ./lists
import ./memory { Room }
import ./mirror { publishes }
import ./pace
import ./placements
import ./stand_ins { stand_in_for }
import ./state { Import, ImportStage, PlacementKey, Queue, State, database }
import ./terms { is_misplaced, misplaces_nobody, stand_ins_are_hashed, updates_are_dated }

pub fn take_steps() {
  memory.run_steps(
    room => jobs.when_due(
      database,
      state => state.imports.times(it => it.due),
      (state, tx, name) => step(edit state, edit tx, name, room),
    )
  )
}

fn step(edit state: State, edit tx: Tx, name: Str, room: Room) {
  var record = state.imports.get(name) else panic("a row that's due is there")
  record.next_step_at = pace.next_step_at(record.next_step_at, tx.now)
  match record.stage {
    :loading => panic("an import has no steps while it's loading")
    :comparing(left, after) => {
      room.check()  // A step that fails is logged, and tried again.
      record.stage = compare_some(edit state, name, record.secret, left, after)
    }
    :changing => {
      room.check()
      change_some(edit state, name, edit record, tx.now)
    }
    :done | :cancelled => {
      tx.allow_when_full()
      if not forget_some(edit state, name) { record.next_step_at = none }
    }
  }

  state.imports.put(name, record)
}

// Each step's removals make an update, so partners can see the order of the queue. It goes by a
// stand-in that only this import has.
pub fn enqueue(edit queued: Queue, name: Str, secret: [u8; 32], customer: Str) {
  queued.put((name, stand_in_for(secret, customer), customer), ())
}

// Queues the next members who weren't loaded. Newcomers were queued as they were loaded.
fn compare_some(
  edit state: State,
  name: Str,
  secret: [u8; 32],
  left: [Text],
  after: Str,
) -> ImportStage {
  list = left.first() else return :changing
  rows_per_step = pace.current().rows_per_step
  members = state.members.all().under(list).after((list, after)).limit(rows_per_step).keys()
  for (_, customer) in members {
    if not state.loaded.has((name, list, customer)) {
      enqueue(edit state.queued, name, secret, customer)
    }
  }

  if members.size < rows_per_step { return :comparing(lists: copy left[1..], after: "") }
  :comparing(lists: copy left, after: members[rows_per_step - 1].1)
}

// Other changes wait for a step, so it takes fewer customers if they're on many lists or loans.
const max_pairs = 5_000

// Changes the next customers on all of the lists, and only then looks at their loans.
fn change_some(edit state: State, name: Str, edit record: Import, now: Moment) {
  claim publishes(old state, state, :remove)
  claim stand_ins_are_hashed(old state, state) and updates_are_dated(old state, state, now)
  claim if succeeds { misplaces_nobody(old state, state) }
  claim moves_whole_customers(old state, state, name, (old record).lists.keys())

  imported = record.lists.keys()
  loans = lists.loans_that_use(state, imported)
  count = min(pace.current().rows_per_step, max_pairs / (loans.size + imported.size))
  customers = dequeue(edit state.queued, name, count)
  for done, list in imported {
    invariant replaces(old state, state.members, name, imported[..done], customers)

    (added, removed) = replace_on_list(edit state, name, list, customers, now)
    edit counts = record.lists.get(list) else panic("it's one of the keys")
    counts.added += added
    counts.removed += removed
  }

  prove every key: PlacementKey {
    if is_misplaced(state, key) and not is_misplaced(old state, key) {
      customers.has(key.0) and loans.has((key.1, key.2))
    }
  } by {
    if state.loans.row((key.1, key.2)) is some(loan)
        and state.audiences.row(loan.audience) is some(audience)
        and not (customers.has(key.0) and any list in imported { names(audience.formula, list) }) {
      formula.only_named_lists_matter(audience.formula, (old state).members, state.members, key.0)
    }
  }

  placements.reconcile_all(edit state, loans, customers, now)
  if state.queued.count_under(name) == 0 { record.stage = :done }
}

fn dequeue(edit queued: Queue, name: Str, count: Int) -> List<Text> {
  keys = queued.all().under(name).limit(count).keys()
  for key in keys { queued.remove(key) }
  keys.map(key => copy key.2)
}

// These customers' places on these lists are now as loaded, unless they were edited. No others have
// changed.
spec fn replaces(
  before: State,
  members: Members,
  name: Str,
  imported: [Text],
  customers: [Text],
) -> Bool {
  every list: Text, customer: Text {
    place = (name, list, customer)
    is_loaded = before.loaded.row(place) is not none
    was = before.members.row((list, customer))
    if imported.has(list)
        and customers.has(customer)
        and before.edited.row(place) is none
        and (was is not none) != is_loaded {
      (members.row((list, customer)) is not none) == is_loaded
    } else {
      members.row((list, customer)) == was
    }
  }
}

// Returns how many it added, and how many it removed.
fn replace_on_list(
  edit state: State,
  name: Str,
  list: Text,
  customers: [Text],
  now: Moment,
) -> (Int, Int) {
  claim replaces(old state, state.members, name, [list], customers)

  var added = 0, removed = 0
  for done, customer in customers {
    invariant replaces(old state, state.members, name, [list], customers[..done])

    if state.edited.has((name, list, customer)) { continue }
    is_loaded = state.loaded.has((name, list, customer))
    if is_loaded == state.members.has((list, customer)) { continue }
    if is_loaded {
      state.members.insert((list, customer), now)
      added += 1
    } else {
      state.members.remove((list, customer))
      removed += 1
    }
  }

  (added, removed)
}

// Returns false once there's nothing left. Removing a row is cheap, so this takes nearly as many as
// a call can load, and keeps up with the next import.
fn forget_some(edit state: State, name: Str) -> Bool {
  limit = 9 * pace.current().rows_per_step
  state.loaded.remove_range(:under(name), limit).size > 0
    or state.queued.remove_range(:under(name), limit).size > 0
    or state.edited.remove_range(:under(name), limit).size > 0
}
