// The work of an import that's too much for one change. It queues the customers whom it has to
// change, then changes them in an order that says nothing of their identifiers, and then forgets
// what was loaded. While memory is short, it makes its removals, and the rest waits.
import server/jobs
import server/saved_state { Tx }
import ./formula { Members, names }
import ./import_terms {
  is_finished, is_member, is_queued, is_settled, is_step, is_yet_to_compare, moves_whole_customers,
  overlooks_nobody, steps_keep_the_rules,
}
import ./lists
import ./memory { Room }
import ./mirror { publishes }
import ./pace { Pace }
import ./placements
import ./stand_ins { stand_in_for }
import ./state { Import, ImportStage, LoanKey, PlacementKey, Queue, QueueKey, State, database }
import ./terms {
  is_misplaced, misplaces_nobody, removes_only_ineligible, stand_ins_are_hashed, updates_are_dated,
}

pub fn take_steps() {
  memory.run_steps(
    room => jobs.when_due(
      database,
      state => state.imports.times(it => it.due),
      (state, tx, name) => step(edit state, edit tx, name, room),
    )
  )
}

fn step(edit state: State, edit tx: Tx, name: Str, room: Room) {
  record = state.imports.get(name) else panic("a row that's due is there")
  if not record.is_open() or (room is :short and record.may_owe_removals()) {
    tx.allow_when_full()
  } else {
    room.check()  // A step that fails is logged, and tried again.
  }

  spec before = state
  advance(edit state, name, room, tx.now)
  proof steps_keep_the_rules(before, state, name)
}

fn advance(edit state: State, name: Str, room: Room, now: Moment) {
  claim publishes(old state, state, :remove) and removes_only_ineligible(old state, state)
  claim stand_ins_are_hashed(old state, state) and updates_are_dated(old state, state, now)
  claim if succeeds { misplaces_nobody(old state, state) }
  claim if succeeds { is_step(old state, state, name) }

  var record = state.imports.get(name) else panic("a row that's due is there")
  record.next_step_at = pace.next_step_at(record.next_step_at, now)
  match record.stage {
    :loading => panic("an import has no steps while it's loading")
    :comparing(left, after) => {
      record.stage = compare_some(edit state, name, record.secret, left, after)
    }
    :changing => change_some(edit state, name, edit record, room, now)
    :done | :cancelled => if not forget_some(edit state, name) { record.next_step_at = none }
  }

  state.imports.put(name, record)
}

// Each step's removals make an update, so partners can see the order of the queue. It goes by a
// stand-in that only this import has.
pub fn enqueue(edit queued: Queue, name: Str, secret: [u8; 32], customer: Str) {
  queued.put((name, stand_in_for(secret, customer), customer), ())
}

// Queues the next members who weren't loaded. Newcomers were queued as they were loaded.
fn compare_some(
  edit state: State,
  name: Str,
  secret: [u8; 32],
  left: List<Text>,
  after: Str,
) -> ImportStage {
  claim result is :comparing(_, _) | :changing
  claim every key: (Text, Text, Text) {
    (old state).queued.row(key) is none or state.queued.row(key) is not none
  }

  // Whoever it passes is queued, unless they were loaded.
  claim every list: Text, customer: Text {
    if is_yet_to_compare(:comparing(lists: left, after), list, customer)
        and customer != ""
        and is_member(state, list, customer)
        and state.loaded.row((name, list, customer)) is none {
      is_queued(state.queued, name, secret, customer) or is_yet_to_compare(result, list, customer)
    }
  }

  list = left.first() else return :changing
  rows_per_step = pace.current().rows_per_step
  members = state.members.all().under(list).after((list, after)).limit(rows_per_step).keys()
  for done, (_, customer) in members {
    invariant every key in members[..done] {
      state.loaded.row((name, list, key.1)) is not none
        or is_queued(state.queued, name, secret, key.1)
    }

    if not state.loaded.has((name, list, customer)) {
      enqueue(edit state.queued, name, secret, customer)
    }
  }

  prove every customer: Text {
    if is_member(state, list, customer) and customer > after and not members.has((list, customer)) {
      members.size >= rows_per_step
        and (rows_per_step == 0 or customer > members[rows_per_step - 1].1)
    }
  }

  if members.size < rows_per_step { return :comparing(lists: copy left[1..], after: "") }
  :comparing(lists: copy left, after: members[rows_per_step - 1].1)
}

// Other changes wait for a step, so it takes fewer customers if they're on many lists or loans.
pub fn step_size(at: Pace, loan_count: Size, list_count: Size) -> Size {
  min(at.rows_per_step, 5_000 / (loan_count + list_count))
}

// Changes the next customers on all of the lists, and only then looks at their loans. While memory
// is short it puts nobody into a loan, and whoever that leaves out stays in the queue.
fn change_some(edit state: State, name: Str, edit record: Import, room: Room, now: Moment) {
  claim publishes(old state, state, :remove)
  claim stand_ins_are_hashed(old state, state) and updates_are_dated(old state, state, now)
  claim if succeeds { misplaces_nobody(old state, state) }
  claim removes_only_ineligible(old state, state)
  claim moves_whole_customers(old state, state.members, name, (old record).lists)
  claim record.secret == (old record).secret
  claim every list: Text { record.lists.has(list) == (old record).lists.has(list) }
  claim record.stage == (old record).stage or record.stage is :done
  claim every key: (Text, Text, Text) {
    key.0 == name or state.queued.row(key) == (old state).queued.row(key)
  }

  claim if succeeds
      and (old record).stage is :changing
      and overlooks_nobody(old state, name, old record) {
    overlooks_nobody(state, name, record)
      and (record.stage is :changing or is_finished(state, name, record))
  }

  imported = record.lists.keys()
  loans = lists.loans_that_use(state, imported)
  count = step_size(pace.current(), loans.size, imported.size)
  keys = match room {
    :enough => state.queued.all().under(name).limit(count).keys()
    :short => next_to_remove(state, name, edit record, loans, count)
  }

  customers = keys.map(key => copy key.2)
  for done, list in imported {
    invariant replaces(old state, state.members, name, imported[..done], customers)

    (added, removed) = replace_on_list(edit state, name, list, customers, now)
    edit counts = record.lists.get(list) else panic("it's one of the keys")
    counts.added += added
    counts.removed += removed
  }

  prove every key: PlacementKey {
    if is_misplaced(state, key) and not is_misplaced(old state, key) {
      customers.has(key.0) and loans.has((key.1, key.2))
    }
  } by {
    if state.loans.row((key.1, key.2)) is some(loan)
        and state.audiences.row(loan.audience) is some(audience)
        and not (customers.has(key.0) and any list in imported { names(audience.formula, list) }) {
      formula.only_named_lists_matter(audience.formula, (old state).members, state.members, key.0)
    }
  }

  placements.reconcile_all(edit state, loans, customers, now, (_, _) => room is :enough)
  finished = keys.filter(((_, _, customer)) => {
    room is :enough or not loans.any(key => placements.is_left_out(state, key, customer))
  })

  prove every key in finished { key.0 == name and customers.has(key.2) }
  dequeue(edit state.queued, finished)
  prove if (old record).stage is :changing and overlooks_nobody(old state, name, old record) {
    every list: Text, customer: Text {
      if record.lists.has(list) and customer != "" and not is_settled(state, name, list, customer) {
        is_queued(state.queued, name, record.secret, customer)
      }
    }
  }

  if state.queued.count_under(name) == 0 { record.stage = :done }
}

// The next customers in the queue who can't wait for room, because they're on loan, or needn't,
// because they join no list. Nobody is sent from these loans meanwhile, so one pass finds them all.
fn next_to_remove(
  state: State,
  name: Str,
  edit record: Import,
  loans: [LoanKey],
  count: Size,
) -> List<QueueKey> {
  claim every key in result { key.0 == name }

  from = record.removals_from else panic("the step would have waited")
  var keys = state.queued.all().under(name).from((name, from)).limit(count + 1).keys()
  record.removals_from = if keys.size > count { keys.pop()?.1 } else { none }
  keys.filter(((_, _, customer)) => {
    is_on_loan = loans.any(key => placements.status_in(state, key, customer) == :sent)
    is_on_loan or not record.lists.any((list, _) => will_join(state, name, list, customer))
  })
}

fn will_join(state: State, name: Str, list: Str, customer: Str) -> Bool {
  state.loaded.has((name, list, customer))
    and not state.members.has((list, customer))
    and not state.edited.has((name, list, customer))
}

fn dequeue(edit queued: Queue, keys: [QueueKey]) {
  claim every key: QueueKey { queued.row(key) == (old queued).row(key) or keys.has(key) }

  for key in keys { queued.remove(key) }
}

// These customers' places on these lists are now as loaded, unless they were edited. No others have
// changed.
spec fn replaces(
  before: State,
  members: Members,
  name: Str,
  imported: [Text],
  customers: [Text],
) -> Bool {
  every list: Text, customer: Text {
    place = (name, list, customer)
    is_loaded = before.loaded.row(place) is not none
    was = before.members.row((list, customer))
    if imported.has(list)
        and customers.has(customer)
        and before.edited.row(place) is none
        and (was is not none) != is_loaded {
      (members.row((list, customer)) is not none) == is_loaded
    } else {
      members.row((list, customer)) == was
    }
  }
}

// Returns how many it added, and how many it removed.
fn replace_on_list(
  edit state: State,
  name: Str,
  list: Text,
  customers: [Text],
  now: Moment,
) -> (Int, Int) {
  claim replaces(old state, state.members, name, [list], customers)

  var added = 0, removed = 0
  for customer in customers {
    if state.edited.has((name, list, customer)) { continue }
    is_loaded = state.loaded.has((name, list, customer))
    if is_loaded == state.members.has((list, customer)) { continue }
    if is_loaded {
      state.members.insert((list, customer), now)
      added += 1
    } else {
      state.members.remove((list, customer))
      removed += 1
    }
  }

  (added, removed)
}

// Returns false once there's nothing left. Removing a row is cheap, so this takes nearly as many as
// a call can load, and keeps up with the next import.
fn forget_some(edit state: State, name: Str) -> Bool {
  claim every key: (Text, Text, Text) {
    key.0 == name
      or (state.loaded.row(key) == (old state).loaded.row(key)
        and state.queued.row(key) == (old state).queued.row(key)
        and state.edited.row(key) == (old state).edited.row(key))
  }

  limit = 9 * pace.current().rows_per_step
  state.loaded.remove_range(:under(name), limit).size > 0
    or state.queued.remove_range(:under(name), limit).size > 0
    or state.edited.remove_range(:under(name), limit).size > 0
}
