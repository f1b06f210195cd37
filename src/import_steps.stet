// The work of an import that's too much for one change. It queues the customers whom it has to
// change, then changes them in an order that says nothing of their identifiers, and then forgets
// what was loaded. While memory is short, it makes its removals, and the rest waits.
import server/jobs
import server/saved_state { Tx }
import ./formula { Members }
import ./import_terms {
  is_finished, is_member, is_queued, is_settled, is_step, is_yet_to_compare, moves_whole_customers,
  overlooks_nobody, steps_keep_the_rules,
}
import ./lists
import ./memory { Room }
import ./mirror { publishes }
import ./pace { Pace }
import ./placements
import ./stand_ins { stand_in_for }
import ./state { Counts, Import, ImportStage, Loan, LoanKey, Queue, QueueKey, State, database }
import ./terms {
  covers_loans_that_use, misplaces_nobody, misplaces_only_those_changed, removes_only_ineligible,
  stand_ins_are_hashed, updates_are_dated,
}

pub fn take_steps() {
  memory.run_steps(
    room => jobs.when_due(
      database,
      state => state.imports.times(it => it.due),
      (state, tx, name) => step(edit state, edit tx, name, room),
    )
  )
}

fn step(edit state: State, edit tx: Tx, name: Str, room: Room) {
  record = state.imports.get(name) else panic("a row that's due is there")
  if not record.is_open() or (room is :short and record.may_owe_removals()) {
    tx.allow_when_full()
  } else {
    room.check()  // A step that fails is logged, and tried again.
  }

  spec before = state
  advance(edit state, name, room, tx.now)
  proof steps_keep_the_rules(before, state, name)
}

fn advance(edit state: State, name: Str, room: Room, now: Moment) {
  claim publishes(old state, state, :remove) and removes_only_ineligible(old state, state)
  claim stand_ins_are_hashed(old state, state) and updates_are_dated(old state, state, now)
  claim if succeeds { misplaces_nobody(old state, state) }
  claim if succeeds { is_step(old state, state, name) }

  var record = state.imports.get(name) else panic("a row that's due is there")
  record.next_step_at = pace.next_step_at(record.next_step_at, now)
  match record.stage {
    :loading => panic("an import has no steps while it's loading")
    :comparing(left, after) => {
      record.stage = compare_some(edit state, name, record.secret, left, after)
    }
    :changing => change_some(edit state, name, edit record, room, now)
    :done | :cancelled => if not forget_some(edit state, name) { record.next_step_at = none }
  }

  state.imports.put(name, record)
}

// Each step's removals make an update, so partners can see the order of the queue. It goes by a
// stand-in that only this import has.
pub fn enqueue(edit queued: Queue, name: Str, secret: [u8; 32], customer: Str) {
  queued.put((name, stand_in_for(secret, customer), customer), ())
}

// Queues the next members who weren't loaded. Newcomers were queued as they were loaded.
fn compare_some(
  edit state: State,
  name: Str,
  secret: [u8; 32],
  left: List<Text>,
  after: Str,
) -> ImportStage {
  claim result is :comparing(_, _) | :changing
  claim every key: (Text, Text, Text) {
    (old state).queued.row(key) is none or state.queued.row(key) is not none
  }

  // Whoever it passes is queued, unless they were loaded.
  claim every list: Text, customer: Text {
    if is_yet_to_compare(:comparing(lists: left, after), list, customer)
        and customer != ""
        and is_member(state, list, customer)
        and state.loaded.row((name, list, customer)) is none {
      is_queued(state.queued, name, secret, customer) or is_yet_to_compare(result, list, customer)
    }
  }

  list = left.first() else return :changing
  rows_per_step = pace.current().rows_per_step
  members = state.members.all().under(list).after((list, after)).limit(rows_per_step).keys()
  for done, (_, customer) in members {
    invariant every key in members[..done] {
      state.loaded.row((name, list, key.1)) is not none
        or is_queued(state.queued, name, secret, key.1)
    }

    if not state.loaded.has((name, list, customer)) {
      enqueue(edit state.queued, name, secret, customer)
    }
  }

  prove every customer: Text {
    if is_member(state, list, customer) and customer > after and not members.has((list, customer)) {
      members.size >= rows_per_step
        and (rows_per_step == 0 or customer > members[rows_per_step - 1].1)
    }
  }

  if members.size < rows_per_step { return :comparing(lists: copy left[1..], after: "") }
  :comparing(lists: copy left, after: members[rows_per_step - 1].1)
}

// Other changes wait for a step, so it takes fewer customers if they're on many lists or loans.
pub fn step_size(at: Pace, loan_count: Size, list_count: Size) -> Size {
  min(at.rows_per_step, 5_000 / (loan_count + list_count))
}

// Deals with the next customers in the queue, and marks the import done once that's empty.
fn change_some(edit state: State, name: Str, edit record: Import, room: Room, now: Moment) {
  claim publishes(old state, state, :remove)
  claim stand_ins_are_hashed(old state, state) and updates_are_dated(old state, state, now)
  claim if succeeds { misplaces_nobody(old state, state) }
  claim removes_only_ineligible(old state, state)
  claim moves_whole_customers(old state, state.members, name, (old record).lists)
  claim record.secret == (old record).secret
  claim every list: Text { record.lists.has(list) == (old record).lists.has(list) }
  claim record.stage == (old record).stage or record.stage is :done
  claim every key: (Text, Text, Text) {
    key.0 == name or state.queued.row(key) == (old state).queued.row(key)
  }

  claim if succeeds
      and (old record).stage is :changing
      and overlooks_nobody(old state, name, old record) {
    overlooks_nobody(state, name, record)
      and (record.stage is :changing or is_finished(state, name, record))
  }

  loans = lists.loans_that_use(state, record.lists.keys())
  count = step_size(pace.current(), loans.size, record.lists.size)
  finished = match room {
    :enough => change_in_order(edit state, name, edit record, loans, count, now)
    :short => make_removals_first(edit state, name, edit record, loans, count, now)
  }

  dequeue(edit state.queued, finished)
  prove if (old record).stage is :changing and overlooks_nobody(old state, name, old record) {
    every list: Text, customer: Text {
      if record.lists.has(list) and customer != "" and not is_settled(state, name, list, customer) {
        is_queued(state.queued, name, record.secret, customer)
      }
    }
  }

  if state.queued.count_under(name) == 0 { record.stage = :done }
}

// The ordinary step, which changes those at the front of the queue, and returns their keys.
fn change_in_order(
  edit state: State,
  name: Str,
  edit record: Import,
  loans: [LoanKey],
  count: Size,
  now: Moment,
) -> List<QueueKey> {
  proved require covers_loans_that_use(state, record.lists.keys(), loans)

  keys = state.queued.all().under(name).limit(count).keys()
  change_customers(edit state, name, edit record.lists, loans, keys, now, placements.anyone)
  keys
}

// The step while memory is short. It goes on through the queue, changes only those who go first,
// and puts nobody into a loan. Nobody is sent from these loans meanwhile, so one pass finds every
// removal. Returns the keys of those whom it changed, less any who still have to be put in a loan.
fn make_removals_first(
  edit state: State,
  name: Str,
  edit record: Import,
  loans: [LoanKey],
  count: Size,
  now: Moment,
) -> List<QueueKey> {
  proved require covers_loans_that_use(state, record.lists.keys(), loans)

  from = record.removals_from else panic("the step would have waited")
  (passed, next) = queue_from(state.queued, name, from, count)
  record.removals_from = next
  keys = passed.filter(key => goes_first(state, name, record, loans, key.2))
  change_customers(edit state, name, edit record.lists, loans, keys, now, (_, _) => false)
  keys.filter(key => not loans.any(loan => placements.is_left_out(state, loan, key.2)))
}

// Up to `count` keys from this place in the import's queue, and the place of the next, if any.
fn queue_from(queued: Queue, name: Str, from: Str, count: Size) -> (List<QueueKey>, Text?) {
  claim every key in result.0 { key.0 == name }

  var keys = queued.all().under(name).from((name, from)).limit(count + 1).keys()
  next = if keys.size > count { keys.pop()?.1 } else { none }
  (keys, next)
}

// Whether the customer can't wait for room, because they're on loan, or needn't, because they join
// no list.
fn goes_first(state: State, name: Str, record: Import, loans: [LoanKey], customer: Str) -> Bool {
  is_on_loan = loans.any(key => placements.status_in(state, key, customer) == :sent)
  is_on_loan or not record.lists.any((list, _) => will_join(state, name, list, customer))
}

fn will_join(state: State, name: Str, list: Str, customer: Str) -> Bool {
  state.loaded.has((name, list, customer))
    and not state.members.has((list, customer))
    and not state.edited.has((name, list, customer))
}

// Changes these customers on all of the import's lists, and only then looks at their loans.
fn change_customers(
  edit state: State,
  name: Str,
  edit counts: Map<Text, Counts>,
  loans: [LoanKey],
  keys: [QueueKey],
  now: Moment,
  may_queue: fn(Loan, Str) -> Bool,
) {
  proved require covers_loans_that_use(state, counts.keys(), loans)
  claim publishes(old state, state, :remove) and removes_only_ineligible(old state, state)
  claim stand_ins_are_hashed(old state, state) and updates_are_dated(old state, state, now)
  claim if succeeds { misplaces_nobody(old state, state) }
  claim moves_whole_customers(old state, state.members, name, old counts)
  claim every list: Text { counts.has(list) == (old counts).has(list) }
  claim every key in keys {
    every list: Text {
      if counts.has(list) { is_settled(state, name, list, key.2) }
    }
  }

  (imported, customers) = (counts.keys(), keys.map(key => copy key.2))
  for done, list in imported {
    invariant replaces(old state, state.members, name, imported[..done], customers)

    (added, removed) = replace_on_list(edit state, name, list, customers, now)
    edit of_list = counts.get(list) else panic("it's one of the keys")
    of_list.added += added
    of_list.removed += removed
  }

  proof misplaces_only_those_changed(old state, state, imported, customers, loans)
  placements.reconcile_all(edit state, loans, customers, now, may_queue)
}

fn dequeue(edit queued: Queue, keys: [QueueKey]) {
  claim every key: QueueKey { queued.row(key) == (old queued).row(key) or keys.has(key) }

  for key in keys { queued.remove(key) }
}

// These customers' places on these lists are now as loaded, unless they were edited. No others have
// changed.
spec fn replaces(
  before: State,
  members: Members,
  name: Str,
  imported: [Text],
  customers: [Text],
) -> Bool {
  every list: Text, customer: Text {
    place = (name, list, customer)
    is_loaded = before.loaded.row(place) is not none
    was = before.members.row((list, customer))
    if imported.has(list)
        and customers.has(customer)
        and before.edited.row(place) is none
        and (was is not none) != is_loaded {
      (members.row((list, customer)) is not none) == is_loaded
    } else {
      members.row((list, customer)) == was
    }
  }
}

// Returns how many it added, and how many it removed.
fn replace_on_list(
  edit state: State,
  name: Str,
  list: Text,
  customers: [Text],
  now: Moment,
) -> (Int, Int) {
  claim replaces(old state, state.members, name, [list], customers)

  var added = 0, removed = 0
  for customer in customers {
    if state.edited.has((name, list, customer)) { continue }
    is_loaded = state.loaded.has((name, list, customer))
    if is_loaded == state.members.has((list, customer)) { continue }
    if is_loaded {
      state.members.insert((list, customer), now)
      added += 1
    } else {
      state.members.remove((list, customer))
      removed += 1
    }
  }

  (added, removed)
}

// Returns false once there's nothing left. Removing a row is cheap, so this takes nearly as many as
// a call can load, and keeps up with the next import.
fn forget_some(edit state: State, name: Str) -> Bool {
  claim every key: (Text, Text, Text) {
    key.0 == name
      or (state.loaded.row(key) == (old state).loaded.row(key)
        and state.queued.row(key) == (old state).queued.row(key)
        and state.edited.row(key) == (old state).edited.row(key))
  }

  limit = 9 * pace.current().rows_per_step
  state.loaded.remove_range(:under(name), limit).size > 0
    or state.queued.remove_range(:under(name), limit).size > 0
    or state.edited.remove_range(:under(name), limit).size > 0
}
