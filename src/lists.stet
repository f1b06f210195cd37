// The retailer's lists of customers, such as recent buyers.
import error
import json { Json }
import server/http { Created, Reply, Request, Response, Staff }
import server/verbs { Verbs }
import ./edit_room
import ./formula { Members }
import ./import_terms { edits_win, is_edited, is_importing, nobody_is_half_changed }
import ./memory { Room }
import ./mirror { publishes }
import ./paging { Page, Wanted }
import ./placements
import ./state { CustomerList, Customers, LoanKey, Name, Places, State, database }
import ./terms {
  covers_loans_that_use, misplaces_nobody, misplaces_only_those_changed, removes_only_ineligible,
  stand_ins_are_hashed, updates_are_dated,
}

pub fn add_routes(edit router: http.Router<Text>) {
  router.write("POST /lists", create)
  router.read("GET /lists", show_all)
  router.read("GET /lists/:name/members", show_members)
  router.with(placements.large_change, group => {
    group.write("POST /lists/:name/members", change_members)
  })
}

data NewList is Json { name: Name }
data ListView is Json { name: Text, size: Int, created_at: Moment }

fn view(state: State, name: Str, list: CustomerList) -> ListView {
  ListView { name, size: state.members.count_under(name), created_at: list.created_at }
}

fn create(caller: Staff<Text>, request: Request, new: NewList) -> Response {
  room = memory.measure()
  database.write(request, caller, (state, tx) => {
    room.check()
    if state.lists.has(new.name) { fail error.conflict("A list has that name.", code: "taken") }
    list = CustomerList { created_at: tx.now }
    state.lists.insert(new.name, list)
    Created(view(state, new.name, list)).respond()
  })
}

fn show_all(_: Staff<Text>, request: Request, wanted: Wanted) -> Page<ListView> {
  database.read(request, state => {
    rows = state.lists.all()
    paging.reply(rows.page(wanted.from, wanted.limit, (name, list) => view(state, name, list)))
  })
}

fn show_members(_: Staff<Text>, request: Request, name: Str, wanted: Wanted) -> Page<Text> {
  database.read(request, state => {
    if not state.lists.has(name) { fail error.not_found() }
    rows = state.members.all().under(name)
    paging.reply(rows.page<Text>(wanted.from, wanted.limit, ((_, customer), _) => customer))
  })
}

pub data MemberChanges is Json { add: Customers = [], remove: Customers = [] }

fn change_members(
  caller: Staff<Text>,
  request: Request,
  name: Str,
  changes: MemberChanges,
) -> Response {
  removed = Set.of(changes.remove)
  if changes.add.any(customer => removed.has(customer)) {
    fail error.bad_request("A customer can't be both added and removed.")
  }

  (room, leeway) = (memory.measure(), memory.measure_leeway())
  database.write(request, caller, (state, tx) => {
    list = error.found(state.lists.get(name))
    before = copy state
    apply(edit state, name, changes, room, tx.now)
    if room is :short { edit_room.check(before, state, name, changes, leeway) }
    if not edit_room.has_add_but_no_removal(before, state, changes) { tx.allow_when_full() }
    http.json_of(200, view(state, name, list))
  })
}

fn apply(edit state: State, list: Str, changes: MemberChanges, room: Room, now: Moment) {
  claim publishes(old state, state, :remove)
  claim stand_ins_are_hashed(old state, state) and updates_are_dated(old state, state, now)
  claim if succeeds { misplaces_nobody(old state, state) }
  claim removes_only_ineligible(old state, state) and edits_win(old state, state, true)
  claim nobody_is_half_changed(old state, state)

  // An open import remembers even an edit that changes nothing.
  claim every name: Text {
    if is_importing(state, name, list) {
      every customer in changes.add + changes.remove { is_edited(state, name, list, customer) }
    }
  }

  before = copy state
  loans = loans_that_use(state, [list])
  customers = changes.add + changes.remove
  edit_members(edit state.members, list, changes, now)
  overrule_import(edit state, list, customers)

  proof misplaces_only_those_changed(old state, state, [list], customers, loans)

  // Someone who was already in the audience may not have been queued yet, as while a loan is
  // filling. That can wait for room.
  placements.reconcile_all(edit state, loans, customers, now, (loan, customer) => {
    room is :enough or not placements.formula_of(before, loan).includes(before.members, customer)
  })
}

fn edit_members(edit members: Members, list: Str, changes: MemberChanges, now: Moment) {
  claim every key: (Text, Text) {
    members.row(key) == (old members).row(key)
      or (key.0 == list and (changes.add.has(key.1) or changes.remove.has(key.1)))
  }

  for customer in changes.remove { members.remove((list, customer)) }
  for customer in changes.add {
    if not members.has((list, customer)) { members.insert((list, customer), now) }
  }
}

// An edit is newer than the export that an open import was loaded from, even if it changed nothing.
fn overrule_import(edit state: State, list: Str, customers: [Text]) {
  claim every key: (Text, Text, Text) {
    (state.edited.row(key) is not none)
      == ((old state).edited.row(key) is not none
        or (is_importing(state, key.0, list) and key.1 == list and customers.has(key.2)))
  }

  imports = state.imports.all_with_key(it => it.open, list).keys()
  for done, name in imports {
    invariant every key: (Text, Text, Text) {
      (state.edited.row(key) is not none)
        == ((old state).edited.row(key) is not none
          or (imports[..done].has(key.0) and key.1 == list and customers.has(key.2)))
    }

    add_places(edit state.edited, name, list, customers)
  }
}

fn add_places(edit places: Places, name: Str, list: Str, customers: [Text]) {
  claim every key: (Text, Text, Text) {
    (places.row(key) is not none)
      == ((old places).row(key) is not none
        or (key.0 == name and key.1 == list and customers.has(key.2)))
  }

  for customer in customers { places.put((name, list, customer), ()) }
}

pub fn loans_that_use(state: State, lists: [Text]) -> List<LoanKey> {
  claim covers_loans_that_use(state, lists, result)

  state.loans.all_by(it => it.open).to_list().filter_map(((key, loan)) => {
    used = placements.formula_of(state, loan)
    if lists.any(list => used.uses_list(list)) { some(key) } else { none }
  })
}
