// The retailer's lists of customers, such as recent buyers.
import error
import json { Json }
import server/http { Created, Reply, Request, Response, Staff }
import server/verbs { Verbs }
import ./paging { Page, Wanted }
import ./placements
import ./state { CustomerList, Customers, LoanKey, Name, State, database }

pub fn add_routes(edit router: http.Router<Text>) {
  router.write("POST /lists", create)
  router.read("GET /lists", show_all)
  router.read("GET /lists/:name/members", show_members)
  router.with(placements.large_change, group => {
    group.write("POST /lists/:name/members", change_members)
  })
}

data NewList is Json { name: Name }
data ListView is Json { name: Text, size: Int, created_at: Moment }

fn view(state: State, name: Str, list: CustomerList) -> ListView {
  ListView { name, size: state.members.count_under(name), created_at: list.created_at }
}

fn create(caller: Staff<Text>, request: Request, new: NewList) -> Response {
  database.write(request, caller, (state, tx) => {
    if state.lists.has(new.name) { fail error.conflict("A list has that name.", code: "taken") }
    list = CustomerList { created_at: tx.now }
    state.lists.insert(new.name, list)
    Created(view(state, new.name, list)).respond()
  })
}

fn show_all(_: Staff<Text>, request: Request, wanted: Wanted) -> Page<ListView> {
  database.read(request, state => {
    rows = state.lists.all()
    paging.reply(rows.page(wanted.from, wanted.limit, (name, list) => view(state, name, list)))
  })
}

fn show_members(_: Staff<Text>, request: Request, name: Str, wanted: Wanted) -> Page<Text> {
  database.read(request, state => {
    if not state.lists.has(name) { fail error.not_found() }
    rows = state.members.all().under(name)
    paging.reply(rows.page<Text>(wanted.from, wanted.limit, ((_, customer), _) => customer))
  })
}

data MemberChanges is Json { add: Customers = [], remove: Customers = [] }

fn change_members(
  caller: Staff<Text>,
  request: Request,
  name: Str,
  changes: MemberChanges,
) -> Response {
  removed = Set.of(changes.remove)
  if changes.add.any(customer => removed.has(customer)) {
    fail error.bad_request("A customer can't be both added and removed.")
  }

  database.write(request, caller, (state, tx) => {
    list = error.found(state.lists.get(name))
    for customer in changes.remove { state.members.remove((name, customer)) }
    for customer in changes.add {
      if not state.members.has((name, customer)) { state.members.insert((name, customer), tx.now) }
    }

    placements.reconcile_all(
      edit state,
      loans_that_use(state, name),
      changes.add + changes.remove,
      tx.now,
    )
    http.json_of(200, view(state, name, list))
  })
}

fn loans_that_use(state: State, list: Str) -> List<LoanKey> {
  state.loans.all_by(it => it.open).to_list().filter_map(((key, loan)) => {
    if placements.formula_of(state, loan).lists().has(list) { some(key) } else { none }
  })
}
