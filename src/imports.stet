// An import replaces several lists together. Staff open it, load it in pieces, and then apply it.
import clock
import error
import json { Json }
import server/http { Created, Reply, Request, Response, Staff }
import server/verbs { Verbs }
import ./import_room
import ./import_steps
import ./import_terms { is_held_back }
import ./memory
import ./pace
import ./paging { Page, Wanted }
import ./placements
import ./state { Counts, Customers, Import, Loan, Name, State, database }

pub fn add_routes(edit router: http.Router<Text>) {
  router.write("POST /imports", create)
  router.read("GET /imports", show_all)
  router.read("GET /imports/:name", show)
  router.with(
    placements.large_change,
    group => group.write("POST /imports/:name/customers", add_customers),
  )
  router.with(
    http.Options { cpu: placements.large_change.cpu },
    group => group.write("POST /imports/:name/apply", apply),
  )
  router.write("POST /imports/:name/cancel", cancel)
  router.background(import_steps.take_steps)
}

type Lists = List<Name> where 1 <= it.size <= 20, "must name 1 to 20 lists"

data NewImport is Json { name: Name, lists: Lists }

fn create(caller: Staff<Text>, request: Request, new: NewImport) -> Response {
  lists = Map.of(new.lists, list => ("{list}", Counts {}))
  error.check(lists.size == new.lists.size, "A list can't be named twice.")

  room = memory.measure()
  database.write(request, caller, (state, _) => {
    room.check()
    if state.imports.has(new.name) {
      fail error.conflict("An import has that name.", code: "taken")
    }

    error.check(lists.all((list, _) => state.lists.has(list)), "No list has that name.")
    if lists.any((list, _) => state.imports.count_by(it => it.open, list) > 0) {
      fail error.conflict("One of those lists is in another import.", code: "busy")
    }

    record = Import { lists, stage: :loading, secret: reveal clock.random_key() }
    state.imports.insert(new.name, record)
    Created(view(new.name, record)).respond()
  })
}

fn still_loading(state: State, name: Str) -> Import {
  record = error.found(state.imports.get(name))
  if record.stage is not :loading {
    fail error.conflict("That import is no longer loading.", code: "not_loading")
  }

  record
}

data Piece is Json { list: Name, customers: Customers }

fn add_customers(caller: Staff<Text>, request: Request, name: Str, piece: Piece) -> Response {
  room = memory.measure()
  database.write(request, caller, (state, _) => {
    room.check()
    var record = still_loading(state, name)
    error.check(record.lists.has(piece.list), "That list isn't in this import.")
    for customer in piece.customers {
      state.loaded.put((name, piece.list, customer), ())
      if not state.members.has((piece.list, customer)) {
        import_steps.enqueue(edit state.queued, name, record.secret, customer)
      }
    }

    record.lists[piece.list] = Counts { loaded: state.loaded.count_under((name, piece.list)) }
    state.imports.put(name, record)
    http.json_of(200, view(name, record))
  })
}

// How many different customers staff meant to load for each list.
data Meant is Json { sizes: Map<Text, Size> }

fn apply(caller: Staff<Text>, request: Request, name: Str, meant: Meant) -> Response {
  current = pace.current()
  needed = database.read(request, state => import_room.bytes_for_removals(state, name, current))
  (room, promisable) = (memory.measure(), memory.measure_promisable())
  database.write(request, caller, (state, tx) => {
    room.check()
    var record = still_loading(state, name)
    error.check(
      Set.of(meant.sizes.keys()) == Set.of(record.lists.keys()),
      "sizes has to name exactly the import's lists.",
    )

    if record.lists.any((list, counts) => meant.sizes.get(list) != counts.loaded) {
      fail error.conflict("A size isn't what was loaded.", code: "wrong_size")
    }

    if memory.promised(state) + needed > promisable {
      fail error.with_client_message(
        memory.no_room(),
        "There's no room for this import's removals.",
      )
    }

    record.removal_bytes = needed
    record.stage = :comparing(lists: record.lists.keys(), after: "")
    record.next_step_at = tx.now
    state.imports.put(name, record)
    http.json_of(200, view(name, record))
  })
}

fn cancel(caller: Staff<Text>, request: Request, name: Str) -> Response {
  database.write(request, caller, (state, tx) => {
    tx.allow_when_full()
    record = Import { ..still_loading(state, name), stage: :cancelled, next_step_at: tx.now }
    state.imports.put(name, record)
    http.json_of(200, view(name, record))
  })
}

// Whether the loan's additions have to wait, since an import is partway through one of its lists.
pub fn holds_back(state: State, loan: Loan) -> Bool {
  claim result == is_held_back(state, loan)

  lists = placements.formula_of(state, loan).lists()
  lists.any(list => state.imports.count_by(it => it.applying, list) > 0)
}

data ListView { name: Text, loaded: Int, added: Int, removed: Int }
data ImportView is Json { name: Text, status: Text, lists: List<ListView> }

fn view(name: Str, record: Import) -> ImportView {
  ImportView {
    name,
    status: match record.stage {
      :loading => "loading"
      :comparing(_, _) | :changing => "applying"
      :done => "done"
      :cancelled => "cancelled"
    },
    lists: record.lists.map((list, counts) => {
      ListView { name: list, loaded: counts.loaded, added: counts.added, removed: counts.removed }
    }),
  }
}

fn show(_: Staff<Text>, request: Request, name: Str) -> ImportView {
  database.read(request, state => view(name, error.found(state.imports.get(name))))
}

fn show_all(_: Staff<Text>, request: Request, wanted: Wanted) -> Page<ImportView> {
  database.read(request, state => {
    rows = state.imports.all()
    paging.reply(rows.page(wanted.from, wanted.limit, (name, record) => view(name, record)))
  })
}
