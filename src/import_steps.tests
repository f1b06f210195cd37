// What applying an import does.
import json
import random
import settings
import server/saved_state
import server/scenarios { TestClient, move_clock, kill, start, stored_rows, wait }
import server/store
import ./scenes {
  acknowledge, add_list, apply_import, cancel_import, catch_up, change_list, define_audience,
  finish, grant, import_status, keepers, lend, lend_keepers, load, load_night, members_of, numbered,
  open_import, pick, staff, stand_in_of, status, summary, told, with_server, withdraw,
}

import ./formula { Formula }
import ./pace { Pace }
import ./state { Audience, Counts, Feed, Loan, Partner, PlacementKey, Status }
import ./slow_server { pause, with_slow_server }

with scenarios

// Each list's counts, as in "3 +2 -2, 1 +1 -1".
fn counts(name: Str) -> Text {
  shown = staff().get("/imports/{name}")
  List
    .filled_by(shown.int_at("lists.size"), i => {
      (loaded, added) = (shown.int_at("lists.{i}.loaded"), shown.int_at("lists.{i}.added"))
      "{loaded} +{added} -{shown.int_at("lists.{i}.removed")}"
    })
    .join(", ")
}

fn apply_night(buyers: Int = 3) {
  expect apply_import("night", [("buyers", buyers), ("returns", 1)]).status() == 200
  finish("night")
}

test "an import changes nothing until it's applied, and then replaces its lists" {
  with_server(() => {
    acme = lend_keepers()
    load_night()
    kill()
    start([])
    expect staff().get("/imports/night").text_at("status") == "loading"
    expect counts("night") == "3 +0 -0, 1 +0 -0"
    expect members_of("buyers") == "ann bo cy" and members_of("returns") == "cy"
    expect told(acme) == ""

    apply_night()
    expect members_of("buyers") == "bo di ed" and members_of("returns") == "ed"
    expect told(acme) == "2 remove ann in spring, 3 add di in spring"

    wait(5s)
    expect stored_rows("loaded").is_empty() and stored_rows("queued").is_empty()
    expect counts("night") == "3 +2 -2, 1 +1 -1"
  })
}

test "an import is only applied with the right sizes, and only once" {
  with_server(() => {
    acme = lend_keepers()
    load_night()
    for wrong in [2, 4] {
      refused = apply_import("night", [("buyers", wrong), ("returns", 1)])
      expect refused.status() == 409 and refused.text_at("error") == "wrong_size"
    }

    expect apply_import("night", [("buyers", 3), ("returns", 0)]).status() == 409
    expect apply_import("night", [("buyers", 4)]).status() == 400
    expect apply_import("night", [("buyers", 4), ("other", 1)]).status() == 400
    expect apply_import("night", [("buyers", 3), ("returns", 1), ("other", 0)]).status() == 400
    expect apply_import("nobody", [("buyers", 3)]).status() == 404
    expect staff().get("/imports/night").text_at("status") == "loading"

    _ = load("night", "buyers", ["fay"])
    apply_night(buyers: 4)
    expect members_of("buyers") == "bo di ed fay"
    expect told(acme) == "2 remove ann in spring, 3 add di in spring"

    expect load("night", "buyers", ["fay"]).status() == 409
    expect apply_import("night", [("buyers", 4), ("returns", 1)]).status() == 409
    expect cancel_import("night").status() == 409
  })
}

test "an edit after the import was opened wins, even one that changed nothing" {
  with_server(() => {
    acme = lend_keepers()
    load_night()
    _ = change_list("returns", add: ["bo"])
    _ = change_list("buyers", remove: ["di"])
    _ = change_list("buyers", add: ["ann"])
    expect told(acme) == "2 remove bo in spring"

    apply_night()
    expect members_of("buyers") == "ann bo ed" and members_of("returns") == "bo ed"
    expect counts("night") == "3 +1 -1, 1 +1 -1"
    permitted = acme.get("/feed/campaigns/spring")
    expect permitted.int_at("last_update") == 2 and permitted.int_at("items.size") == 1
    expect stand_in_of("ann", "acme") == permitted.text_at("items.0")
    wait(5s)
    expect stored_rows("edited").is_empty()
  })
}

test "an edit doesn't win if it was refused, or came before the import was opened" {
  with_server(() => {
    _ = lend_keepers()
    _ = open_import("earlier", ["buyers"])
    _ = change_list("buyers", add: ["ann"], remove: ["di"])
    _ = cancel_import("earlier")
    load_night()

    too_many = json.object().put("add", numbered(10_000)).put("remove", ["di"]).finish()
    expect staff().post("/lists/buyers/members", too_many).status() == 413
    expect staff().post("/lists/buyers/members", `{"add":["ann"],"remove":["ann"]}`).status() == 400
    apply_night()
    expect members_of("buyers") == "bo di ed"
  })
}

test "an edit wins over what's loaded after it" {
  with_server(() => {
    _ = lend_keepers()
    _ = open_import("night", ["buyers"])
    _ = change_list("buyers", add: ["ed"], remove: ["ann"])
    _ = load("night", "buyers", ["ann", "bo"])
    _ = apply_import("night", [("buyers", 2)])
    finish("night")
    expect members_of("buyers") == "bo ed" and counts("night") == "2 +0 -1"
  })
}

test "an import brings back no consent, and a withdrawal awaits its removal" {
  with_server(() => {
    acme = lend_keepers()
    load_night()
    _ = withdraw("di")
    apply_night()
    expect members_of("buyers") == "bo di ed"
    expect told(acme) == "2 remove ann in spring"

    withdrawal = withdraw("ann")
    expect status(withdrawal) == "pending" and withdrawal.int_at("partners.0.update") == 2
    acknowledge(acme, 2)
    expect status(withdrawal) == "complete"
  })
}

test "an import's additions wait for a full batch" {
  with_server(() => {
    acme = lend_keepers(min_batch: 2)
    load_night()
    apply_night()
    expect told(acme) == "2 remove ann in spring"
    loan = staff().get("/partners/acme/loans/spring")
    expect loan.int_at("sent") == 1 and loan.int_at("waiting") == 1
  })
}

test "what a cancelled import loaded is dropped, and a size of 0 empties a list" {
  with_server(() => {
    acme = lend_keepers()
    load_night()
    add_list("new")
    busy = open_import("other", ["returns"])
    expect busy.status() == 409 and busy.text_at("error") == "busy"
    expect open_import("other", each(["unknown"], [], ["new", "new"])).status() == 400
    expect load("night", "new", ["ann"]).status() == 400
    for path in ["/imports", "/imports/night"] { expect acme.get(path).status() == 403 }
    for path in ["", "/night/customers", "/night/apply", "/night/cancel"] {
      expect acme.post("/imports{path}", `{}`).status() == 403
    }

    expect staff().get("/imports/nobody").status() == 404
    expect cancel_import("night").text_at("status") == "cancelled"
    expect members_of("buyers") == "ann bo cy" and members_of("returns") == "cy"
    taken = open_import("night", ["buyers", "returns"])
    expect taken.status() == 409 and taken.text_at("error") == "taken"

    expect open_import("other", ["returns"]).status() == 201
    expect apply_import("other", [("returns", 0)]).status() == 200
    finish("other")
    expect members_of("returns") == ""
    expect told(acme) == "2 add cy in spring"
    wait(5s)
    expect stored_rows("loaded").is_empty() and stored_rows("queued").is_empty()
  })
}

test "a customer who moves between the lists stays in their union" {
  with_server(() => {
    acme = lend_keepers()
    _ = define_audience("everyone", `{"union":[{"list":"buyers"},{"list":"returns"}]}`)
    _ = lend("acme", "summer", "everyone")
    expect summary(catch_up(acme)) == "2 add 3"

    _ = open_import("night", ["buyers", "returns"])
    _ = load("night", "buyers", ["bo", "cy"])
    _ = load("night", "returns", ["ann", "cy"])
    _ = apply_import("night", [("buyers", 2), ("returns", 2)])
    finish("night")
    expect told(acme) == "3 remove ann in spring"
  })
}

// The slow server takes one step of each import and loan in this time.
fn take_step() {
  move_clock(pause)
  wait(3s)
}

test "while an import is applying, only the loans that name none of its lists get additions" {
  with_slow_server(() => {
    acme = lend_keepers()
    add_list("visitors")
    _ = define_audience("visitors", `{"list":"visitors"}`)
    _ = lend("acme", "survey", "visitors", purpose: "survey")
    grant("acme", ["fay"], "survey")

    // The loan only names this list as those whom it leaves out.
    _ = open_import("night", ["returns"])
    _ = load("night", "returns", ["fay"])
    _ = change_list("buyers", add: ["di"])
    expect summary(catch_up(acme)) == "2 add 1"

    expect apply_import("night", [("returns", 1)]).text_at("status") == "applying"
    expect open_import("other", ["returns"]).text_at("error") == "busy"
    expect load("night", "returns", ["ed"]).status() == 409
    expect apply_import("night", [("returns", 1)]).status() == 409
    expect cancel_import("night").status() == 409

    _ = change_list("buyers", add: ["ed"])
    _ = change_list("visitors", add: ["fay"])
    expect told(acme) == "3 add fay in survey"
    acknowledge(acme, 3)
    while import_status("night") == "applying" {
      expect told(acme) == ""
      take_step()
    }

    expect told(acme) == "4 add cy ed in spring"
  })
}

test "an edit wins at any point while an import is applying" {
  steps_before = each(0..7)
  with_slow_server(() => {
    _ = lend_keepers()
    load_night()
    _ = apply_import("night", [("buyers", 3), ("returns", 1)])
    for _ in 0..steps_before { take_step() }
    _ = change_list("buyers", add: ["ann", "fay"], remove: ["bo", "di"])
    while import_status("night") == "applying" { take_step() }
    expect members_of("buyers") == "ann ed fay" and members_of("returns") == "ed"
  })
}

test "a suspended partner is given an import's removals" {
  with_server(() => {
    acme = lend_keepers()
    _ = withdraw("bo")
    wait(2h)
    expect acme.get("/feed").json_at("is_suspended") == "true"
    load_night()
    apply_night()
    expect told(acme) == "2 remove bo in spring, 3 remove ann in spring"
  })
}

test "an import takes more customers than an edit could, for as many loans" {
  set_time_limit(120s)
  with_server(() => {
    acme = lend_keepers()
    for campaign in numbered(10) { _ = lend("acme", campaign, "keepers") }
    _ = catch_up(acme)
    _ = open_import("night", ["buyers"])
    expect load("night", "buyers", numbered(1_000) + ["bo"]).status() == 200
    _ = apply_import("night", [("buyers", 1_001)])
    finish("night")
    expect counts("night") == "1001 +1000 -2"
    expect catch_up(acme).map(update => (update.kind, update.stand_ins.size))
      == List.filled(11, ("remove", 1))
  })
}

// The simulated shortage is too deep for a step to save anything, so the rest take the steps on a
// plain State.
const people: List<Text> = ["ann", "bo", "cy", "di", "ed", "fay", "gus"]
const sources: List<Text> = ["buyers", "returns", "visitors"]
const epoch = Moment.epoch()

fn audiences() -> List<(Text, Formula)> {
  [
    ("keepers", json.try_decode<Formula>(keepers) else panic("it's a formula")),
    ("known", :union([:list("buyers"), :list("visitors")])),
    ("returns", :list("returns")),
  ]
}

// Acme has a loan of each audience, and has been sent some of it. An import of the first two lists
// has just been applied. Returns the lists as they should end up too.
fn draw_import(edit rng: random.Rng) -> (State, Members) {
  var state = State {}, wanted: Members = store.Table()
  partner = Partner { min_batch: 1, acknowledge_within: 1h, key_hash: "", secret: [0; 32] }
  state.partners.put("acme", partner)
  state.feeds.put("acme", Feed {})
  imported = copy sources[..2]
  record = Import {
    lists: Map.of(imported, list => (copy list, Counts {})),
    stage: :comparing(lists: copy imported, after: ""),
    secret: [u8(rng.below(256)); 32],
  }

  has_newcomers = rng.below(3) > 0
  for person in people {
    if rng.below(6) > 0 { state.consents.put((person, "acme", "ads"), epoch) }
    for list in sources {
      is_member = rng.below(3) > 0
      is_loaded = imported.has(list) and (is_member or has_newcomers) and rng.below(2) == 0
      is_edited = imported.has(list) and rng.below(8) == 0
      if is_member { state.members.put((list, person), epoch) }
      if is_loaded { state.loaded.put(("night", list, person), ()) }
      if is_loaded and not is_member { enqueue(edit state.queued, "night", record.secret, person) }
      if is_edited { state.edited.put(("night", list, person), ()) }
      is_kept = is_edited or not imported.has(list)
      if (is_kept and is_member) or (not is_kept and is_loaded) {
        wanted.put((list, person), epoch)
      }
    }
  }

  for (name, formula) in audiences() {
    state.audiences.put(name, Audience { formula })
    loan = Loan {
      audience: name,
      purpose: "ads",
      ends_at: epoch,
      stage: :active,
      next_step_at: none,
    }

    state.loans.put(("acme", name), loan)
    placements.reconcile(edit state, ("acme", name), people, epoch)
    placements.send(edit state, ("acme", name), rng.below(2 * people.size), epoch)
  }

  state.imports.put("night", record)
  (state, wanted)
}

fn is_applying(state: State) -> Bool { state.imports.get("night")?.is_applying() == true }

// Returns false if the import is done, or has to wait.
fn try_step(edit state: State, room: Room) -> Bool {
  if not is_applying(state) { return false }
  var tx = saved_state.fake_tx("", epoch)
  with settings.Given = settings.give(Pace { rows_per_step: 2 }) {
    step(edit state, edit tx, "night", room) catch _ { return false }
  }

  true
}

fn placed(state: State, statuses: [Status]) -> Set<PlacementKey> {
  rows = state.placements.all().to_list()
  Set.of(rows.filter(row => statuses.has(row.1.status)).map(row => copy row.0))
}

fn eligible(state: State, members: Members) -> Set<PlacementKey> {
  Set.of(audiences().flat_map(((name, formula)) => {
    people
      .filter(it => state.consents.has((it, "acme", "ads")) and formula.includes(members, it))
      .map(it => (copy it, "acme", copy name))
  }))
}

test "whenever memory runs short, an import makes every removal, and only the rest waits" (
  seed: u64,
) {
  var rng = random.new(seed)
  (drawn, wanted) = draw_import(edit rng)
  var state = drawn
  in_the_end = eligible(state, wanted)
  stay_on_loan = placed(state, [:sent]).intersection(in_the_end)
  for _ in 0..rng.below(16) { _ = try_step(edit state, pick(edit rng, Room.all)) }

  (were_placed, members) = (placed(state, [:waiting, :sent]), copy state.members)
  while try_step(edit state, :short) {}
  expect placed(state, [:sent]) == stay_on_loan
  expect were_placed.has_all(placed(state, [:waiting, :sent]))

  adds_nothing = were_placed.has_all(in_the_end) and wanted.all().keys().all(it => members.has(it))
  if adds_nothing { expect not is_applying(state) }

  while try_step(edit state, :enough) {}
  expect not is_applying(state) and state.members.all().keys() == wanted.all().keys()
  expect placed(state, [:waiting, :sent]) == in_the_end and placed(state, [:sent]) == stay_on_loan
}
