// What applying an import does. The numbered cases are those of the ticket that brought imports.
import json
import server/scenarios { TestClient, move_clock, kill, start, stored_rows, wait }
import ./scenes {
  acknowledge, add_list, apply_import, cancel_import, catch_up, grant, import_status, change_list,
  numbered, collect, define_audience, finish, lend, lend_keepers, load, load_night, members_of,
  open_import, staff, stand_in_of, status, summary, told, with_server, withdraw,
}

import ./slow_server { pause, with_slow_server }

with scenarios

// Each list's counts, as in "3 +2 -2, 1 +1 -1".
fn counts(name: Str) -> Text {
  shown = staff().get("/imports/{name}")
  List
    .filled_by(shown.int_at("lists.size"), i => {
      (loaded, added) = (shown.int_at("lists.{i}.loaded"), shown.int_at("lists.{i}.added"))
      "{loaded} +{added} -{shown.int_at("lists.{i}.removed")}"
    })
    .join(", ")
}

fn apply_night(buyers: Int = 3) {
  expect apply_import("night", [("buyers", buyers), ("returns", 1)]).status() == 200
  finish("night")
}

test "case 1: an import changes nothing until it's applied, and then replaces its lists" {
  with_server(() => {
    acme = lend_keepers()
    load_night()
    kill()
    start([])
    expect staff().get("/imports/night").text_at("status") == "loading"
    expect counts("night") == "3 +0 -0, 1 +0 -0"
    expect members_of("buyers") == "ann bo cy" and members_of("returns") == "cy"
    expect told(acme) == ""

    apply_night()
    expect members_of("buyers") == "bo di ed" and members_of("returns") == "ed"
    expect told(acme) == "2 remove ann in spring, 3 add di in spring"

    wait(5s)
    expect stored_rows("loaded").is_empty() and stored_rows("queued").is_empty()
    expect counts("night") == "3 +2 -2, 1 +1 -1"
  })
}

test "case 2: an import is only applied with the right sizes, and only once" {
  with_server(() => {
    acme = lend_keepers()
    load_night()
    for wrong in [2, 4] {
      refused = apply_import("night", [("buyers", wrong), ("returns", 1)])
      expect refused.status() == 409 and refused.text_at("error") == "wrong_size"
    }

    expect apply_import("night", [("buyers", 3), ("returns", 0)]).status() == 409
    expect apply_import("night", [("buyers", 4)]).status() == 400
    expect apply_import("night", [("buyers", 4), ("other", 1)]).status() == 400
    expect apply_import("night", [("buyers", 3), ("returns", 1), ("other", 0)]).status() == 400
    expect apply_import("nobody", [("buyers", 3)]).status() == 404
    expect staff().get("/imports/night").text_at("status") == "loading"

    _ = load("night", "buyers", ["fay"])
    apply_night(buyers: 4)
    expect members_of("buyers") == "bo di ed fay"
    expect told(acme) == "2 remove ann in spring, 3 add di in spring"

    expect load("night", "buyers", ["fay"]).status() == 409
    expect apply_import("night", [("buyers", 4), ("returns", 1)]).status() == 409
    expect cancel_import("night").status() == 409
  })
}

test "case 3: an edit after the import was opened wins, even one that changed nothing" {
  with_server(() => {
    acme = lend_keepers()
    load_night()
    _ = change_list("returns", add: ["bo"])
    _ = change_list("buyers", remove: ["di"])
    _ = change_list("buyers", add: ["ann"])
    expect told(acme) == "2 remove bo in spring"

    apply_night()
    expect members_of("buyers") == "ann bo ed" and members_of("returns") == "bo ed"
    expect counts("night") == "3 +1 -1, 1 +1 -1"
    permitted = acme.get("/feed/campaigns/spring")
    expect permitted.int_at("last_update") == 2 and permitted.int_at("items.size") == 1
    expect stand_in_of("ann", "acme") == permitted.text_at("items.0")
    wait(5s)
    expect stored_rows("edited").is_empty()
  })
}

test "an edit doesn't win if it was refused, or came before the import was opened" {
  with_server(() => {
    _ = lend_keepers()
    _ = open_import("earlier", ["buyers"])
    _ = change_list("buyers", add: ["ann"], remove: ["di"])
    _ = cancel_import("earlier")
    load_night()

    too_many = json.object().put("add", numbered(10_000)).put("remove", ["di"]).finish()
    expect staff().post("/lists/buyers/members", too_many).status() == 413
    expect staff().post("/lists/buyers/members", `{"add":["ann"],"remove":["ann"]}`).status() == 400
    apply_night()
    expect members_of("buyers") == "bo di ed"
  })
}

test "an edit wins over what's loaded after it" {
  with_server(() => {
    _ = lend_keepers()
    _ = open_import("night", ["buyers"])
    _ = change_list("buyers", add: ["ed"], remove: ["ann"])
    _ = load("night", "buyers", ["ann", "bo"])
    _ = apply_import("night", [("buyers", 2)])
    finish("night")
    expect members_of("buyers") == "bo ed" and counts("night") == "2 +0 -1"
  })
}

test "case 4: an import brings back no consent, and a withdrawal awaits its removal" {
  with_server(() => {
    acme = lend_keepers()
    load_night()
    _ = withdraw("di")
    apply_night()
    expect members_of("buyers") == "bo di ed"
    expect told(acme) == "2 remove ann in spring"

    withdrawal = withdraw("ann")
    expect status(withdrawal) == "pending" and withdrawal.int_at("partners.0.update") == 2
    acknowledge(acme, 2)
    expect status(withdrawal) == "complete"
  })
}

test "case 5: an import's additions wait for a full batch" {
  with_server(() => {
    acme = lend_keepers(min_batch: 2)
    load_night()
    apply_night()
    expect told(acme) == "2 remove ann in spring"
    loan = staff().get("/partners/acme/loans/spring")
    expect loan.int_at("sent") == 1 and loan.int_at("waiting") == 1
  })
}

test "case 6: what a cancelled import loaded is dropped, and a size of 0 empties a list" {
  with_server(() => {
    acme = lend_keepers()
    load_night()
    add_list("new")
    busy = open_import("other", ["returns"])
    expect busy.status() == 409 and busy.text_at("error") == "busy"
    expect open_import("other", each(["unknown"], [], ["new", "new"])).status() == 400
    expect load("night", "new", ["ann"]).status() == 400
    for path in ["/imports", "/imports/night"] { expect acme.get(path).status() == 403 }
    for path in ["", "/night/customers", "/night/apply", "/night/cancel"] {
      expect acme.post("/imports{path}", `{}`).status() == 403
    }

    expect staff().get("/imports/nobody").status() == 404
    expect cancel_import("night").text_at("status") == "cancelled"
    expect members_of("buyers") == "ann bo cy" and members_of("returns") == "cy"
    taken = open_import("night", ["buyers", "returns"])
    expect taken.status() == 409 and taken.text_at("error") == "taken"

    expect open_import("other", ["returns"]).status() == 201
    expect apply_import("other", [("returns", 0)]).status() == 200
    finish("other")
    expect members_of("returns") == ""
    expect told(acme) == "2 add cy in spring"
    wait(5s)
    expect stored_rows("loaded").is_empty() and stored_rows("queued").is_empty()
  })
}

test "case 7: a customer who moves between the lists stays in their union" {
  with_server(() => {
    acme = lend_keepers()
    _ = define_audience("everyone", `{"union":[{"list":"buyers"},{"list":"returns"}]}`)
    _ = lend("acme", "summer", "everyone")
    expect summary(catch_up(acme)) == "2 add 3"

    _ = open_import("night", ["buyers", "returns"])
    _ = load("night", "buyers", ["bo", "cy"])
    _ = load("night", "returns", ["ann", "cy"])
    _ = apply_import("night", [("buyers", 2), ("returns", 2)])
    finish("night")
    expect told(acme) == "3 remove ann in spring"
  })
}

// The slow server takes one step of each import and loan in this time.
fn take_step() {
  move_clock(pause)
  wait(3s)
}

test "while an import is applying, only the loans that name none of its lists get additions" {
  with_slow_server(() => {
    acme = lend_keepers()
    add_list("visitors")
    _ = define_audience("visitors", `{"list":"visitors"}`)
    _ = lend("acme", "survey", "visitors", purpose: "survey")
    grant("acme", ["fay"], "survey")

    // The loan only names this list as those whom it leaves out.
    _ = open_import("night", ["returns"])
    _ = load("night", "returns", ["fay"])
    _ = change_list("buyers", add: ["di"])
    expect summary(catch_up(acme)) == "2 add 1"

    expect apply_import("night", [("returns", 1)]).text_at("status") == "applying"
    expect open_import("other", ["returns"]).text_at("error") == "busy"
    expect load("night", "returns", ["ed"]).status() == 409
    expect apply_import("night", [("returns", 1)]).status() == 409
    expect cancel_import("night").status() == 409

    _ = change_list("buyers", add: ["ed"])
    _ = change_list("visitors", add: ["fay"])
    expect told(acme) == "3 add fay in survey"
    acknowledge(acme, 3)
    while import_status("night") == "applying" {
      expect told(acme) == ""
      take_step()
    }

    expect told(acme) == "4 add cy ed in spring"
  })
}

test "an edit wins at any point while an import is applying" {
  steps_before = each(0..7)
  with_slow_server(() => {
    _ = lend_keepers()
    load_night()
    _ = apply_import("night", [("buyers", 3), ("returns", 1)])
    for _ in 0..steps_before { take_step() }
    _ = change_list("buyers", add: ["ann", "fay"], remove: ["bo", "di"])
    while import_status("night") == "applying" { take_step() }
    expect members_of("buyers") == "ann ed fay" and members_of("returns") == "ed"
  })
}

test "a suspended partner is given an import's removals" {
  with_server(() => {
    acme = lend_keepers()
    _ = withdraw("bo")
    wait(2h)
    expect acme.get("/feed").json_at("is_suspended") == "true"
    load_night()
    apply_night()
    expect told(acme) == "2 remove bo in spring, 3 remove ann in spring"
  })
}

test "an import takes more customers than an edit could, for as many loans" {
  set_time_limit(120s)
  with_server(() => {
    acme = lend_keepers()
    for campaign in numbered(10) { _ = lend("acme", campaign, "keepers") }
    _ = catch_up(acme)
    _ = open_import("night", ["buyers"])
    expect load("night", "buyers", numbered(1_000) + ["bo"]).status() == 200
    _ = apply_import("night", [("buyers", 1_001)])
    finish("night")
    expect counts("night") == "1001 +1000 -2"
    expect catch_up(acme).map(update => (update.kind, update.stand_ins.size))
      == List.filled(11, ("remove", 1))
  })
}
