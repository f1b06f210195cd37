// Tests of the whole server: races, faults, and who may use each route.
import json
import tasks
import server/access_test { Customer }
import server/request_search
import server/scenarios { Reply, TestClient, set_disk_fault, wait }
import ./scenes {
  acknowledge, add_list, add_partner, import_status, lend_keepers, load_night, members_of,
  cancel_import, apply_import, finish, catch_up, change_list, collect, define_audience, grant, lend,
  lend_buyers, load, now, open_import, staff, summary, with_server, withdraw, withdraw_as_of,
  collect_after, updates_in, status,
}

with scenarios

test "a withdrawal that races two collections is never complete while the partner has the customer" {
  with_server(() => {
    acme = lend_buyers("acme", ["ann"])
    (withdrawal, first, second) = simulate(only: [], () => {
      tasks.all(() => withdraw("ann"), () => collect(acme), () => collect(acme))
    })

    was_sent = not first.is_empty() or not second.is_empty()
    expect withdrawal.text_at("status") == if was_sent { "pending" } else { "complete" }
    expect summary(catch_up(acme)) == if was_sent { "1 add 1, 2 remove 1" } else { "" }
  })
}

test "withdrawals and acknowledgements at the same time lose no update" {
  with_server(() => {
    customers: List<Text> = ["ann", "bo", "cy"]
    acme = lend_buyers("acme", customers)
    added = collect(acme)[0].stand_ins.sorted()
    _ = simulate(only: [], () => tasks.map_index(5, i => {
      if i < 3 { _ = withdraw(customers[i]) } else { acknowledge(acme, 1) }
    }))

    removals = collect(acme)
    expect summary(removals) == "2 remove 1, 3 remove 1, 4 remove 1"
    expect removals.flat_map(update => update.stand_ins).sorted() == added
  })
}

test "collections ahead that race a withdrawal and an acknowledgement agree on each update" {
  set_time_limit(120s)
  with_server(() => {
    acme = lend_buyers("acme", ["ann"])
    _ = collect(acme)
    grant("acme", ["bo"])
    _ = change_list("buyers", add: ["bo"])
    (withdrawal, next, skipping, acknowledgement) = simulate(only: [], () => {
      tasks.all(
        () => withdraw("ann"),
        () => updates_in(collect_after(acme, 1)),
        () => updates_in(collect_after(acme, 2)),
        () => acme.post("/feed/acknowledge", `{"through":3}`),
      )
    })

    // Only the first of those collections can have shown update 2, but either may have shown 3.
    shown = next + skipping.filter(update => not next.has(update))
    if acknowledgement.status() == 204 {
      expect shown.map(update => update.number) == [2, 3] and status(withdrawal) == "complete"
    } else {
      expect acknowledgement.status() == 409 and status(withdrawal) == "pending"
    }

    all = if acknowledgement.status() == 204 { shown } else { copy collect(acme)[1..] }
    expect summary(all) is "2 remove 1, 3 add 1" | "2 add 1, 3 remove 1"
    for update in next + skipping { expect update == all[update.number - 2] }
  })
}

fn try_to_withdraw() -> Reply {
  staff().with_header("idempotency-key", "once").post("/withdrawals", `{"customer":"ann"}`)
}

test "whatever fails, what a partner was shown stays, and a withdrawal keeps its removal" {
  with_server(() => {
    acme = lend_buyers("acme", ["ann", "bo"])
    (shown, withdrawal) = simulate(() => (acme.post("/feed/collect", ""), try_to_withdraw()))

    if withdrawal.end is :status(201) {
      expect staff().get("/withdrawals").int_at("items.size") == 1
    }

    path = "/withdrawals/{try_to_withdraw().text_at("id")}"
    expect staff().get("/withdrawals").int_at("items.size") == 1

    again = acme.post("/feed/collect", "")
    if shown.end is :status(200) {
      expect again.json_at("updates.0") == shown.json_at("updates.0")
    }

    is_pending = staff().get(path).text_at("status") == "pending"
    expect summary(catch_up(acme)) == if is_pending { "1 add 2, 2 remove 1" } else { "1 add 1" }
    expect staff().get(path).text_at("status") == "complete"
  })
}

test "a withdrawal that can't be saved is refused, and works when it's sent again" {
  with_server(() => {
    acme = lend_buyers("acme", ["ann"])
    _ = catch_up(acme)
    set_disk_fault(:full)
    expect try_to_withdraw().status() == 507
    expect staff().get("/customers/ann").json_at("holders.0.removed_by") == "null"

    set_disk_fault(:ok)
    wait(1m)
    expect try_to_withdraw().text_at("status") == "pending"
    expect summary(catch_up(acme)) == "2 remove 1"
  })
}

fn try_to_apply() -> Reply { apply_import("night", [("buyers", 3), ("returns", 1)]) }

test "whatever fails, an import that was applied finishes by itself, and only once" {
  set_time_limit(120s)
  with_server(() => {
    acme = lend_keepers()
    load_night()
    applied = simulate(() => {
      reply = try_to_apply()
      wait(1s)
      reply
    })

    if import_status("night") == "loading" {
      expect applied.end is not :status(200)
      expect members_of("buyers") == "ann bo cy"
      expect try_to_apply().status() == 200
    }

    wait(2m)  // A step that couldn't be saved is tried again within a minute.
    expect import_status("night") == "done"
    expect members_of("buyers") == "bo di ed" and members_of("returns") == "ed"
    expect staff().get("/imports/night").int_at("lists.0.added") == 2
    expect summary(catch_up(acme)) == "2 remove 1, 3 add 1"
  })
}

test "an edit wins over an import that it races, and a partner gets no mixture" {
  set_time_limit(120s)
  with_server(() => {
    acme = lend_keepers()
    load_night()
    (_, _, _, early) = simulate(
      only: [],
      () => tasks.all(
        try_to_apply,
        () => change_list("buyers", add: ["cy"]),
        () => change_list("returns", add: ["cy"], remove: ["bo"]),
        () => catch_up(acme),
      ),
    )

    finish("night")
    expect members_of("buyers") == "bo cy di ed" and members_of("returns") == "cy ed"
    expect summary(early + catch_up(acme)) == "2 remove 1, 3 add 1"
  })
}

test "of an apply, a load and a cancel at the same time, the first decides" {
  set_time_limit(120s)
  with_server(() => {
    _ = lend_keepers()
    load_night()
    (applied, loaded, cancelled) = simulate(only: [], () => {
      tasks.all(try_to_apply, () => load("night", "buyers", ["fay"]), () => cancel_import("night"))
    })

    wait(1s)
    outcome = (cancelled.status(), import_status("night"), members_of("buyers"))
    if applied.status() == 200 {
      expect loaded.status() == 409 and outcome == (409, "done", "bo di ed")
    } else {
      expect applied.status() == 409 and outcome == (200, "cancelled", "ann bo cy")
    }
  })
}

// The parties that the server keeps apart are its partners.
fn set_up_partner(name: Str) -> Customer {
  (partner, people) = (add_partner(name), ["{name}-1", "{name}-2", "{name}-3"])
  add_list(name)
  _ = change_list(name, add: copy people)
  list = json.object().put("list", name).finish()
  _ = define_audience(name, list)
  for operator in ["union", "intersection", "difference"] {
    _ = define_audience("{name}-{operator}", "\{\"{operator}\":[{list},{list}]}")
  }

  grant(name, copy people)
  _ = lend(name, "{name}-spring", name)
  _ = catch_up(partner)
  _ = withdraw(people[0])
  _ = withdraw_as_of(now(), people[0])
  _ = partner.get("/feed/campaigns/{name}-spring")
  add_list("{name}-returns")
  _ = open_import("{name}-first", [name])
  _ = load("{name}-first", name, copy people)
  _ = apply_import("{name}-first", [(name, 3)])
  finish("{name}-first")
  _ = open_import(name, [name, "{name}-returns"])
  _ = load(name, name, copy people)
  Customer {
    people: [partner],
    staff: [staff()],
    staff_only: [
      "/lists/*", "/audiences/*", "/partners/*", "/consents/*", "/withdrawals/*", "/customers/*",
      "/imports/*",
    ],
  }
}

test "each route keeps partners apart, and out of the staff's routes" {
  set_time_limit(5m)
  access_test.run(with_server, set_up_partner)
}

test "no sequence of requests breaks a rule" (seed: request_search.Seed) {
  set_time_limit(5m)
  request_search.run(with_server, seed, name => {
    partner = set_up_partner(name)
    Customer { people: partner.staff + partner.people }
  })
}
