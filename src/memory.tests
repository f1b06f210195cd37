import json
import runtime { simulate_memory_shortage }
import server/scenarios { stored_rows, wait }
import ./scenes {
  acknowledge, add_list, add_partner, apply_import, cancel_import, catch_up, change_list,
  collect_after, define_audience, define_keepers, end_loan, grant, import_status, lend, lend_buyers,
  lend_keepers, lend_uncollected, load, load_night, members_of, numbered, open_import,
  set_up_buyers, staff, status, summary, told, updates_in, with_server, withdraw,
}
import ./slow_server { pause, with_slow_server }

with scenarios

test "a partner gets its removals when there's no memory for its additions" {
  with_server(() => {
    acme = lend_buyers("acme", ["ann"])
    _ = catch_up(acme)
    grant("acme", ["bo"])
    _ = change_list("buyers", add: ["bo"])

    simulate_memory_shortage(true)
    path = "/withdrawals/{withdraw("ann").text_at("id")}"
    expect summary(catch_up(acme)) == "2 remove 1"
    expect staff().get(path).text_at("status") == "complete"

    simulate_memory_shortage(false)
    expect summary(catch_up(acme)) == "3 add 1"
  })
}

// The simulated shortage is so deep that the store saves nothing new but for staff.
test "a partner gets its removals when there's no memory to end its loan, and staff can end it" {
  with_server(() => {
    acme = lend_buyers("acme", ["ann", "bo"], lasts: 5m)
    _ = catch_up(acme)

    simulate_memory_shortage(true)
    _ = withdraw("ann")
    wait(6m)
    expect summary(catch_up(acme)) == "2 remove 1"

    _ = end_loan("acme", "spring")
    expect summary(catch_up(acme)) == "3 end 0"
    wait(1m)
    expect stored_rows("placements").is_empty()
  })
}

test "while memory is short, an import can only be cancelled, and then gives its memory back" {
  with_server(() => {
    _ = lend_keepers()
    add_list("other")
    load_night()

    simulate_memory_shortage(true)
    expect open_import("other", ["other"]).status() == 507
    expect load("night", "buyers", ["fay"]).status() == 507
    expect apply_import("night", [("buyers", 3), ("returns", 1)]).status() == 507
    _ = change_list("buyers", remove: ["ann"])
    _ = change_list("other", remove: ["nobody"])
    expect staff().post("/lists/buyers/members", `{"remove":["nobody"]}`).status() == 507
    expect cancel_import("night").text_at("status") == "cancelled"
    wait(1m)
    for name in ["loaded", "edited", "queued"] { expect stored_rows(name).is_empty() }
  })
}

test "an import that's applying waits for memory, while removals go on and win over it" {
  with_slow_server(() => {
    acme = lend_keepers()
    load_night()
    _ = apply_import("night", [("buyers", 3), ("returns", 1)])

    simulate_memory_shortage(true)
    wait(10 * pause)
    expect import_status("night") == "applying"
    _ = withdraw("ann")
    _ = change_list("buyers", remove: ["bo", "di"])
    expect staff().post("/lists/buyers/members", `{"add":["cy"]}`).status() == 507
    expect summary(catch_up(acme)) == "2 remove 1, 3 remove 1"

    simulate_memory_shortage(false)
    wait(10 * pause)
    expect import_status("night") == "done" and members_of("buyers") == "ed"
  })
}

test "while memory is short, an edit only puts a customer into a loan if it takes them out of one" {
  with_server(() => {
    acme = add_partner("acme")
    set_up_buyers(["ann", "bo", "cy", "ed"])
    add_list("returns")
    _ = change_list("returns", add: ["cy", "ed"])
    grant("acme", ["ann", "bo", "cy", "di"])
    define_keepers()
    _ = define_audience("returns", `{"list":"returns"}`)
    _ = lend("acme", "spring", "keepers")
    _ = lend("acme", "back", "returns")
    expect summary(catch_up(acme)) == "1 add 1, 2 add 2"

    simulate_memory_shortage(true)
    refused = staff().post("/lists/buyers/members", `{"add":["di"],"remove":["bo"]}`)
    expect refused.status() == 507 and refused.text_at("error") == "memory"
    expect refused.text_at("message").contains("Removals can be sent on their own")
    expect members_of("buyers") == "ann bo cy ed" and acme.get("/feed").int_at("last_update") == 2

    _ = change_list("buyers", remove: ["bo"])
    expect told(acme) == "3 remove bo in spring"
    _ = change_list("returns", add: ["ann", "zed"])
    _ = change_list("returns", remove: ["cy"])
    _ = change_list("returns", remove: ["ed"])
    expect told(acme) == "3 remove bo in spring, 4 remove ann in spring, 5 remove cy in back"
  })
}

test "while memory is short, a customer can't be taken off returns just to be lent" {
  with_server(() => {
    _ = lend_keepers()
    simulate_memory_shortage(true)
    expect staff().post("/lists/returns/members", `{"remove":["cy"]}`).status() == 507
    expect members_of("returns") == "cy"
  })
}

test "while memory is short, someone who only waits can leave a list or withdraw, but not join one" {
  with_server(() => {
    acme = lend_uncollected()
    simulate_memory_shortage(true)
    expect staff().post("/lists/returns/members", `{"add":["ann"]}`).status() == 507
    expect members_of("returns") == ""

    _ = change_list("buyers", remove: ["bo"])
    expect staff().get("/partners/acme/loans/spring").int_at("waiting") == 1
    expect withdraw("ann").text_at("status") == "complete"
    expect staff().get("/partners/acme/loans/spring").int_at("waiting") == 0
    expect acme.get("/feed").int_at("last_update") == 0
  })
}

test "while memory is short, a reply has 500 updates, and more can be acknowledged at once" {
  set_time_limit(120s)
  with_server(() => {
    customers = List.filled_by(600, i => "c{i}")
    acme = lend_uncollected(copy customers)
    expect summary(catch_up(acme)) == "1 add 600"
    withdrawals = customers.map(customer => withdraw(customer))

    simulate_memory_shortage(true)
    first = acme.post("/feed/collect", `{}`)
    expect updates_in(first).map(it => it.number) == List.filled_by(500, i => 2 + i)
    expect first.int_at("last_update") == 601
    expect acme.post("/feed/acknowledge", `{"through":502}`).status() == 409
    expect updates_in(collect_after(acme, 501)).map(it => it.number)
      == List.filled_by(100, i => 502 + i)

    acknowledge(acme, 601)
    for withdrawal in withdrawals { expect status(withdrawal) == "complete" }
  })
}

test "while memory is short, 507 comes before a conflict, and after a repeat or a bad edit" {
  with_server(() => {
    expect summary(catch_up(lend_uncollected())) == "1 add 2"
    with_key = staff().with_header("idempotency-key", "once")
    first = with_key.post("/lists", `{"name":"vips"}`)
    expect first.status() == 201 and open_import("night", ["vips"]).status() == 201

    simulate_memory_shortage(true)
    repeated = with_key.post("/lists", `{"name":"vips"}`)
    expect repeated.status() == 201 and repeated.body == first.body
    expect staff().post("/lists", `{"name":"vips"}`).status() == 507
    expect apply_import("night", [("vips", 1)]).status() == 507

    expect staff().post("/lists/nobody/members", `{"add":["di"]}`).status() == 404
    expect staff().post("/lists/buyers/members", `{"add":["di"],"remove":["di"]}`).status() == 400
    too_many = json.object().put("add", numbered(10_000)).put("remove", ["bo"]).finish()
    expect staff().post("/lists/buyers/members", too_many).status() == 413
  })
}
