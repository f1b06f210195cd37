import server/scenarios { move_clock, wait }
import ./scenes {
  acknowledge, add_partner, catch_up, change_list, collect, grant, lend, lend_buyers, numbered,
  staff, summary, with_server, withdraw,
}

with scenarios

test "additions wait for a full batch, and a removal of one doesn't wait" {
  with_server(() => {
    acme = lend_buyers("acme", ["ann", "bo"], min_batch: 3)
    expect summary(collect(acme)) == ""

    grant("acme", ["cy", "di"])
    _ = change_list("buyers", add: ["cy"])
    expect summary(catch_up(acme)) == "1 add 3"

    _ = change_list("buyers", add: ["di"], remove: ["ann"])
    _ = withdraw("bo")
    expect summary(catch_up(acme)) == "2 remove 1, 3 remove 1"
    loan = staff().get("/partners/acme/loans/spring")
    expect loan.int_at("waiting") == 1 and loan.int_at("sent") == 1
  })
}

test "a customer who withdraws before the partner collects is never sent" {
  with_server(() => {
    acme = lend_buyers("acme", ["ann", "bo", "cy"], min_batch: 2)
    _ = withdraw("ann")
    expect summary(collect(acme)) == "1 add 2"
  })
}

test "updates are repeated until they're acknowledged, and never afterward" {
  with_server(() => {
    acme = lend_buyers("acme", ["ann", "bo"]).with_header("idempotency-key", "same")
    first = collect(acme)
    expect collect(acme) == first
    _ = withdraw("ann")
    expect collect(acme)[0] == first[0]
    expect acme.post("/feed/acknowledge", `{"through":1}`).status() == 204
    expect summary(collect(acme)) == "2 remove 1"
  })
}

test "only what was collected can be acknowledged, and a late acknowledgement undoes nothing" {
  with_server(() => {
    acme = lend_buyers("acme", ["ann"])
    _ = collect(acme)
    _ = withdraw("ann")
    expect acme.post("/feed/acknowledge", `{"through":2}`).status() == 409
    expect acme.post("/feed/acknowledge", `{"through":-1}`).status() == 400
    _ = catch_up(acme)
    acknowledge(acme, 1)
    feed = acme.get("/feed")
    expect feed.int_at("last_update") == 2 and feed.int_at("acknowledged") == 2
  })
}

test "partners get different stand-ins, in sorted order, and no real identifier" {
  with_server(() => {
    customers = numbered(20)
    (acme, bolt) = (lend_buyers("acme", customers), add_partner("bolt"))
    grant("bolt", customers)
    for partner in ["acme", "bolt"] { _ = lend(partner, "summer") }
    (for_acme, for_bolt) = (catch_up(acme), catch_up(bolt))
    expect for_acme[0].stand_ins == for_acme[1].stand_ins
    expect Set.of(for_acme[0].stand_ins + for_bolt[0].stand_ins).size == 40

    _ = change_list("buyers", remove: customers)
    expect not bolt.post("/feed/collect", "").contains("customer")
    expect collect(bolt)[0].stand_ins == for_bolt[0].stand_ins.sorted()
  })
}

test "a full reply leaves enough customers for the next batch" {
  expect batch_size(10_050, minimum: 100, room: 10_000) == 9_950
  expect batch_size(150, minimum: 100, room: 120) == 0
}

test "a partner who falls behind gets removals but no additions, until it catches up" {
  with_server(() => {
    acme = lend_buyers("acme", ["ann", "bo"])
    grant("acme", ["cy", "di"])
    _ = catch_up(acme)
    _ = withdraw("ann")

    move_clock(59m)
    _ = change_list("buyers", add: ["cy"])
    expect summary(collect(acme)) == "2 remove 1, 3 add 1"

    move_clock(1m)
    _ = change_list("buyers", add: ["di"], remove: ["bo"])
    expect staff().get("/partners/acme").json_at("is_suspended") == "true"
    expect summary(collect(acme)) == "2 remove 1, 3 add 1, 4 remove 1"

    acknowledge(acme, 2)
    expect acme.get("/feed").json_at("is_suspended") == "false"
    expect summary(collect(acme)) == "3 add 1, 4 remove 1, 5 add 1"
  })
}

test "a partner who owes nothing is never behind, however long it stays away" {
  with_server(() => {
    acme = lend_buyers("acme", ["ann"])
    move_clock(100h)
    expect acme.get("/feed").json_at("acknowledge_by") == "null"
    expect summary(collect(acme)) == "1 add 1"
  })
}

test "a partner can read its own permitted list in pages, and nobody else's" {
  with_server(() => {
    (acme, bolt) = (lend_buyers("acme", numbered(3)), add_partner("bolt"))
    expect acme.get("/feed/campaigns/spring").json_at("items") == "[]"
    stand_ins = copy catch_up(acme)[0].stand_ins

    first = acme.get("/feed/campaigns/spring?limit=2")
    expect first.json_at("items") == json.encode(stand_ins[..2])
    expect first.text_at("next") == stand_ins[1]
    second = acme.get("/feed/campaigns/spring?limit=2&from={stand_ins[1]}")
    expect second.json_at("items") == json.encode(stand_ins[2..])
      and second.json_at("next") == "null"
    expect bolt.get("/feed/campaigns/spring").status() == 404

    _ = staff().post("/partners/acme/loans/spring/end", "")
    expect acme.get("/feed/campaigns/spring").body == `{"last_update":2,"items":[],"next":null}`
  })
}

test "a backlog comes a reply at a time, and additions wait behind its removals" {
  set_time_limit(120s)
  with_server(() => {
    customers = numbered(10_000)
    acme = lend_buyers("acme", customers, min_batch: 2)
    wait(1s)
    grant("acme", ["ann", "bo"])
    _ = change_list("buyers", add: ["ann"])
    expect summary(catch_up(acme)) == "1 add 9999, 2 add 2"

    _ = withdraw("ann")
    _ = change_list("buyers", remove: customers)
    _ = change_list("buyers", add: ["bo", customers[0]])
    expect summary(collect(acme)) == "3 remove 1"
    expect acme.post("/feed/collect", "").int_at("last_update") == 4
    expect acme.post("/feed/acknowledge", `{"through":4}`).status() == 409
    expect summary(catch_up(acme)) == "3 remove 1, 4 remove 10000, 5 add 2"
  })
}

test "a partner's idempotency keys aren't kept, so they can't fill the memory" {
  with_server(() => {
    acme = lend_buyers("acme", ["ann"]).with_header("idempotency-key", "same")
    expect summary(catch_up(acme)) == "1 add 1"
    _ = withdraw("ann")
    expect summary(catch_up(acme)) == "2 remove 1"
  })
}
