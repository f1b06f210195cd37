import server/scenarios { Reply, TestClient, kill, move_clock, start, wait }
import ./scenes {
  acknowledge, add_partner, catch_up, change_list, collect, collect_after, grant, lend,
  lend_25_000_buyers, lend_buyers, numbered, set_up_buyers, shown_in, staff, stand_in_of, status,
  summary, updates_in, with_server, withdraw,
}

with scenarios

test "additions wait for a full batch, and a removal of one doesn't wait" {
  with_server(() => {
    acme = lend_buyers("acme", ["ann", "bo"], min_batch: 3)
    expect summary(collect(acme)) == ""

    grant("acme", ["cy", "di"])
    _ = change_list("buyers", add: ["cy"])
    expect summary(catch_up(acme)) == "1 add 3"

    _ = change_list("buyers", add: ["di"], remove: ["ann"])
    _ = withdraw("bo")
    expect summary(catch_up(acme)) == "2 remove 1, 3 remove 1"
    loan = staff().get("/partners/acme/loans/spring")
    expect loan.int_at("waiting") == 1 and loan.int_at("sent") == 1
  })
}

test "a customer who withdraws before the partner collects is never sent" {
  with_server(() => {
    acme = lend_buyers("acme", ["ann", "bo", "cy"], min_batch: 2)
    _ = withdraw("ann")
    expect summary(collect(acme)) == "1 add 2"
  })
}

test "updates are repeated until they're acknowledged, and never afterward" {
  with_server(() => {
    acme = lend_buyers("acme", ["ann", "bo"]).with_header("idempotency-key", "same")
    first = collect(acme)
    expect collect(acme) == first
    _ = withdraw("ann")
    expect collect(acme)[0] == first[0]
    expect acme.post("/feed/acknowledge", `{"through":1}`).status() == 204
    expect summary(collect(acme)) == "2 remove 1"
  })
}

test "partners get different stand-ins, in sorted order, and no real identifier" {
  with_server(() => {
    customers = numbered(20)
    (acme, bolt) = (lend_buyers("acme", customers), add_partner("bolt"))
    grant("bolt", customers)
    for partner in ["acme", "bolt"] { _ = lend(partner, "summer") }
    (for_acme, for_bolt) = (catch_up(acme), catch_up(bolt))
    expect for_acme[0].stand_ins == for_acme[1].stand_ins
    expect Set.of(for_acme[0].stand_ins + for_bolt[0].stand_ins).size == 40

    _ = change_list("buyers", remove: customers)
    expect not bolt.post("/feed/collect", "").contains("customer")
    expect collect(bolt)[0].stand_ins == for_bolt[0].stand_ins.sorted()
  })
}

test "recalled additions take none of a reply's space, but count toward its number of updates" {
  var state = State {}
  state.feeds.put("acme", Feed {})
  for kind in [Kind.add, :add, :remove, :add, :clear, :add] {
    stand_ins: Set<Text> = if kind is :clear { Set() } else { Set.of(["x", "y"]) }
    updates.publish(edit state, "acme", Update {
      campaign: none,
      kind,
      stand_ins,
      at: Moment.epoch(),
    })
  }

  expect fit_owed(state, "acme", 0, reply_size: 2, most_updates: 9)
    == Span { start: 0, through: 4, space: 0 }
  expect fit_owed(state, "acme", 0, reply_size: 5, most_updates: 9)
    == Span { start: 0, through: 6, space: 0 }
  expect fit_owed(state, "acme", 0, reply_size: 5, most_updates: 2)
    == Span { start: 0, through: 2, space: 5 }
}

test "a partner who falls behind gets removals but no additions, until it catches up" {
  with_server(() => {
    acme = lend_buyers("acme", ["ann", "bo"])
    grant("acme", ["cy", "di"])
    _ = catch_up(acme)
    _ = withdraw("ann")

    move_clock(59m)
    _ = change_list("buyers", add: ["cy"])
    expect summary(collect(acme)) == "2 remove 1, 3 add 1"

    move_clock(1m)
    _ = change_list("buyers", add: ["di"], remove: ["bo"])
    expect staff().get("/partners/acme").json_at("is_suspended") == "true"
    expect summary(collect(acme)) == "2 remove 1, 3 add 1, 4 remove 1"

    acknowledge(acme, 2)
    expect acme.get("/feed").json_at("is_suspended") == "false"
    expect summary(collect(acme)) == "3 add 1, 4 remove 1, 5 add 1"
  })
}

test "a partner who owes nothing is never behind, however long it stays away" {
  with_server(() => {
    acme = lend_buyers("acme", ["ann"])
    move_clock(100h)
    expect acme.get("/feed").json_at("acknowledge_by") == "null"
    expect summary(collect(acme)) == "1 add 1"
  })
}

test "a backlog comes a reply at a time, and additions wait behind its removals" {
  set_time_limit(120s)
  with_server(() => {
    customers = numbered(10_000)
    acme = lend_buyers("acme", customers, min_batch: 2)
    wait(1s)
    grant("acme", ["ann", "bo"])
    _ = change_list("buyers", add: ["ann"])
    expect summary(catch_up(acme)) == "1 add 9999, 2 add 2"

    _ = withdraw("ann")
    _ = change_list("buyers", remove: customers)
    _ = change_list("buyers", add: ["bo", customers[0]])
    expect summary(collect(acme)) == "3 remove 1"
    expect acme.post("/feed/collect", "").int_at("last_update") == 4
    expect acme.post("/feed/acknowledge", `{"through":4}`).status() == 409
    expect summary(catch_up(acme)) == "3 remove 1, 4 remove 10000, 5 add 2"
  })
}

test "a partner's idempotency keys aren't kept, so they can't fill the memory" {
  with_server(() => {
    acme = lend_buyers("acme", ["ann"]).with_header("idempotency-key", "same")
    expect summary(catch_up(acme)) == "1 add 1"
    _ = withdraw("ann")
    expect summary(catch_up(acme)) == "2 remove 1"
  })
}

// Acme has collected update 1, which adds Ann, Bo and Cy, and hasn't acknowledged it. Di consents
// too, but isn't on the list.
fn lend_unacknowledged(acknowledge_within: Duration = 24h) -> TestClient {
  acme = add_partner("acme", acknowledge_within: acknowledge_within)
  set_up_buyers(["ann", "bo", "cy"])
  grant("acme", ["ann", "bo", "cy", "di"])
  expect lend("acme", "spring").status() == 201
  expect summary(collect(acme)) == "1 add 3"
  acme
}

fn has_just(reply: Reply, number: Int, kind: Str, customer: Str) -> Bool {
  shown_in(reply) == "{number} {kind} 1"
    and stand_in_of(customer, "acme") == reply.text_at("updates.0.stand_ins.0")
}

test "collecting ahead shows a removal, acknowledges nothing and postpones no deadline" {
  with_server(() => {
    acme = lend_unacknowledged()
    deadline = acme.get("/feed").text_at("acknowledge_by")
    wait(1h)
    withdrawal = withdraw("ann")

    reply = collect_after(acme, 1)
    expect has_just(reply, 2, "remove", "ann") and reply.int_at("last_update") == 2
    expect collect_after(acme, 1).body == reply.body
    feed = acme.get("/feed")
    expect feed.int_at("acknowledged") == 0 and feed.text_at("acknowledge_by") == deadline
    expect status(withdrawal) == "pending"

    acknowledge(acme, 2)
    expect status(withdrawal) == "complete"
  })
}

test "collecting ahead brings new additions, which are the same without `after`" {
  with_server(() => {
    acme = lend_unacknowledged()
    expect collect_after(acme, 1).body == `{"updates":[],"last_update":1,"is_suspended":false}`
    _ = change_list("buyers", add: ["di"])
    ahead = collect_after(acme, 1)
    expect has_just(ahead, 2, "add", "di")

    for body in ["", "\{}", `{"after":null}`, `{"after":0}`] {
      reply = acme.post("/feed/collect", body)
      expect shown_in(reply) == "1 add 3, 2 add 1"
      expect reply.json_at("updates.1") == ahead.json_at("updates.0")
    }
  })
}

test "an `after` that's already acknowledged leaves nothing out" {
  with_server(() => {
    acme = lend_unacknowledged()
    acknowledge(acme, 1)
    _ = withdraw("ann")
    for after in [0, 1] {
      expect has_just(collect_after(acme, after), 2, "remove", "ann")
    }
  })
}

test "a suspended partner can collect ahead, and gets no additions" {
  with_server(() => {
    acme = lend_unacknowledged(acknowledge_within: 2s)
    wait(2s)
    _ = change_list("buyers", add: ["di"])
    _ = withdraw("ann")
    behind = collect_after(acme, 1)
    expect has_just(behind, 2, "remove", "ann") and behind.json_at("is_suspended") == "true"

    acknowledge(acme, 2)
    caught_up = collect_after(acme, 2)
    expect has_just(caught_up, 3, "add", "di") and caught_up.json_at("is_suspended") == "false"
  })
}

test "an `after` that's negative or isn't a whole number is refused, and changes nothing" {
  with_server(() => {
    acme = lend_unacknowledged()
    _ = change_list("buyers", add: ["di"])
    for after in [
      "-1",
      "1.5",
      "0.1",
      "9223372036854775808",
      `"1"`,
      `"9007199254740993"`,
      `""`,
      "true",
      "[1]",
      "\{}",
    ] {
      expect acme.post("/feed/collect", "\{\"after\":{after}}").status() == 400
    }

    expect acme.get("/feed").int_at("last_update") == 1
    loan = staff().get("/partners/acme/loans/spring")
    expect loan.int_at("sent") == 3 and loan.int_at("waiting") == 1
  })
}

test "a collection ignores everything in its body but `after`" {
  with_server(() => {
    acme = lend_unacknowledged()
    _ = withdraw("ann")
    for body in [`{"limit":1}`, "null", "[1]", "1", "\{", "hello"] {
      expect shown_in(acme.post("/feed/collect", body)) == "1 add 3, 2 remove 1"
    }

    for body in [`{"after":1,"limit":0,"limit":0}`, `{"after":1.0}`] {
      expect shown_in(acme.post("/feed/collect", body)) == "2 remove 1"
    }

    expect shown_in(acme.post("/feed/collect", `{"after":1}`, :form)) == "2 remove 1"
  })
}

test "a partner can't acknowledge an update that it skipped without being shown it" {
  with_server(() => {
    acme = lend_unacknowledged()
    withdrawal = withdraw("ann")
    _ = withdraw("bo")
    _ = change_list("buyers", add: ["di"])
    ahead = collect_after(acme, 2)
    expect shown_in(ahead) == "3 remove 1, 4 add 1"
    for through in 2..=4 {
      expect acme.post("/feed/acknowledge", "\{\"through\":{through}}").status() == 409
    }

    expect status(withdrawal) == "pending"
    again = updates_in(collect_after(acme, 1))
    expect summary(again[..1]) == "2 remove 1" and again[1..] == updates_in(ahead)
    acknowledge(acme, 4)
    expect status(withdrawal) == "complete"
  })
}

test "an `after` beyond the newest update shows nothing, and numbers no addition" {
  with_server(() => {
    acme = lend_unacknowledged()
    _ = withdraw("ann")
    _ = change_list("buyers", add: ["di"])
    for after in [3, 99, Int.max_value()] {
      expect collect_after(acme, after).body
        == `{"updates":[],"last_update":2,"is_suspended":false}`
    }

    expect acme.post("/feed/acknowledge", `{"through":2}`).status() == 409
    expect withdraw("di").text_at("status") == "complete"
  })
}

test "a large loan is collected ahead, and acknowledged all at once after a restart" {
  set_time_limit(120s)
  with_server(() => {
    acme = add_partner("acme", min_batch: 1_000, acknowledge_within: 24h)
    lend_25_000_buyers(["acme"])
    expect shown_in(acme.post("/feed/collect", "\{}")) == "1 add 10000"
    expect shown_in(collect_after(acme, 1)) == "2 add 10000"
    expect shown_in(collect_after(acme, 2)) == "3 add 5000"
    withdrawal = withdraw("c1")
    expect has_just(collect_after(acme, 3), 4, "remove", "c1")

    kill()
    start([])
    (oldest, ahead) = (acme.post("/feed/collect", "\{}"), collect_after(acme, 2))
    expect shown_in(oldest) == "1 add 10000" and oldest.int_at("last_update") == 4
    expect shown_in(ahead) == "3 add 5000, 4 remove 1" and ahead.int_at("last_update") == 4
    acknowledge(acme, 4)
    expect status(withdrawal) == "complete"
    expect count_permitted(acme) == 24_999
  })
}

fn count_permitted(partner: TestClient) -> Int {
  var count = 0, from = ""
  loop {
    page = partner.get("/feed/campaigns/spring?limit=1000&from={from}")
    count += page.int_at("items.size")
    if page.json_at("next") == "null" { return count }
    from = page.text_at("next")
  }
}
