import tasks
import server/scenarios { becomes_true, kill, move_clock, start, stored_rows, wait }
import ./scenes {
  add_list, add_partner, catch_up, change_list, collect, define_keepers, end_loan, grant, lend,
  lend_buyers, numbered, set_up_buyers, staff, summary, with_server, withdraw,
}
import ./slow_server { with_slow_server }

with scenarios

fn waiting() -> Int { staff().get("/partners/acme/loans/spring").int_at("waiting") }

test "a loan takes those in the audience who consent to its partner and purpose" {
  with_server(() => {
    for name in ["acme", "bolt"] { _ = add_partner(name) }
    set_up_buyers(["ann", "bo", "cy", "di"])
    add_list("returns")
    _ = change_list("returns", add: ["bo"])
    define_keepers()
    grant("acme", ["ann", "bo", "stranger"])
    grant("acme", ["cy"], "survey")
    grant("bolt", ["di"])
    expect lend("acme", "spring", "keepers").int_at("waiting") == 1

    _ = change_list("returns", remove: ["bo"])
    expect waiting() == 2
    grant("acme", ["cy"])
    expect waiting() == 3
    _ = withdraw("ann")
    expect waiting() == 2
    _ = change_list("returns", add: ["bo", "cy"])
    expect waiting() == 0
  })
}

test "a large loan goes on filling after a crash" {
  with_server(() => {
    _ = add_partner("acme")
    customers = numbered(3_000)
    set_up_buyers(customers)
    grant("acme", customers)
    expect lend("acme", "spring").text_at("status") == "filling"
    kill()
    start([])
    expect becomes_true(
      10s,
      () => staff().get("/partners/acme/loans").text_at("items.0.status") == "active",
    )
    expect waiting() == 3_000
  })
}

test "a loan needs a partner, an audience, a new campaign and an end in the future" {
  with_server(() => {
    _ = add_partner("acme")
    set_up_buyers([])
    expect lend("nobody", "spring").status() == 404
    expect lend("acme", "spring", "nobody").status() == 400
    expect lend("acme", "spring", lasts: -1s).status() == 400
    expect lend("acme", "spring").status() == 201
    expect lend("acme", "spring").status() == 409
  })
}

test "a change that's too large for its loans saves nothing, and says what would fit" {
  with_server(() => {
    _ = add_partner("acme")
    set_up_buyers([])
    for campaign in numbered(11) { expect lend("acme", campaign).status() == 201 }
    reply = staff().post("/lists/buyers/members", json.object().put("add", numbered(910)).finish())
    expect reply.status() == 413 and reply.contains("at most 909 customers")
    expect staff().get("/lists").int_at("items.0.size") == 0
    expect change_list("buyers", add: numbered(909)).int_at("size") == 909
  })
}

fn status() -> Text { staff().get("/partners/acme/loans/spring").text_at("status") }

test "a loan ends on time, and its customers are forgotten once the partner acknowledges that" {
  with_server(() => {
    acme = lend_buyers("acme", numbered(1_500), lasts: 5m)
    wait(1s)
    expect summary(catch_up(acme)) == "1 add 1500"
    wait(5m)
    expect status() == "ending"
    expect stored_rows("placements").size == 1_500

    _ = change_list("buyers", remove: ["customer-1"])
    expect summary(catch_up(acme)) == "2 end 0"
    expect status() == "ended"
    wait(5s)
    expect stored_rows("placements").is_empty()
  })
}

test "a loan ends on time after a restart" {
  with_server(() => {
    _ = lend_buyers("acme", ["ann"], lasts: 1h)
    kill()
    start([])
    move_clock(1h)
    wait(3s)
    expect status() == "ending"
  })
}

test "nobody is added after a loan's end, even before its step has run" {
  with_server(() => {
    acme = lend_buyers("acme", ["ann"], lasts: 1h)
    move_clock(1h)
    expect summary(collect(acme)) == "1 end 0"
  })
}

test "staff can end a loan early, and doing that twice makes one update" {
  with_server(() => {
    acme = lend_buyers("acme", ["ann"])
    _ = catch_up(acme)
    for _ in 0..2 { expect end_loan("acme", "spring").int_at("sent") == 0 }

    expect summary(collect(acme)) == "2 end 0"
    expect end_loan("acme", "fall").status() == 404
  })
}

test "changes while a loan fills reach customers on both sides of where it has got to" {
  set_time_limit(120s)
  with_server(() => {
    acme = add_partner("acme")
    customers = numbered(2_500).sorted()
    set_up_buyers(customers)
    grant("acme", customers + ["a-newcomer"])

    _ = simulate(
      only: [],
      () => tasks.all(
        () => lend("acme", "spring"),
        () => withdraw(customers[0]),
        () => withdraw(customers[2_499]),
        () => change_list("buyers", add: ["a-newcomer"], remove: [customers[1], customers[2_498]]),
      ),
    )

    wait(1s)
    expect summary(catch_up(acme)) == "1 add 2497"
  })
}

test "at most 1,000 loans are open, and one that ends makes room" {
  set_time_limit(120s)
  with_server(() => {
    _ = lend_buyers("acme", ["ann"])
    for campaign in numbered(999) { expect lend("acme", campaign).status() == 201 }
    expect lend("acme", "fall").text_at("error") == "too_many_loans"
    _ = end_loan("acme", "spring")
    expect lend("acme", "fall").status() == 201
  })
}

test "a loan that's still filling ends on time, though its next step would come later" {
  with_slow_server(() => {
    _ = lend_buyers("acme", ["ann", "bo", "cy"], lasts: 5m)
    expect staff().get("/partners/acme/loans/spring").text_at("status") == "filling"
    wait(6m)
    expect staff().get("/partners/acme/loans/spring").text_at("status") == "ending"
  })
}
