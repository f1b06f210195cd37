// A partner's replies mustn't depend on real identifiers, or on another partner's data.
import server/scenarios { Reply, TestClient, anonymous, wait }
import server/two_worlds
import ./scenes {
  acknowledge, add_partner, apply_import, catch_up, change_list, collect, collect_after, end_loan,
  grant, import_status, lend, lend_buyers, numbered, open_import, set_up_buyers, staff, stand_in_of,
  summary, with_server, withdraw,
}
import ./slow_server { pause, with_slow_server }
import ./state { Customer }

with scenarios

// A loan fills in the order of the real identifiers. If its batches followed that order, they'd
// show it, and two partners could line their lists up.
test "a partner who collects while a loan fills learns nothing about the order of identifiers" {
  buyers: List<Text> = each(["a", "b"], ["a", "e"], ["d", "e"])
  with_slow_server(() => {
    acme = add_partner("acme")
    set_up_buyers(copy buyers)
    grant("acme", ["a", "b", "c", "d", "e"])
    expect lend("acme", "spring").text_at("status") == "filling"

    var seen = List<Text>()
    for _ in 0..3 {
      seen.push(summary(catch_up(acme)))
      wait(pause + 5s)
    }

    expect seen == ["", "", "1 add 2"]
  })
}

// Empties the buyers by an import, and returns the customers of each update that this makes.
fn removals_by_import(acme: TestClient, name: Str, customers: List<Text>) -> List<List<Text>> {
  _ = change_list("buyers", add: copy customers)
  _ = catch_up(acme)
  stand_ins = customers.map(it => (copy it, stand_in_of(it, "acme") else panic("it was sent")))
  _ = open_import(name, ["buyers"])
  _ = apply_import(name, [("buyers", 0)])
  while import_status(name) == "applying" { wait(pause) }
  catch_up(acme)
    .map(update => stand_ins.filter(it => update.stand_ins.has(it.1)).map(it => copy it.0))
}

// An order that depended only on the identifiers would be the same each time.
test "how an import's removals are split says nothing about the order of identifiers" {
  with_slow_server(() => {
    customers = numbered(16).sorted()
    acme = lend_buyers("acme", [])
    grant("acme", customers)
    first = removals_by_import(acme, "monday", customers)
    second = removals_by_import(acme, "tuesday", customers)
    for split in [first, second] {
      in_turn = split.flat_map(update => copy update)
      expect split.size == 8 and in_turn.sorted() == customers and not in_turn.is_sorted()
    }

    expect first != second
  })
}

// Bolt borrows the same customers as acme, and one of its campaigns has the same name.
fn lend_to_bolt() -> Reply {
  bolt = add_partner("bolt")
  grant("bolt", ["ann", "bo", "cy"])
  for campaign in ["spring", "summer"] { _ = lend("bolt", campaign) }
  _ = catch_up(bolt)
  _ = withdraw("ann", partner: "bolt")
  _ = end_loan("bolt", "spring")
  _ = collect(bolt)
  lend("bolt", "fall")
}

// Every kind of reply, with some that refuse, and a deadline that passes.
fn use_feed(partner: TestClient) {
  _ = collect(partner)
  _ = partner.post("/feed/acknowledge", `{"through":2}`)
  acknowledge(partner, 1)
  _ = withdraw("bo")
  for after in [-1, 3, 1] { _ = collect_after(partner, after) }
  _ = collect(partner)
  wait(2h)
  _ = collect(partner)
  for campaign in ["spring", "summer"] { _ = partner.get("/feed/campaigns/{campaign}?limit=1") }
  _ = partner.post("/imports/night/customers", `{"list":"buyers","customers":["ann"]}`)
  _ = partner.post("/imports/night/apply", `{"sizes":{"buyers":1}}`)
}

test "a partner can't tell that another exists, or what it borrows" {
  set_time_limit(120s)
  two_worlds.run(with_server, worlds => {
    acme = lend_buyers("acme", ["ann", "bo", "cy"])
    _ = worlds.secretly(owner: staff(), outsiders: [acme, anonymous()], lend_to_bolt)
    use_feed(acme)
  })
}

// This customer is on the list and consents, but waits for a batch that never comes.
fn hold_back(customer: Str, has_withdrawn: Bool) -> Reply {
  grant("acme", [customer])
  reply = change_list("buyers", add: [customer])
  if has_withdrawn { _ = withdraw(customer) }
  reply
}

test "a partner can't tell who waits for a batch, or whether they withdrew" {
  set_time_limit(120s)
  two_worlds.run(with_server, worlds => {
    acme = lend_buyers("acme", ["ann", "bo", "cy"], min_batch: 2)
    _ = collect(acme)
    _ = worlds.secretly_either(
      owner: staff(),
      outsiders: [acme],
      () => hold_back("abe", has_withdrawn: false),
      () => hold_back("zoe", has_withdrawn: true),
    )
    use_feed(acme)
  })
}

// Two worlds with other identifiers would have other stand-ins. So this numbers the stand-ins by
// how they sort, and compares all the rest.
test "a partner's replies are the same but for its stand-ins, whatever the identifiers are" (
  first: Customer,
  second: Customer,
) {
  other: Text = if second == first { "other than {first.size}" } else { second }
  with_server(() => {
    acme = lend_buyers("acme", [first, other], min_batch: 2)
    stand_ins = copy collect(acme)[0].stand_ins
    expect stand_ins.is_sorted() and stand_ins.all(it => it.size == 32)
    listed = [acme.get("/feed/campaigns/spring?limit=1"), acme.get("/feed/campaigns/spring")]
    _ = change_list("buyers", remove: [other, first])

    replies = listed[..] + [acme.post("/feed/collect", ""), acme.get("/feed/campaigns/spring")]
    expect replies.map(it => it.body.replace(stand_ins[0], "1st").replace(stand_ins[1], "2nd")) == [
      `{"last_update":1,"items":["1st"],"next":"1st"}`,
      `{"last_update":1,"items":["1st","2nd"],"next":null}`,
      `{"updates":[{"number":1,"campaign":"spring","purpose":"ads","kind":"add","stand_ins":["1st","2nd"]},`
        + `{"number":2,"campaign":"spring","purpose":"ads","kind":"remove","stand_ins":["1st","2nd"]}],`
        + `"last_update":2,"is_suspended":false}`,
      `{"last_update":2,"items":[],"next":null}`,
    ]
  })
}
