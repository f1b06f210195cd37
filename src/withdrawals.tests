import time
import server/scenarios { wait }
import ./scenes {
  acknowledge, add_partner, catch_up, change_list, collect, end_loan, grant, grant_as_of, lend,
  lend_ann_and_bo, lend_buyers, lend_uncollected, now, report, staff, status, summary, with_server,
  withdraw, withdraw_as_of,
}
import ./state { Feed }

with scenarios

test "a withdrawal is complete when every partner that received the customer has acknowledged" {
  with_server(() => {
    (acme, bolt, _) = (lend_buyers("acme", ["ann"]), add_partner("bolt"), add_partner("cove"))
    for partner in ["bolt", "cove"] {
      grant(partner, ["ann"])
      _ = lend(partner, "spring")
    }

    _ = catch_up(acme)
    _ = collect(bolt)  // It hasn't acknowledged the addition, and cove never received it.
    withdrawal = withdraw("ann")
    expect withdrawal.int_at("partners.size") == 2

    _ = catch_up(acme)
    _ = collect(bolt)
    acknowledge(bolt, 1)
    expect status(withdrawal) == "pending"
    expect report(withdrawal).json_at("partners.1")
      == `{"name":"bolt","update":2,"acknowledged_at":null}`
    expect staff().get("/partners/acme/withdrawals").int_at("items.size") == 0
    expect staff().get("/partners/bolt/withdrawals").text_at("items.0.customer") == "ann"

    wait(1m)
    acknowledge(bolt, 2)
    done = report(withdrawal)
    expect done.text_at("status") == "complete"
    expect done.text_at("completed_at") == done.text_at("partners.1.acknowledged_at")
    expect staff().get("/withdrawals").json_at("items.0") == done.body
  })
}

type Earlier = left_the_list | left_and_came_back | loan_ended | withdrew

test "a withdrawal waits for an earlier removal that hasn't been acknowledged" {
  earlier = each(Earlier.all)
  with_server(() => {
    acme = lend_buyers("acme", ["ann"])
    _ = catch_up(acme)
    match earlier {
      :left_the_list | :left_and_came_back => _ = change_list("buyers", remove: ["ann"])
      :loan_ended => _ = end_loan("acme", "spring")
      :withdrew => _ = withdraw("ann")
    }

    if earlier is :left_and_came_back { _ = change_list("buyers", add: ["ann"]) }
    withdrawal = withdraw("ann")
    expect status(withdrawal) == "pending"
    _ = catch_up(acme)
    expect status(withdrawal) == "complete"
  })
}

test "a withdrawal waits for each of a partner's campaigns, but not for another purpose" {
  with_server(() => {
    acme = lend_buyers("acme", ["ann"])
    grant("acme", ["ann"], "survey")
    _ = lend("acme", "summer")
    _ = lend("acme", "poll", purpose: "survey")
    _ = catch_up(acme)

    withdrawal = withdraw("ann", purpose: "ads")
    expect collect(acme).map(update => copy update.campaign) == ["spring", "summer"]
    acknowledge(acme, 4)
    expect status(withdrawal) == "pending"
    acknowledge(acme, 5)
    expect status(withdrawal) == "complete"
  })
}

test "a withdrawal by someone whom nobody received is complete at once" {
  with_server(() => {
    _ = lend_ann_and_bo()
    withdrawal = withdraw("cy")
    expect withdrawal.text_at("status") == "complete"
    expect withdrawal.text_at("completed_at") == withdrawal.text_at("at")
  })
}

test "a withdrawal that's dated ahead is complete at that date, or else when it's acknowledged" {
  with_server(() => {
    acme = lend_uncollected()
    expect summary(catch_up(acme)) == "1 add 2"
    grant("acme", ["di"])
    as_of = now() + 1h
    never_lent = withdraw_as_of(as_of, "di")
    expect never_lent.text_at("status") == "complete"
    for field in ["at", "completed_at"] { expect time.parse(never_lent.text_at(field)) == as_of }

    lent = withdraw_as_of(as_of, "ann")
    expect status(lent) == "pending"
    expect summary(catch_up(acme)) == "2 remove 1"
    done = report(lent)
    expect done.text_at("status") == "complete" and time.parse(done.text_at("at")) == as_of
    expect done.text_at("completed_at") == done.text_at("partners.0.acknowledged_at")
    expect time.parse(done.text_at("completed_at")) is some(completed_at) and completed_at < as_of
  })
}

test "a misspelled withdrawal is unmatched, and still blocks older consents" {
  with_server(() => {
    acme = lend_ann_and_bo()
    for withdrawal in [withdraw("Ann"), withdraw("ann", purpose: "adz")] {
      expect withdrawal.text_at("status") == "unmatched"
      expect withdrawal.json_at("completed_at") == "null"
      expect report(withdrawal).body == withdrawal.body
    }

    expect collect(acme).is_empty()
    expect staff().get("/customers/ann").json_at("holders.0.removed_by") == "null"
    expect grant_as_of(now() - 1h, "acme", ["Ann"]).json_at("withdrawn_since") == `["Ann"]`
  })
}

test "a repeated withdrawal is only unmatched once the removal has been acknowledged" {
  with_server(() => {
    acme = lend_ann_and_bo()
    (first, second) = (withdraw("ann"), withdraw("ann"))
    expect second.int_at("consents_ended") == 0
    for withdrawal in [first, second] {
      expect status(withdrawal) == "pending" and withdrawal.int_at("partners.0.update") == 2
    }

    expect summary(catch_up(acme)) == "2 remove 1"
    expect status(first) == "complete" and status(second) == "complete"
    expect withdraw("ann").text_at("status") == "unmatched"
  })
}

test "a withdrawal that an earlier version saved keeps its answer" {
  var state = State {}
  state.feeds.put("bolt", Feed { acknowledged: 1, collected: 1, last: 1 })
  saved = Withdrawal {
    customer: "Ann",
    scope: Scope { partner: none, purpose: none },
    at: Moment.epoch(),
    consents_ended: 0,
    awaited: Map.of_pairs([("bolt", 1)]),
  }

  expect progress_of(state, saved) == :complete
  expect progress_of(state, Withdrawal { ..saved, awaited: Map() }) == :unmatched
}
