import runtime
import tasks
import time
import server/scenarios { kill, move_clock, start, wait }
import ./scenes {
  acknowledge, add_partner, back_up, catch_up, change_list, collect, collect_after, grant_as_of,
  lend, lend_25_000_buyers, lend_ann_and_bo, lend_buyers, lend_uncollected, now, recall, report,
  restore, staff, stand_in_of, status, summary, updates_in, with_server, withdraw,
}

with scenarios

test "after a restore and a recall, a withdrawal waits for the partner to drop whom we forgot" {
  with_server(() => {
    acme = lend_ann_and_bo()
    backup = back_up()
    _ = change_list("buyers", add: ["cy"])
    expect summary(catch_up(acme)) == "2 add 1"
    restore(backup)

    _ = recall("acme")
    withdrawal = withdraw("cy")
    expect status(withdrawal) == "pending" and withdrawal.int_at("consents_ended") == 1
    expect withdrawal.json_at("partners") == `[{"name":"acme","update":3,"acknowledged_at":null}]`

    expect acme.post("/feed/collect", "").json_at("updates")
      == `[{"number":2,"campaign":"spring","purpose":"ads","kind":"end","stand_ins":[]},`
        + `{"number":3,"campaign":null,"purpose":null,"kind":"clear","stand_ins":[]}]`
    acknowledge(acme, 2)
    expect status(withdrawal) == "pending"
    acknowledge(acme, 3)
    expect status(withdrawal) == "complete"
  })
}

test "a new loan's additions follow the clear" {
  with_server(() => {
    acme = lend_ann_and_bo()
    expect recall("acme").body == staff().get("/partners/acme").body
    kill()
    start([])
    expect lend("acme", "summer").text_at("status") == "active"
    received = collect(acme)
    expect summary(received) == "2 end 0, 3 clear 0, 4 add 2" and received[2].campaign == "summer"

    expect withdraw("ann").json_at("partners")
      == `[{"name":"acme","update":5,"acknowledged_at":null}]`
    removal = copy collect(acme)[3]
    expect summary([removal]) == "5 remove 1" and removal.campaign == "summer"
  })
}

test "every new withdrawal awaits a clear, unless it names another partner" {
  with_server(() => {
    (acme, bolt) = (lend_ann_and_bo(), add_partner("bolt"))
    expect recall("bolt").status() == 200
    expect summary(collect(bolt)) == "1 clear 0" and collect(acme).is_empty()

    withdrawals = [withdraw("zed"), withdraw("zed", partner: "bolt", purpose: "adz")]
    for withdrawal in withdrawals {
      expect status(withdrawal) == "pending"
      expect withdrawal.json_at("partners") == `[{"name":"bolt","update":1,"acknowledged_at":null}]`
    }

    expect status(withdraw("zed", partner: "acme")) == "unmatched"
    expect staff().get("/partners/bolt/withdrawals").int_at("items.size") == 2

    acknowledge(bolt, 1)
    for withdrawal in withdrawals { expect status(withdrawal) == "unmatched" }
    expect status(withdraw("zed")) == "unmatched"
  })
}

test "once a clear is acknowledged, only a withdrawal that matched something is complete" {
  with_server(() => {
    acme = lend_ann_and_bo()
    _ = withdraw("ann")
    _ = recall("acme")
    misspelled = [withdraw("Bo"), withdraw("bo", purpose: "adz")]
    (consenting, held) = (withdraw("cy"), withdraw("ann"))
    all = [misspelled[0], misspelled[1], consenting, held]
    expect all.all(it => status(it) == "pending")
    expect all.map(it => it.int_at("consents_ended")) == [0, 0, 1, 0]

    expect summary(catch_up(acme)) == "2 remove 1, 3 end 0, 4 clear 0"
    kill()
    start([])
    for withdrawal in misspelled {
      shown = report(withdrawal)
      expect shown.text_at("status") == "unmatched" and shown.json_at("completed_at") == "null"
      expect shown.json_at("partners.0.acknowledged_at") != "null"
    }

    expect status(consenting) == "complete" and status(held) == "complete"
    expect grant_as_of(now() - 1h, "acme", ["Bo"]).json_at("withdrawn_since") == `["Bo"]`
  })
}

test "only staff recall, and only a partner that exists" {
  with_server(() => {
    acme = lend_ann_and_bo()
    expect recall("nobody").status() == 404
    expect acme.post("/partners/acme/recall", "").status() == 403
    expect staff().get("/partners/acme/loans/spring").text_at("status") == "active"
  })
}

test "a clear has the usual deadline, and a recall works when it's past and memory is short" {
  with_server(() => {
    bolt = add_partner("bolt")
    before = now()
    due = time.parse(recall("bolt").text_at("acknowledge_by")) else panic("it has a deadline")
    expect before + 1h <= due <= now() + 1h

    move_clock(1h)
    runtime.simulate_memory_shortage(true)
    expect recall("bolt").json_at("is_suspended") == "true"
    expect withdraw("zed").int_at("partners.0.update") == 2
    expect summary(catch_up(bolt)) == "1 clear 0, 2 clear 0"
  })
}

test "a recall that races a withdrawal, a loan and a collection is never split" {
  with_server(() => {
    acme = lend_ann_and_bo()
    (_, withdrawal, _, _) = simulate(
      only: [],
      () => tasks.all(
        () => recall("acme"),
        () => withdraw("zed"),
        () => lend("acme", "summer"),
        () => collect(acme),
      ),
    )

    is_pending = status(withdrawal) == "pending"
    expect is_pending or status(withdrawal) == "unmatched"
    clear = match summary(catch_up(acme)) {
      "2 end 0, 3 clear 0, 4 add 2" => 3
      "2 end 0, 3 end 0, 4 clear 0" => 4
      "2 add 2, 3 end 0, 4 end 0, 5 clear 0" => 5
      else => panic("no order of those calls gives these updates")
    }

    if is_pending { expect withdrawal.int_at("partners.0.update") == clear }
  })
}

test "after a restore and a recall, the backup's unacknowledged addition names nobody" {
  with_server(() => {
    acme = lend_buyers("acme", ["ann", "bo"])
    expect summary(collect(acme)) == "1 add 2"
    backup = back_up()
    acknowledge(acme, 1)
    _ = withdraw("ann")
    expect summary(catch_up(acme)) == "2 remove 1"

    restore(backup)
    _ = recall("acme")
    withdrawal = withdraw("ann")
    expect status(withdrawal) == "pending" and withdrawal.int_at("partners.0.update") == 3
    first = acme.post("/feed/collect", "")
    expect first.json_at("updates.0")
      == `{"number":1,"campaign":"spring","purpose":"ads","kind":"add","stand_ins":[]}`
    expect summary(updates_in(first)) == "1 add 0, 2 end 0, 3 clear 0"

    expect lend("acme", "summer").text_at("status") == "active"
    second = collect(acme)
    expect second[..3] == updates_in(first) and summary(second[3..]) == "4 add 1"
    expect stand_in_of("bo", "acme") == second[3].stand_ins[0]
    acknowledge(acme, 4)
    expect status(withdrawal) == "complete"
  })
}

test "a recalled partner gets its clear in the first reply, and another's additions stay" {
  set_time_limit(120s)
  with_server(() => {
    (acme, bolt) = (add_partner("acme"), add_partner("bolt"))
    lend_25_000_buyers(["acme", "bolt"])
    bolts_first = collect(bolt)
    for partner in [acme, bolt] {
      received = [0, 1, 2].flat_map(after => updates_in(collect_after(partner, after)))
      expect summary(received) == "1 add 10000, 2 add 10000, 3 add 5000"
    }

    deadline = acme.get("/feed").text_at("acknowledge_by")
    wait(1m)
    _ = recall("acme")
    kill()
    start([])
    expect acme.get("/feed").text_at("acknowledge_by") == deadline
    for name in ["acme", "bolt"] { expect stand_in_of("c1", name) is not none }
    expect summary(collect(acme)) == "1 add 0, 2 add 0, 3 add 0, 4 end 0, 5 clear 0"
    expect summary(updates_in(collect_after(acme, 1))) == "2 add 0, 3 add 0, 4 end 0, 5 clear 0"
    expect collect(bolt) == bolts_first
  })
}

test "a second recall empties the additions that followed the first" {
  with_server(() => {
    acme = lend_uncollected()
    expect summary(collect(acme)) == "1 add 2"
    _ = withdraw("ann")
    _ = recall("acme")
    _ = lend("acme", "summer", "keepers")
    expect summary(collect(acme)) == "1 add 0, 2 remove 1, 3 end 0, 4 clear 0, 5 add 1"

    _ = recall("acme")
    _ = lend("acme", "fall", "keepers")
    received = updates_in(acme.post("/feed/collect", `{}`))
    expect summary(received)
      == "1 add 0, 2 remove 1, 3 end 0, 4 clear 0, 5 add 0, 6 end 0, 7 clear 0, 8 add 1"
    expect stand_in_of("ann", "acme") == received[1].stand_ins[0]
    expect stand_in_of("bo", "acme") == received[7].stand_ins[0] and received[7].campaign == "fall"
  })
}
