import time
import server/scenarios { move_clock, wait }
import ./scenes {
  add_partner, collect, grant_as_of, lend_ann_and_bo, now, staff, summary, with_server, withdraw,
  withdraw_as_of,
}

with scenarios

test "a withdrawal ends just the consents that it names" {
  (partner, purpose): (Text?, Text?) = (each(none, some("acme")), each(none, some("ads")))
  with_server(() => {
    for name in ["acme", "bolt"] {
      _ = add_partner(name)
      for wanted in ["ads", "survey"] { _ = grant_as_of(now(), name, ["ann", "bo"], wanted) }
    }

    ended = (if partner is none { 2 } else { 1 }) * (if purpose is none { 2 } else { 1 })
    expect withdraw("ann", partner, purpose).int_at("consents_ended") == ended
    expect withdraw("ann").int_at("consents_ended") == 4 - ended
    expect withdraw("bo").int_at("consents_ended") == 4
  })
}

test "only a later consent undoes a withdrawal" {
  with_server(() => {
    _ = add_partner("acme")
    withdrawal = withdraw("ann", purpose: "ads")
    at = time.parse(withdrawal.text_at("at")) else panic("it has a time")
    wait(1m)

    for as_of in [at - 1h, at, at + 500us] {
      expect grant_as_of(as_of, "acme", ["ann", "bo"]).body
        == `{"granted":1,"withdrawn_since":["ann"]}`
    }

    expect grant_as_of(at, "acme", ["ann"], "survey").int_at("granted") == 1
    expect grant_as_of(at + 1ms, "acme", ["ann"]).int_at("granted") == 1
    expect staff().get("/withdrawals/{withdrawal.text_at("id")}").body == withdrawal.body
  })
}

test "a consent that was withdrawn can't be sent again, even if the clock was set back between" {
  is_retried_late = each(false, true)
  with_server(() => {
    _ = add_partner("acme")
    as_of = now()
    expect grant_as_of(as_of, "acme", ["ann"]).int_at("granted") == 1
    if is_retried_late { _ = grant_as_of(as_of - 24h, "acme", ["ann"]) }

    move_clock(-1h)
    expect withdraw("ann").int_at("consents_ended") == 1
    move_clock(2h)
    expect grant_as_of(as_of, "acme", ["ann"]).int_at("granted") == 0
    expect grant_as_of(now(), "acme", ["ann"]).int_at("granted") == 1
  })
}

test "a consent from before a withdrawal is skipped, even if the service's clock is slow" {
  with_server(() => {
    acme = lend_ann_and_bo()
    start = now()
    withdrawal = withdraw_as_of(start + 2s, "ann")
    expect withdrawal.status() == 201
    expect time.parse(withdrawal.text_at("at")) == start + 2s
    expect summary(collect(acme)) == "2 remove 1"

    wait(3s)
    for as_of in [start + 1s, start + 2s] {
      expect grant_as_of(as_of, "acme", ["ann"]).body == `{"granted":0,"withdrawn_since":["ann"]}`
    }

    expect grant_as_of(start + 2_001ms, "acme", ["ann"]).int_at("granted") == 1
  })
}

test "a consent from the future, or for an unknown partner, is refused" {
  with_server(() => {
    _ = add_partner("acme")
    expect grant_as_of(now() + 500us, "acme", ["ann"]).status() == 200
    expect grant_as_of(now() + 1h, "acme", ["ann"]).status() == 400
    expect grant_as_of(now(), "acne", ["ann"]).status() == 400
    expect staff().post("/withdrawals", `{"customer":"ann","partner":"acne"}`).status() == 400
  })
}
