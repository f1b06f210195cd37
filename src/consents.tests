import time
import server/scenarios { move_clock, wait }
import ./scenes {
  add_partner, collect, grant_as_of, lend_ann_and_bo, now, staff, summary, with_server, withdraw,
  withdraw_as_of,
}

with scenarios

test "a withdrawal ends just the consents that it names" {
  (partner, purpose): (Text?, Text?) = (each(none, some("acme")), each(none, some("ads")))
  with_server(() => {
    for name in ["acme", "bolt"] {
      _ = add_partner(name)
      for wanted in ["ads", "survey"] { _ = grant_as_of(now(), name, ["ann", "bo"], wanted) }
    }

    ended = (if partner is none { 2 } else { 1 }) * (if purpose is none { 2 } else { 1 })
    expect withdraw("ann", partner, purpose).int_at("consents_ended") == ended
    expect withdraw("ann").int_at("consents_ended") == 4 - ended
    expect withdraw("bo").int_at("consents_ended") == 4
  })
}

test "only a later consent undoes a withdrawal" {
  with_server(() => {
    _ = add_partner("acme")
    withdrawal = withdraw("ann", purpose: "ads")
    at = time.parse(withdrawal.text_at("at")) else panic("it has a time")
    wait(1m)

    for as_of in [at - 1h, at, at + 500us] {
      expect grant_as_of(as_of, "acme", ["ann", "bo"]).body
        == `{"granted":1,"withdrawn_since":["ann"]}`
    }

    expect grant_as_of(at, "acme", ["ann"], "survey").int_at("granted") == 1
    expect grant_as_of(at + 1ms, "acme", ["ann"]).int_at("granted") == 1
    expect staff().get("/withdrawals/{withdrawal.text_at("id")}").body == withdrawal.body
  })
}

test "a consent that was withdrawn can't be sent again, even if the clock was set back between" {
  is_retried_late = each(false, true)
  with_server(() => {
    _ = add_partner("acme")
    as_of = now()
    expect grant_as_of(as_of, "acme", ["ann"]).int_at("granted") == 1
    if is_retried_late { _ = grant_as_of(as_of - 24h, "acme", ["ann"]) }

    move_clock(-1h)
    expect withdraw("ann").int_at("consents_ended") == 1
    move_clock(2h)
    expect grant_as_of(as_of, "acme", ["ann"]).int_at("granted") == 0
    expect grant_as_of(now(), "acme", ["ann"]).int_at("granted") == 1
  })
}

test "a consent from before a withdrawal is skipped, even if the service's clock is slow" {
  with_server(() => {
    acme = lend_ann_and_bo()
    start = now()
    withdrawal = withdraw_as_of(start + 2s, "ann")
    expect withdrawal.status() == 201
    expect time.parse(withdrawal.text_at("at")) == start + 2s
    expect summary(collect(acme)) == "2 remove 1"

    wait(3s)
    for as_of in [start + 1s, start + 2s] {
      expect grant_as_of(as_of, "acme", ["ann"]).body == `{"granted":0,"withdrawn_since":["ann"]}`
    }

    expect grant_as_of(start + 2_001ms, "acme", ["ann"]).int_at("granted") == 1
  })
}

test "a withdrawal with an old as_of still ends a newer consent, and is dated now" {
  with_server(() => {
    _ = lend_ann_and_bo()
    long_ago = time.parse("2020-01-01T00:00:00Z") else panic("it's a time")
    start = now()
    withdrawal = withdraw_as_of(long_ago, "ann")
    expect withdrawal.int_at("consents_ended") == 1 and withdrawal.text_at("status") == "pending"
    expect time.parse(withdrawal.text_at("at")) is some(at) and start <= at <= now()
  })
}

test "an as_of may be up to 24 hours ahead, and doesn't put off the partner's deadline" {
  with_server(() => {
    acme = lend_ann_and_bo()
    for ahead in [24h + 1s, 25h, 24h * 365 * 7_000] {
      expect withdraw_as_of(now() + ahead, "bo").status() == 400
    }

    expect staff().get("/withdrawals").int_at("items.size") == 0
    expect staff().get("/customers/bo").int_at("consents.size") == 1
    expect collect(acme).is_empty()

    start = now()
    expect withdraw_as_of(start + 24h, "bo").text_at("status") == "pending"
    expect time.parse(acme.get("/feed").text_at("acknowledge_by")) is some(due)
      and start + 1h <= due <= now() + 1h
  })
}

test "a consent from the future, or for an unknown partner, is refused" {
  with_server(() => {
    _ = add_partner("acme")
    expect grant_as_of(now() + 500us, "acme", ["ann"]).status() == 200
    expect grant_as_of(now() + 1h, "acme", ["ann"]).status() == 400
    expect grant_as_of(now(), "acne", ["ann"]).status() == 400
    expect staff().post("/withdrawals", `{"customer":"ann","partner":"acne"}`).status() == 400
  })
}
