import server/scenarios { anonymous, as_user, count_writes_containing, wait }
import ./scenes {
  acknowledge, add_partner, collect, lend, lend_uncollected, staff, summary, with_server,
}

with scenarios

test "a partner's key opens its own feed, and nothing of the staff's" {
  with_server(() => {
    (acme, _) = (add_partner("acme", min_batch: 5), add_partner("bolt"))
    expect acme.get("/feed").text_at("name") == "acme"
    expect acme.get("/feed").int_at("min_batch") == 5
    expect acme.get("/partners/bolt").status() == 403
    expect acme.post("/partners/bolt/key", "").status() == 403
    expect staff().get("/feed").status() == 403
    expect anonymous().get("/feed").status() == 401
    expect staff().get("/partners").int_at("items.size") == 2
  })
}

test "a new key ends the old one, and isn't stored" {
  with_server(() => {
    with_old_key = add_partner("acme")
    key = staff().post("/partners/acme/key", "").text_at("key")
    expect with_old_key.get("/feed").status() == 401
    expect as_user("acme").with_header("authorization", "Bearer {key}").get("/feed").status() == 200
    expect count_writes_containing(key) == 0
    expect staff().post("/partners/nobody/key", "").status() == 404
  })
}

test "a partner's name is used once" {
  with_server(() => {
    _ = add_partner("acme")
    body = `{"name":"acme","min_batch":1,"acknowledge_within_seconds":1}`
    expect staff().post("/partners", body).status() == 409
  })
}

test "a new key keeps what was collected, the deadline and the stand-ins" {
  with_server(() => {
    with_old_key = lend_uncollected()
    first = collect(with_old_key)
    deadline = with_old_key.get("/feed").text_at("acknowledge_by")
    wait(1m)
    key = staff().post("/partners/acme/key", "").text_at("key")
    expect with_old_key.post("/feed/acknowledge", `{"through":1}`).status() == 401

    acme = as_user("acme").with_header("authorization", "Bearer {key}")
    expect acme.get("/feed").text_at("acknowledge_by") == deadline
    acknowledge(acme, 1)
    _ = lend("acme", "summer", "keepers")
    second = collect(acme)
    expect summary(second) == "2 add 2" and second[0].stand_ins == first[0].stand_ins
  })
}

fn try_terms(min_batch: Int, seconds: Int) -> Int {
  terms = json.object().put("name", "bolt").put("min_batch", min_batch)
  staff().post("/partners", terms.put("acknowledge_within_seconds", seconds).finish()).status()
}

test "a partner's minimum is from 1 to 5,000, and it has from a second to 366 days" {
  with_server(() => {
    for min_batch in [0, 5_001] { expect try_terms(min_batch, seconds: 86_400) == 400 }
    for seconds in [0, 31_622_401] { expect try_terms(min_batch: 1, seconds) == 400 }
    expect try_terms(min_batch: 5_000, seconds: 31_622_400) == 201
  })
}
