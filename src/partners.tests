import server/scenarios { anonymous, as_user, count_writes_containing }
import ./scenes { add_partner, staff, with_server }

with scenarios

test "a partner's key opens its own feed, and nothing of the staff's" {
  with_server(() => {
    (acme, _) = (add_partner("acme", min_batch: 5), add_partner("bolt"))
    expect acme.get("/feed").text_at("name") == "acme"
    expect acme.get("/feed").int_at("min_batch") == 5
    expect acme.get("/partners/bolt").status() == 403
    expect acme.post("/partners/bolt/key", "").status() == 403
    expect staff().get("/feed").status() == 403
    expect anonymous().get("/feed").status() == 401
    expect staff().get("/partners").int_at("items.size") == 2
  })
}

test "a new key ends the old one, and isn't stored" {
  with_server(() => {
    with_old_key = add_partner("acme")
    key = staff().post("/partners/acme/key", "").text_at("key")
    expect with_old_key.get("/feed").status() == 401
    expect as_user("acme").with_header("authorization", "Bearer {key}").get("/feed").status() == 200
    expect count_writes_containing(key) == 0
    expect staff().post("/partners/nobody/key", "").status() == 404
  })
}

test "a partner's name is used once" {
  with_server(() => {
    _ = add_partner("acme")
    body = `{"name":"acme","min_batch":1,"acknowledge_within_seconds":1}`
    expect staff().post("/partners", body).status() == 409
  })
}
