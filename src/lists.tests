import server/scenarios { anonymous, kill, start }
import ./scenes { add_list, change_list, staff, with_server }

with scenarios

test "a list's name stays taken after a crash" {
  with_server(() => {
    add_list("buyers")
    kill()
    start([])
    expect staff().post("/lists", `{"name":"buyers"}`).status() == 409
  })
}

test "a list needs a plain name, and a caller from the staff" {
  with_server(() => {
    for name in ["", "Buyers", "a b", "a/b", "a".repeat(65)] {
      expect staff().post("/lists", json.object().put("name", name).finish()).status() == 400
    }

    expect anonymous().post("/lists", `{"name":"buyers"}`).status() == 401
  })
}

test "members are added and removed, and repeats change nothing" {
  with_server(() => {
    add_list("buyers")
    expect change_list("buyers", add: ["cy", "ann", "bo", "ann"]).int_at("size") == 3
    expect change_list("buyers", add: ["ann"], remove: ["bo", "nobody"]).int_at("size") == 2
    expect staff().get("/lists").int_at("items.0.size") == 2

    first = staff().get("/lists/buyers/members?limit=1")
    second = staff().get("/lists/buyers/members?limit=1&from={first.text_at("next")}")
    expect first.json_at("items") == `["ann"]`
    expect second.body == `{"items":["cy"],"next":null}`
  })
}

test "a page has 100 members, unless a limit from 1 to 1,000 is given" {
  with_server(() => {
    add_list("buyers")
    _ = change_list("buyers", add: List.filled_by(101, i => "c{i}"))
    first = staff().get("/lists/buyers/members")
    expect first.int_at("items.size") == 100
    expect staff().get("/lists/buyers/members?from={first.text_at("next")}").body
      == `{"items":["c99"],"next":null}`
    for limit in [0, 1_001] {
      expect staff().get("/lists/buyers/members?limit={limit}").status() == 400
    }
  })
}

test "a change that's unclear, or is for no list, is refused" {
  with_server(() => {
    add_list("buyers")
    expect staff().post("/lists/buyers/members", `{"add":["a"],"remove":["a"]}`).status() == 400
    expect staff().post("/lists/buyers/members", `{"add":[""]}`).status() == 400
    expect staff().post("/lists/byers/members", `{"remove":["a"]}`).status() == 404
    expect staff().get("/lists/byers/members").status() == 404
  })
}
