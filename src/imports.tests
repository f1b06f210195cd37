import server/scenarios { kill, start, stored_rows, wait }
import ./scenes { add_list, cancel_import, load, numbered, open_import, staff, with_server }

with scenarios

test "an import shows its lists in the order given, even after a crash" {
  with_server(() => {
    for list in ["buyers", "returns", "visitors"] { add_list(list) }
    opened = open_import("night", ["returns", "visitors", "buyers"])
    expect opened.status() == 201
    expect opened.body
      == `{"name":"night","status":"loading","lists":[`
        + `{"name":"returns","loaded":0,"added":0,"removed":0},`
        + `{"name":"visitors","loaded":0,"added":0,"removed":0},`
        + `{"name":"buyers","loaded":0,"added":0,"removed":0}]}`

    kill()
    start([])
    expect staff().get("/imports/night").body == opened.body
    expect staff().get("/imports").json_at("items") == "[{opened.body}]"
    expect staff().get("/imports/nobody").status() == 404
  })
}

test "an import needs a plain name, and 1 to 20 different lists that exist" {
  with_server(() => {
    lists = numbered(21)
    for list in lists { add_list(list) }
    expect open_import("Night", [lists[0]]).status() == 400
    expect open_import("night", []).status() == 400
    expect open_import("night", [lists[0], lists[0]]).status() == 400
    expect open_import("night", [lists[0], "unknown"]).status() == 400
    expect open_import("night", lists).status() == 400
    expect open_import("night", copy lists[..20]).status() == 201
  })
}

test "cancelling an import frees its lists, but not its name" {
  with_server(() => {
    for list in ["buyers", "returns"] { add_list(list) }
    _ = open_import("night", ["buyers"])
    expect open_import("other", ["returns", "buyers"]).text_at("error") == "busy"
    expect open_import("night", ["buyers"]).text_at("error") == "taken"

    expect cancel_import("night").text_at("status") == "cancelled"
    expect cancel_import("night").status() == 409
    expect cancel_import("nobody").status() == 404
    expect open_import("night", ["buyers"]).text_at("error") == "taken"
    expect open_import("other", ["returns", "buyers"]).status() == 201
  })
}

test "loading calls add up, and a repeated customer counts once" {
  with_server(() => {
    for list in ["buyers", "returns", "other"] { add_list(list) }
    _ = open_import("night", ["buyers", "returns"])
    expect load("night", "buyers", ["bo", "di", "bo"]).int_at("lists.0.loaded") == 2
    expect load("night", "buyers", ["di", "ed"]).int_at("lists.0.loaded") == 3
    expect load("night", "returns", ["ed"]).int_at("lists.1.loaded") == 1
    expect staff().get("/lists/buyers/members").json_at("items") == "[]"

    expect load("night", "other", ["ed"]).status() == 400
    expect load("night", "buyers", [""]).status() == 400
    expect load("night", "buyers", numbered(10_001)).status() == 400
    expect load("nobody", "buyers", ["ed"]).status() == 404
    expect staff().get("/imports/night").int_at("lists.0.loaded") == 3
  })
}

test "a cancelled import forgets what was loaded, keeps its counts, and leaves the next alone" {
  with_server(() => {
    add_list("buyers")
    _ = open_import("night", ["buyers"])
    _ = load("night", "buyers", numbered(10_000))
    _ = load("night", "buyers", ["ann"])
    _ = cancel_import("night")
    kill()
    start([])
    expect load("night", "buyers", ["bo"]).status() == 409

    _ = open_import("night-2", ["buyers"])
    expect load("night-2", "buyers", ["cy"]).int_at("lists.0.loaded") == 1
    wait(5s)
    expect stored_rows("loaded").size == 1
    expect staff().get("/imports/night").int_at("lists.0.loaded") == 10_001
  })
}
