import server/scenarios { anonymous, kill, start }
import ./scenes { add_list, staff, with_server }

with scenarios

test "a list's name stays taken after a crash" {
  with_server(() => {
    add_list("buyers")
    kill()
    start([])
    expect staff().post("/lists", `{"name":"buyers"}`).status() == 409
  })
}

test "a list needs a plain name, and a caller from the staff" {
  with_server(() => {
    for name in ["", "Buyers", "a b", "a/b", "a".repeat(65)] {
      expect staff().post("/lists", json.object().put("name", name).finish()).status() == 400
    }

    expect anonymous().post("/lists", `{"name":"buyers"}`).status() == 401
  })
}
