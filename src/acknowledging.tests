import tasks
import server/scenarios { Reply, TestClient }
import ./scenes {
  acknowledge, catch_up, change_list, collect, collect_after, lend_buyers, shown_in, status,
  summary, with_server, withdraw,
}
import ./slow_server { with_slow_server }

with scenarios

test "only what was collected can be acknowledged, and a late acknowledgement undoes nothing" {
  with_server(() => {
    acme = lend_buyers("acme", ["ann"])
    _ = collect(acme)
    _ = withdraw("ann")
    expect acme.post("/feed/acknowledge", `{"through":2}`).status() == 409
    expect acme.post("/feed/acknowledge", `{"through":-1}`).status() == 400
    _ = catch_up(acme)
    acknowledge(acme, 1)
    feed = acme.get("/feed")
    expect feed.int_at("last_update") == 2 and feed.int_at("acknowledged") == 2
  })
}

// Acme has collected ten updates, which is more than two of the slow server's replies can hold. The
// last is the removal that this withdrawal awaits.
fn collect_long_backlog() -> (TestClient, Reply) {
  acme = lend_buyers("acme", ["ann"])
  _ = collect(acme)
  for last in [1, 3, 5, 7] {
    _ = change_list("buyers", remove: ["ann"])
    _ = change_list("buyers", add: ["ann"])
    expect shown_in(collect_after(acme, last)) == "{last + 1} remove 1, {last + 2} add 1"
  }

  withdrawal = withdraw("ann")
  expect shown_in(collect_after(acme, 9)) == "10 remove 1"
  (acme, withdrawal)
}

test "a long acknowledgement is refused as a whole, and can be repeated whatever fails" {
  set_time_limit(120s)
  with_slow_server(() => {
    (acme, withdrawal) = collect_long_backlog()
    expect acme.post("/feed/acknowledge", `{"through":11}`).status() == 409
    expect acme.get("/feed").int_at("acknowledged") == 0

    reply = simulate(() => acme.post("/feed/acknowledge", `{"through":10}`))
    acknowledged = acme.get("/feed").int_at("acknowledged")
    expect acknowledged is 0 | 4 | 8 | 10
    if reply.end is :status(204) { expect acknowledged == 10 }
    expect status(withdrawal) == if acknowledged == 10 { "complete" } else { "pending" }

    acknowledge(acme, 10)
    expect status(withdrawal) == "complete" and collect(acme).is_empty()
  })
}

test "long acknowledgements at the same time confirm no more than they name" {
  set_time_limit(120s)
  with_slow_server(() => {
    (acme, withdrawal) = collect_long_backlog()
    _ = simulate(only: [], () => tasks.all(() => acknowledge(acme, 9), () => acknowledge(acme, 6)))
    expect summary(collect(acme)) == "10 remove 1" and status(withdrawal) == "pending"
  })
}
